// The tools and the paint pots.
import icons { Icon }
import ./ground { pot_count }
import ./hand { Tool }
import ./studio

pub view Toolbox() {
  <aside class="panel toolbox" aria-label="Tools">
    <div class="tools" role="group" aria-label="Tool">
      for tool in Tool.all {
        <button aria-pressed={hand.tool == tool} on.click={hand.choose_tool(tool)}>
          <ToolIcon tool={tool}/>
          {tool.label}
        </button>
      }
    </div>
    <Pots/>
    <label class="slider">
      <span>"Brush size" <b aria-hidden="true">"{hand.width}"</b></span>
      <input
        type="range"
        aria-label="Brush size"
        min={hand.thinnest}
        max={hand.widest}
        step="5"
        disabled={hand.tool is not (:brush | :eraser)}
        value={hand.width}
        on.input={hand.set_width(value)}
      />
    </label>
  </aside>
}

view ToolIcon(tool: Tool) {
  match tool {
    :brush => <Icon name={icons.brush}/>
    :shape => <Icon name={icons.lasso}/>
    :eraser => <Icon name={icons.eraser}/>
    :pin => <Icon name={icons.pin}/>
  }
}

view Pots() {
  <div class="pots" role="group" aria-label="Paint">
    for pot in 1..=pot_count {
      <button
        class="plain pot"
        aria-label="Paint {pot}"
        aria-pressed={hand.pot == pot}
        style.background-color={studio.current.paints.color(pot)}
        on.click={hand.choose_pot(pot)}
      ></button>
    }
  </div>
}
