// The tools and the paint pots.
import colors { Color }
import icons { Icon }
import ./ground { pot_count }
import ./hand { Tool }
import ./messages
import ./paints { Scheme }
import ./studio

pub view Toolbox() {
  <aside class="panel toolbox" aria-label="Tools">
    <div class="tools" role="group" aria-label="Tool">
      for tool in Tool.all {
        <button aria-pressed={hand.tool == tool} on.click={hand.choose_tool(tool)}>
          <ToolIcon tool={tool}/>
          {tool.label}
        </button>
      }
    </div>
    <Pots/>
    <label class="slider">
      <span>"Brush size" <b aria-hidden="true">"{hand.width}"</b></span>
      <input
        type="range"
        aria-label="Brush size"
        min={hand.thinnest}
        max={hand.widest}
        step="5"
        disabled={hand.tool is not (:brush | :eraser)}
        value={hand.width}
        on.input={hand.set_width(value)}
      />
    </label>
    <Mixer/>
    <Schemes/>
  </aside>
}

view ToolIcon(tool: Tool) {
  match tool {
    :brush => <Icon name={icons.brush}/>
    :shape => <Icon name={icons.lasso}/>
    :eraser => <Icon name={icons.eraser}/>
    :pop => <Icon name={icons.pin}/>
    :recolor => <Icon name={icons.paint_bucket}/>
  }
}

view Pots() {
  <div class="pots" role="group" aria-label="Paint">
    for pot in 1..=pot_count {
      <button
        class="plain pot"
        aria-label="Paint {pot}"
        aria-pressed={hand.pot == pot}
        style.background-color={studio.current.paints.color(pot)}
        on.click={hand.choose_pot(pot)}
      ></button>
    }
  </div>
}

view Mixer() {
  // A new key puts the field back to its pot's color.
  var refusals = 0

  fn change_pot_color(color: Color) {
    if studio.current.paints.with_color(hand.pot, color) is some(paints) {
      studio.set_paints(paints)
    } else {
      messages.refuse("Another pot already has that color.")
      @refusals += 1
    }
  }

  <section>
    <h2>"Change a color"</h2>
    <div class="mixer">
      <label>
        <input
          type="color"
          key={@refusals}
          value={studio.current.paints.color(hand.pot)}
          on.change={change_pot_color(value)}
        />
        "This paint"
      </label>
      <label>
        <input
          type="color"
          value={studio.current.paints.paper}
          on.change={studio.set_paints(studio.current.paints.with_paper(value))}
        />
        "Paper"
      </label>
    </div>
  </section>
}

view Schemes() {
  <div class="schemes" role="group" aria-label="Color scheme">
    for scheme in Scheme.all {
      paints = scheme.paints()
      <button
        class="plain"
        aria-pressed={studio.current.paints == paints}
        on.click={studio.set_paints(paints)}
      >
        <span class="swatch" style.background-color={paints.paper}>
          for pot in [1, 2, 4, 6, 7] { <i style.background-color={paints.color(pot)}></i> }
        </span>
        {scheme.label}
      </button>
    }
  </div>
}
