// The paper's size, which way it's turned, and its margin.
import ./commands
import ./layout { Layout, Orientation, PrintSize, widest_margin }
import ./slider { Slider }
import ./studio

const kept_notice = "Some paint lies outside this size or margin. It's kept."

pub view PrintPanel() {
  live chosen = studio.current.layout

  <aside class="panel print" aria-label="Print">
    <label class="size">
      "Print size"
      <select
        value={@chosen.size}
        on.keydown={commands.press_in_select(event)}
        on.change={studio.set_layout(Layout { ..@chosen, size: value })}
      >
        for size in PrintSize.all { <option value={size.name}>{size.label}</option> }
      </select>
    </label>
    <div class="segmented" role="group" aria-label="Orientation">
      for orientation in Orientation.all {
        <button
          aria-pressed={@chosen.orientation == orientation}
          on.click={studio.set_layout(Layout { ..@chosen, orientation })}
        >
          {orientation.label}
        </button>
      }
    </div>
    <Slider
      label="Margin"
      setting={@chosen.margin}
      least={0}
      most={widest_margin}
      step={1}
      unit=" mm"
      on.settle={studio.set_layout(Layout { ..@chosen, margin: value })}
    />

    // Space is held for the notice, so that nothing moves when it comes.
    <div class="held-space" role="status" data-for={kept_notice}>
      if studio.current.hidden.has_paint() { <p class="kept">{kept_notice}</p> }
    </div>
  </aside>
}
