// The count of bubbles, the settings that decide it, and pictures to start from.
import ./coverage { is_out_of_gaps, is_short_of_budget, percent_covered }
import ./detail { Detail }
import ./effects
import ./examples { Example }
import ./poster { least_budget, most_budget }
import ./slider { Slider }
import ./studio

pub view Settings() {
  <aside class="panel settings" aria-label="Bubbles">
    <Tally/>
    <section>
      <Slider
        label="Budget"
        setting={studio.current.foam.budget}
        least={least_budget}
        most={most_budget}
        step={50}
        on.settle={studio.set_budget(value)}
      />
      <p class="spare">{spare_in_words()}</p>
    </section>
    <section>
      <h2>"Detail at borders and corners"</h2>
      <div class="segmented" role="group" aria-label="Detail">
        for level in Detail.all {
          <button aria-pressed={studio.current.detail == level} on.click={studio.set_detail(level)}>
            {level.label}
          </button>
        }
      </div>
    </section>
    <label>
      <input
        type="checkbox"
        role="switch"
        checked={effects.shows_paint}
        on.change={effects.show_paint(checked)}
      />
      "Show the paint beneath"
    </label>
    <section>
      <h2>"Start again from"</h2>
      <div class="pictures">
        <button on.click={studio.start_from([])}>"Blank sheet"</button>
        for example in Example.all {
          <button on.click={studio.start_from(example.marks())}>{example.label}</button>
        }
      </div>
    </section>
  </aside>
}

view Tally() {
  live count = studio.current.foam.bubbles.size

  <section class="tally" role="status">
    <p class="count">
      <b>{@count.with_commas()}</b> if @count == 1 { " bubble" } else { " bubbles" }
    </p>
    <Coverage/>
  </section>
}

const raise_warning = "The budget is too small for this much paint. Raise it to fill more."
const largest_warning = "Even the largest budget is too small for this much paint."

view Coverage() {
  live is_short = is_short_of_budget(studio.current.foam)
  live warning = if studio.current.foam.budget == most_budget {
    largest_warning
  } else {
    raise_warning
  }

  <div class="coverage" class.short={@is_short}>
    <p class="covered">
      match percent_covered(studio.current.foam) {
        some(percent) => "{percent}% of the paint is covered."
        none => "Nothing is painted yet."
      }
    </p>

    // Space is held for the longer warning, so that the controls below stay still.
    <div class="held-space" data-for={raise_warning}>
      if @is_short { <p class="too-small">{@warning}</p> }
    </div>
  </div>
}

fn spare_in_words() -> Text {
  foam = studio.current.foam
  if foam.spare() == 0 {
    if foam.budget == most_budget { return "It's all spent, so a pop leaves one smaller bubble." }
    return "It's all spent. Raise it to give pops a full refill."
  }

  if is_out_of_gaps(foam) and studio.current.detail != :crisp {
    return "{foam.spare().with_commas()} to spare. More detail can spend them on smaller gaps."
  }

  "{foam.spare().with_commas()} to spare, for refilling the bubbles that you pop."
}
