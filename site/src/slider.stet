// A slider for a setting that refills the poster. That takes a moment, and is a step to undo, so it
// waits until the slider is let go. Its number keeps up meanwhile.
pub view Slider(
  label: Str,
  setting: Int,
  least: Int,
  most: Int,
  step: Int,
  unit: Str = "",
  on.settle: Int,
) {
  var dragged_to: Int? = none
  live shown = @dragged_to else setting

  fn let_go(at: Int) {
    @dragged_to = none
    on.settle(at.clamp(least, most))
  }

  // A browser sends no change if a drag ends where it began, or is interrupted.
  <label class="slider">
    <span>{label} <b aria-hidden="true">"{@shown.with_commas()}{unit}"</b></span>
    <input
      type="range"
      aria-label={label}
      aria-valuetext="{@shown.with_commas()}{unit}"
      min={least}
      max={most}
      step={step}
      value={@shown}
      on.input={@dragged_to = value}
      on.change={let_go(value)}
      on.pointerup={if @dragged_to is some(at) { let_go(at) }}
      on.pointercancel={@dragged_to = none}
      on.blur={@dragged_to = none}
    />
  </label>
}
