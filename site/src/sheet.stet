// The sheet that's painted on.
import ./area { square_cells }
import ./drawing { Bubbles, CutTo, MarginLine, MarkPicture, PaintedGround, Ring }
import ./effects
import ./hand
import ./point { Point }
import ./studio

// How many cells an arrow key moves the tool by. With Shift it's few enough to reach any bubble.
const key_step = 20.0
const fine_key_step = 1.0

live paper = studio.current.layout.paper()

// Where the tool is, while it's over the sheet.
var cursor: Point? = none

// The pointer that began the mark, or none if the keyboard did. Any other pointer, such as a palm
// on the screen, is ignored.
var holder: Int? = none

fn point_of(event: PointerEvent) -> Point {
  Point {
    x: @paper.x + event.x / event.width * @paper.width,
    y: @paper.y + event.y / event.height * @paper.height,
  }
}

fn is_intruding(event: PointerEvent) -> Bool { hand.mark is not none and @holder != event.id }

fn press_pointer(event: PointerEvent) {
  if event.button != 0 or (@holder is not none and is_intruding(event)) { return }
  @holder = event.id
  @cursor = point_of(event)
  hand.press(point_of(event))
}

fn move_pointer(event: PointerEvent) {
  if is_intruding(event) { return }
  @cursor = point_of(event)
  hand.drag(point_of(event), event.shift)
}

fn lift_pointer(event: PointerEvent) {
  if is_intruding(event) { return }
  @holder = none
  hand.lift()
}

fn press_key(event: KeyEvent) {
  is_pointer_down = @holder is not none and hand.mark is not none
  if is_pointer_down or event.ctrl or event.meta or event.alt { return }
  step = if event.shift { fine_key_step } else { key_step }
  match event.key {
    "ArrowLeft" => nudge(-step, 0.0)
    "ArrowRight" => nudge(step, 0.0)
    "ArrowUp" => nudge(0.0, -step)
    "ArrowDown" => nudge(0.0, step)
    " " | "Enter" => if not event.repeat { press_or_lift() }
    else => return
  }

  event.prevent_default()
}

// Undo or another tab may have made the sheet smaller since the tool was last moved.
fn cursor_or_middle() -> Point {
  middle = F64(square_cells) / 2.0
  nearest_on_sheet(@cursor else Point { x: middle, y: middle })
}

fn nearest_on_sheet(point: Point) -> Point {
  cells = studio.current.layout.sheet()
  Point {
    x: point.x.clamp(F64(cells.left), F64(cells.right)),
    y: point.y.clamp(F64(cells.top), F64(cells.bottom)),
  }
}

fn nudge(across: F64, down: F64) {
  to = nearest_on_sheet(cursor_or_middle() + Point { x: across, y: down })
  @cursor = to
  hand.drag(to, false)
}

fn press_or_lift() {
  @holder = none
  @cursor = cursor_or_middle()
  if hand.mark is none { hand.press(cursor_or_middle()) } else { hand.lift() }
}

// A mark can't be finished once the focus has gone, as it does when another window comes up.
fn lose_focus() {
  hand.cancel()
  @cursor = none
}

pub view Sheet() {
  live paints = studio.current.paints
  live usable = studio.current.layout.usable()
  live is_blank = studio.current.foam.bubbles.is_empty()

  <div
    class="sheet"
    role="application"
    aria-label="The sheet. Arrows move the tool, finely with Shift. Space puts it down and lifts it."
    tabindex="0"
    style.background-color={@paints.paper}
    style.--shape={@paper.width / @paper.height}
    on.keydown={press_key(event)}
    on.blur={lose_focus()}
    on.pointerdown={press_pointer(event)}
    on.pointermove={move_pointer(event)}
    on.pointerup={lift_pointer(event)}
    on.pointercancel={if not is_intruding(event) { hand.cancel() }}
    on.pointerleave={if hand.mark is none { @cursor = none }}
  >
    if effects.shows_paint {
      <Layer class="ground">
        <PaintedGround ground={studio.current.foam.ground} paints={@paints}/>
      </Layer>
    }
    <Layer class="wet" key={effects.wet.serial}>
      <CutTo area={@usable}>
        <CutTo area={effects.wet.area}>
          for i, mark in effects.wet.marks key i { <MarkPicture mark={mark} paints={@paints}/> }
        </CutTo>
      </CutTo>
    </Layer>
    <Layer><Bubbles bubbles={studio.current.foam.bubbles} paints={@paints}/></Layer>
    <Layer class="overlay">
      if studio.current.layout.margin > 0 {
        <MarginLine frame={studio.current.layout.within_margin()}/>
      }
      if hand.mark is some(mark) {
        <CutTo area={@usable}><MarkPicture mark={mark} paints={@paints}/></CutTo>
      }
      if effects.bursting is some(bubble) {
        <Ring
          class="burst"
          key={bubble.circle}
          around={bubble.circle}
          stroke={@paints.color(bubble.pot)}
        />
      }
      if @cursor is some(at) { <Cursor at={at}/> }
    </Layer>
    if @is_blank and hand.mark is none {
      <p class="invitation">"Brush a shape here, and watch it fill with bubbles."</p>
    }
  </div>
}

// Each layer is an <svg> of its own, so that moving the brush doesn't repaint every bubble.
view Layer(children: view(), ...svg) {
  <svg viewBox="{@paper.x} {@paper.y} {@paper.width} {@paper.height}" aria-hidden="true" ...>
    children()
  </svg>
}

view Cursor(at: Point) {
  if hand.tool == :pop and hand.target_at(at) is some(index) {
    <Ring class="cursor" around={studio.current.foam.bubbles[index].circle}/>
  }

  radius = if hand.tool is :brush | :eraser { F64(hand.width) / 2.0 } else { 4.0 }

  <circle class="cursor" cx={at.x} cy={at.y} r={radius}/>
}
