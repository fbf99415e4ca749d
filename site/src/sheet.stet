// The sheet that's painted on.
import ./circle { sheet_cells }
import ./drawing { Bubbles, MarkPicture, PaintedGround, Ring }
import ./hand
import ./point { Point }
import ./studio

// Where the tool is, while it's over the sheet.
var cursor: Point? = none

// The pointer that began the mark. Any other, such as a palm on the screen, is ignored.
var holder: Int? = none

fn point_of(event: PointerEvent) -> Point {
  Point { x: event.x / event.width, y: event.y / event.height } * F64(sheet_cells)
}

fn is_intruding(event: PointerEvent) -> Bool { hand.mark is not none and @holder != event.id }

fn press_pointer(event: PointerEvent) {
  if event.button != 0 or is_intruding(event) { return }
  @holder = event.id
  @cursor = point_of(event)
  hand.press(point_of(event))
}

fn move_pointer(event: PointerEvent) {
  if is_intruding(event) { return }
  @cursor = point_of(event)
  hand.drag(point_of(event), event.shift)
}

fn lift_pointer(event: PointerEvent) {
  if is_intruding(event) { return }
  @holder = none
  hand.lift()
}

pub view Sheet() {
  live paints = studio.current.paints
  live is_blank = studio.current.foam.bubbles.is_empty()

  <div
    class="sheet"
    style.background-color={@paints.paper}
    on.pointerdown={press_pointer(event)}
    on.pointermove={move_pointer(event)}
    on.pointerup={lift_pointer(event)}
    on.pointercancel={if not is_intruding(event) { hand.cancel() }}
    on.pointerleave={if hand.mark is none { @cursor = none }}
  >
    if studio.shows_paint {
      <Layer class="ground">
        <PaintedGround ground={studio.current.foam.ground} paints={@paints}/>
      </Layer>
    }
    <Layer class="wet" key={studio.wet.serial}>
      for i, mark in studio.wet.marks key i { <MarkPicture mark={mark} paints={@paints}/> }
    </Layer>
    <Layer><Bubbles bubbles={studio.current.foam.bubbles} paints={@paints}/></Layer>
    <Layer class="overlay">
      if hand.mark is some(mark) { <MarkPicture mark={mark} paints={@paints}/> }
      if studio.bursting is some(bubble) {
        <Ring
          class="burst"
          key={bubble.circle}
          around={bubble.circle}
          stroke={@paints.color(bubble.pot)}
        />
      }
      if @cursor is some(at) { <Cursor at={at}/> }
    </Layer>
    if @is_blank and hand.mark is none {
      <p class="invitation">"Brush a shape here, and watch it fill with bubbles."</p>
    }
  </div>
}

// Each layer is an <svg> of its own, so that moving the brush doesn't repaint every bubble.
view Layer(children: view(), ...svg) {
  <svg viewBox="0 0 {sheet_cells} {sheet_cells}" aria-hidden="true" ...>children()</svg>
}

view Cursor(at: Point) {
  if hand.tool == :pin and hand.target_at(at) is some(index) {
    <Ring class="cursor" around={studio.current.foam.bubbles[index].circle}/>
  }

  radius = if hand.tool is :brush | :eraser { F64(hand.width) / 2.0 } else { 4.0 }

  <circle class="cursor" cx={at.x} cy={at.y} r={radius}/>
}
