// The pieces of the picture, as SVG.
import ./area { Area }
import ./circle { Circle, in_cells }
import ./foam { Bubble }
import ./ground { Ground, bare, pot_count }
import ./layout { Frame }
import ./marks { Mark }
import ./paints { Paints }
import ./runs { path_of_pot, runs_of }

// Each bubble is keyed by its circle, so only a new one inflates. They're in a fixed order, since a
// browser restarts the animation of an element that's moved.
pub view Bubbles(bubbles: [Bubble], paints: Paints) {
  <g class="bubbles">
    for bubble in bubbles.sorted_by(it => (-it.circle.radius, it.circle.x, it.circle.y))
        key name_of(bubble.circle) {
      <circle
        cx={in_cells(bubble.circle.x)}
        cy={in_cells(bubble.circle.y)}
        r={in_cells(bubble.circle.radius)}
        fill={paints.color(bubble.pot)}
        style.animation-delay="{delay_in_ms(bubble.circle)}ms"
      />
    }
  </g>
}

pub view Ring(around: Circle, ...circle) {
  <circle cx={in_cells(around.x)} cy={in_cells(around.y)} r={in_cells(around.radius)} .../>
}

fn name_of(circle: Circle) -> Text { "{circle.x} {circle.y} {circle.radius}" }

// The largest appear first, and the smallest about a second later.
fn delay_in_ms(circle: Circle) -> Int { 480_000 / (circle.radius + 300) }

// The very cells that the bubbles are held to.
pub view PaintedGround(ground: Frozen<Ground>, paints: Paints) {
  runs = runs_of(ground.value)

  for pot in 1..=pot_count {
    <path d={path_of_pot(runs, pot)} fill={paints.color(pot)}/>
  }
}

// Its dashes are light and dark by turns, so that it shows on any paper.
pub view MarginLine(frame: Frame) {
  <g class="margin">
    for _ in 0..2 {
      <rect x={frame.x} y={frame.y} width={frame.width} height={frame.height}/>
    }
  </g>
}

// An inner <svg> cuts off what's drawn beyond it.
pub view CutTo(area: Area, children: view()) {
  (x, y, width, height) = (area.left, area.top, area.width(), area.height())

  <svg x={x} y={y} width={width} height={height} viewBox="{x} {y} {width} {height}">children()</svg>
}

pub view MarkPicture(mark: Mark, paints: Paints) {
  color = if mark.ink == bare { paints.paper } else { paints.color(mark.ink) }

  match mark.style {
    :stroke(width) => <path class="stroke" d={path_of(mark)} stroke={color} stroke-width={width}/>
    :shape => <path class="shape" d="{path_of(mark)}Z" fill={color} stroke={color}/>
  }
}

// The closing line has no length, and is there so that a lone point shows as a dot.
fn path_of(mark: Mark) -> Text {
  "M{mark.path.map(point => "{point.x.to_fixed(1)} {point.y.to_fixed(1)}").join("L")}l0 0"
}
