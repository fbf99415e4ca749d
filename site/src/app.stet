import ./circle { in_cells, sheet_cells }
import ./examples { Example }
import ./paints { Scheme }
import ./poster { Poster }

var shown = Poster(Example.fish.marks(), 1000, :balanced, Scheme.midnight.paints())

view Page() {
  <main>
    <svg
      viewBox="0 0 {sheet_cells} {sheet_cells}"
      width="700"
      style.background-color={@shown.paints.paper}
    >
      for i, bubble in @shown.foam.bubbles key i {
        <circle
          cx={in_cells(bubble.circle.x)}
          cy={in_cells(bubble.circle.y)}
          r={in_cells(bubble.circle.radius)}
          fill={@shown.paints.color(bubble.pot)}
        />
      }
    </svg>
  </main>
}
