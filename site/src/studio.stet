// The poster that's being made, and what its maker has in hand.
import ./examples { Example }
import ./marks { Mark }
import ./paints { Scheme }
import ./poster { Poster }

const first_budget = 1000

pub var current = Poster(Example.fish.marks(), first_budget, :balanced, Scheme.midnight.paints())

// The newest marks show as wet paint while their bubbles grow. A new serial starts that afresh.
pub data WetPaint { serial: Int, marks: List<Mark> }
pub var wet = WetPaint { serial: 0, marks: Example.fish.marks() }

// Says whether the mark changed any paint.
pub fn paint(mark: Mark) -> Bool {
  @current = @current.with_mark(mark) else return false
  @wet = WetPaint { serial: @wet.serial + 1, marks: [mark] }
  true
}
