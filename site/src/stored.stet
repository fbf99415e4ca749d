// A poster as the browser keeps it between visits.
import colors { Color }
import json { Json }
import ./area { everywhere }
import ./circle { Circle }
import ./detail { Detail }
import ./layout { Layout }
import ./paints { Paints }
import ./poster { Budget, Poster }
import ./runs { Run, ground_of, runs_of }

pub data Stored {
  paint: List<Run>,  // Hidden paint is among these.
  circles: List<Circle>,
  budget: Budget,
  detail: Detail,
  paper: Color,
  pots: List<Color>,

  // A poster that was stored before this was kept track of may be anyone's work.
  holds_own_work: Bool = true,
  layout: Layout = Layout {},
}

pub Stored is Json

pub fn stored_form(poster: Poster) -> Stored {
  var paint = runs_of(poster.foam.ground.value)
  if poster.hidden.ground is some(hidden) { paint.append(runs_of(hidden.value)) }
  Stored {
    paint,
    circles: poster.foam.circles(),
    budget: poster.foam.budget,
    detail: poster.detail,
    paper: poster.paints.paper,
    pots: poster.paints.pots,
    holds_own_work: poster.holds_own_work,
    layout: poster.layout,
  }
}

// What's stored may have been tampered with, so each circle has to pass the rules again.
pub fn Stored.to_poster(self) -> Poster? {
  claim if result is some(poster) {
    poster.holds_own_work == (@holds_own_work and poster.has_paint())
  }

  paints = try Paints.of(@paper, @pots)

  // Most posters have no hidden paint, and are spared the search for it.
  usable = @layout.usable()
  area = if @paint.all(run => run.lies_in(usable)) { usable } else { everywhere }
  Poster.restored(
    ground_of(@paint, area),
    @circles,
    @budget,
    @detail,
    paints,
    @layout,
    @holds_own_work,
  )
}
