// The poster that's being made, with its history and its copy in the browser's storage.
import storage
import extra/undo
import widgets/dialog
import ./area { square_sheet }
import ./detail { Detail }
import ./effects
import ./examples { Example }
import ./ground { Pot }
import ./layout { Layout }
import ./marks { Mark }
import ./paints { Paints, Scheme }
import ./poster { Budget, Poster }
import ./stored { Stored, stored_form }

const first_example = Example.fish
const first_budget = 1000

// Each step may hold a whole sheet of paint.
const undo_steps = 60

live slot = storage.slot<Stored?>("poster", none, on.outside_change: follow_other_tab())

pub var current = @slot.value?.to_poster() else first_poster()

var history = undo.History<Poster>.new(max_steps: undo_steps)

pub live can_undo = @history.can_undo()
pub live can_redo = @history.can_redo()

fn first_poster() -> Poster {
  Poster(first_example.marks(), first_budget, :balanced, Scheme.midnight.paints())
}

task greet_first_visit {
  if @slot.value is none { effects.show_wet(first_example.marks(), area: square_sheet) }
}

// Every tab shows the same poster. The history goes, or Undo would erase the other tab's work.
fn follow_other_tab() {
  @current = @slot.value?.to_poster() else return
  @history.clear()
  effects.clear()
}

fn store() { @slot.set(stored_form(@current)) }

// Says whether it was a step, which it isn't if the poster is the same.
fn take_step(take next: Poster) -> ignorable Bool {
  if next == @current { return false }
  @history.record(@current)
  @current = next
  store()
  true
}

pub type Direction = back | forward

// Undoes or redoes a step, and says whether there was one.
fn retrace_step(direction: Direction) -> Bool {
  has_moved = match direction {
    :back => @history.undo(edit @current)
    :forward => @history.redo(edit @current)
  }

  if has_moved { store() }
  has_moved
}

// While the question is open, this tab changes the poster only by its answer. The dialog blocks
// clicks, but not the shortcuts, or a drag or a color picker that was already under way. So every
// other change comes through here, and is dropped. This says whether the change was made.
fn unless_asking(make_change: fn() -> Bool) -> Bool { not start_from.running and make_change() }

// Takes a step to the poster that `next` gives, if it gives one, and says whether it did.
fn change_to(next: fn() -> Poster?) -> ignorable Bool {
  unless_asking(() => take_step(next() else return false))
}

pub fn step(direction: Direction) {
  if unless_asking(() => retrace_step(direction)) { effects.clear() }
}

// Says whether the mark changed any paint.
pub fn paint(mark: Mark) -> Bool {
  has_painted = change_to(() => @current.with_mark(mark))
  if has_painted { effects.show_wet([mark]) }
  has_painted
}

// Says whether the bubble was large enough to pop. This and `recolor` work out their poster before
// `change_to`, so that a refusal is never confused with a change that was dropped.
pub fn pop(index: Size) -> Bool {
  bubble = @current.foam.bubbles[index]
  next = @current.with_pop(index, Random.below(1 << 30)) else return false
  if change_to(() => next) { effects.show_burst(bubble) }
  true
}

pub fn recolor(column: Int, row: Int, pot: Pot) {
  next = @current.with_recoloring(column, row, pot)
  if change_to(() => next) { effects.clear() }
}

pub fn set_budget(budget: Budget) {
  if budget != @current.foam.budget { change_to(() => @current.with_budget(budget)) }
}

pub fn set_detail(detail: Detail) {
  if detail != @current.detail { change_to(() => @current.with_detail(detail)) }
}

pub fn set_layout(layout: Layout) {
  if layout == @current.layout { return }
  if change_to(() => @current.with_layout(layout)) { effects.clear() }
}

pub fn set_paints(paints: Paints) { change_to(() => @current.with_paints(paints)) }

// The page's claim about the question asks this, since it can't read a field of a type with claims.
pub fn holds_own_work() -> Bool { @current.holds_own_work }

// Puts another picture on the sheet, and keeps the settings. Own work goes only with a yes.
pub action start_from(marks: List<Mark>) {
  skip if running

  // A tab that was asleep may not have heard of another's work.
  @slot.read_again()
  if holds_own_work() {
    is_agreed = await dialog.confirm(
      "Replace your poster?",
      detail: "Undo can bring it back, but Undo only goes back {undo_steps} steps, and not after you leave this page or change the poster in another tab.",
      accept: "Replace",
      decline: "Keep it",
      is_destructive: true,
    )

    if not is_agreed { return }
  }

  replace_with(marks)
}

// This is the question's answer. `start_from` is still running, so `change_to` would drop it.
fn replace_with(marks: [Mark]) {
  take_step(
    Poster(marks, @current.foam.budget, @current.detail, @current.paints, layout: @current.layout)
  )
  effects.show_wet(marks, area: square_sheet)
}
