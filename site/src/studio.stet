// The poster that's being made, with its history and its copy in the browser's storage.
import storage
import extra/undo
import widgets/dialog
import ./area { square_sheet }
import ./detail { Detail }
import ./effects
import ./examples { Example }
import ./ground { Pot }
import ./layout { Layout }
import ./marks { Mark }
import ./paints { Paints, Scheme }
import ./poster { Budget, Poster }
import ./stored { Stored, stored_form }

const first_example = Example.fish
const first_budget = 1000

// Each step may hold a whole sheet of paint.
const undo_steps = 60

live slot = storage.slot<Stored?>("poster", none, on.outside_change: follow_other_tab())

pub var current = @slot.value?.to_poster() else first_poster()

var history = undo.History<Poster>.new(max_steps: undo_steps)

pub live can_undo = @history.can_undo()
pub live can_redo = @history.can_redo()

fn first_poster() -> Poster {
  Poster(first_example.marks(), first_budget, :balanced, Scheme.midnight.paints())
}

task greet_first_visit {
  if @slot.value is none { effects.show_wet(first_example.marks(), area: square_sheet) }
}

// The question blocks the page, but not a drag or a color picker that was already under way.
pub live awaits_answer = start_from.running

fn change_to(take next: Poster) {
  if not @awaits_answer { take_step(next) }
}

fn take_step(take next: Poster) {
  if next == @current { return }
  @history.record(@current)
  @current = next
  store()
}

fn store() { @slot.set(stored_form(@current)) }

// Every tab shows the same poster. The history goes, or Undo would erase the other tab's work.
fn follow_other_tab() {
  @current = @slot.value?.to_poster() else return
  @history.clear()
  effects.clear()
}

// Says whether the mark changed any paint.
pub fn paint(mark: Mark) -> Bool {
  if @awaits_answer { return false }
  change_to(@current.with_mark(mark) else return false)
  effects.show_wet([mark])
  true
}

// Says whether the bubble was large enough to pop.
pub fn pop(index: Size) -> Bool {
  next = @current.with_pop(index, Random.below(1 << 30)) else return false
  effects.show_burst(@current.foam.bubbles[index])
  change_to(next)
  true
}

pub fn recolor(column: Int, row: Int, pot: Pot) {
  change_to(@current.with_recoloring(column, row, pot))
  effects.clear()
}

pub fn set_budget(budget: Budget) {
  if budget != @current.foam.budget { change_to(@current.with_budget(budget)) }
}

pub fn set_detail(detail: Detail) {
  if detail != @current.detail { change_to(@current.with_detail(detail)) }
}

pub fn set_layout(layout: Layout) {
  if @awaits_answer or layout == @current.layout { return }
  change_to(@current.with_layout(layout))
  effects.clear()
}

pub fn set_paints(take paints: Paints) { change_to(@current.with_paints(paints)) }

// The page's claim about the question asks this, since it can't read a field of a type with claims.
pub fn holds_own_work() -> Bool { @current.holds_own_work }

// Puts another picture on the sheet, and keeps the settings. Own work goes only with a yes.
pub action start_from(marks: List<Mark>) {
  skip if running

  // A tab that was asleep may not have heard of another's work.
  @slot.read_again()
  if holds_own_work() {
    is_agreed = await dialog.confirm(
      "Replace your poster?",
      detail: "Undo can bring it back, but Undo only goes back {undo_steps} steps, and not after you leave this page or change the poster in another tab.",
      accept: "Replace",
      decline: "Keep it",
      is_destructive: true,
    )

    if not is_agreed { return }
  }

  replace_with(marks)
}

fn replace_with(marks: [Mark]) {
  take_step(
    Poster(marks, @current.foam.budget, @current.detail, @current.paints, layout: @current.layout)
  )
  effects.show_wet(marks, area: square_sheet)
}

pub fn step_back() {
  if @awaits_answer or not @history.undo(edit @current) { return }
  effects.clear()
  store()
}

pub fn step_forward() {
  if @awaits_answer or not @history.redo(edit @current) { return }
  effects.clear()
  store()
}
