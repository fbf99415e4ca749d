import json
import test_tabs { BrowserTab, css, open_blank_tab, open_tab }
import ./helpers { box, circle_at }
import ./page_helpers { bubble_count, drag_along, exact_tab, saved_svg, touch_tab }
import ./paints { Scheme }
import ./poster { Budget }
import ./runs { runs_of }
import ./stored { Stored }

with test_tabs

// How many pixels along the slider its knob is for this budget.
fn place_of(tab: BrowserTab, budget: Int) -> F64 {
  8.0 + (tab.bounding_box("Budget").width - 16.0) * F64(budget - 50) / 2950.0
}

test "a touch on the budget that the browser takes back leaves it as it was" {
  tab = touch_tab(1280, 900)
  tab.finger_down("Budget", place_of(tab, 1000), 8.0)
  tab.finger_move("Budget", place_of(tab, 50), 8.0)
  expect tab.value("Budget") == "50"
  tab.cancel_touch()
  expect bubble_count(tab) == 800 and tab.value("Budget") == "1000"
  expect tab.texts(css(".settings .slider b")) == ["1,000"]
}

type Grip = mouse | finger | interrupted_finger

fn drag_budget(tab: BrowserTab, grip: Grip, budget: Int) {
  match grip {
    :mouse => tab.point_at("Budget", place_of(tab, budget), 8.0)
    else => tab.finger_move("Budget", place_of(tab, budget), 8.0)
  }
}

test "however a drag on the budget ends, the budget that's shown is the poster's" {
  set_time_limit(5m)
  (grip, key, last) = (each(Grip.all), each("shift", "ctrl+z", "?"), each(200, 500))
  tab = touch_tab(1280, 900)
  tab.type("Budget", "500")
  if grip == :mouse {
    drag_budget(tab, grip, 500)
    tab.pointer_down()
  } else {
    tab.finger_down("Budget", place_of(tab, 500), 8.0)
  }

  drag_budget(tab, grip, 200)
  tab.press(key)
  if key != "?" { drag_budget(tab, grip, last) }
  match grip {
    :mouse => tab.pointer_up()
    :finger => tab.finger_up()
    :interrupted_finger => tab.cancel_touch()
  }

  if key == "?" { tab.press("escape") }

  // This picture always has the gaps for four fifths of these budgets.
  budget = bubble_count(tab) * 5 / 4
  expect tab.texts(css(".settings .slider b")) == [budget.with_commas()]
  expect tab.value("Budget") == "{budget}"
  if grip != :interrupted_finger and key != "?" { expect budget == last }
}

// Opens a poster that has as many bubbles as its budget allows.
fn spent_tab(budget: Budget) -> BrowserTab {
  paints = Scheme.midnight.paints()
  spent = Stored {
    paint: runs_of(box(0, 0, 800, 800)),
    circles: List.filled_by(budget, i => circle_at(5 + i % 80 * 10, 5 + i / 80 * 10, 5)),
    budget,
    detail: :crisp,
    paper: paints.paper,
    pots: paints.pots,
  }

  tab = open_blank_tab()
  tab.store(:local, "poster", json.encode(spent))
  tab.visit("/")
  tab
}

test "the page advises raising a spent budget just when its slider can go higher" {
  set_time_limit(2m)
  budget = each(50, 2950, 3000)
  tab = spent_tab(budget)
  expect bubble_count(tab) == budget and tab.has_text(css(".spare"), "It's all spent")
  expect tab.has_text(css(".spare"), "Raise it") == (tab.attribute("Budget", "max") != "{budget}")
}

const raise_it = "The budget is too small for this much paint. Raise it to fill more."

// All that a screen reader is told when the poster changes.
fn announced(tab: BrowserTab) -> Text { tab.texts(css(".settings [role=status]")).join("") }

test "the warning follows the poster through the budget, a reload, Undo and another tab" {
  (tab, other) = (open_tab("/"), open_tab("/"))
  (fed, starved) = (
    "800 bubbles 93% of the paint is covered.",
    "80 bubbles 76% of the paint is covered. {raise_it}",
  )
  expect announced(tab) == fed
  tab.type("Budget", "100")
  expect announced(tab) == starved and announced(other) == starved
  expect tab.is_visible("20 to spare, for refilling the bubbles that you pop.")
  expect not saved_svg(tab).contains("budget")
  tab.reload()
  expect announced(tab) == starved
  tab.type("Budget", "1000")
  expect not tab.is_visible(raise_it) and not other.is_visible(raise_it)
  tab.click("Undo")
  expect announced(tab) == starved
}

// Brushes back and forth at the thinnest size, 25 cells further down at each turn.
fn zigzag(tab: BrowserTab, left: Int, right: Int, top: Int, points: Int) {
  tab.type("Brush size", "10")
  drag_along(
    tab,
    List.filled_by(points, i => (if i % 2 == 0 { left } else { right }, top + 25 * i)),
  )
}

test "a starved zigzag sets off the warning, but not once it's the gaps that run out" {
  set_time_limit(3m)
  tab = exact_tab()
  tab.click("Blank sheet")
  expect announced(tab) == "0 bubbles Nothing is painted yet."
  zigzag(tab, 60, 740, 250, 20)
  expect announced(tab) == "800 bubbles 61% of the paint is covered. {raise_it}"
  tab.type("Budget", "3000")
  expect bubble_count(tab) < 2400 and announced(tab).ends_with(" 77% of the paint is covered.")
}

test "at the largest budget, the warning doesn't say to raise it" {
  set_time_limit(3m)
  tab = exact_tab()
  tab.click("Blank sheet")
  tab.type("Budget", "3000")
  zigzag(tab, 20, 780, 20, 31)
  expect announced(tab)
    == "2,400 bubbles 74% of the paint is covered. Even the largest budget is too small for this much paint."
  tab.type("Budget", "2950")
  expect announced(tab).ends_with(raise_it)
}
