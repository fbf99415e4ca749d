import json
import test_tabs { BrowserTab, css, open_blank_tab }
import ./helpers { box, circle_at }
import ./page_helpers { bubble_count }
import ./paints { Scheme }
import ./poster { Budget }
import ./runs { runs_of }
import ./stored { Stored }

with test_tabs

fn touch_screen() -> BrowserTab {
  tab = open_blank_tab()
  tab.add_touch_screen()
  tab.resize(1280, 900)
  tab.visit("/")
  tab
}

// How many pixels along the slider its knob is for this budget.
fn place_of(tab: BrowserTab, budget: Int) -> F64 {
  8.0 + (tab.bounding_box("Budget").width - 16.0) * F64(budget - 50) / 2950.0
}

test "a touch on the budget that the browser takes back leaves it as it was" {
  tab = touch_screen()
  tab.finger_down("Budget", place_of(tab, 1000), 8.0)
  tab.finger_move("Budget", place_of(tab, 50), 8.0)
  expect tab.value("Budget") == "50"
  tab.cancel_touch()
  expect bubble_count(tab) == 800 and tab.value("Budget") == "1000"
  expect tab.texts(css(".settings .slider b")) == ["1,000"]
}

type Grip = mouse | finger | interrupted_finger

fn drag_budget(tab: BrowserTab, grip: Grip, budget: Int) {
  match grip {
    :mouse => tab.point_at("Budget", place_of(tab, budget), 8.0)
    else => tab.finger_move("Budget", place_of(tab, budget), 8.0)
  }
}

test "however a drag on the budget ends, the budget that's shown is the poster's" {
  set_time_limit(5m)
  (grip, key, last) = (each(Grip.all), each("shift", "ctrl+z", "?"), each(200, 500))
  tab = touch_screen()
  tab.type("Budget", "500")
  if grip == :mouse {
    drag_budget(tab, grip, 500)
    tab.pointer_down()
  } else {
    tab.finger_down("Budget", place_of(tab, 500), 8.0)
  }

  drag_budget(tab, grip, 200)
  tab.press(key)
  if key != "?" { drag_budget(tab, grip, last) }
  match grip {
    :mouse => tab.pointer_up()
    :finger => tab.finger_up()
    :interrupted_finger => tab.cancel_touch()
  }

  if key == "?" { tab.press("escape") }

  // This picture always has the gaps for four fifths of these budgets.
  budget = bubble_count(tab) * 5 / 4
  expect tab.texts(css(".settings .slider b")) == [budget.with_commas()]
  expect tab.value("Budget") == "{budget}"
  if grip != :interrupted_finger and key != "?" { expect budget == last }
}

// Opens a poster that has as many bubbles as its budget allows.
fn spent_tab(budget: Budget) -> BrowserTab {
  paints = Scheme.midnight.paints()
  spent = Stored {
    paint: runs_of(box(0, 0, 800, 800)),
    circles: List.filled_by(budget, i => circle_at(5 + i % 80 * 10, 5 + i / 80 * 10, 5)),
    budget,
    detail: :crisp,
    paper: paints.paper,
    pots: paints.pots,
  }

  tab = open_blank_tab()
  tab.store(:local, "poster", json.encode(spent))
  tab.visit("/")
  tab
}

test "the page advises raising a spent budget just when its slider can go higher" {
  set_time_limit(2m)
  budget = each(50, 2950, 3000)
  tab = spent_tab(budget)
  expect bubble_count(tab) == budget and tab.has_text(css(".spare"), "It's all spent")
  expect tab.has_text(css(".spare"), "Raise it") == (tab.attribute("Budget", "max") != "{budget}")
}
