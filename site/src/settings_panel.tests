import test_tabs { BrowserTab, css, open_blank_tab }
import ./page_helpers { bubble_count }

with test_tabs

fn touch_screen() -> BrowserTab {
  tab = open_blank_tab()
  tab.add_touch_screen()
  tab.resize(1280, 900)
  tab.visit("/")
  tab
}

// How many pixels along the slider its knob is for this budget.
fn place_of(tab: BrowserTab, budget: Int) -> F64 {
  8.0 + (tab.bounding_box("Budget").width - 16.0) * F64(budget - 50) / 2950.0
}

test "a touch on the budget that the browser takes back leaves it as it was" {
  tab = touch_screen()
  tab.finger_down("Budget", place_of(tab, 1000), 8.0)
  tab.finger_move("Budget", place_of(tab, 50), 8.0)
  expect tab.value("Budget") == "50"
  tab.cancel_touch()
  expect bubble_count(tab) == 800 and tab.value("Budget") == "1000"
  expect tab.texts(css(".settings .slider b")) == ["1,000"]
}
