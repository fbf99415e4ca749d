// Where the budget's warning sits. When it shows is in settings_panel.tests.
import test_tabs { css, open_blank_tab, open_tab }
import ./page_helpers {
  Refusal, chosen_tool, is_chosen, messages_shown, scroll_to_top, tap_cell, tap_where, touch_tab,
  unsaved_notice,
}
import ./sight_helpers { expect_out_of_the_way, expect_readable, is_in_sight, upright_phones }

with test_tabs

// Phones either way up, a tablet and a laptop.
const windows_for_the_warning = [(340, 600), (390, 664), (844, 390), (768, 1024), (1280, 800)]

test "the warning is in sight from the sheet and from the slider, and moves nothing" {
  set_time_limit(3m)
  (width, height) = each(windows_for_the_warning)
  tab = touch_tab(width, height)
  before = tab.bounding_boxes(css(".sheet, .toolbox, [aria-label=Budget]"))

  // Another tab makes the change, so that this one isn't scrolled.
  open_tab("/").type("Budget", "100")
  expect tab.bounding_boxes(css(".sheet, .toolbox, [aria-label=Budget]")) == before
  for target in [css(".sheet"), "Budget"] {
    tab.focus(target)
    (coverage, warning) = (tab.bounding_box(css(".covered")), tab.bounding_box(css(".too-small")))
    expect is_in_sight(tab, css(".covered, .too-small"), width, height)
    expect (warning.y - coverage.y - coverage.height).is_near(0.0, 8.0)
    expect not warning.overlaps(tab.bounding_box("Budget"))
    if height > width { expect not warning.overlaps(tab.bounding_box(css(".sheet"))) }
  }

  expect not tab.overflows_horizontally(css("html"))
}

test "on a short phone, the tools and the paints can be tapped while the warning is in sight" {
  set_time_limit(5m)
  (width, height) = each((375, 553), (360, 560), (390, 664))
  tab = touch_tab(width, height)
  tab.type("Print size", each("Square", "A4"))
  scroll_to_top(tab)
  before = tab.bounding_boxes(css(".sheet, .tools button"))
  tab.type("Budget", "100")
  expect is_in_sight(tab, css(".too-small, [aria-label=Budget]"), width, height)

  scroll_to_top(tab)
  expect is_in_sight(tab, css(".too-small, .sheet, .tools button"), width, height)
  expect tab.bounding_boxes(css(".sheet, .tools button")) == before
  tap_where(tab, tab.bounding_box("Pop"))
  expect chosen_tool(tab) == "Pop"
  if height == 664 {
    tap_where(tab, tab.bounding_box("Paint 4"))
    expect is_chosen(tab, "Paint 4")
  }
}

test "a stroke can begin under the warning, where a short window puts that over the sheet" {
  set_time_limit(2m)
  tab = open_blank_tab()
  tab.resize(844, 390)
  tab.visit("/")
  open_tab("/").type("Budget", "100")
  (sheet, warning) = (tab.bounding_box(css(".sheet")), tab.bounding_box(css(".too-small")))
  expect warning.overlaps(sheet)
  tab.finger_down(css(".sheet"), warning.x + 20.0 - sheet.x, warning.y + 10.0 - sheet.y)
  expect tab.count(css(".overlay .stroke")) == 1
}

test "on an upright phone, the warning keeps the same rules, on any sheet and with any message" {
  set_time_limit(5m)
  (size, turned) =
    each(("Square", "Portrait"), ("24 × 36 in", "Portrait"), ("24 × 36 in", "Landscape"))
  is_unsaved = each(false, true)
  tab = touch_tab(375, 553)
  tab.type("Print size", size)
  tab.click(turned)
  tab.set_storage_full(is_unsaved)
  tab.type("Budget", "100")
  refusals: List<Refusal?> = [none, :no_paint, :no_outline]
  for refusal in refusals {
    if refusal is some(it) {
      tab.press(if it == :no_paint { "r" } else { "s" })
      tap_cell(tab, 700, 60)
    }

    for (width, height) in upright_phones {
      tab.resize(width, height)
      scroll_to_top(tab)
      expect messages_shown(tab).first() == refusal?.text
      expect tab.is_visible(css(".too-small")) and tab.is_visible(unsaved_notice) == is_unsaved
      expect_out_of_the_way(tab)
      expect_readable(tab, width, height)
    }
  }
}

test "on an upright phone, the warning is in sight all the way down to the budget's slider" {
  set_time_limit(3m)
  tab = touch_tab(375, 553)
  tab.set_storage_full(each(false, true))
  tab.type("Budget", "100")
  scroll_to_top(tab)
  while tab.bounding_box("Budget").y > 200.0 {
    expect_readable(tab, 375, 553)
    expect not tab.bounding_box(css(".coverage.short")).overlaps(tab.bounding_box("Budget"))
    tab.scroll_by(css("html"), 0.0, 40.0)
  }
}
