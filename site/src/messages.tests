// How long a message stays, and what it may cover.
import test_tabs { BrowserTab, css, open_tab, wait }
import ./hand { Tool }
import ./page_helpers {
  Drawn, Refusal, chosen_tool, drawn, is_chosen, messages_shown, scroll_to_top, shows_refusal,
  tap_cell, tap_where, touch_tab, unsaved_notice,
}
import ./sight_helpers { expect_out_of_the_way, expect_readable, upright_phones }

with test_tabs

// The sheet has one small dab in its middle, which has been popped as far as it will go.
fn refusing_phone(is_unsaved: Bool) -> BrowserTab {
  tab = touch_tab(390, 664)
  tab.click("Blank sheet")
  tab.type("Brush size", "10")
  tab.set_storage_full(is_unsaved)
  tab.focus(css(".sheet"))
  for key in ["space", "space", "p"] { tab.press(key) }
  while tab.count(css(".toast")) == 0 { tab.press("space") }
  tab
}

fn provoke(tab: BrowserTab, refusal: Refusal) {
  tab.focus("Help")
  tab.focus(css(".sheet"))
  match refusal {
    :no_paint => for key in ["r", "up", "space"] { tab.press(key) }
    :same_paint => for key in ["r", "space"] { tab.press(key) }
    :tiny_bubble => for key in ["p", "space"] { tab.press(key) }
    :no_outline => for key in ["s", "space", "space"] { tab.press(key) }
    :same_color => tab.type("This paint", "#f2473f")
  }
}

// Phones either way up, a tablet and a laptop.
const windows_for_refusals = [(375, 553), (568, 320), (844, 390), (768, 1024), (1280, 800)]

test "on an upright phone, every message can be read, and leaves the buttons and the sheet free" {
  set_time_limit(5m)
  tab = refusing_phone(is_unsaved: each(false, true))
  for refusal in Refusal.all {
    provoke(tab, refusal)
    for (width, height) in upright_phones {
      tab.resize(width, height)
      scroll_to_top(tab)
      expect shows_refusal(tab, refusal)
      expect_out_of_the_way(tab)
      expect_readable(tab, width, height)
    }
  }
}

test "in any window, a refusal replaces the last one, and leaves word of unsaved changes alone" {
  set_time_limit(5m)
  tab = refusing_phone(is_unsaved: true)
  for (width, height) in windows_for_refusals {
    tab.resize(width, height)
    for refusal in Refusal.all {
      provoke(tab, refusal)
      expect messages_shown(tab) == [refusal.text] and tab.is_visible(unsaved_notice)
      expect_readable(tab, width, height)
    }

    // The notice moves into a dialog while that's open.
    tab.click("Help")
    expect_readable(tab, width, height)
    tab.press("escape")
    expect_readable(tab, width, height)
  }
}

test "a message has a × but no other button, and on an upright phone it has neither" {
  set_time_limit(2m)
  tab = touch_tab(1280, 800)
  provoke(tab, :same_color)
  expect tab.texts(css(".toast button")) == ["×"]
  tab.click("Help")
  expect tab.texts(css(".toast button")) == ["×"]
  tab.resize(390, 664)
  expect shows_refusal(tab, :same_color) and tab.texts(css(".toast button")) == []
}

test "a refusal shows for five seconds of its own, however soon it follows the last" {
  set_time_limit(2m)
  tab = refusing_phone(is_unsaved: false)
  refusal = each(Refusal.tiny_bubble, Refusal.no_paint)
  wait(4s)
  provoke(tab, refusal)
  wait(4s)
  expect messages_shown(tab) == [refusal.text]
  wait(2s)
  expect tab.count(css(".toast")) == 0
}

fn recoloring_phone(width: Int, height: Int) -> BrowserTab {
  tab = touch_tab(width, height)
  tab.click("Sunset sail")
  scroll_to_top(tab)
  tap_where(tab, tab.bounding_box("Recolor"))
  tab
}

test "on a phone, another paint can be chosen while the page says that the shape has this one" {
  set_time_limit(2m)
  tab = recoloring_phone(390, 664)
  sun = drawn(tab, 1)
  tap_cell(tab, 297, 320)
  expect shows_refusal(tab, :same_paint)
  tap_where(tab, tab.bounding_box("Paint 4"))
  expect is_chosen(tab, "Paint 4")
  tap_cell(tab, 297, 320)
  expect sun.color == "#ffc93c" and drawn(tab, 1) == Drawn { ..sun, color: "#f2473f" }
}

test "on a short phone, three refusals leave one message, and the tools and Undo still work" {
  set_time_limit(2m)
  tab = recoloring_phone(375, 553)
  for (x, y) in [(297, 320), (560, 60), (560, 60)] { tap_cell(tab, x, y) }
  expect messages_shown(tab) == [Refusal.no_paint.text]
  for tool in Tool.all {
    tap_where(tab, tab.bounding_box(tool.label))
    expect chosen_tool(tab) == tool.label
  }

  tap_where(tab, tab.bounding_box("Undo"))
  expect shows_refusal(tab, :no_paint) and drawn(tab, 1) == drawn(open_tab("/", browser: "new"), 1)
}
