import test_tabs { BrowserTab, css, open_tab }
import ./page_helpers {
  blank_tab, bubble_count, chosen_tool, click_bubble, drag_along, drawn, exact_tab, hold_along,
  is_asking, is_chosen, saved_svg, stored_text, tab_showing,
}

with test_tabs

test "a reload brings back the poster as it was last seen, even after Undo" {
  tab = tab_showing("Lettering")
  tab.type("Budget", "200")
  largest = drawn(tab, 1)
  tab.click("Porcelain")
  tab.click("Undo")
  tab.reload()
  expect bubble_count(tab) == 160 and drawn(tab, 1) == largest and tab.value("Budget") == "200"
}

test "the tool, the paint, the size and the switch are no part of the poster, and aren't kept" {
  set_time_limit(2m)
  tab = exact_tab()
  tab.click("Sunset sail")
  file = saved_svg(tab)
  for button in ["Paint 5", "Eraser", "Show the paint beneath"] { tab.click(button) }
  tab.type("Brush size", "200")
  expect saved_svg(tab) == file and tab.is_checked("Show the paint beneath")

  tab.reload()
  expect saved_svg(tab) == file and not tab.is_checked("Show the paint beneath")
  expect chosen_tool(tab) == "Brush" and is_chosen(tab, "Paint 2")
  expect tab.value("Brush size") == "70"
}

test "a step that's redone is kept too" {
  tab = blank_tab()
  tab.click("Undo")
  tab.click("Redo")
  tab.reload()
  expect bubble_count(tab) == 0
}

test "a blank sheet stays blank after a reload" {
  tab = blank_tab()
  tab.reload()
  expect bubble_count(tab) == 0
}

test "two tabs take turns on one poster, and neither can undo the other's work" {
  (first, second) = (open_tab("/"), open_tab("/"))
  first.type("Budget", "100")
  expect bubble_count(second) == 80
  second.click("Orchard")
  expect drawn(first, 1).color == "#c2553d" and bubble_count(first) == 80
  expect first.is_disabled("Undo") and second.is_enabled("Undo")
}

test "a stroke that's under way lands on the poster that another tab has just made" {
  (first, second) = (open_tab("/"), open_tab("/"))
  hold_along(first, [(700, 60)])
  second.click("Blank sheet")
  second.type("Budget", "100")
  first.pointer_up()
  for tab in [first, second] {
    expect bubble_count(tab) == 1 and drawn(tab, 1).is_about(700, 60, 35)
    expect tab.value("Budget") == "100"
  }
}

test "if what's stored can't be read, the page starts afresh" {
  tab = open_tab("/")
  tab.store(:local, "poster", `{"paint": 7}`)
  tab.reload()
  expect bubble_count(tab) == 800
}

test "the page goes on working when the browser's storage is full" {
  tab = open_tab("/")
  tab.set_storage_full(true)
  tab.type("Budget", "100")
  expect bubble_count(tab) == 80
}

// Leaves a dab in the middle of the sheet, or pops what's there.
fn press_sheet(tab: BrowserTab) {
  tab.press_in(css(".sheet"), "space")
  if tab.count(css(".overlay .stroke")) > 0 { tab.press("space") }
}

fn dabbed_tab() -> BrowserTab {
  tab = blank_tab()
  press_sheet(tab)
  tab
}

test "the examples can be flipped through unasked, whatever the settings, and after a reload" {
  tab = tab_showing("Sunset sail")
  tab.type("Budget", "500")
  tab.click("Crisp")
  tab.click("Orchard")
  tab.reload()
  tab.click("Lettering")
  expect not is_asking(tab)
  tab.click("Blank sheet")
  expect not is_asking(tab) and tab.is_visible("Nothing is painted yet.")
}

const undo_promise = "Undo can bring it back, but Undo only goes back 60 steps, and not after you leave this page or change the poster in another tab."

test "each button asks before it replaces own work, and the focus is on keeping it" {
  tab = dabbed_tab()
  for button in ["Blank sheet", "Reef fish", "Sunset sail", "Lettering"] {
    tab.click(button)
    expect is_asking(tab) and bubble_count(tab) == 1
    expect tab.is_visible(undo_promise)
    expect tab.texts(css("dialog button")) == ["Keep it", "Replace"] and tab.is_focused("Keep it")
    tab.press("enter")
    expect not is_asking(tab) and bubble_count(tab) == 1 and tab.is_focused(button)
  }
}

test "a stroke is still own work after a reload, and Escape keeps it byte for byte" {
  tab = blank_tab()
  tab.type("Brush size", "60")
  drag_along(tab, [(60, 100), (740, 100)])
  before = saved_svg(tab)
  tab.reload()
  tab.click("Sunset sail")
  expect is_asking(tab)
  tab.press("escape")
  expect not is_asking(tab) and saved_svg(tab) == before and tab.is_disabled("Undo")
  tab.reload()
  expect saved_svg(tab) == before
}

test "replacing is one step, keeping is none, and own work follows Undo and Redo" {
  set_time_limit(2m)
  tab = tab_showing("Lettering")
  lettering = saved_svg(tab)
  tab.click("Undo")
  tab.click("Pop")
  click_bubble(tab, drawn(tab, 1))
  popped = saved_svg(tab)

  tab.click("Lettering")
  tab.click("Replace")
  expect saved_svg(tab) == lettering
  tab.click("Undo")
  expect saved_svg(tab) == popped
  tab.click("Lettering")
  tab.click("Keep it")
  expect saved_svg(tab) == popped and tab.is_enabled("Redo")

  tab.click("Undo")
  tab.click("Redo")
  tab.click("Lettering")
  tab.click("Keep it")
  tab.click("Undo")
  tab.click("Lettering")
  expect not is_asking(tab) and saved_svg(tab) == lettering
}

test "the question gives Undo's limits, and replaced work comes back after 59 steps of the margin" {
  set_time_limit(5m)
  tab = open_tab("/")
  tab.click("Paint 4")
  drag_along(tab, [(100, 100), (300, 100)])
  before = saved_svg(tab)
  tab.click("Blank sheet")
  expect tab.is_visible(undo_promise)
  tab.click("Replace")
  for _ in 0..30 { tab.press_in("Margin", "right") }
  for _ in 0..29 { tab.press_in("Margin", "left") }
  expect tab.value("Margin") == "1"
  for _ in 0..60 { tab.click("Undo") }
  expect saved_svg(tab) == before
}

// What may happen between "Replace" and wanting the poster back.
type Meanwhile = steps(Int) | reload | change_in_other_tab | look_in_other_tab | refusals

fn go_through(tab: BrowserTab, meanwhile: Meanwhile) {
  match meanwhile {
    :steps(count) => for i in 0..count { tab.click(["Orchard", "Midnight"][i % 2]) }
    :reload => tab.reload()
    :change_in_other_tab => open_tab("/").click("Orchard")
    :look_in_other_tab => open_tab("/").click("Help")
    :refusals => {
      tab.press_in(css(".sheet"), "r")
      for _ in 0..60 { tab.press("space") }
    }
  }
}

// This goes only by the question's words. Replacing is itself a step.
fn warns_of(question: Str, meanwhile: Meanwhile) -> Bool {
  match meanwhile {
    :steps(count) =>
      question.words().list().filter_map(word => word.to_int()).any(most => count >= most)
    :reload => question.contains("leave this page")
    :change_in_other_tab => question.contains("change the poster in another tab")
    :look_in_other_tab | :refusals => false
  }
}

test "replaced work can be brought back just when the question said that it could" {
  set_time_limit(3m)
  meanwhile: Meanwhile =
    each(:steps(59), :steps(60), :reload, :change_in_other_tab, :look_in_other_tab, :refusals)
  tab = dabbed_tab()
  work = stored_text(tab)
  tab.click("Blank sheet")
  question = tab.texts(css("dialog p")).join(" ")
  tab.click("Replace")
  go_through(tab, meanwhile)
  while stored_text(tab) != work and tab.is_enabled("Undo") { tab.click("Undo") }
  expect (stored_text(tab) == work) == not warns_of(question, meanwhile)
}

test "own work outlasts every setting, and what replaces it keeps them and isn't own work" {
  tab = dabbed_tab()
  tab.type("Budget", "100")
  tab.click("Loose")
  tab.click("Orchard")
  tab.click("Reef fish")
  tab.click("Replace")
  expect bubble_count(tab) == 80 and drawn(tab, 1).color == "#c2553d"
  expect is_chosen(tab, "Loose")
  tab.click("Blank sheet")
  expect not is_asking(tab) and bubble_count(tab) == 0
}

test "a sheet whose paint has all been erased is replaced unasked" {
  tab = blank_tab()
  tab.type("Brush size", "20")
  press_sheet(tab)
  tab.click("Eraser")
  tab.type("Brush size", "100")
  press_sheet(tab)

  // It's blank already, so this isn't a step.
  tab.click("Blank sheet")
  tab.click("Undo")
  expect bubble_count(tab) == 1
  tab.click("Redo")
  tab.click("Reef fish")
  expect not is_asking(tab) and bubble_count(tab) == 800
}

test "a mark that changes no paint, and a pop that misses, aren't own work" {
  tab = open_tab("/")
  for tool in ["Eraser", "Shape", "Pop"] {
    tab.click(tool)
    drag_along(tab, [(700, 60)])
  }

  tab.click("Blank sheet")
  expect not is_asking(tab) and bubble_count(tab) == 0
}

test "an example that was stored before own work was tracked opens as it was, and asks" {
  tab = tab_showing("Sunset sail")
  (before, text) = (saved_svg(tab), stored_text(tab))
  old_text = text.replace(`,"holds_own_work":false`, "")
  expect not old_text.contains("holds_own_work")
  tab.store(:local, "poster", old_text)
  tab.reload()
  expect saved_svg(tab) == before
  tab.click("Blank sheet")
  expect is_asking(tab)
}

test "own work goes to another tab, and so does its replacement" {
  (first, second) = (blank_tab(), open_tab("/"))
  press_sheet(first)
  second.click("Lettering")
  expect is_asking(second) and bubble_count(first) == 1
  second.click("Replace")
  first.click("Blank sheet")
  expect not is_asking(first) and bubble_count(second) == 0
}

test "the question stays while another tab paints, and neither answer loses that paint" {
  (first, second) = (dabbed_tab(), open_tab("/"))
  first.click("Blank sheet")
  second.click("Pop")
  press_sheet(second)
  popped = saved_svg(second)
  if each(false, true) {
    first.click("Replace")
    expect bubble_count(second) == 0
    first.click("Undo")
  } else {
    first.click("Keep it")
  }

  expect bubble_count(first) > 1 and saved_svg(first) == popped and saved_svg(second) == popped
}

test "a tab that missed another's work still asks before it replaces that" {
  work = stored_text(dabbed_tab())
  tab = open_tab("/", browser: "asleep")
  tab.store(:local, "poster", work, is_heard: false)
  tab.click("Blank sheet")
  expect is_asking(tab) and stored_text(tab) == work
}

test "own work that couldn't be stored is asked about too" {
  tab = blank_tab()
  tab.set_storage_full(true)
  press_sheet(tab)
  tab.click("Lettering")
  expect is_asking(tab) and bubble_count(tab) == 1
}

test "while the page asks, no key or click behind it changes the poster" {
  set_time_limit(2m)
  tab = dabbed_tab()
  tab.click("Orchard")
  tab.click("Undo")
  before = stored_text(tab)
  tab.click("Lettering")

  // A click beside the question lands on the sheet, or on Undo, and may take the focus from it.
  question = tab.bounding_box(css("dialog"))
  behind = [tab.bounding_box(css(".sheet")), tab.bounding_box(css("[aria-label=Undo]"))]
  for box in behind {
    for key in ["ctrl+z", "ctrl+shift+z", "p", "up"] {
      tab.press(key)
      expect stored_text(tab) == before
    }

    tab.point_at(css("dialog"), box.x + 10.0 - question.x, box.y + 10.0 - question.y)
    tab.pointer_down()
    tab.pointer_up()
  }

  for key in ["ctrl+z", "space", "space"] { tab.press(key) }
  expect is_asking(tab) and stored_text(tab) == before
  tab.press("escape")
  expect not is_asking(tab) and tab.is_enabled("Undo") and tab.is_enabled("Redo")
}

test "a drag that's under way when the page asks changes nothing, and the next stroke works" {
  set_time_limit(2m)
  (target, is_finger) = (each(css(".sheet"), "Budget", "Margin"), each(false, true))
  tab = dabbed_tab()
  (before, dab) = (stored_text(tab), tab.attribute(css(".wet .stroke"), "d"))
  if is_finger {
    // A finger's drag doesn't give its target the focus, so losing that can't be what ends it.
    tab.focus("Help")
    tab.finger_down(target, 70.0, 8.0)
    tab.finger_move(target, 150.0, 8.0)
  } else {
    tab.point_at(target, 70.0, 8.0)
    tab.pointer_down()
    tab.point_at(target, 150.0, 8.0)
  }

  // This is a click that moves neither the focus nor the pointer, as another finger's may be.
  tab.fire_event("Lettering", "click")
  if is_finger { tab.finger_up() } else { tab.pointer_up() }
  expect is_asking(tab) and stored_text(tab) == before
  tab.click("Keep it")
  expect stored_text(tab) == before and tab.value("Budget") == "1000"
  expect tab.value("Margin") == "0"
  expect tab.count(css(".overlay .stroke")) == 0 and tab.attribute(css(".wet .stroke"), "d") == dab
  drag_along(tab, [(100, 700)])
  expect bubble_count(tab) == 2
}

test "the question's second line is beneath its first, and it fits a small phone" {
  tab = dabbed_tab()
  tab.resize(340, 600)
  tab.click("Lettering")
  (title, detail) = (tab.bounding_box(css("dialog h2")), tab.bounding_box(css("dialog p")))
  expect detail.y >= title.y + title.height
  question = tab.bounding_box(css("dialog"))
  expect question.x >= 0.0 and question.x + question.width <= 340.0
}
