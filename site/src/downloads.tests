import test_tabs { BrowserTab, becomes_true, open_tab }
import ./helpers { attribute, read_svg }
import ./page_helpers { Drawn, all_drawn, blank_tab, bubble_count, drag_along, saved_svg }
import ./png_helpers { Picture, measures_of, read_png }

with test_tabs

test "the SVG has the bubbles that are on the sheet, in their present colors" {
  tab = open_tab("/")
  tab.type("Budget", "100")
  tab.click("Orchard")
  tab.click("Save SVG")
  [file] = tab.downloads() else panic("one file is saved")
  lines = file.text().lines()
  expect file.name == "bubbles.svg" and lines.size == 82 and lines[0].contains("rgb(29,43,36)")
  expect bubble_count(tab) == 80
  for it in all_drawn(tab) {
    expect lines.has(
      "  <circle cx=\"{it.x}\" cy=\"{it.y}\" r=\"{it.radius}\" fill=\"{it.color}\"/>"
    )
  }
}

test "a dab in the middle prints in the middle, and grows with the paper" {
  set_time_limit(2m)
  tab = blank_tab()
  tab.type("Print size", "A3")
  tab.type("Brush size", "100")
  drag_along(tab, [(400, 565)])
  for (size, width, height, least, most) in [
    ("A3", 297.0, 420.0, 36.0, 37.2),
    ("A2", 420.0, 594.0, 51.0, 52.5),
  ] {
    tab.type("Print size", size)
    file = read_svg(saved_svg(tab))
    [dab] = file.circles else panic("there's one circle")
    expect file.width == width and file.height == height and least <= 2.0 * dab.radius <= most
    expect (dab.center.x - width / 2.0).hypot(dab.center.y - height / 2.0) <= 1.0
  }
}

test "the SVG shows the margin as bare paper, with no line" {
  tab = open_tab("/")
  for button in ["Sunset sail", "Landscape"] { tab.click(button) }
  tab.type("Print size", "A4")
  tab.type("Margin", "10")
  file = read_svg(saved_svg(tab))
  gaps = file.circles.map(it => min(it.center.y, 210.0 - it.center.y) - it.radius)
  expect file.width == 297.0 and file.height == 210.0 and file.circles.size == 800
  expect gaps.all(gap => gap >= 10.0) and gaps.any(gap => gap < 10.5)
}

test "a blank sheet can't be saved" {
  tab = blank_tab()
  expect tab.is_disabled("Save SVG") and tab.is_disabled("Save PNG")
}

fn saved_png(tab: BrowserTab) -> List<u8> {
  count = tab.downloads().size
  tab.click("Save PNG")
  expect becomes_true(10s, () => tab.downloads().size == count + 1)
  tab.downloads()[count].body
}

test "each size's PNG has its own number of pixels, and records its resolution" {
  set_time_limit(3m)
  tab = open_tab("/")
  tab.type("Budget", "50")
  for (size, width, height, per_meter) in [
    ("Square", 3200, 3200, 7874),
    ("A4", 2480, 3508, 11_811),
    ("A3", 3508, 4961, 11_811),
    ("A2", 3307, 4677, 7874),
    ("Letter", 2550, 3300, 11_811),
    ("18 × 24 in", 3600, 4800, 7874),
    ("24 × 36 in", 4800, 7200, 7874),
  ] {
    tab.type("Print size", size)
    expect measures_of(saved_png(tab)) == [width, height, per_meter, per_meter]
  }

  tab.click("Landscape")
  expect measures_of(saved_png(tab)) == [7200, 4800, 7874, 7874]
}

// A color such as "#1d2b24", as an opaque pixel.
fn pixel_of(color: Str) -> u32 {
  u32("{color[1..]}ff".parse_digits(16) else panic("it's hex"))
}

// A browser blends the pixels that are this near to a rim.
const blended_pixels = 1.0

test "the PNG is 3,200 pixels square, and shows the sheet's bubbles on its paper" {
  set_time_limit(3m)
  tab = open_tab("/")
  tab.type("Budget", "200")
  tab.click("Orchard")
  picture = read_png(saved_png(tab))
  expect picture.width == 3200 and picture.height == 3200
  expect bubble_count(tab) == 160
  expect_to_show(picture, "#1d2b24", all_drawn(tab)
    .map(it => Drawn { ..it, x: it.x * 4.0, y: it.y * 4.0, radius: it.radius * 4.0 }))
}

test "the PNG has a recolored shape's new color" {
  set_time_limit(3m)
  tab = blank_tab()
  drag_along(tab, [(400, 400)])
  for key in ["r", "6", "space"] { tab.press(key) }
  expect read_png(saved_png(tab)).pixel(1600, 1600) == pixel_of("#2fc99a")
}

test "on a turned sheet with a margin, the PNG has its circles where the SVG does" {
  set_time_limit(3m)
  tab = open_tab("/")
  tab.type("Budget", "200")
  tab.type("Print size", "A4")
  tab.click("Landscape")
  tab.type("Margin", "10")
  drag_along(tab, [(0, 0), (1130, 800)])
  (picture, svg) = (read_png(saved_png(tab)), saved_svg(tab))

  // The PNG's sides are rounded, so places are measured from the middle of the paper.
  scale = 300.0 / 25.4
  var circles = List<Drawn>()
  for i, circle in read_svg(svg).circles {
    circles.push(Drawn {
      x: 1754.0 + (circle.center.x - 148.5) * scale,
      y: 1240.0 + (circle.center.y - 105.0) * scale,
      radius: circle.radius * scale,
      color: attribute(svg.lines()[i + 1], "fill"),
    })
  }

  expect picture.width == 3508 and picture.height == 2480 and circles.size == 160
  expect_to_show(picture, "#14172e", circles)
}

// The circles are measured in pixels.
fn expect_to_show(picture: Picture, paper: Str, circles: [Drawn]) {
  (width, height) = (picture.width, picture.height)

  // A pixel that's on a rim isn't judged, and is left as 0 here.
  var expected = List.filled(width * height, pixel_of(paper))
  for circle in circles {
    (x, y, radius, color) = (circle.x, circle.y, circle.radius, pixel_of(circle.color))
    for row in pixel_at(y - radius - 2.0, height)..=pixel_at(y + radius + 2.0, height) {
      for column in pixel_at(x - radius - 2.0, width)..=pixel_at(x + radius + 2.0, width) {
        outside = (F64(column) + 0.5 - x).hypot(F64(row) + 0.5 - y) - radius
        if outside < blended_pixels {
          expected[row * width + column] = if outside < -blended_pixels { color } else { 0 }
        }
      }
    }
  }

  var wrong = 0
  for at, pixel in expected {
    if pixel != 0 and picture.pixel(at % width, at / width) != pixel { wrong += 1 }
  }

  expect wrong == 0 and expected.count(pixel => pixel == 0) < expected.size / 50
}

fn pixel_at(position: F64, count: Int) -> Int { position.to_int_clamped(0, count - 1) }
