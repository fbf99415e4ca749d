// Saving the poster as a file.
import browser
import math { tau }
import ./area { square_cells }
import ./circle { in_cells }
import ./messages
import ./png_file { with_resolution }
import ./poster { Poster }
import ./studio
import ./svg_file { svg_of }

pub live has_bubbles = not studio.current.foam.bubbles.is_empty()

pub fn save_svg() {
  text = svg_of(studio.current.foam.bubbles, studio.current.paints, studio.current.layout)
  Files.download(File([text], "bubbles.svg", type: "image/svg+xml"))
}

pub action save_png() {
  skip if running

  png = await png_of(studio.current) else {
    messages.report_failure("This browser couldn't make a PNG. Try saving an SVG.")
    return
  }

  Files.download(Files.from_bytes("bubbles.png", "image/png", png))
}

fn png_of(take poster: Poster) -> List<u8>? {
  canvas = try canvas_of(poster)
  picture = await canvas.convert_to_blob() catch _ { return none }
  png = try await Files.read_bytes(File([picture], "bubbles.png"))
  with_resolution(png, poster.layout.size.pixels_per_inch)
}

// This is none if the browser has no room for so large a canvas.
fn canvas_of(poster: Poster) -> OffscreenCanvas? {
  (width, height) = poster.layout.pixels()
  canvas = OffscreenCanvas(width, height)
  pen = try canvas.get_context("2d")
  pen.fill_style = "{poster.paints.paper}"
  pen.fill_rect(0, 0, width, height)

  // The sides were rounded, so the design is centered at its true scale, and not stretched to them.
  scale = poster.layout.pixels_per_cell()
  pen.translate(F64(width) / 2.0, F64(height) / 2.0)
  pen.scale(scale, scale)
  pen.translate(-square_cells / 2, -square_cells / 2)
  for bubble in poster.foam.bubbles {
    circle = bubble.circle
    pen.fill_style = "{poster.paints.color(bubble.pot)}"
    pen.begin_path()
    pen.arc(in_cells(circle.x), in_cells(circle.y), in_cells(circle.radius), 0, tau)
    pen.fill()
  }

  canvas
}
