// Saving the poster as a file.
import browser
import math { tau }
import widgets/toasts
import ./area { square_cells }
import ./circle { in_cells }
import ./poster { Poster }
import ./studio
import ./svg_file { svg_of }

const pixels_per_cell = 4

pub live has_bubbles = not studio.current.foam.bubbles.is_empty()

pub fn save_svg() {
  text = svg_of(studio.current.foam.bubbles, studio.current.paints, studio.current.layout)
  Files.download(File([text], "bubbles.svg", type: "image/svg+xml"))
}

pub action save_png() {
  skip if running

  picture = await canvas_of(studio.current).convert_to_blob() catch _ {
    toasts.show("This browser couldn't make a PNG. Try saving an SVG.", kind: :error)
    return
  }

  Files.download(File([picture], "bubbles.png", type: "image/png"))
}

fn canvas_of(poster: Poster) -> OffscreenCanvas {
  canvas = OffscreenCanvas(square_cells * pixels_per_cell, square_cells * pixels_per_cell)
  pen = canvas.get_context("2d") else panic("a new canvas has a 2D context")
  pen.scale(pixels_per_cell, pixels_per_cell)
  pen.fill_style = "{poster.paints.paper}"
  pen.fill_rect(0, 0, square_cells, square_cells)
  for bubble in poster.foam.bubbles {
    circle = bubble.circle
    pen.fill_style = "{poster.paints.color(bubble.pot)}"
    pen.begin_path()
    pen.arc(in_cells(circle.x), in_cells(circle.y), in_cells(circle.radius), 0, tau)
    pen.fill()
  }

  canvas
}
