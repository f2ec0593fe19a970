// The empty plate, with its painted rim and its grid.
import browser
import math { tau }
import ../rules/square { all_squares, column_letter }
import ./paint { Pen, disc, oval, ring, trace_tile }
import ./point { Point, center_of, polar }

const cobalt = "#2b4f9c"
const sprigs = 30

pub fn draw_crockery(pen: Pen) {
  for layer in 0..6 {
    disc(pen, Point { x: 0.04, y: 0.13 }, 5.95 + 0.04 * F64(layer), "rgb(50 10 0 / 0.07)")
  }

  disc(pen, Point {}, 6.0, "#fffdf6")
  draw_rim(pen)
  disc(pen, Point {}, 5.28, "#e9e0cc")
  disc(pen, Point { x: 0.02, y: 0.05 }, 5.22, "#faf5e8")
  draw_grid(pen)
}

fn draw_rim(pen: Pen) {
  ring(pen, Point {}, 5.94, 0.12, cobalt)
  ring(pen, Point {}, 5.35, 0.03, cobalt)
  for sprig in 0..sprigs {
    angle = tau * F64(sprig) / F64(sprigs)
    oval(pen, polar(5.71, angle), 0.21, 0.065, angle + tau / 4.0 - 0.45, cobalt)
    oval(pen, polar(5.53, angle), 0.21, 0.065, angle + tau / 4.0 + 0.45, "#6f92d0")
    disc(pen, polar(5.62, angle + tau / F64(2 * sprigs)), 0.085, "#eeb02e")
  }
}

fn draw_grid(pen: Pen) {
  for square in all_squares {
    trace_tile(pen, center_of(square))
    pen.fill_style = if (square.column + square.row) % 2 == 0 { "#e4e6e4" } else { "#eeede4" }
    pen.fill()
  }
}

pub fn draw_labels(pen: Pen) {
  for square in all_squares {
    center = center_of(square)
    if not square.step(:up).is_on_plate() {
      draw_label(pen, column_letter(square.column), center - Point { y: 0.67 })
    }

    if not square.step(:left).is_on_plate() {
      draw_label(pen, "{square.row + 1}", center - Point { x: 0.67 })
    }
  }
}

fn draw_label(pen: Pen, text: Str, center: Point) {
  pen.save()
  pen.translate(center.x, center.y)

  // Browsers won't set type in a fraction of a pixel, so this scales down a font of ordinary size.
  // That comes to 12 pixels in a window 390 wide.
  pen.scale(0.01, 0.01)
  pen.font = "bold 40px system-ui, sans-serif"
  pen.text_align = :center
  pen.text_baseline = :middle
  pen.fill_style = "#1b3269"
  pen.fill_text(text, 0, 0)
  pen.restore()
}
