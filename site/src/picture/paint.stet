// The few strokes that everything else is painted with.
import browser
import math { tau }
import ./point { Point }

pub type Pen = CanvasRenderingContext2D

pub const shadow_color = "rgb(70 25 5 / 0.2)"

pub fn disc(pen: Pen, center: Point, radius: F64, color: Str) {
  oval(pen, center, radius, radius, 0.0, color)
}

pub fn oval(pen: Pen, center: Point, long: F64, short: F64, angle: F64, color: Str) {
  pen.fill_style = color
  pen.begin_path()
  pen.ellipse(center.x, center.y, long, short, angle, 0, tau)
  pen.fill()
}

pub fn ring(pen: Pen, center: Point, radius: F64, width: F64, color: Str) {
  pen.begin_path()
  pen.arc(center.x, center.y, radius, 0, tau)
  stroke(pen, width, color)
}

pub fn line(pen: Pen, points: [Point], width: F64, color: Str) {
  pen.begin_path()
  for point in points { pen.line_to(point.x, point.y) }
  stroke(pen, width, color)
}

pub fn stroke(pen: Pen, width: F64, color: Str) {
  pen.line_width = width
  pen.stroke_style = color
  pen.stroke()
}

// Begins a path round one square of the grid.
pub fn trace_tile(pen: Pen, center: Point) {
  pen.begin_path()
  pen.round_rect(center.x - 0.475, center.y - 0.475, 0.95, 0.95, [0.14])
}
