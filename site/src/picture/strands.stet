// The noodles, and the sauce that shows where they've been.
import browser
import math { pi }
import ../rules/noodle { Noodle }
import ./flavor { Flavor, flavor_of }
import ./layout { Layout, Span, along, curve, distance_to }
import ./paint { Pen, disc, line, ring, shadow_color }
import ./point { Point, polar }

const noodle_width = 0.3
const edge_width = 0.39
const hoop_radius = 0.42

pub fn draw_sauce(pen: Pen, layout: Layout) {
  for path in layout.served.noodles {
    trail = curve(path, Span { from: 0.0, to: F64(path.pieces.size - 1) })
    line(pen, trail, 0.3, "rgb(225 80 30 / 0.17)")
    line(pen, trail, 0.09, "rgb(215 60 25 / 0.2)")
    for index in 0..path.pieces.size by 2 {
      spot = along(path, F64(index))
      scatter = 7.0 * spot.x + 13.0 * spot.y
      radius = 0.04 + 0.02 * (3.0 * scatter).sin()
      disc(pen, spot + polar(0.3, scatter), radius, "rgb(210 60 25 / 0.3)")
    }
  }
}

pub fn draw_noodles(pen: Pen, layout: Layout) {
  for index, path in layout.served.noodles {
    points = curve(path, layout.span(index) else continue)
    line(pen, points.map(point => point + Point { x: 0.03, y: 0.08 }), edge_width, shadow_color)
    line(pen, points, edge_width, flavor_of(index).edge)
    line(pen, points, noodle_width, flavor_of(index).color)
    draw_shine(pen, points, flavor_of(index))
  }

  // Noodles weave, so no order of drawing suits every crossing. Each upper strand is drawn again.
  for index, path in layout.served.noodles {
    span = layout.span(index) else continue
    for position, piece in path.pieces {
      is_crossing = layout.before.noodles.count(noodle => noodle.touches(piece.square)) > 1
      if is_crossing and layout.before.top_noodle(piece.square) == index {
        draw_bridge(pen, path, span, F64(position), flavor_of(index))
      }
    }
  }
}

// Each coat reaches a little further than the one below it, which hides the joins.
fn draw_bridge(pen: Pen, path: Noodle, span: Span, center: F64, flavor: Flavor) {
  pen.line_cap = :butt
  for width in [0.52, 0.62, 0.72, 0.82] {
    line(pen, stretch(path, span, center, 0.19), width, "rgb(50 10 0 / 0.11)")
  }

  line(pen, stretch(path, span, center, 0.36), edge_width, flavor.edge)
  line(pen, stretch(path, span, center, 0.4), noodle_width, flavor.color)
  for (end, outward) in [(span.from, -0.01), (span.to, 0.01)] {
    if (end - center).abs() < 0.45 {
      draw_tip(pen, along(path, end), along(path, end + outward), flavor)
    }
  }

  draw_shine(pen, stretch(path, span, center, 0.5), flavor)
  pen.line_cap = :round
}

// A bridge is cut off square, so without this its rounded tip would lie under the lower strand.
fn draw_tip(pen: Pen, tip: Point, ahead: Point, flavor: Flavor) {
  heading = (ahead.y - tip.y).atan2(ahead.x - tip.x)
  pen.begin_path()
  pen.arc(tip.x, tip.y, edge_width / 2.0, heading - 0.55 * pi, heading + 0.55 * pi)
  pen.fill_style = flavor.edge
  pen.fill()
  disc(pen, tip, noodle_width / 2.0, flavor.color)
}

// Where toppings hide a crossing, the strand that they ride on makes a hoop round them. It's drawn
// over them and keeps to its own square, so that no heap can hide it.
pub fn draw_hoops(pen: Pen, layout: Layout) {
  pen.line_cap = :butt
  for (square, carrier) in layout.hidden_crossings() {
    path = layout.served.noodles[carrier]
    span = layout.span(carrier) else panic("a carrier is on the plate")
    draw_hoop(pen, path, span, distance_to(path, square), flavor_of(carrier))
  }

  pen.line_cap = :round
}

fn draw_hoop(pen: Pen, path: Noodle, span: Span, center: F64, flavor: Flavor) {
  ring(pen, along(path, center), hoop_radius, 0.18, flavor.edge)
  ring(pen, along(path, center), hoop_radius, 0.125, flavor.color)

  // Its own strand runs into it, through the outline that cuts the other one off.
  for side in [-1.0, 1.0] {
    line(pen, stretch(path, span, center + 0.47 * side, 0.06), noodle_width, flavor.color)
  }
}

// The curve within `reach` of `center`, as far as the noodle still covers it.
fn stretch(path: Noodle, span: Span, center: F64, reach: F64) -> List<Point> {
  part = Span { from: max(span.from, center - reach), to: min(span.to, center + reach) }
  if part.from < part.to { curve(path, part) } else { [] }
}

fn draw_shine(pen: Pen, points: [Point], flavor: Flavor) {
  line(pen, points.map(point => point - Point { x: 0.05, y: 0.06 }), 0.06, flavor.shine)
}
