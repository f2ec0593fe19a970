// What's drawn over the plate to help the player plan.
import browser
import ../rules/meal { after_pulls, clashes, pulls_per_twirl, twirled }
import ../rules/plate { Kind, Plate }
import ../rules/square { Square }
import ./layout { Layout, Span, curve, distance_to }
import ./paint { Pen, disc, line, ring, stroke, trace_tile }
import ./point { Point, center_of, polar }

const aim_color = "#2b4f9c"
const halo_color = "#b5cdf7"
const warning_color = "#d6220c"

// Lights up the square, and the noodles that a fork there would catch. It goes under the noodles.
pub fn draw_aim(pen: Pen, layout: Layout, fork: Square) {
  for index, noodle in layout.before.noodles {
    if noodle.touches(fork) and layout.span(index) is some(span) {
      line(pen, curve(layout.served.noodles[index], span), 0.64, halo_color)
    }
  }

  trace_tile(pen, center_of(fork))
  pen.fill_style = halo_color
  pen.fill()
}

// With a keyboard, only this shows where the fork will go, so it's drawn over everything else.
pub fn draw_aim_outline(pen: Pen, fork: Square) {
  trace_tile(pen, center_of(fork))
  stroke(pen, 0.07, aim_color)
}

pub fn draw_hint(pen: Pen, square: Square) {
  trace_tile(pen, center_of(square))
  stroke(pen, 0.4, "rgb(255 200 40 / 0.45)")
  pen.fill_style = "#fff6c2"
  pen.fill()
  stroke(pen, 0.1, "#e59400")
}

// Fades the pieces that a twirl would reel in.
pub fn draw_lost_ends(pen: Pen, served: Plate, plate: Plate, fork: Square) {
  pen.line_cap = :butt
  for index, kept in twirled(plate, fork).noodles {
    path = served.noodles[index]
    for piece in plate.noodles[index].pieces {
      if kept.touches(piece.square) { continue }
      center = distance_to(path, piece.square)

      // A strand that lies across this one keeps its color.
      gap = if plate.top_noodle(piece.square) == index { 0.0 } else { 0.2 }
      for side in [-1.0, 1.0] {
        half = Span { from: center + side * gap, to: center + side * 0.5 }
        line(pen, curve(path, half), 0.5, "{halo_color}a8")
      }
    }
  }

  pen.line_cap = :round
}

// Draws the way that each rider would go.
pub fn draw_routes(pen: Pen, served: Plate, plate: Plate, fork: Square) {
  routes = List.filled_by(plate.toppings.size, index => route_of(served, plate, fork, index))
  for route in routes { line(pen, route, 0.14, "white") }
  for index, route in routes { line(pen, route, 0.07, color_of(plate.toppings[index].kind)) }
}

// Puts a dot where each rider would stop. An olive's is smaller, so that it shows on a meatball's.
pub fn draw_landings(pen: Pen, served: Plate, plate: Plate, fork: Square) {
  for index, topping in plate.toppings {
    landing = route_of(served, plate, fork, index).last() else continue
    radius = if topping.kind == :meatball { 0.2 } else { 0.13 }
    disc(pen, landing, radius + 0.04, "white")
    disc(pen, landing, radius, color_of(topping.kind))
  }
}

pub table color_of(kind: Kind) -> Str {
  :meatball => "#6b3016"
  :olive    => "#56780c"
}

fn route_of(served: Plate, plate: Plate, fork: Square, topping: Int) -> List<Point> {
  stages = List.filled_by(pulls_per_twirl, pulls => after_pulls(plate, fork, pulls))
  stages.flat_map(
    before => Layout { served: copy served, before, after: before.pulled(fork) }.ride(topping)
  )
}

// Rings the square where an olive has spoiled the meal.
pub fn draw_warning(pen: Pen, square: Square) {
  disc(pen, center_of(square), 0.85, "rgb(255 70 40 / 0.25)")
  ring(pen, center_of(square), 0.85, 0.08, warning_color)
}

// Rings each square where a twirl would spoil the meal, and puts a cross on the ring.
pub fn draw_clashes(pen: Pen, plate: Plate, fork: Square) {
  for square in clashes(plate, fork) {
    ring(pen, center_of(square), 0.76, 0.19, "white")
    ring(pen, center_of(square), 0.76, 0.11, warning_color)
    badge = center_of(square) + Point { x: 0.62, y: -0.62 }
    disc(pen, badge, 0.28, "white")
    disc(pen, badge, 0.24, warning_color)
    for arm in [Point { x: 0.1, y: 0.1 }, Point { x: 0.1, y: -0.1 }] {
      line(pen, [badge - arm, badge + arm], 0.07, "white")
    }
  }
}
