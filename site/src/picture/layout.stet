// Where the noodles and toppings are in the picture, at rest or partway through a pull.
import math { tau }
import ../rules/noodle { Noodle }
import ../rules/plate { Plate }
import ../rules/square { Square, all_squares }
import ./point { Point, center_of, mix, polar }

// How far a noodle's tip reaches past the center of its last square.
const overhang = 0.28

// An instant that's `progress` of the way from one plate to the next. `served` has the whole paths.
pub data Layout { served: Plate, before: Plate, after: Plate, progress: F64 = 0.0 }

// Part of a noodle's path, measured in pieces from its first.
pub data Span { from: F64, to: F64 }

pub fn Layout.at_rest(served: Plate, plate: Plate) -> Layout {
  Layout { served, before: plate, after: plate }
}

// A point on the smooth curve through a noodle's squares. Whole distances are in their middles.
pub fn along(path: Noodle, distance: F64) -> Point {
  index = distance.round().to_int_clamped(0, path.pieces.size - 1)
  here = center_of(path.pieces[index].square)
  behind = path.pieces.get(index - 1).map(piece => here - center_of(piece.square))
  ahead = path.pieces.get(index + 1).map(piece => center_of(piece.square) - here)
  entry = here - (behind else ahead else Point {}) * 0.5
  exit = here + (ahead else behind else Point {}) * 0.5
  share = distance - F64(index) + 0.5
  slacken(entry.toward(here, share).toward(here.toward(exit, share), share))
}

// Cooked spaghetti is never quite straight.
fn slacken(point: Point) -> Point {
  point
    + Point { x: (2.3 * point.y + 0.9 * point.x).sin(), y: (2.1 * point.x - 0.8 * point.y).cos() }
      * 0.055
}

pub fn curve(path: Noodle, span: Span) -> List<Point> {
  steps = ((span.to - span.from).abs() * 10.0).to_int_clamped(2, 1000)
  List.filled_by(steps + 1, step => along(path, mix(span.from, span.to, F64(step) / F64(steps))))
}

pub fn distance_to(path: Noodle, square: Square) -> F64 {
  F64(path.position_of(square) else panic("a noodle never leaves its path"))
}

// The part of a noodle's path that it still covers.
pub fn Layout.span(self, noodle: Int) -> Span? {
  path = @served.noodles[noodle]
  was = try covered(path, @before.noodles[noodle])
  center = mix(was.from, was.to, 0.5)
  next = covered(path, @after.noodles[noodle]) else Span { from: center, to: center }
  Span { from: mix(was.from, next.from, @progress), to: mix(was.to, next.to, @progress) }
}

fn covered(path: Noodle, noodle: Noodle) -> Span? {
  first = try noodle.pieces.first()
  last = try noodle.pieces.last()
  Span {
    from: distance_to(path, first.square) - overhang,
    to: distance_to(path, last.square) + overhang,
  }
}

pub fn Layout.topping_center(self, topping: Int) -> Point {
  from = @before.toppings[topping].square
  to = @after.toppings[topping].square
  jostle = heap_offset(@before, topping).toward(heap_offset(@after, topping), @progress)
  carrier =
    @before.top_noodle(from) else @served.top_noodle(from) else return center_of(from) + jostle
  path = @served.noodles[carrier]
  along(path, mix(distance_to(path, from), distance_to(path, to), @progress)) + jostle
}

// The curve that a topping follows in this pull, which is empty if it stays where it is.
pub fn Layout.ride(self, topping: Int) -> List<Point> {
  from = @before.toppings[topping].square
  to = @after.toppings[topping].square
  if from == to { return [] }
  path = @served.noodles[@before.top_noodle(from) else panic("only a noodle moves a topping")]
  curve(path, Span { from: distance_to(path, from), to: distance_to(path, to) })
}

// Each crossing that toppings hide, with the noodle that they ride on there. Partway through a
// pull, it leaves out those that the pull is changing.
pub fn Layout.hidden_crossings(self) -> List<(Square, Int)> {
  all_squares.filter_map(square => {
    carrier = try @before.hidden_carrier(square)
    if @progress > 0.0 and @after.hidden_carrier(square) != carrier { return none }
    some((square, carrier))
  })
}

// Toppings that share a square huddle round its middle, so that they can still be counted.
pub fn heap_offset(plate: Plate, topping: Int) -> Point {
  square = plate.toppings[topping].square
  count = F64(plate.toppings.count(other => other.square == square))
  if count == 1.0 { return Point {} }
  rank = F64(plate.toppings[..topping].count(other => other.square == square))
  polar(0.13 + 0.05 * count, tau * rank / count - 2.6)
}
