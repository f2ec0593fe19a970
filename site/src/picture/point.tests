import ../rules/square { all_squares }

test "a point anywhere inside a square finds that square" {
  nudge = Point { x: each(-0.49, 0.49), y: each(-0.49, 0.49) }
  expect all_squares.all(square => square_at(center_of(square) + nudge) == square)
}

expect square_at(Point { x: 4.6 }) is none
expect square_at(Point { x: -4.0, y: -4.0 }) is none
