fn at(column: Int) -> Square { Square { column, row: 4 } }

fn straight(length: Size) -> Noodle {
  Noodle.lay(List.filled_by(length, column => Piece { square: at(column) }))
    else panic("it's straight")
}

fn columns(noodle: Noodle) -> List<Int> { noodle.pieces.map(piece => piece.square.column) }

test "a pull draws in both ends" {
  noodle = straight(6).pulled(at(2))
  expect columns(noodle) == [1, 2, 3, 4] and noodle.wound == 2
}

test "an end that has reached the fork waits for the other" {
  noodle = straight(4).pulled(at(0))
  expect columns(noodle) == [0, 1, 2] and noodle.wound == 1
}

test "the piece under the fork goes last" {
  noodle = straight(3).pulled(at(1))
  expect columns(noodle) == [1]
  expect noodle.pulled(at(1)).wound == 3
}

test "pieces slide toward the fork from both sides" {
  noodle = straight(6)
  expect [0, 2, 5].map(column => noodle.slide(at(column), at(2)).column) == [1, 2, 4]
  expect noodle.slide(at(0), at(8)) == at(0)
}

expect Noodle.lay([0, 1, 0].map(column => Piece { square: at(column) })) is none

test "a noodle can't skip a square, or go from corner to corner" {
  next = each(at(4), Square { column: 3, row: 5 }, Square { column: 2, row: 2 })
  expect Noodle.lay([at(1), at(2), next].map(square => Piece { square })) is none
}

test "a noodle can't lie off the plate" {
  expect Noodle.lay([Piece { square: at(each(-1, 9, Int.min_value())) }]) is none
  expect Noodle.lay([7, 8, 9].map(column => Piece { square: at(column) })) is none
}
