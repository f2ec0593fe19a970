expect all_squares.size == 81 - 4 * 3
expect Square.named("C4") == Square { column: 2, row: 3 }
expect middle.step(:up).name() == "E4"
expect middle.step(:left).name() == "D5"

test "the corners are off the plate" {
  expect Square.named(each("A1", "B1", "A2", "I8", "J5", "E0", "")) is none
  expect Square.named(each("C1", "B2", "A3", "I7")) is not none
}
