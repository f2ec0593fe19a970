import ./helpers { cook, crossroads, special }
import ./menu { dishes }
import ./square { all_squares }

fn expect_to_arrive(sent: Plate) {
  got = (read_code(Postcard("", sent).code()) else panic("it was refused")).plate
  expect got.toppings == sent.toppings
  expect got.noodles.map(noodle => noodle.path()) == sent.noodles.map(noodle => noodle.path())
  expect all_squares.all(square => got.top_noodle(square) == sent.top_noodle(square))
}

test "every dish on the menu arrives as it was sent, and so does an empty plate" {
  for dish in dishes { expect_to_arrive(dish.puzzle.plate) }
  expect_to_arrive(Draft.empty().plate)
}

test "a special arrives as it was sent" {
  set_time_limit(5m)
  expect_to_arrive(special(each(0..12)).plate)
}

test "any name arrives as it was sent" (name: Text) {
  expect read_code(Postcard(name, crossroads().plate).code())?.name == name
}

test "a code that's cut off anywhere is refused" {
  code = Postcard("Crossroads", crossroads().plate).code()
  for size in 0..code.size { expect read_code(code[..size]) is none }
}

test "a plate that the kitchen wouldn't lay is refused" {
  for plate in [
    cook(["C1 R", "C2 R", "C3 R", "C4 R", "C5 R", "C6 R"], "C1 D1"),
    cook(["A5 RRRRRRRR"], "B5 G5", olives: "B5"),
    cook(["A5 RRRRRRRR"], "B5 G6"),
    cook(["A5 RRRRRRRR", "C3 Dd"], "B5 G5"),
  ] {
    expect read_code(Postcard("Odd", plate).code()) is none
  }
}

test "no bytes make the reader panic" (postcard: Postcard) { _ = read_code(postcard.code()) }
