import ./helpers { at, dish_named, special }

test "a special reads back as it was cooked" {
  set_time_limit(5m)
  puzzle = special(each(0..12))
  expect json.decode<Chalkboard>(json.encode(Chalkboard(puzzle))).puzzle() == puzzle
}

type Damage = no_pieces | jump | deep | extra_noodle | spilled | heaped | wrong_way | long_way

test "a damaged special is dropped" {
  set_time_limit(2m)
  whole = Chalkboard(special(0))
  for damage in Damage.all {
    var board = copy whole
    match damage {
      :no_pieces => board.noodles[0].clear()
      :jump => board.noodles[0].swap(0, 1)
      :deep => board.noodles[0][0].height = Int.min_value()
      :extra_noodle => board.noodles.push([Piece { ..board.noodles[0][0], height: -1 }])
      :spilled => board.toppings[8].square.row = Int.max_value()
      :heaped => board.toppings.grow_by(1000, whole.toppings[0])
      :wrong_way => board.solution.fill(at("A3"))
      :long_way => board.solution.grow_by(20, at("E5"))
    }

    expect (damage, board.puzzle() is none) == (damage, true)
  }
}

test "a special that has lost the olives that blocked a shorter way is dropped" {
  dish = dish_named("Puttanesca")
  var board = Chalkboard(dish.puzzle)
  expect board.puzzle() == dish.puzzle
  board.toppings.retain(it => it.kind == :meatball)
  expect board.puzzle() is none
}
