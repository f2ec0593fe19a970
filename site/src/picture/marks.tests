import random
import ../rules/menu { dishes }
import ../rules/square { all_squares }
import ./point { square_at }

test "every route runs from a rider to where the twirl will leave it" {
  served = dishes[each(0..dishes.size)].puzzle.plate
  for fork in all_squares {
    for index, landed in twirled(served, fork).toppings {
      start = served.toppings[index].square
      route = route_of(served, served, fork, index).filter_map(point => square_at(point))
      expect route.is_empty() == (landed.square == start)
      if route is [first, .., last] { expect (first, last) == (start, landed.square) }
    }
  }
}

fn without_repeats(squares: [Square]) -> List<Square> {
  var kept = List<Square>()
  for square in squares {
    if kept.last() != square { kept.push(square) }
  }

  kept
}

fn expect_true_routes(served: Plate, plate: Plate) {
  for fork in all_squares {
    stages = [copy plate, plate.pulled(fork), plate.pulled(fork).pulled(fork), twirled(plate, fork)]
    for index in 0..plate.toppings.size {
      ridden = without_repeats(stages.map(stage => stage.toppings[index].square))
      drawn = route_of(served, plate, fork, index)
        .map(point => square_at(point) else panic("it's off the plate"))
      expect without_repeats(drawn) == if ridden.size > 1 { ridden } else { [] }
    }
  }
}

test "all through each dish's solution, a route has just the squares that its rider will cross" {
  set_time_limit(2m)
  puzzle = dishes[each(0..dishes.size)].puzzle
  var plate = puzzle.plate
  for fork in puzzle.solution {
    expect_true_routes(puzzle.plate, plate)
    plate = twirled(plate, fork)
  }
}

test "the routes stay true while each dish is eaten at random, down to its last piece" {
  set_time_limit(2m)
  dish = each(0..dishes.size)
  served = dishes[dish].puzzle.plate
  var plate = copy served, rng = random.new(dish)
  while rng.choice(all_squares.filter(it => plate.has_noodle(it))) is some(fork) {
    plate = twirled(plate, fork)
    expect_true_routes(served, plate)
  }
}
