import ./helpers { dish_named, has_clear_crossings }
import ./meal { Meal }
import ./model { fewest_twirls }
import ./plate { Plate }
import ./solver { solve }

expect Set.of(dishes.map(dish => dish.name)).size == dishes.size
expect [2, 3, 4, 9].map(twirls => dish_named("Hold the Olives").stars(twirls)) == [3, 2, 1, 1]

test "each dish has clear crossings, and its solution ends in a mouthful" {
  puzzle = dishes[each(0..dishes.size)].puzzle
  expect has_clear_crossings(puzzle.plate.noodles)
  expect puzzle.plate.toppings.all(topping => puzzle.plate.has_noodle(topping.square))

  var meal = Meal(puzzle.plate)
  for fork in puzzle.solution { expect meal.twirl(fork) }
  expect meal.outcome() is :mouthful(_)
}

test "no dish can be finished under par" {
  set_time_limit(10m)
  for dish in dishes {
    if dish.puzzle.par() > 1 {
      expect solve(dish.puzzle.plate, dish.puzzle.par() - 1) == :out_of_reach
    }
  }
}

test "trying every twirl in a second model of the game gives each dish the same par" {
  set_time_limit(10m)
  for dish in dishes {
    expect fewest_twirls(dish.puzzle.plate, dish.puzzle.par()) == dish.puzzle.par()
  }
}

test "the notes that say what the olives cost are right" {
  (name, with_olives, without) = each(("Puttanesca", 3, 1), ("Arrabbiata", 4, 2))
  puzzle = dish_named(name).puzzle
  plain = Plate.serve(
    puzzle.plate.noodles,
    puzzle.plate.toppings.filter(it => it.kind == :meatball),
  ) else panic("it was served before")
  expect puzzle.par() == with_olives
  expect solve(plain, with_olives) is :solved(forks) and forks.size == without
}
