import ./helpers { has_clear_crossings, special }
import ./meal { Meal }
import ./model { fewest_twirls }

test "an invented puzzle has what was ordered, and can be finished in par but no sooner" {
  puzzle = special(each(0..12), order: Order { noodles: 3, meatballs: 3, olives: 4, par: 3 })
  expect puzzle.plate.toppings.count(it => it.kind == :meatball) == 3
  expect Set.of(puzzle.plate.toppings.map(it => it.square)).size == 7

  :solved(found) = solve(puzzle.plate, 3) else panic("there's no way to finish")
  for forks in [puzzle.solution, found] {
    expect forks.size == 3
    var plate = puzzle.plate
    for fork in forks { plate = twirled(plate, fork) }
    expect outcome_of(plate) is :mouthful(_)
  }
}

test "a special has what the page orders, and brute force finds the same par" {
  set_time_limit(5m)
  puzzle = special(each(0..12))
  (noodles, toppings) = (puzzle.plate.noodles, puzzle.plate.toppings)
  expect noodles.size == 4 and has_clear_crossings(noodles)
  expect toppings.count(it => it.kind == :meatball) == 4 and toppings.size == 9
  expect Set.of(toppings.map(it => it.square)).size == 9
  expect toppings.all(it => noodles.count(noodle => noodle.touches(it.square)) == 1)
  expect puzzle.par() == 3 and fewest_twirls(puzzle.plate, 3) == 3

  var meal = Meal(puzzle.plate)
  for fork in puzzle.solution { expect meal.twirl(fork) }
  expect meal.outcome() is :mouthful(_)
}
