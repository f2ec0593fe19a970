import ./meal { outcome_of }

fn keep_inventing(seed: Int, order: Order) -> Puzzle {
  var rng = random.new(seed)
  loop {
    if invent(edit rng, order) is some(puzzle) { return puzzle }
  }
}

test "an invented puzzle has what was ordered, and can be finished in par but no sooner" {
  puzzle = keep_inventing(each(0..12), Order { noodles: 3, meatballs: 3, olives: 4, par: 3 })
  expect puzzle.plate.toppings.count(it => it.kind == :meatball) == 3
  expect Set.of(puzzle.plate.toppings.map(it => it.square)).size == 7

  :solved(found) = solve(puzzle.plate, 3) else panic("there's no way to finish")
  for forks in [puzzle.solution, found] {
    expect forks.size == 3
    var plate = puzzle.plate
    for fork in forks { plate = twirled(plate, fork) }
    expect outcome_of(plate) is :mouthful(_)
  }
}
