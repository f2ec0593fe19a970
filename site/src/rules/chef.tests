import ./meal { outcome_of }
import ./solver { solve }

test "an invented plate has what was ordered, and the solver's answer finishes it" {
  var rng = random.new(each(0..12))
  var plate = invent(edit rng, Order { noodles: 3, meatballs: 3, olives: 4, twirls: 3 })
  expect plate.toppings.count(it => it.kind == :meatball) == 3
  expect Set.of(plate.toppings.map(it => it.square)).size == 7

  :solved(forks) = solve(plate) else panic("there's no way to finish")
  expect forks.size <= 3
  for fork in forks { plate = twirled(plate, fork) }
  expect outcome_of(plate) is :mouthful(_)
}
