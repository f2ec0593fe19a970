import random
import ./plate { Topping }
import ./square { all_squares }
import ./tangle { tangle }

test "from every square, a rider lands where the twirl puts it, until the plate is bare" {
  set_time_limit(2m)
  var rng = random.new(each(0..4))
  riders = all_squares.map(square => Topping { kind: :meatball, square })
  var plate = Plate.serve(tangle(edit rng, 5), riders) else panic("a tangle has no level strands")
  while rng.choice(all_squares.filter(it => plate.has_noodle(it))) is some(next) {
    for fork in all_squares {
      expect List.filled_by(riders.size, index => landing(plate, index, fork))
        == twirled(plate, fork).toppings.map(it => it.square)
    }

    plate = twirled(plate, next)
  }
}
