// A short key that tells apart the plates of one meal.
import ./meal { twirled }
import ./noodle { Noodle }
import ./plate { Plate }
import ./square { Square, grid_size }

pub data Fingerprint { noodles: List<Int>, toppings: List<Int> }

pub fn Fingerprint.new(plate: Plate) -> Fingerprint {
  Fingerprint {
    noodles: plate.noodles.map(place_of),
    toppings: plate.toppings.map(topping => topping.square.number()),
  }
}

// A noodle keeps to its path, so one end and its length place it.
fn place_of(noodle: Noodle) -> Int {
  end = noodle.pieces.first() else return 0
  noodle.pieces.size * grid_size * grid_size + end.square.number()
}

// The solver never takes a new plate for one that it has seen.
pub proof fn tells_apart(a: Plate, b: Plate, served: Plate) {
  require is_left_from(a, served) and is_left_from(b, served)
  claim (Fingerprint(a) == Fingerprint(b)) == (a == b)
}

pub proof fn twirl_keeps_to_paths(plate: Plate, served: Plate, fork: Square) {
  require is_left_from(plate, served)
  claim is_left_from(twirled(plate, fork), served)

  prove every index, whole in served.noodles {
    is_stretch_of(twirled(plate, fork).noodles[index], whole)
  } by {
    stays_a_stretch(plate.noodles[index], twirled(plate, fork).noodles[index], whole, fork, 3)
  }
}

proof fn stays_a_stretch(was: Noodle, now: Noodle, whole: Noodle, fork: Square, pulls: Int) {
  require is_stretch_of(was, whole)
  require now.pieces == was.left_after(fork, pulls) and now.length == was.length
  claim is_stretch_of(now, whole)
}

// It has the toppings that were served, and a stretch of each noodle.
pub spec fn is_left_from(plate: Plate, served: Plate) -> Bool {
  plate.noodles.size == served.noodles.size
    and plate.toppings.size == served.toppings.size
    and (every index, whole in served.noodles { is_stretch_of(plate.noodles[index], whole) })
    and every index, topping in served.toppings { plate.toppings[index].kind == topping.kind }
}

spec fn is_stretch_of(noodle: Noodle, whole: Noodle) -> Bool {
  noodle.length == whole.length
    and if noodle.pieces.first() is some(end) {
      whole.position_of(end.square) is some(start)
        and start + noodle.pieces.size <= whole.pieces.size
        and noodle.pieces == whole.pieces[start..start + noodle.pieces.size]
    }
}
