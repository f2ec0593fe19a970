// Whether the noodles that are left still join the meatballs.
import ./meal { is_finished, is_hopeless, played, twirled }
import ./noodle { Noodle }
import ./plate { Plate }
import ./square { Square, grid_size }

// Whether each square is inside, by the square's number.
type Region = [Bool; grid_size * grid_size]

pub fn are_joined(plate: Plate) -> Bool {
  claim result == not is_split(plate)
  claim result or is_hopeless(plate)

  prove every forks: List<Square> {
    if is_split(plate) { not is_finished(played(plate, forks)) }
  } by {
    split_is_hopeless(plate, forks)
  }

  meatballs = plate.toppings.filter(topping => topping.kind == :meatball)
  first = meatballs.first() else return true
  is_reached = reach(plate.noodles, first.square)
  meatballs.all(meatball => is_reached[meatball.square.number()])
}

// The squares that noodles join to this one.
fn reach(noodles: [Noodle], start: Square) -> Region {
  proved require start.is_on_plate()
  claim result[start.number()] and is_sealed(result, noodles)
  claim hangs_together(result, noodles, start)
  claim terminates

  var is_reached: Region = [false; grid_size * grid_size]
  is_reached[start.number()] = true
  while noodles.first_where(noodle => leads_out(noodle, is_reached)) is some(next) {
    invariant is_reached[start.number()] and hangs_together(is_reached, noodles, start)
    decreases count_outside(is_reached)

    prove every region: Region {
      if is_sealed(region, noodles) {
        every piece in next.pieces { region[piece.square.number()] == region[start.number()] }
      }
    }

    spec before = is_reached
    for done, piece in next.pieces {
      invariant is_reached[start.number()] and hangs_together(is_reached, noodles, start)
      invariant count_outside(is_reached) < count_outside(before)
        or (is_reached == before
          and every position in 0..done { before[next.pieces[position].square.number()] })

      is_reached[piece.square.number()] = true
    }
  }

  is_reached
}

fn leads_out(noodle: Noodle, region: Region) -> Bool {
  noodle.pieces.any(piece => region[piece.square.number()])
    and noodle.pieces.any(piece => not region[piece.square.number()])
}

// A border can be drawn between two of the meatballs, which no noodle crosses.
pub spec fn is_split(plate: Plate) -> Bool {
  any region: Region { splits(region, plate) }
}

spec fn splits(region: Region, plate: Plate) -> Bool {
  is_sealed(region, plate.noodles)
    and (any it in plate.toppings { it.kind == :meatball and region[it.square.number()] })
    and (any it in plate.toppings { it.kind == :meatball and not region[it.square.number()] })
}

// Each noodle is wholly inside the region or wholly outside.
spec fn is_sealed(region: Region, noodles: [Noodle]) -> Bool {
  every noodle in noodles {
    every a in noodle.pieces {
      every b in noodle.pieces { region[a.square.number()] == region[b.square.number()] }
    }
  }
}

spec fn count_outside(region: Region) -> Int { region.count(is_inside => not is_inside) }

// No part of the region can be sealed off from `start`.
spec fn hangs_together(region: Region, noodles: [Noodle], start: Square) -> Bool {
  start.is_on_plate() and every other: Region {
    if is_sealed(other, noodles) {
      every number, is_inside in region {
        if is_inside { other[number] == other[start.number()] }
      }
    }
  }
}

proof fn split_is_hopeless(plate: Plate, forks: [Square]) {
  require is_split(plate)
  claim not is_finished(played(plate, forks))

  // The same border splits the plate after each of a twirl's three pulls.
  if forks.first() is some(fork) {
    stays_split(plate, fork)
    stays_split(plate.pulled(fork), fork)
    stays_split(plate.pulled(fork).pulled(fork), fork)
    split_is_hopeless(twirled(plate, fork), forks[1..])
  }
}

proof fn stays_split(plate: Plate, fork: Square) {
  require is_split(plate)
  claim is_split(plate.pulled(fork))

  prove every region: Region {
    if splits(region, plate) { splits(region, plate.pulled(fork)) }
  } by {
    prove is_sealed(region, plate.pulled(fork).noodles)
    prove every index, topping in plate.toppings {
      region[plate.pulled(fork).toppings[index].square.number()] == region[topping.square.number()]
    }
  }
}
