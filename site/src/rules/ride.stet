// Where a twirl takes one topping, worked out without making the plates along the way. Nearly all
// of a search's twirls are last ones, and this rules most of those out for a fraction of the cost.
import ./meal { after_pulls, is_finished, pulls_per_twirl, twirled }
import ./noodle { Noodle }
import ./plate { Plate, Topping }
import ./square { Square }

// Whether the twirl would bring the meatballs together, with or without an olive.
pub fn would_gather(plate: Plate, fork: Square) -> Bool {
  claim result or not is_finished(twirled(plate, fork))

  var heap: Square? = none
  for index, topping in plate.toppings {
    invariant if heap is some(found) {
      twirled(plate, fork).toppings.has(Topping { kind: :meatball, square: found })
    }

    if topping.kind != :meatball { continue }
    square = landing(plate, index, fork)
    if heap is some(other) and other != square { return false }
    heap = square
  }

  true
}

fn landing(plate: Plate, topping: Int, fork: Square) -> Square {
  require 0 <= topping < plate.toppings.size
  claim result == twirled(plate, fork).toppings[topping].square

  var square = plate.toppings[topping].square
  for pulls in 0..pulls_per_twirl {
    invariant square == after_pulls(plate, fork, pulls).toppings[topping].square

    next = carry_after(plate, square, fork, pulls)

    // What the first pull leaves behind, the others do too.
    if pulls == 0 and next == square { return square }
    square = next
  }

  square
}

// A noodle's height in one square, and where the next pull takes that piece.
data Strand { height: Int, leads_to: Square }

spec fn strand_in(noodle: Noodle, square: Square, fork: Square) -> Strand? {
  Strand { height: try noodle.height_at(square), leads_to: noodle.slide(square, fork) }
}

fn carry_after(plate: Plate, square: Square, fork: Square, pulls: Size) -> Square {
  claim result == after_pulls(plate, fork, pulls).carry(square, fork)

  spec left = after_pulls(plate, fork, pulls).noodles
  var top: Strand? = none
  for index, noodle in plate.noodles {
    invariant top is none or any seen in 0..index { strand_in(left[seen], square, fork) == top }
    invariant every seen in 0..index {
      if left[seen].height_at(square) is some(height) {
        top is some(best) and height <= best.height
      }
    }

    strand = strand_after(noodle, square, fork, pulls) else continue
    if top is some(other) and other.height >= strand.height { continue }
    top = strand
  }

  top?.leads_to else square
}

// Returns none if the noodle isn't in the square after this many pulls.
fn strand_after(noodle: Noodle, square: Square, fork: Square, pulls: Size) -> Strand? {
  claim every now: Noodle {
    if now.pieces == noodle.left_after(fork, pulls) { result == strand_in(now, square, fork) }
  }

  here = try noodle.position_of(square)
  height = noodle.pieces[here].height
  held = noodle.position_of(fork) else return Strand { height, leads_to: square }
  is_left = (here <= held and pulls <= here) or (here >= held and pulls < noodle.pieces.size - here)
  if not is_left { return none }
  Strand { height, leads_to: noodle.pieces[here + (held - here).clamp(-1, 1)].square }
}
