// Where a twirl takes one topping, worked out without making the plates along the way. Nearly all
// of a search's twirls are last ones, and this rules most of those out for a fraction of the cost.
import ./meal { is_finished, pulls_per_twirl, twirled }
import ./noodle { Noodle }
import ./plate { Plate }
import ./square { Square }

// Whether the twirl would bring the meatballs together, with or without an olive.
pub fn would_gather(plate: Plate, fork: Square) -> Bool {
  claim result or not is_finished(twirled(plate, fork))

  var heap: Square? = none
  for index, topping in plate.toppings {
    if topping.kind != :meatball { continue }
    square = landing(plate, index, fork)
    if heap is some(other) and other != square { return false }
    heap = square
  }

  true
}

fn landing(plate: Plate, topping: Int, fork: Square) -> Square {
  require 0 <= topping < plate.toppings.size
  claim result == twirled(plate, fork).toppings[topping].square

  var square = plate.toppings[topping].square
  for pulls in 0..pulls_per_twirl {
    next = top_strand(plate, square, fork, pulls)?.leads_to else square

    // What the first pull leaves behind, the others do too.
    if pulls == 0 and next == square { return square }
    square = next
  }

  square
}

// A noodle's height in one square, and where the next pull takes that piece.
data Strand { height: Int, leads_to: Square }

fn top_strand(plate: Plate, square: Square, fork: Square, pulls: Int) -> Strand? {
  var top: Strand? = none
  for noodle in plate.noodles {
    strand = strand_after(noodle, square, fork, pulls) else continue
    if top is some(other) and other.height >= strand.height { continue }
    top = strand
  }

  top
}

// Returns none if the noodle isn't in the square after this many pulls.
fn strand_after(noodle: Noodle, square: Square, fork: Square, pulls: Int) -> Strand? {
  here = try noodle.position_of(square)
  height = noodle.pieces[here].height
  held = noodle.position_of(fork) else return Strand { height, leads_to: square }
  is_left = (here <= held and pulls <= here) or (here >= held and pulls < noodle.pieces.size - here)
  if not is_left { return none }
  Strand { height, leads_to: noodle.pieces[here + (held - here).clamp(-1, 1)].square }
}
