// A special as the browser keeps it.
import json { Json }
import ./chef { special_order }
import ./meal { is_shortest_finish }
import ./noodle { Noodle, Piece }
import ./plate { Plate, Topping }
import ./puzzle { Puzzle, finishes }
import ./solver { solve }
import ./square { Square }

pub data Chalkboard {
  noodles: List<List<Piece>> = [],
  toppings: List<Topping> = [],
  solution: List<Square> = [],
}

pub Chalkboard is Json

pub fn Chalkboard.new(puzzle: Puzzle) -> Chalkboard {
  Chalkboard {
    noodles: puzzle.plate.noodles.map(noodle => noodle.pieces),
    toppings: puzzle.plate.toppings,
    solution: puzzle.solution,
  }
}

// Returns none if it has been damaged, and is no longer a special with the par that it gives.
pub fn Chalkboard.puzzle(self) -> Puzzle? {
  claim if result is some(puzzle) { is_shortest_finish(puzzle.plate, puzzle.solution) }
  claim if result is some(puzzle) { Chalkboard(puzzle) == self }

  if not @fits_the_order() { return none }
  var noodles = List<Noodle>()
  for pieces in @noodles { noodles.push(try Noodle.lay(pieces)) }
  plate = try Plate.serve(noodles, @toppings)
  if not finishes(plate, @solution) { return none }
  if solve(plate, @solution.size - 1) is :solved(_) { return none }
  Puzzle { plate, solution: @solution }
}

// The chef cooks nothing else, and anything else might be too slow to solve or impossible to draw.
fn Chalkboard.fits_the_order(self) -> Bool {
  @solution.size == special_order.par
    and @toppings.size <= special_order.meatballs + special_order.olives
    and @noodles.size <= special_order.noodles
    and @noodles.all(pieces => not pieces.is_empty() and pieces.all(it => -1 <= it.height <= 1))
}
