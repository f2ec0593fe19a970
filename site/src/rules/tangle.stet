// Lays random noodles that only ever meet at right angles, so that each crossing is easy to read.
import random { Rng }
import ./noodle { Noodle, Piece }
import ./square { Direction, Square, all_squares }

const longest_noodle = 18
const tries_per_noodle = 40

pub fn tangle(edit rng: Rng, count: Int) -> List<Noodle> {
  var noodles = List<Noodle>()
  for _ in 0..count {
    var walks = List<List<Piece>>()
    for _ in 0..tries_per_noodle { walks.push(wander(edit rng, noodles)) }

    // A crossing is worth more than plain length, since that's where the puzzle is.
    best = walks.max_by(walk => walk.size + 2 * walk.count(piece => piece.height != 0))
      else panic("there's always a walk")
    if best.size >= 4 {
      noodles.push(Noodle.lay(best) else panic("a walk avoids itself"))
    }
  }

  noodles
}

fn wander(edit rng: Rng, laid: [Noodle]) -> List<Piece> {
  var square = rng.choice(all_squares.filter(it => is_bare(laid, it))) else return []
  var heading = Direction.all[rng.below(4)]
  var pieces: List<Piece> = [Piece { square }]
  while pieces.size < longest_noodle {
    ways = Direction.all.filter(
      way => (way == heading or is_bare(laid, square))
        and can_enter(laid, square.step(way), way)
        and not pieces.any(piece => piece.square == square.step(way))
    )
    if not ways.has(heading) or rng.chance(0.45) { heading = rng.choice(ways) else break }
    square = square.step(heading)
    height = if is_bare(laid, square) { 0 } else if rng.chance(0.5) { 1 } else { -1 }
    pieces.push(Piece { square, height })
  }

  // A noodle doesn't end in the middle of a crossing.
  while pieces.last() is some(last) and last.height != 0 { _ = pieces.pop() }
  pieces
}

fn is_bare(laid: [Noodle], square: Square) -> Bool {
  not laid.any(noodle => noodle.touches(square))
}

fn can_enter(laid: [Noodle], square: Square, heading: Direction) -> Bool {
  square.is_on_plate()
    and laid.all(noodle => not noodle.touches(square) or runs_across(noodle, square, heading))
}

// Whether the noodle goes straight through the square, at a right angle to `heading`.
pub fn runs_across(noodle: Noodle, square: Square, heading: Direction) -> Bool {
  position = noodle.position_of(square) else return false
  before = noodle.pieces.get(position - 1)?.square else return false
  after = noodle.pieces.get(position + 1)?.square else return false
  if heading is :left | :right { before.column == after.column } else { before.row == after.row }
}
