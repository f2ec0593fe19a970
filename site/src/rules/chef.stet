// Invents puzzles. The chef twirls a tangle first, and puts the meatballs on squares whose riders
// ended up together, so there's always a way to finish. Olives then block every shorter way.
import random { Rng }
import ./meal { is_finished, is_shortest_finish, outcome_of, played, takes_more_than, twirled }
import ./noodle { Noodle }
import ./plate { Plate, Topping }
import ./puzzle { Puzzle, finishes }
import ./solver { solve }
import ./square { Square, all_squares }
import ./tangle { tangle }

part proofs/chef

pub data Order { noodles: Int, meatballs: Size, olives: Size, par: Int } where par >= 2

// What the page orders. A higher par would take too long to confirm while the player waits.
pub const special_order = Order { noodles: 4, meatballs: 4, olives: 5, par: 3 }

const rehearsals = 60

// Makes one attempt, which often comes to nothing.
pub fn invent(edit rng: Rng, order: Order) -> Puzzle? {
  claim if result is some(puzzle) {
    puzzle.solution.size == order.par and is_shortest_finish(puzzle.plate, puzzle.solution)
  }

  noodles = tangle(edit rng, order.noodles)
  var plans = List<List<Square>>()
  for _ in 0..rehearsals { plans.push(random_twirls(edit rng, noodles, order.par)) }
  solution = try plans.max_by(plan => heaps(noodles, plan).map(heap => heap.size).max() else 0)
  gathered = try heaps(noodles, solution).max_by(heap => heap.size)
  if solution.size < order.par or gathered.size < order.meatballs { return none }

  meatballs = spread_out(edit rng, gathered, order.meatballs)
  spare = seats(noodles).filter(seat => not gathered.has(seat))
  var olives = List<Square>()
  while solve(garnish(noodles, meatballs, olives), order.par - 1) is :solved(shortcut) {
    if olives.size == order.olives { return none }
    swept = try heaps(noodles, shortcut).first_where(heap => heap.has(meatballs[0]))
    olives.push(try rng.choice(swept.filter(seat => spare.has(seat))))
  }

  spec searched = garnish(noodles, meatballs, olives)
  decoys = rng.sample(spare.filter(seat => not olives.has(seat)), order.olives - olives.size)
  plate = garnish(noodles, meatballs, olives + decoys)
  if not finishes(plate, solution) { return none }
  proof olives_never_help(searched, plate, order.par - 1)
  Puzzle { plate, solution }
}

fn garnish(noodles: [Noodle], meatballs: [Square], olives: [Square]) -> Plate {
  wanted = meatballs.map(square => Topping { kind: :meatball, square })
  unwanted = olives.map(square => Topping { kind: :olive, square })
  Plate.serve(noodles, wanted + unwanted) else panic("a tangle has no level strands")
}

// Where a topping may start. Crossings are left clear, so that the player can see what's on top.
fn seats(noodles: [Noodle]) -> List<Square> {
  all_squares.filter(square => noodles.count(noodle => noodle.touches(square)) == 1)
}

fn random_twirls(edit rng: Rng, noodles: [Noodle], count: Int) -> List<Square> {
  var plate = garnish(noodles, [], []), forks = List<Square>()
  for _ in 0..count {
    fork = rng.choice(all_squares.filter(square => plate.has_noodle(square))) else break
    plate = twirled(plate, fork)
    forks.push(fork)
  }

  forks
}

// Groups the seats whose riders these twirls would bring together.
fn heaps(noodles: [Noodle], forks: [Square]) -> List<List<Square>> {
  starts = seats(noodles)
  var plate = garnish(noodles, starts, [])
  for fork in forks { plate = twirled(plate, fork) }

  var groups = Map<Square, List<Square>>()
  for index, rider in plate.toppings { groups.get_or_insert(rider.square, []).push(starts[index]) }
  groups.values()
}

// Picks squares that are far from each other.
fn spread_out(edit rng: Rng, squares: [Square], count: Size) -> List<Square> {
  var picked = rng.sample(squares, 1)
  while picked.size < min(count, squares.size) {
    picked.push(squares.max_by(square => distance_to_nearest(square, picked)) else break)
  }

  picked
}

fn distance_to_nearest(square: Square, others: [Square]) -> Int {
  others.map(it => (it.column - square.column).abs() + (it.row - square.row).abs()).min() else 0
}
