// Invents plates. The chef twirls a tangle first, and then puts the meatballs on squares whose
// riders ended up together, so there's always a way to finish.
import random { Rng }
import ./meal { twirled }
import ./noodle { Noodle }
import ./plate { Plate, Topping }
import ./square { Square, all_squares }
import ./tangle { tangle }

pub data Order { noodles: Int, meatballs: Size, olives: Size, twirls: Int }

const rehearsals = 60

// Returns a plate that can be finished in `order.twirls`, or fewer.
pub fn invent(edit rng: Rng, order: Order) -> Plate {
  noodles = tangle(edit rng, order.noodles)

  // Crossings start uncovered, so that the player can see which strand is on top.
  seats = all_squares.filter(square => noodles.count(noodle => noodle.touches(square)) == 1)
  var gathered = List<Square>()
  for _ in 0..rehearsals {
    haul = rehearse(edit rng, noodles, seats, order.twirls)
    if haul.size > gathered.size { gathered = haul }
  }

  meatballs = spread_out(edit rng, gathered, order.meatballs)
  olives = rng.sample(seats.filter(seat => not gathered.has(seat)), order.olives)
  Plate.serve(
    noodles,
    meatballs.map(square => Topping { kind: :meatball, square })
      + olives.map(square => Topping { kind: :olive, square }),
  )
}

// Twirls at random with a rider on every seat, and returns the seats of the largest heap's riders.
fn rehearse(edit rng: Rng, noodles: [Noodle], seats: [Square], twirls: Int) -> List<Square> {
  var plate = Plate.serve(noodles, seats.map(square => Topping { kind: :meatball, square }))
  for _ in 0..twirls {
    fork = rng.choice(all_squares.filter(square => plate.has_noodle(square))) else break
    plate = twirled(plate, fork)
  }

  var heaps = Map<Square, List<Square>>()
  for index, rider in plate.toppings { heaps.get_or_insert(rider.square, []).push(seats[index]) }
  heaps.values().max_by(heap => heap.size) else []
}

// Picks squares that are far from each other.
fn spread_out(edit rng: Rng, squares: [Square], count: Size) -> List<Square> {
  var picked = rng.sample(squares, 1)
  while picked.size < min(count, squares.size) {
    picked.push(squares.max_by(square => distance_to_nearest(square, picked)) else break)
  }

  picked
}

fn distance_to_nearest(square: Square, others: [Square]) -> Int {
  others.map(it => (it.column - square.column).abs() + (it.row - square.row).abs()).min() else 0
}
