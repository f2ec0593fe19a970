// One attempt at a plate: its twirls, and how it ends.
import ./noodle { pulls_add_up }
import ./plate { Kind, Plate, Topping, keeps_crossings, keeps_lengths }
import ./square { Square }

pub const pulls_per_twirl = 3

pub type Outcome = scattered | mouthful(Square) | spoiled(Square)

pub fn twirled(plate: Plate, fork: Square) -> Plate {
  claim keeps_lengths(plate, result)
  claim keeps_crossings(plate, result)
  claim keeps_toppings(plate, result)
  claim moves_only_riders(plate, result, fork)
  claim every index, noodle in plate.noodles {
    result.noodles[index].pieces == noodle.left_after(fork, 3)
  }

  claim plate.has_noodle(fork) or result == plate
  claim terminates
  claim never panics except ["deep recursion"]

  // A twirl is three pulls and nothing else, so each topping rides the top strand all the way.
  claim result == plate.pulled(fork).pulled(fork).pulled(fork)

  after_pulls(plate, fork, pulls_per_twirl)
}

// The plate partway through a twirl.
pub fn after_pulls(plate: Plate, fork: Square, pulls: Int) -> Plate {
  claim keeps_lengths(plate, result)
  claim keeps_crossings(plate, result)
  claim keeps_toppings(plate, result)
  claim moves_only_riders(plate, result, fork)
  claim every index, noodle in plate.noodles {
    result.noodles[index].pieces == noodle.left_after(fork, pulls)
  }

  claim result == pulled_repeatedly(plate, fork, pulls)

  if pulls <= 0 { return copy plate }
  earlier = after_pulls(plate, fork, pulls - 1)
  prove every index, noodle in plate.noodles {
    earlier.noodles[index].pulled(fork).pieces == noodle.left_after(fork, pulls)
  } by {
    pulls_add_up(noodle, earlier.noodles[index], fork, pulls - 1)
  }

  earlier.pulled(fork)
}

spec fn pulled_repeatedly(plate: Plate, fork: Square, times: Int) -> Plate {
  if times > 0 { pulled_repeatedly(plate, fork, times - 1).pulled(fork) } else { plate }
}

// No topping is lost, added or changed in kind, and those that share a square stay together.
spec fn keeps_toppings(before: Plate, after: Plate) -> Bool {
  after.toppings.size == before.toppings.size and every a, first in before.toppings {
    after.toppings[a].kind == first.kind and every b, second in before.toppings {
      if first.square == second.square { after.toppings[a].square == after.toppings[b].square }
    }
  }
}

// A topping stays put if it's at the fork, or if the fork hasn't caught the top strand beneath it.
spec fn moves_only_riders(before: Plate, after: Plate, fork: Square) -> Bool {
  after.toppings.size == before.toppings.size and every index, topping in before.toppings {
    is_caught = before.top_noodle(topping.square) is some(top) and before.noodles[top].touches(fork)
    if topping.square == fork or not is_caught { after.toppings[index].square == topping.square }
  }
}

// Toppings that share a square always move together, so an olive beside a meatball is there for
// good.
pub fn outcome_of(plate: Plate) -> Outcome {
  claim every square: Square { (result == :mouthful(square)) == is_mouthful(plate, square) }
  claim (result is :mouthful(_)) == is_finished(plate)
  claim (result is :spoiled(_)) == is_spoiled(plate)
  claim if result is :spoiled(_) { is_hopeless(plate) }
  claim if result is :spoiled(square) {
    every kind: Kind { plate.toppings.has(Topping { kind, square }) }
  }

  prove every forks: List<Square> {
    if is_spoiled(plate) { not is_finished(played(plate, forks)) }
  } by {
    spoiled_for_good(plate, forks)
  }

  meatballs = plate.toppings.filter(topping => topping.kind == :meatball)
  if meatballs.first_where(meatball => has_olive(plate, meatball.square)) is some(tainted) {
    return :spoiled(tainted.square)
  }

  first = meatballs.first() else return :scattered
  if meatballs.all(other => other.square == first.square) {
    :mouthful(first.square)
  } else {
    :scattered
  }
}

// Every square where a twirl at `fork` would leave an olive with a meatball.
pub fn clashes(plate: Plate, fork: Square) -> Set<Square> {
  claim every square: Square {
    result.has(square)
      == every kind: Kind { twirled(plate, fork).toppings.has(Topping { kind, square }) }
  }

  // A safe twirl never looks fatal, and a fatal one never looks safe.
  claim result.is_empty() == (outcome_of(twirled(plate, fork)) is not :spoiled(_))

  after = twirled(plate, fork)
  tainted = after.toppings.filter(it => it.kind == :meatball and has_olive(after, it.square))
  Set.of(tainted.map(meatball => meatball.square))
}

fn has_olive(plate: Plate, square: Square) -> Bool {
  plate.toppings.any(topping => topping.kind == :olive and topping.square == square)
}

// The brief's goal: this square has every meatball, and none of the olives.
spec fn is_mouthful(plate: Plate, square: Square) -> Bool {
  (any topping in plate.toppings { topping.kind == :meatball })
    and every topping in plate.toppings {
      (topping.square == square) == (topping.kind == :meatball)
    }
}

spec fn is_spoiled(plate: Plate) -> Bool {
  any a in plate.toppings {
    any b in plate.toppings { a.square == b.square and a.kind != b.kind }
  }
}

pub spec fn is_finished(plate: Plate) -> Bool {
  opaque

  any square: Square { is_mouthful(plate, square) }
}

// The plate after a twirl in each of these squares.
pub spec fn played(plate: Plate, forks: [Square]) -> Plate {
  fork = forks.first() else return plate
  played(twirled(plate, fork), forks[1..])
}

pub spec fn is_hopeless(plate: Plate) -> Bool {
  every forks: List<Square> { not is_finished(played(plate, forks)) }
}

// No order of this many twirls, or fewer, finishes the plate.
pub spec fn takes_more_than(plate: Plate, twirls: Int) -> Bool {
  every forks: List<Square> {
    if is_finished(played(plate, forks)) { forks.size > twirls }
  }
}

pub spec fn is_shortest_finish(plate: Plate, forks: [Square]) -> Bool {
  is_finished(played(plate, forks)) and takes_more_than(plate, forks.size - 1)
}

pub proof fn played_one_more(plate: Plate, forks: [Square], fork: Square) {
  claim played(plate, forks + [fork]) == twirled(played(plate, forks), fork)

  if forks.first() is some(first) { played_one_more(twirled(plate, first), forks[1..], fork) }
}

proof fn spoiled_for_good(plate: Plate, forks: [Square]) {
  require is_spoiled(plate)
  claim not is_finished(played(plate, forks))

  if forks.first() is some(fork) { spoiled_for_good(twirled(plate, fork), forks[1..]) }
}

// Each of these twirls finds a noodle, on a plate that's neither finished nor spoiled.
pub spec fn can_be_played(served: Plate, forks: [Square]) -> Bool {
  every done, fork in forks {
    reached = played(served, forks[..done])
    outcome_of(reached) == :scattered and reached.has_noodle(fork)
  }
}

// `forks` has the square of each twirl so far.
pub type Meal {
  pub readonly served: Plate,
  pub readonly forks: List<Square>,
  pub readonly plate: Plate,
  pub readonly twirls: Int,
}
  claim @plate == played(@served, @forks) and @twirls == @forks.size
  claim can_be_played(@served, @forks)

pub fn Meal.new(served: Plate) -> Meal {
  claim result.served == served and result.plate == served and result.twirls == 0

  Meal { served, forks: [], plate: served, twirls: 0 }
}

// Returns none if these twirls couldn't have been played.
pub fn Meal.replay(served: Plate, forks: [Square]) -> Meal? {
  claim (result is not none) == can_be_played(served, forks)
  claim if result is some(meal) { meal.served == served and meal.forks == forks }

  var meal = Meal(served)
  for fork in forks {
    if not meal.twirl(fork) { return none }
  }

  meal
}

pub fn Meal.outcome(self) -> Outcome {
  claim every square: Square { (result == :mouthful(square)) == is_mouthful(@plate, square) }
  claim (result is :spoiled(_)) == is_spoiled(@plate)

  outcome_of(@plate)
}

// Returns false, and costs nothing, if the meal is over or the square is bare.
pub fn Meal.twirl(edit self, fork: Square) -> Bool {
  claim result == (old @outcome() == :scattered and old @plate.has_noodle(fork))
  claim if result {
    @plate == twirled(old @plate, fork) and @twirls == old @twirls + 1
  }

  claim if result { @served == old @served and @forks == old @forks + [fork] }
  claim if not result { identical(self, old self) }

  if @outcome() != :scattered or not @plate.has_noodle(fork) { return false }
  proof played_one_more(@served, @forks, fork)
  prove every done in 0..=@forks.size { (@forks + [fork])[..done] == @forks[..done] }
  @plate = twirled(@plate, fork)
  @forks.push(fork)
  @twirls += 1
  true
}
