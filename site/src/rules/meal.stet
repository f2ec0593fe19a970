// One attempt at a plate: its twirls, and how it ends.
import ./plate { Plate, keeps_crossings, keeps_lengths }
import ./square { Square }

pub const pulls_per_twirl = 3

pub type Outcome = scattered | mouthful(Square) | spoiled(Square)

pub fn twirled(plate: Plate, fork: Square) -> Plate {
  claim keeps_lengths(plate, result)
  claim keeps_crossings(plate, result)

  after_pulls(plate, fork, pulls_per_twirl)
}

// The plate partway through a twirl.
pub fn after_pulls(plate: Plate, fork: Square, pulls: Int) -> Plate {
  claim keeps_lengths(plate, result)
  claim keeps_crossings(plate, result)

  if pulls <= 0 { copy plate } else { after_pulls(plate, fork, pulls - 1).pulled(fork) }
}

// Toppings that share a square always move together, so an olive beside a meatball is there for
// good.
pub fn outcome_of(plate: Plate) -> Outcome {
  claim every square: Square { (result == :mouthful(square)) == is_mouthful(plate, square) }
  claim (result is :spoiled(_)) == any a in plate.toppings {
    any b in plate.toppings { a.square == b.square and a.kind != b.kind }
  }

  meatballs = plate.toppings.filter(topping => topping.kind == :meatball)
  if meatballs.first_where(meatball => has_olive(plate, meatball.square)) is some(tainted) {
    return :spoiled(tainted.square)
  }

  first = meatballs.first() else return :scattered
  if meatballs.all(other => other.square == first.square) {
    :mouthful(first.square)
  } else {
    :scattered
  }
}

fn has_olive(plate: Plate, square: Square) -> Bool {
  plate.toppings.any(topping => topping.kind == :olive and topping.square == square)
}

// The brief's goal: this square has every meatball, and none of the olives.
spec fn is_mouthful(plate: Plate, square: Square) -> Bool {
  (any topping in plate.toppings { topping.kind == :meatball })
    and every topping in plate.toppings {
      (topping.square == square) == (topping.kind == :meatball)
    }
}

pub type Meal { pub readonly plate: Plate, pub readonly twirls: Int }

pub fn Meal.new(take plate: Plate) -> Meal { Meal { plate, twirls: 0 } }

pub fn Meal.outcome(self) -> Outcome { outcome_of(@plate) }

// Returns false, and costs nothing, if the meal is over or the square is bare.
pub fn Meal.twirl(edit self, fork: Square) -> Bool {
  claim result == (old @outcome() == :scattered and old @plate.has_noodle(fork))
  claim if result {
    @plate == twirled(old @plate, fork) and @twirls == old @twirls + 1
  }

  claim if not result { identical(self, old self) }

  if @outcome() != :scattered or not @plate.has_noodle(fork) { return false }
  @plate = twirled(@plate, fork)
  @twirls += 1
  true
}
