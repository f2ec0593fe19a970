// A plate of noodles and toppings, and the one move that changes it: a pull of the fork.
import ./noodle { Noodle }
import ./square { Square }

pub type Kind = meatball | olive
pub data Topping { kind: Kind, square: Square }

// Other files can only serve a plate and pull it, so the claims on `pulled` cover all of play.
pub type Plate { pub readonly noodles: List<Noodle>, pub readonly toppings: List<Topping> }
  claim are_layered(@noodles)
  claim every topping in @toppings { topping.square.is_on_plate() }

// Wherever two noodles meet, one is above the other.
pub spec fn are_layered(noodles: [Noodle]) -> Bool {
  every square: Square {
    every a, first in noodles {
      every b, second in noodles {
        if a != b and first.height_at(square) is some(height) { second.height_at(square) != height }
      }
    }
  }
}

fn has_no_level_strands(noodles: [Noodle]) -> Bool {
  claim result == are_layered(noodles)

  every later in 0..noodles.size {
    every earlier in 0..later {
      noodles[later].pieces.all(piece => noodles[earlier].height_at(piece.square) != piece.height)
    }
  }
}

// Returns none if a topping is off the plate, or if two strands are level in a square, since a
// rider there could go with either.
pub fn Plate.serve(take noodles: List<Noodle>, take toppings: List<Topping>) -> Plate? {
  claim (result is not none)
    == (are_layered(old noodles) and every topping in old toppings { topping.square.is_on_plate() })
  claim if result is some(plate) {
    plate.noodles == old noodles and plate.toppings == old toppings
  }

  if not has_no_level_strands(noodles) { return none }
  if not toppings.all(topping => topping.square.is_on_plate()) { return none }
  Plate { noodles, toppings }
}

// Which noodle is uppermost in this square.
pub fn Plate.top_noodle(self, square: Square) -> Int? {
  claim match result {
    some(top) => @is_uppermost(top, square)
    none => every noodle in @noodles { not noodle.touches(square) }
  }

  var top: Int? = none, top_height = 0
  for index, noodle in @noodles {
    invariant if top is some(at) {
      0 <= at < index and @noodles[at].height_at(square) == top_height
    }

    invariant every earlier in 0..index {
      if @noodles[earlier].height_at(square) is some(seen) {
        top is not none and seen <= top_height
      }
    }

    height = noodle.height_at(square) else continue
    if top is none or height > top_height { (top, top_height) = (index, height) }
  }

  top
}

// If toppings hide a crossing in this square, which noodle they ride on.
pub fn Plate.hidden_carrier(self, square: Square) -> Int? {
  claim (result is not none)
    == ((any topping in @toppings { topping.square == square })
      and @noodles.count(noodle => noodle.touches(square)) >= 2)
  claim if result is some(top) { @is_uppermost(top, square) }

  if not @toppings.any(topping => topping.square == square) { return none }
  if @noodles.count(noodle => noodle.touches(square)) > 1 { @top_noodle(square) } else { none }
}

// Where one pull takes whatever is riding in this square.
pub fn Plate.carry(self, square: Square, fork: Square) -> Square {
  top = @top_noodle(square) else return square
  @noodles[top].slide(square, fork)
}

// Draws every noodle under the fork one square inward from both ends, along with its riders.
pub fn Plate.pulled(self, fork: Square) -> Plate {
  claim keeps_lengths(self, result)
  claim keeps_crossings(self, result)
  claim every index, noodle in @noodles { result.noodles[index] == noodle.pulled(fork) }
  claim result.toppings.size == @toppings.size
  claim every index, topping in @toppings {
    moved = result.toppings[index]
    moved.kind == topping.kind and @rides_top_strand(topping.square, moved.square, fork)
  }

  // Toppings that share a square never part, which is why an olive ends the meal.
  claim every a, first in @toppings {
    every b, second in @toppings {
      if first.square == second.square { result.toppings[a].square == result.toppings[b].square }
    }
  }

  // A noodle is never pulled out from under a topping, except at the fork itself.
  claim every index, topping in @toppings {
    if @has_noodle(topping.square) and topping.square != fork {
      result.has_noodle(result.toppings[index].square)
    }
  }

  Plate {
    noodles: @noodles.map(noodle => noodle.pulled(fork)),
    toppings: @toppings.map(topping => Topping { ..topping, square: @carry(topping.square, fork) }),
  }
}

pub fn Plate.has_noodle(self, square: Square) -> Bool {
  claim result == any noodle in @noodles {
    any piece in noodle.pieces { piece.square == square }
  }

  @noodles.any(noodle => noodle.touches(square))
}

// The brief's first rule: each noodle's length on the plate plus its length on the fork never
// changes.
pub spec fn keeps_lengths(before: Plate, after: Plate) -> Bool {
  after.noodles.size == before.noodles.size and every index, was in before.noodles {
    now = after.noodles[index]
    now.pieces.size + now.wound == was.pieces.size + was.wound
  }
}

// The second rule: a topping moves only with the uppermost strand beneath it.
spec fn Plate.rides_top_strand(self, from: Square, to: Square, fork: Square) -> Bool {
  if not @has_noodle(from) { return to == from }
  any index, noodle in @noodles {
    @is_uppermost(index, from) and to == noodle.slide(from, fork)
  }
}

// The third rule: strands keep their over-and-under order at every crossing that remains.
pub spec fn keeps_crossings(before: Plate, after: Plate) -> Bool {
  after.noodles.size == before.noodles.size and every square: Square {
    every a, first in after.noodles {
      every b, second in after.noodles {
        if first.touches(square) and second.touches(square) {
          lies_over(first, second, square)
            == lies_over(before.noodles[a], before.noodles[b], square)
        }
      }
    }
  }
}

// This noodle lies over every other in the square, so there can't be two.
spec fn Plate.is_uppermost(self, top: Int, square: Square) -> Bool {
  @noodles.get(top) is some(noodle) and noodle.touches(square) and every index, other in @noodles {
    if index != top and other.touches(square) { lies_over(noodle, other, square) }
  }
}

pub spec fn lies_over(upper: Noodle, lower: Noodle, square: Square) -> Bool {
  upper.height_at(square) is some(high) and lower.height_at(square) is some(low) and high > low
}
