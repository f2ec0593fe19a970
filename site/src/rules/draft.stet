// The plate in the kitchen, and the finished edits that change it. A noodle that's still being laid
// is in laying.stet.
import ./kitchen_rules { Refusal, check_noodles, check_toppings, obeys_the_kitchen }
import ./noodle { Noodle, Piece }
import ./plate { Plate, Topping, lies_over }
import ./square { Square }

pub type Draft { pub name: Text, pub readonly plate: Plate }
  claim obeys_the_kitchen(@plate)

pub fn Draft.empty() -> Draft {
  Draft { name: "", plate: Plate.serve([], []) else panic("an empty plate has no faults") }
}

pub fn Draft.new(name: Str, plate: Plate) -> Draft fails Refusal {
  claim succeeds == obeys_the_kitchen(plate)
  claim if succeeds { result.name == name and result.plate == plate }

  check_noodles(plate.noodles)
  check_toppings(plate)
  Draft { name, plate }
}

// Wherever two of `after` meet, they're in the order of the same two of `before`.
pub spec fn keeps_order(before: [Noodle], after: [Noodle], square: Square) -> Bool {
  after.size == before.size and every a, first in after {
    every b, second in after {
      lies_over(first, second, square) == lies_over(before[a], before[b], square)
    }
  }
}

pub spec fn keeps_paths(before: [Noodle], after: [Noodle]) -> Bool {
  after.size == before.size
    and every index, noodle in after { noodle.path() == before[index].path() }
}

pub fn Draft.with_new_noodle(self, path: [Square]) -> Draft fails Refusal {
  claim if succeeds {
    count = @plate.noodles.size
    result.plate.toppings == @plate.toppings
      and result.plate.noodles.size == count + 1
      and result.plate.noodles[..count] == @plate.noodles
      and result.plate.noodles[count].path() == path
      and every square in path { result.plate.top_noodle(square) == count }
  }

  noodle = Noodle.lay(path.map(square => Piece { square, height: @height_above(square) })) else {
    fail if Set.of(path).size < path.size { Refusal.meets_itself } else { Refusal.jumps }
  }

  @replated(@plate.noodles + [noodle], @plate.toppings)
}

// Lays one of the noodles along another path. It keeps its place among them, and so its flavor.
pub fn Draft.with_noodle_relaid(self, index: Int, path: [Square]) -> Draft fails Refusal {
  require 0 <= index < @plate.noodles.size
  spec was = @plate.noodles[index]
  claim if path == was.path() or path == was.path().reversed() {
    succeeds and result == self
  } else if succeeds {
    result.plate.noodles[index].path() == path
  }

  claim if succeeds {
    result.name == @name
      and result.plate.noodles.size == @plate.noodles.size
      and every other, noodle in @plate.noodles {
        other == index or result.plate.noodles[other] == noodle
      }
  }

  claim if succeeds {
    result.plate.toppings == @plate.toppings.filter(it => result.plate.has_noodle(it.square))
  }

  // It's on top wherever it's new, and only Swap changes the order at a crossing that remains.
  claim if succeeds {
    every square in path {
      was.touches(square) or result.plate.top_noodle(square) == index
    }
  }

  claim if succeeds {
    every square: Square {
      if was.touches(square) == result.plate.noodles[index].touches(square) {
        keeps_order(@plate.noodles, result.plate.noodles, square)
      }
    }
  }

  before = @plate.noodles[index]
  if path == before.path() or path == before.path().reversed() { return self }

  // It's refused for the same reason as a new noodle would be.
  _ = @without_nth_noodle(index).with_new_noodle(path)
  pieces = path.map(square => Piece {
    square,
    height: before.height_at(square) else @height_above(square),
  })

  var noodles = @plate.noodles
  noodles[index] = Noodle.lay(pieces) else panic("it was just laid as a new noodle")
  @replated(noodles, toppings_on(noodles, @plate.toppings))
}

pub fn Draft.without_top_noodle(self, square: Square) -> Draft fails Refusal {
  claim if succeeds {
    @plate.top_noodle(square) is some(top)
      and result.plate.noodles == @plate.noodles[..top] + @plate.noodles[top + 1..]
      and result.plate.toppings == @plate.toppings.filter(it => result.plate.has_noodle(it.square))
  }

  @without_nth_noodle(@plate.top_noodle(square) else fail Refusal.no_noodle(square))
}

fn Draft.without_nth_noodle(self, index: Int) -> Draft fails Refusal {
  rest = @plate.noodles[..index] + @plate.noodles[index + 1..]
  @replated(rest, toppings_on(rest, @plate.toppings))
}

fn toppings_on(noodles: [Noodle], toppings: [Topping]) -> List<Topping> {
  toppings.filter(it => noodles.any(noodle => noodle.touches(it.square)))
}

pub fn Draft.swapped(self, square: Square) -> Draft fails Refusal {
  claim if succeeds {
    result.plate.toppings == @plate.toppings and keeps_paths(@plate.noodles, result.plate.noodles)
  }

  claim if succeeds { result.plate.top_noodle(square) != @plate.top_noodle(square) }
  claim if succeeds {
    every other: Square {
      other == square or keeps_order(@plate.noodles, result.plate.noodles, other)
    }
  }

  height = @height_above(square)
  lower = @plate.noodles.find_where(it => it.height_at(square) is some(own) and own < height - 1)
    else fail Refusal.no_crossing(square)
  var noodles = @plate.noodles
  noodles[lower] = noodles[lower].with_height(square, height)
  @replated(noodles, @plate.toppings)
}

pub fn Draft.with_topping(self, topping: Topping) -> Draft fails Refusal {
  claim if succeeds {
    result.plate.noodles == @plate.noodles and result.plate.toppings == @plate.toppings + [topping]
  }

  if not @plate.has_noodle(topping.square) { fail Refusal.no_noodle(topping.square) }
  @replated(@plate.noodles, @plate.toppings + [topping])
}

pub fn Draft.without_topping(self, square: Square) -> Draft fails Refusal {
  claim if succeeds {
    result.plate.noodles == @plate.noodles
      and result.plate.toppings == @plate.toppings.filter(it => it.square != square)
  }

  if not @plate.toppings.any(it => it.square == square) { fail Refusal.no_topping(square) }
  @replated(@plate.noodles, @plate.toppings.filter(it => it.square != square))
}

// A piece at this height would lie just over all the noodles in the square.
fn Draft.height_above(self, square: Square) -> Int {
  top = @plate.top_noodle(square) else return 0
  1 + (@plate.noodles[top].height_at(square) else panic("the uppermost noodle is there"))
}

// Every edit ends here, where the whole plate is checked against the kitchen's rules.
fn Draft.replated(self, noodles: [Noodle], toppings: [Topping]) -> Draft fails Refusal {
  claim if succeeds {
    result.plate.noodles == noodles and result.plate.toppings == toppings
  }

  Draft(@name, Plate.serve(noodles, toppings) else panic("no edit leaves two strands level"))
}
