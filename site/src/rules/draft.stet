// The plate in the kitchen, and the finished edits that change it. A noodle that's still being laid
// is in laying.stet.
import ./kitchen_rules { Refusal, check_noodles, check_toppings, obeys_the_kitchen }
import ./noodle { Noodle, Piece }
import ./plate { Plate, Topping, lies_over }
import ./square { Square }

pub type Draft { pub name: Text, pub readonly plate: Plate }
  claim obeys_the_kitchen(@plate)

pub fn Draft.empty() -> Draft {
  Draft { name: "", plate: Plate.serve([], []) else panic("an empty plate has no faults") }
}

pub fn Draft.new(name: Str, plate: Plate) -> Draft fails Refusal {
  claim succeeds == obeys_the_kitchen(plate)
  claim if succeeds { result.name == name and result.plate == plate }

  check_noodles(plate.noodles)
  check_toppings(plate)
  Draft { name, plate }
}

// Wherever two of `after` meet, they're in the order of the same two of `before`.
pub spec fn keeps_order(before: [Noodle], after: [Noodle], square: Square) -> Bool {
  after.size == before.size and every a, first in after {
    every b, second in after {
      lies_over(first, second, square) == lies_over(before[a], before[b], square)
    }
  }
}

pub spec fn keeps_paths(before: [Noodle], after: [Noodle]) -> Bool {
  after.size == before.size
    and every index, noodle in after { noodle.path() == before[index].path() }
}

pub fn Draft.with_noodle(self, path: [Square]) -> Draft fails Refusal {
  claim if succeeds {
    count = @plate.noodles.size
    result.plate.toppings == @plate.toppings
      and result.plate.noodles.size == count + 1
      and result.plate.noodles[..count] == @plate.noodles
      and result.plate.noodles[count].path() == path
      and every square in path { result.plate.top_noodle(square) == count }
  }

  noodle = Noodle.lay(path.map(square => Piece { square, height: @height_above(square) })) else {
    fail if Set.of(path).size < path.size { Refusal.meets_itself } else { Refusal.jumps }
  }

  @holding(@plate.noodles + [noodle], @plate.toppings)
}

// Which noodle has an end in this square. Noodles never meet at an end, so no other is there.
fn Draft.noodle_ending_at(self, square: Square) -> Int? {
  claim match result {
    some(index) => 0 <= index < @plate.noodles.size and ends_at(@plate.noodles[index], square)
    none => every noodle in @plate.noodles { not ends_at(noodle, square) }
  }

  @plate.noodles.find_where(
    it => it.position_of(square) is some(at) and (at == 0 or at == it.pieces.size - 1)
  )
}

spec fn ends_at(noodle: Noodle, square: Square) -> Bool {
  noodle.path().first() == square or noodle.path().last() == square
}

// Lays one of the noodles along another path. It keeps its place among them, and so its flavor.
fn Draft.relaid(self, index: Int, path: [Square]) -> Draft fails Refusal {
  require 0 <= index < @plate.noodles.size
  spec was = @plate.noodles[index]
  claim if path == was.path() or path == was.path().reversed() {
    succeeds and result == self
  } else if succeeds {
    result.plate.noodles[index].path() == path
  }

  claim if succeeds {
    result.name == @name
      and result.plate.noodles.size == @plate.noodles.size
      and every other, noodle in @plate.noodles {
        other == index or result.plate.noodles[other] == noodle
      }
  }

  claim if succeeds {
    result.plate.toppings == @plate.toppings.filter(it => result.plate.has_noodle(it.square))
  }

  // No topping is lost while its square still has a noodle.
  claim if succeeds {
    every topping in @plate.toppings {
      if result.plate.has_noodle(topping.square) { result.plate.toppings.has(topping) }
    }
  }

  // It's on top wherever it's new, and only Swap changes the order at a crossing that remains.
  claim if succeeds {
    every square in path {
      was.touches(square) or result.plate.top_noodle(square) == index
    }
  }

  claim if succeeds {
    every square: Square {
      if was.touches(square) == result.plate.noodles[index].touches(square) {
        keeps_order(@plate.noodles, result.plate.noodles, square)
      }
    }
  }

  before = @plate.noodles[index]
  if path == before.path() or path == before.path().reversed() { return self }

  // It's refused for the same reason as a new noodle would be.
  _ = @without(index).with_noodle(path)
  pieces = path.map(square => Piece {
    square,
    height: before.height_at(square) else @height_above(square),
  })

  var noodles = @plate.noodles
  noodles[index] = Noodle.lay(pieces) else panic("it was just laid as a new noodle")
  @holding(noodles, toppings_on(noodles, @plate.toppings))
}

// Which noodle has been picked up, if `path` is being laid. A new noodle can't begin on another, so
// a path that begins at a noodle's end is that noodle. The draft keeps it until it's finished.
pub fn Draft.held(self, path: [Square]) -> Int? { @noodle_ending_at(try path.first()) }

// What lies on the plate while `path` is being laid. A noodle that's held leaves an empty one in
// its place, so that the others keep their flavors.
pub fn Draft.plate_under(self, path: [Square]) -> Plate {
  index = @held(path) else return @plate
  var noodles = @plate.noodles
  noodles[index] = Noodle.lay([]) else panic("an empty noodle has no faults")
  Plate.serve(noodles, @plate.toppings) else panic("lifting a noodle leaves no two strands level")
}

// Finishes the noodle that's being laid, whether it's new or was picked up.
pub fn Draft.with_path(self, path: [Square]) -> Draft fails Refusal {
  if @held(path) is some(index) { @relaid(index, path) } else { @with_noodle(path) }
}

// Leads a noodle that's being laid along a row or a column to `target`. It may still be too short,
// or be halfway through a crossing. If none is being laid, it picks up any that ends there.
pub fn Draft.lead(self, path: [Square], target: Square) -> List<Square> fails Refusal {
  // Either end picks up the whole noodle, and leads from that end.
  claim if path.is_empty() and @noodle_ending_at(target) is some(index) {
    whole = @plate.noodles[index].path()
    succeeds and result.last() == target and (result == whole or result == whole.reversed())
  }

  // A press never slants.
  claim if succeeds and path.last() is some(tip) { are_in_line(tip, target) }

  if path.is_empty() and @noodle_ending_at(target) is some(index) {
    whole = @plate.noodles[index].path()
    return if whole.last() == target { whole } else { whole.reversed() }
  }

  var longer: List<Square> = path
  while longer.last() != target {
    invariant if path.last() is some(start) { longer == path or are_in_line(start, target) }

    longer.push(if longer.last() is some(tip) { step_toward(tip, target) } else { target })
  }

  _ = @with_path(longer) catch reason {
    is_midway = reason == :bad_meeting(target) and longer.size > 1
    if reason != :too_short and not is_midway { fail reason }
  }

  longer
}

spec fn are_in_line(a: Square, b: Square) -> Bool { a.row == b.row or a.column == b.column }

fn step_toward(from: Square, to: Square) -> Square fails Refusal {
  if from.column != to.column and from.row != to.row { fail Refusal.jumps }
  Square {
    column: from.column + (to.column - from.column).clamp(-1, 1),
    row: from.row + (to.row - from.row).clamp(-1, 1),
  }
}

// Leads a noodle as a press does, except that it can cut a corner.
pub fn Draft.drag(self, path: [Square], target: Square) -> List<Square> fails Refusal {
  // A drag gives only what a press would, or two in turn.
  claim if succeeds {
    (@lead(path, target) returns led and result == led)
      or any corner: Square { @lead_by(path, corner, target) returns led and result == led }
  }

  // It's never stopped where a press would get through, or while there's a way round the corner.
  claim if @lead(path, target) succeeds { succeeds }
  claim every corner: Square {
    if path.last() is some(tip) and tip.is_beside(corner) and corner.is_beside(target) {
      if @lead_by(path, corner, target) succeeds and not are_in_line(tip, target) { succeeds }
    }
  }

  (ahead, aside) = corners_toward(path, target) else return @lead(path, target)
  @lead_by(path, ahead, target) catch reason {
    @lead_by(path, aside, target) catch other {
      fail if ahead.is_on_plate() { reason } else { other }
    }
  }
}

fn Draft.lead_by(self, path: [Square], corner: Square, target: Square) -> List<Square>
    fails Refusal {
  @lead(@lead(path, corner), target)
}

// The two squares between a path's last and one that's diagonally next to it. The first is in the
// row or column that the path was running in.
fn corners_toward(path: [Square], target: Square) -> (Square, Square)? {
  tip = try path.last()
  if (target.column - tip.column).abs() != 1 or (target.row - tip.row).abs() != 1 { return none }
  (in_row, in_column) = (Square { ..tip, column: target.column }, Square { ..tip, row: target.row })
  if path.get(path.size - 2)?.column == tip.column {
    (in_column, in_row)
  } else {
    (in_row, in_column)
  }
}

// Removes the uppermost noodle in this square.
pub fn Draft.without_noodle(self, square: Square) -> Draft fails Refusal {
  claim if succeeds {
    @plate.top_noodle(square) is some(top)
      and result.plate.noodles == @plate.noodles[..top] + @plate.noodles[top + 1..]
      and result.plate.toppings == @plate.toppings.filter(it => result.plate.has_noodle(it.square))
  }

  @without(@plate.top_noodle(square) else fail Refusal.no_noodle(square))
}

fn Draft.without(self, index: Int) -> Draft fails Refusal {
  rest = @plate.noodles[..index] + @plate.noodles[index + 1..]
  @holding(rest, toppings_on(rest, @plate.toppings))
}

fn toppings_on(noodles: [Noodle], toppings: [Topping]) -> List<Topping> {
  toppings.filter(it => noodles.any(noodle => noodle.touches(it.square)))
}

pub fn Draft.swapped(self, square: Square) -> Draft fails Refusal {
  claim if succeeds {
    result.plate.toppings == @plate.toppings and keeps_paths(@plate.noodles, result.plate.noodles)
  }

  claim if succeeds { result.plate.top_noodle(square) != @plate.top_noodle(square) }
  claim if succeeds {
    every other: Square {
      other == square or keeps_order(@plate.noodles, result.plate.noodles, other)
    }
  }

  height = @height_above(square)
  lower = @plate.noodles.find_where(it => it.height_at(square) is some(own) and own < height - 1)
    else fail Refusal.no_crossing(square)
  var noodles = @plate.noodles
  noodles[lower] = noodles[lower].with_height(square, height)
  @holding(noodles, @plate.toppings)
}

pub fn Draft.with_topping(self, topping: Topping) -> Draft fails Refusal {
  claim if succeeds {
    result.plate.noodles == @plate.noodles and result.plate.toppings == @plate.toppings + [topping]
  }

  if not @plate.has_noodle(topping.square) { fail Refusal.no_noodle(topping.square) }
  @holding(@plate.noodles, @plate.toppings + [topping])
}

pub fn Draft.without_topping(self, square: Square) -> Draft fails Refusal {
  claim if succeeds {
    result.plate.noodles == @plate.noodles
      and result.plate.toppings == @plate.toppings.filter(it => it.square != square)
  }

  if not @plate.toppings.any(it => it.square == square) { fail Refusal.no_topping(square) }
  @holding(@plate.noodles, @plate.toppings.filter(it => it.square != square))
}

// A piece at this height would lie just over all the noodles in the square.
fn Draft.height_above(self, square: Square) -> Int {
  top = @plate.top_noodle(square) else return 0
  1 + (@plate.noodles[top].height_at(square) else panic("the uppermost noodle is there"))
}

fn Draft.holding(self, noodles: [Noodle], toppings: [Topping]) -> Draft fails Refusal {
  claim if succeeds {
    result.plate.noodles == noodles and result.plate.toppings == toppings
  }

  Draft(@name, Plate.serve(noodles, toppings) else panic("no edit leaves two strands level"))
}
