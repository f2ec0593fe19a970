// A plate that's being laid in the kitchen, and the edits that change it.
import ./noodle { Noodle, Piece }
import ./plate { Kind, Plate, Topping, lies_over }
import ./square { Square }

pub const most_noodles = 5

pub table most_of(kind: Kind) -> Int {
  :meatball => 6
  :olive    => 7
}

// Why an edit can't be made, or a draft can't be served.
pub type Refusal =
  | too_many_noodles
  | too_short
  | jumps
  | meets_itself
  | bad_meeting(Square)
  | too_many(Kind)
  | no_noodle(Square)
  | taken(Square)
  | no_crossing(Square)
  | no_topping(Square)
  | too_few_meatballs
  | bad_name
  | no_finish

pub type Draft { pub name: Text, pub readonly plate: Plate }
  claim obeys_the_kitchen(@plate)

pub spec fn obeys_the_kitchen(plate: Plate) -> Bool {
  are_well_laid(plate.noodles) and is_well_topped(plate)
}

// That each square is beside the last, and that none comes twice, is true of any Noodle.
pub spec fn are_well_laid(noodles: [Noodle]) -> Bool {
  noodles.size <= 5 and every later, newer in noodles {
    newer.pieces.size >= 2 and every piece in newer.pieces {
      every earlier in 0..later {
        older = noodles[earlier]
        if older.touches(piece.square) {
          (passes(older, piece.square, 1, 0) and passes(newer, piece.square, 0, 1))
            or (passes(older, piece.square, 0, 1) and passes(newer, piece.square, 1, 0))
        }
      }
    }
  }
}

// The pieces on both sides of this square are this many columns and rows from it.
spec fn passes(noodle: Noodle, square: Square, columns: Int, rows: Int) -> Bool {
  noodle.position_of(square) is some(at)
    and 0 < at < noodle.pieces.size - 1
    and (noodle.pieces[at - 1].square.column - square.column).abs() == columns
    and (noodle.pieces[at + 1].square.row - square.row).abs() == rows
}

spec fn is_well_topped(plate: Plate) -> Bool {
  plate.toppings.count(it => it.kind == :meatball) <= 6
    and plate.toppings.count(it => it.kind == :olive) <= 7
    and every later, topping in plate.toppings {
      plate.has_noodle(topping.square)
        and every earlier in 0..later { plate.toppings[earlier].square != topping.square }
    }
}

pub fn Draft.empty() -> Draft {
  Draft { name: "", plate: Plate.serve([], []) else panic("an empty plate has no faults") }
}

pub fn Draft.new(name: Str, plate: Plate) -> Draft fails Refusal {
  claim succeeds == obeys_the_kitchen(plate)
  claim if succeeds { result.name == name and result.plate == plate }

  check_noodles(plate.noodles)
  check_toppings(plate)
  Draft { name, plate }
}

fn check_noodles(noodles: [Noodle]) fails Refusal {
  claim succeeds == are_well_laid(noodles)

  if noodles.size > most_noodles { fail Refusal.too_many_noodles }
  for later, newer in noodles {
    for piece in newer.pieces {
      square = piece.square
      if noodles[..later].any(older => older.touches(square) and not cross(older, newer, square)) {
        fail Refusal.bad_meeting(square)
      }
    }

    if newer.pieces.size < 2 { fail Refusal.too_short }
  }
}

type Axis = row | column

fn cross(first: Noodle, second: Noodle, square: Square) -> Bool {
  axis_at(first, square) is some(one) and axis_at(second, square) is some(other) and one != other
}

// Returns none unless the noodle passes straight through the square.
fn axis_at(noodle: Noodle, square: Square) -> Axis? {
  position = try noodle.position_of(square)
  before = (try noodle.pieces.get(position - 1)).square
  after = (try noodle.pieces.get(position + 1)).square
  if before.row == after.row {
    :row
  } else if before.column == after.column {
    :column
  } else {
    none
  }
}

fn check_toppings(plate: Plate) fails Refusal {
  claim succeeds == is_well_topped(plate)

  for later, topping in plate.toppings {
    if not plate.has_noodle(topping.square) { fail Refusal.no_noodle(topping.square) }
    if plate.toppings[..later].any(it => it.square == topping.square) {
      fail Refusal.taken(topping.square)
    }
  }

  for kind in Kind.all {
    if plate.toppings.count(it => it.kind == kind) > most_of(kind) { fail Refusal.too_many(kind) }
  }
}

// Wherever two of `after` meet, they're in the order of the same two of `before`.
pub spec fn keeps_order(before: [Noodle], after: [Noodle], square: Square) -> Bool {
  after.size == before.size and every a, first in after {
    every b, second in after {
      lies_over(first, second, square) == lies_over(before[a], before[b], square)
    }
  }
}

pub spec fn keeps_paths(before: [Noodle], after: [Noodle]) -> Bool {
  after.size == before.size
    and every index, noodle in after { noodle.path() == before[index].path() }
}

pub fn Draft.with_noodle(self, path: [Square]) -> Draft fails Refusal {
  claim if succeeds {
    count = @plate.noodles.size
    result.plate.toppings == @plate.toppings
      and result.plate.noodles.size == count + 1
      and result.plate.noodles[..count] == @plate.noodles
      and result.plate.noodles[count].path() == path
      and every square in path { result.plate.top_noodle(square) == count }
  }

  noodle = Noodle.lay(path.map(square => Piece { square, height: @height_above(square) })) else {
    fail if Set.of(path).size < path.size { Refusal.meets_itself } else { Refusal.jumps }
  }

  @holding(@plate.noodles + [noodle], @plate.toppings)
}

// Leads a noodle that's being laid along a row or a column to `target`. It may still be too short,
// or be halfway through a crossing.
pub fn Draft.lead(self, path: [Square], target: Square) -> List<Square> fails Refusal {
  var longer: List<Square> = path
  while longer.last() != target {
    longer.push(if longer.last() is some(tip) { step_toward(tip, target) } else { target })
  }

  _ = @with_noodle(longer) catch reason {
    is_midway = reason == :bad_meeting(target) and longer.size > 1
    if reason != :too_short and not is_midway { fail reason }
  }

  longer
}

fn step_toward(from: Square, to: Square) -> Square fails Refusal {
  if from.column != to.column and from.row != to.row { fail Refusal.jumps }
  Square {
    column: from.column + (to.column - from.column).clamp(-1, 1),
    row: from.row + (to.row - from.row).clamp(-1, 1),
  }
}

// Removes the uppermost noodle in this square.
pub fn Draft.without_noodle(self, square: Square) -> Draft fails Refusal {
  claim if succeeds {
    @plate.top_noodle(square) is some(top)
      and result.plate.noodles == @plate.noodles[..top] + @plate.noodles[top + 1..]
      and result.plate.toppings == @plate.toppings.filter(it => result.plate.has_noodle(it.square))
  }

  top = @plate.top_noodle(square) else fail Refusal.no_noodle(square)
  rest = @plate.noodles[..top] + @plate.noodles[top + 1..]
  @holding(rest, @plate.toppings.filter(it => rest.any(noodle => noodle.touches(it.square))))
}

pub fn Draft.swapped(self, square: Square) -> Draft fails Refusal {
  claim if succeeds {
    result.plate.toppings == @plate.toppings and keeps_paths(@plate.noodles, result.plate.noodles)
  }

  claim if succeeds { result.plate.top_noodle(square) != @plate.top_noodle(square) }
  claim if succeeds {
    every other: Square {
      other == square or keeps_order(@plate.noodles, result.plate.noodles, other)
    }
  }

  height = @height_above(square)
  lower = @plate.noodles.find_where(it => it.height_at(square) is some(own) and own < height - 1)
    else fail Refusal.no_crossing(square)
  var noodles = @plate.noodles
  noodles[lower] = noodles[lower].with_height(square, height)
  @holding(noodles, @plate.toppings)
}

pub fn Draft.with_topping(self, topping: Topping) -> Draft fails Refusal {
  claim if succeeds {
    result.plate.noodles == @plate.noodles and result.plate.toppings == @plate.toppings + [topping]
  }

  if not @plate.has_noodle(topping.square) { fail Refusal.no_noodle(topping.square) }
  @holding(@plate.noodles, @plate.toppings + [topping])
}

pub fn Draft.without_topping(self, square: Square) -> Draft fails Refusal {
  claim if succeeds {
    result.plate.noodles == @plate.noodles
      and result.plate.toppings == @plate.toppings.filter(it => it.square != square)
  }

  if not @plate.toppings.any(it => it.square == square) { fail Refusal.no_topping(square) }
  @holding(@plate.noodles, @plate.toppings.filter(it => it.square != square))
}

// A piece at this height would lie just over all the noodles in the square.
fn Draft.height_above(self, square: Square) -> Int {
  top = @plate.top_noodle(square) else return 0
  1 + (@plate.noodles[top].height_at(square) else panic("the uppermost noodle is there"))
}

fn Draft.holding(self, noodles: [Noodle], toppings: [Topping]) -> Draft fails Refusal {
  claim if succeeds {
    result.plate.noodles == noodles and result.plate.toppings == toppings
  }

  Draft(@name, Plate.serve(noodles, toppings) else panic("no edit leaves two strands level"))
}
