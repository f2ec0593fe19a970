// Which plates the kitchen allows. The spec functions state the rules, and the checks apply them
// and give a reason. They're written separately, so that one slip can't change both.
import ./noodle { Noodle }
import ./plate { Kind, Plate }
import ./square { Square }

pub const most_noodles = 5

pub table most_of(kind: Kind) -> Int {
  :meatball => 6
  :olive    => 7
}

// Why an edit can't be made.
pub type Refusal =
  | too_many_noodles
  | too_short
  | jumps
  | meets_itself
  | bad_meeting(Square)
  | too_many(Kind)
  | no_noodle(Square)
  | taken(Square)
  | no_crossing(Square)
  | no_topping(Square)

pub spec fn obeys_the_kitchen(plate: Plate) -> Bool {
  are_well_laid(plate.noodles) and is_well_topped(plate)
}

// That each square is beside the last, and that none comes twice, is true of any Noodle.
pub spec fn are_well_laid(noodles: [Noodle]) -> Bool {
  noodles.size <= 5 and every later, newer in noodles {
    newer.pieces.size >= 2 and every piece in newer.pieces {
      every earlier in 0..later {
        older = noodles[earlier]
        if older.touches(piece.square) {
          (passes(older, piece.square, 1, 0) and passes(newer, piece.square, 0, 1))
            or (passes(older, piece.square, 0, 1) and passes(newer, piece.square, 1, 0))
        }
      }
    }
  }
}

// The pieces on both sides of this square are this many columns and rows from it.
spec fn passes(noodle: Noodle, square: Square, columns: Int, rows: Int) -> Bool {
  noodle.position_of(square) is some(at)
    and 0 < at < noodle.pieces.size - 1
    and (noodle.pieces[at - 1].square.column - square.column).abs() == columns
    and (noodle.pieces[at + 1].square.row - square.row).abs() == rows
}

spec fn is_well_topped(plate: Plate) -> Bool {
  plate.toppings.count(it => it.kind == :meatball) <= 6
    and plate.toppings.count(it => it.kind == :olive) <= 7
    and every later, topping in plate.toppings {
      plate.has_noodle(topping.square)
        and every earlier in 0..later { plate.toppings[earlier].square != topping.square }
    }
}

pub fn check_noodles(noodles: [Noodle]) fails Refusal {
  claim succeeds == are_well_laid(noodles)

  if noodles.size > most_noodles { fail Refusal.too_many_noodles }
  for later, newer in noodles {
    for piece in newer.pieces {
      square = piece.square
      if noodles[..later].any(older => older.touches(square) and not cross(older, newer, square)) {
        fail Refusal.bad_meeting(square)
      }
    }

    if newer.pieces.size < 2 { fail Refusal.too_short }
  }
}

type Axis = row | column

fn cross(first: Noodle, second: Noodle, square: Square) -> Bool {
  axis_at(first, square) is some(one) and axis_at(second, square) is some(other) and one != other
}

// Returns none unless the noodle passes straight through the square.
fn axis_at(noodle: Noodle, square: Square) -> Axis? {
  position = try noodle.position_of(square)
  before = (try noodle.pieces.get(position - 1)).square
  after = (try noodle.pieces.get(position + 1)).square
  if before.row == after.row {
    :row
  } else if before.column == after.column {
    :column
  } else {
    none
  }
}

pub fn check_toppings(plate: Plate) fails Refusal {
  claim succeeds == is_well_topped(plate)

  for later, topping in plate.toppings {
    if not plate.has_noodle(topping.square) { fail Refusal.no_noodle(topping.square) }
    if plate.toppings[..later].any(it => it.square == topping.square) {
      fail Refusal.taken(topping.square)
    }
  }

  for kind in Kind.all {
    if plate.toppings.count(it => it.kind == kind) > most_of(kind) { fail Refusal.too_many(kind) }
  }
}
