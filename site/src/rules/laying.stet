// The noodle that's being laid, which is a path of squares. The draft is as it was until `finish`.
import ./draft { Draft }
import ./kitchen_rules { Refusal }
import ./noodle { Noodle }
import ./plate { Plate }
import ./square { Square }

// Which noodle has been picked up, if `path` is being laid. A new noodle can't begin on another, so
// a path that begins at a noodle's end is that noodle. The draft keeps it until it's finished.
pub fn held_noodle(draft: Draft, path: [Square]) -> Int? {
  noodle_ending_at(draft, try path.first())
}

// Which noodle has an end in this square. Noodles never meet at an end, so no other is there.
fn noodle_ending_at(draft: Draft, square: Square) -> Int? {
  claim match result {
    some(index) =>
      0 <= index < draft.plate.noodles.size and ends_at(draft.plate.noodles[index], square)
    none => every noodle in draft.plate.noodles { not ends_at(noodle, square) }
  }

  draft.plate.noodles.find_where(
    it => it.position_of(square) is some(at) and (at == 0 or at == it.pieces.size - 1)
  )
}

spec fn ends_at(noodle: Noodle, square: Square) -> Bool {
  noodle.path().first() == square or noodle.path().last() == square
}

// What lies on the plate while `path` is being laid. A noodle that's held leaves an empty one in
// its place, so that the others keep their flavors.
pub fn plate_under(draft: Draft, path: [Square]) -> Plate {
  index = held_noodle(draft, path) else return draft.plate
  var noodles = draft.plate.noodles
  noodles[index] = Noodle.lay([]) else panic("an empty noodle has no faults")
  Plate.serve(noodles, draft.plate.toppings)
    else panic("lifting a noodle leaves no two strands level")
}

// Finishes the noodle that's being laid, whether it's new or was picked up.
pub fn finish(draft: Draft, path: [Square]) -> Draft fails Refusal {
  if held_noodle(draft, path) is some(index) {
    draft.with_noodle_relaid(index, path)
  } else {
    draft.with_new_noodle(path)
  }
}

// Leads a noodle that's being laid along a row or a column to `target`. It may still be too short,
// or be halfway through a crossing. If none is being laid, it picks up any that ends there.
pub fn lead(draft: Draft, path: [Square], target: Square) -> List<Square> fails Refusal {
  // Either end picks up the whole noodle, and leads from that end.
  claim if path.is_empty() and noodle_ending_at(draft, target) is some(index) {
    whole = draft.plate.noodles[index].path()
    succeeds and result.last() == target and (result == whole or result == whole.reversed())
  }

  // A press never slants.
  claim if succeeds and path.last() is some(tip) { are_in_line(tip, target) }

  if path.is_empty() and noodle_ending_at(draft, target) is some(index) {
    whole = draft.plate.noodles[index].path()
    return if whole.last() == target { whole } else { whole.reversed() }
  }

  var longer: List<Square> = path
  while longer.last() != target {
    invariant if path.last() is some(start) { longer == path or are_in_line(start, target) }

    longer.push(if longer.last() is some(tip) { step_toward(tip, target) } else { target })
  }

  _ = finish(draft, longer) catch reason {
    is_midway = reason == :bad_meeting(target) and longer.size > 1
    if reason != :too_short and not is_midway { fail reason }
  }

  longer
}

spec fn are_in_line(a: Square, b: Square) -> Bool { a.row == b.row or a.column == b.column }

fn step_toward(from: Square, to: Square) -> Square fails Refusal {
  if from.column != to.column and from.row != to.row { fail Refusal.jumps }
  Square {
    column: from.column + (to.column - from.column).clamp(-1, 1),
    row: from.row + (to.row - from.row).clamp(-1, 1),
  }
}

// Leads a noodle as a press does, except that it can cut a corner.
pub fn drag(draft: Draft, path: [Square], target: Square) -> List<Square> fails Refusal {
  // A drag gives only what a press would, or two in turn.
  claim if succeeds {
    (lead(draft, path, target) returns led and result == led) or any corner: Square {
      lead_by(draft, path, corner, target) returns led and result == led
    }
  }

  // It's never stopped where a press would get through, or while there's a way round the corner.
  claim if lead(draft, path, target) succeeds { succeeds }
  claim every corner: Square {
    if path.last() is some(tip) and tip.is_beside(corner) and corner.is_beside(target) {
      if lead_by(draft, path, corner, target) succeeds and not are_in_line(tip, target) { succeeds }
    }
  }

  (ahead, aside) = corners_toward(path, target) else return lead(draft, path, target)
  lead_by(draft, path, ahead, target) catch reason {
    lead_by(draft, path, aside, target) catch other {
      fail if ahead.is_on_plate() { reason } else { other }
    }
  }
}

fn lead_by(draft: Draft, path: [Square], corner: Square, target: Square) -> List<Square>
    fails Refusal {
  lead(draft, lead(draft, path, corner), target)
}

// The two squares between a path's last and one that's diagonally next to it. The first is in the
// row or column that the path was running in.
fn corners_toward(path: [Square], target: Square) -> (Square, Square)? {
  tip = try path.last()
  if (target.column - tip.column).abs() != 1 or (target.row - tip.row).abs() != 1 { return none }
  (in_row, in_column) = (Square { ..tip, column: target.column }, Square { ..tip, row: target.row })
  if path.get(path.size - 2)?.column == tip.column {
    (in_column, in_row)
  } else {
    (in_row, in_column)
  }
}
