import random
import ./helpers { dish_named }
import ./kitchen_rules { most_noodles }
import ./menu { dishes }
import ./square { all_squares }

test "either end of any noodle on the menu picks it up, and no other square of it does" {
  for dish in dishes {
    draft = Draft("", dish.puzzle.plate)
    for index, noodle in draft.plate.noodles {
      for path in [noodle.path(), noodle.path().reversed()] {
        expect lead(draft, [], path[path.size - 1]) == path and held_noodle(draft, path) == index
        expect finish(draft, path) == draft
      }

      for piece in noodle.pieces[1..noodle.pieces.size - 1] {
        expect lead(draft, [], piece.square) fails _
      }
    }
  }
}

// Returns the reason if it's refused.
fn try_lead(draft: Draft, path: [Square], target: Square) -> Text {
  "{(lead(draft, path, target) catch reason { return "{reason}" }).map(it => it.name()).join(" ")}"
}

test "a noodle that's picked up is led by the same rules as a new one" {
  set_time_limit(2m)
  draft = Draft("", dish_named(each("One Twirl", "All Change", "Nonna's Knot")).puzzle.plate)
  for noodle in draft.plate.noodles {
    whole = noodle.path().reversed()
    rest = draft.without_top_noodle(whole[0])
    for size in [1, whole.size / 2, whole.size] {
      for target in all_squares {
        expect try_lead(draft, whole[..size], target) == try_lead(rest, whole[..size], target)
      }
    }
  }
}

// Drags to squares near the last, as a shaky hand would.
test "whatever a drag gives, pressing its squares in turn gives too" {
  set_time_limit(2m)
  seed = each(0..dishes.size)
  var rng = random.new(seed), draft = Draft("", dishes[seed].puzzle.plate)
  if draft.plate.noodles.size == most_noodles {
    draft = draft.without_top_noodle(draft.plate.noodles[0].pieces[0].square)
  }

  for _ in 0..20 {
    var dragged = List<Square>(), pressed = List<Square>()
    for _ in 0..20 {
      tip = dragged.last() else all_squares[rng.below(all_squares.size)]
      near = all_squares.filter(
        it => (it.column - tip.column).abs() <= 2 and (it.row - tip.row).abs() <= 1
      )
      target = near[rng.below(near.size)]
      dragged = drag(draft, dragged, target) catch _ { continue }
      if pressed.is_empty() { pressed = lead(draft, [], target) }
      for square in copy dragged[pressed.size..] { pressed = lead(draft, pressed, square) }
      expect pressed == dragged and dragged.last() == target
    }
  }
}
