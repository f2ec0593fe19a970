import random
import ./helpers { at, crossroads, dish_named, has_clear_crossings, places, squares }
import ./menu { dishes }
import ./plate { Kind }
import ./square { Direction, all_squares }

test "a new noodle goes on top, and a swap puts it underneath" {
  draft = crossroads()
  expect draft.plate.top_noodle(at("E5")) == 1
  expect draft.swapped(at("E5")).plate.top_noodle(at("E5")) == 0
  expect draft.with_new_noodle(squares("C4 C5 C6")).plate.top_noodle(at("C5")) == 2
  expect draft.swapped(at("D5")) fails Refusal.no_crossing(_)
}

test "a noodle that breaks a rule is refused, with that rule" {
  for (path, reason) in [
    ("C3 C4 C5", Refusal.bad_meeting(at("C5"))),
    ("C4 C5 D5 D6", Refusal.bad_meeting(at("C5"))),
    ("A4 A5 A6", Refusal.bad_meeting(at("A5"))),
    ("B3 C3 C4 B4 B3", Refusal.meets_itself),
    ("B3 C4", Refusal.jumps),
    ("B3", Refusal.too_short),
  ] {
    _ = crossroads().with_new_noodle(squares(path)) catch refusal {
      expect refusal == reason
      continue
    }

    panic("it was laid")
  }
}

test "a topping needs a noodle and a square to itself, which may be a crossing" {
  draft = crossroads()
  expect draft.with_topping(Topping { kind: :olive, square: at("B5") }) fails Refusal.taken(_)
  expect draft.with_topping(Topping { kind: :olive, square: at("A3") }) fails Refusal.no_noodle(_)
  topped = draft.with_topping(Topping { kind: :olive, square: at("E5") })
  expect places(topped.without_top_noodle(at("E5")).plate) == "B5 G5 E5"
}

test "there's no sixth noodle, seventh meatball or eighth olive" {
  full = Draft("", dish_named("Nonna's Knot").puzzle.plate)
  expect full.with_new_noodle(squares("C9 D9")) fails Refusal.too_many_noodles
  kind = each(Kind.meatball, Kind.olive)
  expect full.with_topping(Topping { kind, square: at("A5") }) fails Refusal.too_many(_)
}

test "a noodle that's laid again is on top at a new crossing, and as it was at an old one" {
  longer = crossroads()
    .with_noodle_relaid(0, squares("I5 H5 G5 F5 E5 D5 C5 B5 A5 A4 A3 B3 C3 D3 E3 F3")).plate
  expect longer.top_noodle(at("E3")) == 0 and longer.top_noodle(at("E5")) == 1
}

test "a noodle that's laid again takes only the toppings that it leaves bare" {
  topped = crossroads().with_topping(Topping { kind: :olive, square: at("E5") })
  expect places(topped.with_noodle_relaid(1, squares("E1 E2")).plate) == "B5 G5 E5"
}

test "the same squares are no change from either end, but they are by another route" {
  draft = Draft.empty().with_new_noodle(squares("C3 D3 D4 C4"))
  expect draft.with_noodle_relaid(0, squares(each("C3 D3 D4 C4", "C4 D4 D3 C3"))) == draft
  expect draft.with_noodle_relaid(0, squares("C3 C4 D4 D3")).plate.noodles[0].path()
    == squares("C3 C4 D4 D3")
}

test "every dish on the menu can be copied" {
  for dish in dishes {
    expect Draft(dish.name, dish.puzzle.plate).plate == dish.puzzle.plate
  }
}

// The rest is README.md's rules with no heights. Each square lists its noodles from the bottom up.
data Model { paths: List<List<Square>>, stacks: Map<Square, List<Int>>, toppings: List<Topping> }

fn model_of(plate: Plate) -> Model {
  all = List.filled_by(plate.noodles.size, index => index)
  Model {
    paths: plate.noodles.map(noodle => noodle.path()),
    stacks: Map.of(all_squares, square => {
      here = all.filter(index => plate.noodles[index].touches(square))
      (square, here.sorted_by(index => plate.noodles[index].height_at(square) else 0))
    }),
    toppings: plate.toppings,
  }
}

type Edit =
  | lay(List<Square>)
  | relay(Int, List<Square>)
  | lift(Square)
  | swap(Square)
  | add(Topping)
  | pick(Square)

fn can_lie_together(paths: [List<Square>]) -> Bool {
  var noodles = List<Noodle>()
  for height, path in paths {
    if path.size < 2 { return false }
    noodles.push(Noodle.lay(path.map(square => Piece { square, height })) else return false)
  }

  has_clear_crossings(noodles)
}

// Returns false if the edit is refused.
fn Model.apply(edit self, change: Edit) -> Bool {
  match change {
    :lay(path) => {
      if @paths.size == 5 or not can_lie_together(@paths + [path]) { return false }
      for square in path { @stacks.get_or_insert(square, []).push(@paths.size) }
      @paths.push(path)
    }
    :relay(noodle, path) => {
      was = @paths[noodle]
      if path.reversed() == was { return true }
      if not can_lie_together(@paths[..noodle] + [path] + @paths[noodle + 1..]) { return false }
      for square in was.filter(it => not path.has(it)) {
        @stacks[square] = @stacks[square].filter(index => index != noodle)
      }

      for square in path.filter(it => not was.has(it)) {
        @stacks.get_or_insert(square, []).push(noodle)
      }

      @paths[noodle] = path
      @toppings = @toppings.filter(it => not @stacks[it.square].is_empty())
    }
    :lift(square) => {
      top = @stacks[square].last() else return false
      @paths.remove(top)
      for other in all_squares {
        rest = @stacks[other].filter(index => index != top)
        @stacks[other] = rest.map(index => if index > top { index - 1 } else { index })
      }

      @toppings = @toppings.filter(it => not @stacks[it.square].is_empty())
    }
    :swap(square) => {
      if @stacks[square].size != 2 { return false }
      @stacks[square] = @stacks[square].reversed()
    }
    :add(new) => {
      limit = if new.kind == :meatball { 6 } else { 7 }
      if @toppings.count(it => it.kind == new.kind) == limit { return false }
      if @stacks[new.square].is_empty() { return false }
      if @toppings.any(it => it.square == new.square) { return false }
      @toppings.push(new)
    }
    :pick(square) =>
      @toppings.remove(@toppings.find_where(it => it.square == square) else return false)
  }

  true
}

fn edited(draft: Draft, change: Edit) -> Draft fails Refusal {
  match change {
    :lay(path) => draft.with_new_noodle(path)
    :relay(noodle, path) => draft.with_noodle_relaid(noodle, path)
    :lift(square) => draft.without_top_noodle(square)
    :swap(square) => draft.swapped(square)
    :add(topping) => draft.with_topping(topping)
    :pick(square) => draft.without_topping(square)
  }
}

fn wander(edit rng: random.Rng, start: [Square]) -> List<Square> {
  var path: List<Square> = start, heading = Direction.all[rng.below(4)]
  for _ in 0..rng.below(9) {
    path.push(path[path.size - 1].step(heading))
    if rng.chance(0.2) { heading = Direction.all[rng.below(4)] }
  }

  path
}

// Takes back some of a noodle's squares, from either end, and adds others.
fn random_relay(edit rng: random.Rng, paths: [List<Square>]) -> Edit {
  noodle = rng.below(paths.size)
  held = if rng.chance(0.5) { paths[noodle] } else { paths[noodle].reversed() }
  :relay(noodle, wander(edit rng, held[..held.size - rng.below(min(held.size, 5))]))
}

fn random_edit(edit rng: random.Rng) -> Edit {
  square = all_squares[rng.below(all_squares.size)]
  path = wander(edit rng, [square])
  match rng.below(40) {
    0 => :lift(square)
    1..=3 => :pick(square)
    4..=11 => :add(Topping { kind: Kind.all[rng.below(2)], square })
    12..=19 => :swap(square)
    else => :lay(path)
  }
}

test "edits at random agree with a plain model" {
  set_time_limit(2m)
  seed = each(0..dishes.size)
  var rng = random.new(seed), draft = Draft("", dishes[seed].puzzle.plate)
  var model = model_of(draft.plate)
  for step in 0..800 {
    change = if step % 2 == 1 and not model.paths.is_empty() {
      random_relay(edit rng, model.paths)
    } else {
      random_edit(edit rng)
    }

    if model.apply(change) {
      draft = edited(draft, change)
      expect model_of(draft.plate) == model
    } else {
      expect edited(draft, change) fails _
    }
  }
}
