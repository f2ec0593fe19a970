// Squares, plates and dishes for the tests to share. diner.tests and cook.tests drive the page.
import random
import ./chef { Order, invent, special_order }
import ./dish { Dish }
import ./draft { Draft }
import ./menu { dishes }
import ./noodle { Noodle }
import ./plate { Kind, Plate, Topping }
import ./puzzle { Puzzle }
import ./recipe { Recipe }
import ./square { Square, all_squares }
import ./tangle { runs_across }

pub fn at(name: Str) -> Square { Square.named(name) else panic("there's no such square") }

pub fn squares(names: Str) -> List<Square> { names.words().list().map(name => at(name)) }

// Egg runs across, and Tomato runs down over it. Its par is 2.
pub fn crossroads() -> Draft {
  var draft = Draft.empty()
  draft.name = "Crossroads"
  for path in ["A5 B5 C5 D5 E5 F5 G5 H5 I5", "E1 E2 E3 E4 E5 E6 E7 E8 E9"] {
    draft = draft.with_new_noodle(squares(path))
  }

  for (kind, name) in [(Kind.meatball, "B5"), (Kind.meatball, "G5"), (Kind.olive, "E8")] {
    draft = draft.with_topping(Topping { kind, square: at(name) })
  }

  draft
}

pub fn dish_named(name: Str) -> Dish {
  dishes.first_where(it => it.name == name) else panic("there's no such dish")
}

pub fn special(seed: Int, order: Order = special_order) -> Puzzle {
  var rng = random.new(seed)
  loop {
    if invent(edit rng, order) is some(puzzle) { return puzzle }
  }
}

pub fn cook(noodles: List<Text>, meatballs: Str, olives: Str = "") -> Plate {
  Recipe { noodles, meatballs, olives }.cook() else panic("the recipe can't be read")
}

// The toppings' squares, with the meatballs first.
pub fn places(plate: Plate) -> Text { plate.toppings.map(it => it.square.name()).join(" ") }

// Whether noodles only meet in pairs, at right angles, and with one above the other.
pub fn has_clear_crossings(noodles: [Noodle]) -> Bool {
  all_squares.all(square => match noodles.filter(noodle => noodle.touches(square)) {
    [] | [_] => true
    [a, b] => a.height_at(square) != b.height_at(square)
      and (is_plus(a, b, square) or is_plus(b, a, square))
    else => false
  })
}

fn is_plus(level: Noodle, upright: Noodle, square: Square) -> Bool {
  runs_across(level, square, :up) and runs_across(upright, square, :left)
}
