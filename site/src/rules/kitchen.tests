// Helpers that the tests share.
import ./noodle { Noodle }
import ./plate { Plate }
import ./recipe { Recipe }
import ./square { Square, all_squares }
import ./tangle { runs_across }

pub fn at(name: Str) -> Square { Square.named(name) else panic("there's no such square") }

pub fn cook(noodles: List<Text>, meatballs: Str, olives: Str = "") -> Plate {
  Recipe { noodles, meatballs, olives }.cook() else panic("the recipe can't be read")
}

// The toppings' squares, with the meatballs first.
pub fn places(plate: Plate) -> Text { plate.toppings.map(it => it.square.name()).join(" ") }

// Whether noodles only meet in pairs, at right angles, and with one above the other.
pub fn has_clear_crossings(noodles: [Noodle]) -> Bool {
  all_squares.all(square => match noodles.filter(noodle => noodle.touches(square)) {
    [] | [_] => true
    [a, b] => a.height_at(square) != b.height_at(square)
      and (is_plus(a, b, square) or is_plus(b, a, square))
    else => false
  })
}

fn is_plus(level: Noodle, upright: Noodle, square: Square) -> Bool {
  runs_across(level, square, :up) and runs_across(upright, square, :left)
}
