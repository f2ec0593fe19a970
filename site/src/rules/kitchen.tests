// Helpers that the tests share.
import ./plate { Plate }
import ./recipe { Recipe }
import ./square { Square }

pub fn at(name: Str) -> Square { Square.named(name) else panic("there's no such square") }

pub fn cook(noodles: List<Text>, meatballs: Str, olives: Str = "") -> Plate {
  Recipe { noodles, meatballs, olives }.cook() else panic("the recipe can't be read")
}

// The toppings' squares, with the meatballs first.
pub fn places(plate: Plate) -> Text { plate.toppings.map(it => it.square.name()).join(" ") }
