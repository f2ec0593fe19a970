// A short way to write a plate down.
import ./noodle { Noodle, Piece }
import ./plate { Kind, Plate, Topping }
import ./square { Direction, Square }

// A noodle is its first square and then its steps, such as "B3 RRrD". A step in lower case goes
// under the noodle that it meets. Toppings are lists of squares, such as "B3 E4".
pub data Recipe { noodles: List<Text>, meatballs: Text, olives: Text = "" }

// Returns none if the recipe can't be read, a noodle leaves the plate or crosses itself, or two are
// level where they meet.
pub fn Recipe.cook(self) -> Plate? {
  var noodles = List<Noodle>()
  for route in @noodles { noodles.push(try read_noodle(route)) }
  meatballs = try read_toppings(@meatballs, :meatball)
  olives = try read_toppings(@olives, :olive)
  Plate.serve(noodles, meatballs + olives)
}

fn read_noodle(route: Str) -> Noodle? {
  (start, some(steps)) = route.cut(' ') else return none
  var square = try Square.named(start)
  var pieces: List<Piece> = [Piece { square }]
  for letter in steps.chars {
    direction = try Direction.all.first_where(it => it.letter == letter.upper_ascii())
    square = square.step(direction)
    pieces.push(Piece { square, height: if letter == direction.letter { 0 } else { -1 } })
  }

  Noodle.lay(pieces)
}

fn read_toppings(names: Str, kind: Kind) -> List<Topping>? {
  var toppings = List<Topping>()
  for name in names.words() {
    toppings.push(Topping { kind, square: try Square.named(name) })
  }

  toppings
}
