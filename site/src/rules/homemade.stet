// How a draft becomes a dish, and that dish as the browser keeps it.
import json { Json }
import unicode
import ./dish { Dish, homemade_prefix }
import ./draft { Draft }
import ./meal { is_finished, is_shortest_finish, takes_more_than }
import ./plate { Plate }
import ./postcard { Postcard }
import ./puzzle { Puzzle, finishes }
import ./solver { Search, solve }
import ./square { Square }

pub const highest_par = 4
pub const longest_name = 24

// A character can have any number of accents, and a name has to fit in a link. The longest emoji
// takes 35 bytes.
const most_name_bytes = 35 * longest_name

// Why a draft can't be served.
pub type Flaw = too_few_meatballs | bad_name | no_finish

// Dishes have the same id if they differ only in which end a noodle was laid from, or in the order
// that the toppings went on.
pub fn id_of(name: Str, plate: Plate) -> Text {
  var postcard = Postcard(name, plate)
  for edit pieces in postcard.noodles {
    if pieces.reversed() < pieces { pieces.reverse() }
  }

  postcard.toppings.sort()
  homemade_prefix + postcard.code()
}

// A draft that needs only a par to be a dish.
pub type Entree { pub readonly name: Text, pub readonly plate: Plate }
  claim not is_finished(@plate)
  claim not is_invisible(@name)

// An empty name is invisible too.
fn is_invisible(name: Str) -> Bool {
  name.chars.all(it => it.is_space() or is_control(it) or unicode.is_default_ignorable(it))
}

// `unicode.category` would add its whole table to the page.
fn is_control(character: Char) -> Bool { character is '\u{0}'..='\u{1f}' | '\u{7f}'..='\u{9f}' }

pub fn Entree.new(draft: Draft) -> Entree fails Flaw {
  claim if succeeds {
    result.name == unicode.trim(draft.name) and result.plate == draft.plate
  }

  if draft.plate.toppings.count(it => it.kind == :meatball) < 2 { fail Flaw.too_few_meatballs }
  name = unicode.trim(draft.name)
  if name.size > most_name_bytes
      or unicode.grapheme_count(name) > longest_name
      or is_invisible(name) {
    fail Flaw.bad_name
  }

  Entree { name, plate: draft.plate }
}

pub fn Entree.id(self) -> Text { id_of(@name, @plate) }

// Every homemade dish is made here, whether it comes from the kitchen, a link or storage.
fn Entree.dish(self, solution: [Square]) -> Dish {
  proved require is_shortest_finish(@plate, solution)

  Dish {
    id: @id(),
    name: @name,
    note: "Made in a home kitchen. Press a noodle to twirl it, and keep the olives out.",
    puzzle: Puzzle { plate: @plate, solution },
  }
}

// The search for an entree's par, which can be run a little at a time.
pub type Tasting { entree: Entree, search: Search }
  claim @search.start == @entree.plate and @search.most_twirls == highest_par

pub fn Tasting.new(entree: Entree) -> Tasting {
  claim result.entree == entree

  Tasting { entree, search: Search(entree.plate, highest_par) }
}

// Returns none if there's no answer yet.
pub fn Tasting.advance(edit self, effort: Int) -> Dish? fails Flaw {
  claim @entree == old @entree
  claim if fails { takes_more_than(@entree.plate, 4) }
  claim if succeeds and result is some(dish) {
    dish.name == @entree.name and dish.puzzle.plate == @entree.plate and has_true_par(dish)
  }

  match try @search.advance(effort) {
    :solved(forks) => @entree.dish(forks)
    :out_of_reach => fail Flaw.no_finish
  }
}

spec fn has_true_par(dish: Dish) -> Bool {
  is_shortest_finish(dish.puzzle.plate, dish.puzzle.solution) and dish.puzzle.solution.size <= 4
}

// The solution saves looking a whole twirl further for the par.
data Jar { added: Moment, postcard: Postcard, solution: List<Square> }
Jar is Json { is_saved = true }

pub fn preserve(dish: Dish, added: Moment) -> Text {
  json.encode(Jar {
    added,
    postcard: Postcard(dish.name, dish.puzzle.plate),
    solution: dish.puzzle.solution,
  })
}

pub fn when_added(text: Str) -> Moment? { json.try_decode<Jar>(text)?.added }

// Returns none if it has been damaged, and is no longer a dish with the par that it gives.
pub fn open_jar(text: Str) -> Dish? {
  claim if result is some(dish) { has_true_par(dish) }

  jar = try json.try_decode<Jar>(text)
  entree = Entree(try jar.postcard.draft()) catch _ { return none }
  par = jar.solution.size
  if par > highest_par or not finishes(entree.plate, jar.solution) { return none }
  if par > 1 and solve(entree.plate, par - 1) is :solved(_) { return none }
  entree.dish(jar.solution)
}
