// Which dishes this browser has: the sixteen, the latest special and My dishes. The first two are
// the house's, and are always looked up alike. Each question asks the shelf in its own way, and
// says why.
import storage
import ./meal_store
import ./rules/chalkboard { Chalkboard }
import ./rules/dish { Dish }
import ./rules/homemade { Entree, id_of }
import ./rules/menu { dishes }
import ./shelf

live board = storage.slot("special", Chalkboard {})

// A slot holds on to its value when that's overwritten with what it can't read, but a reload won't.
pub live special: Dish? = if @board.is_unreadable {
  none
} else {
  @board.value.puzzle().map(puzzle => Dish.special(puzzle))
}

pub fn keep_special(dish: Dish) {
  meal_store.forget(dish.id)
  @board.set(Chalkboard(dish.puzzle))
}

// The special comes last, since reading it takes a search.
fn find_house_dish(is_wanted: fn(Dish) -> Bool) -> Dish? {
  if dishes.first_where(is_wanted) is some(dish) { return dish }
  if @special is some(dish) and is_wanted(dish) { dish } else { none }
}

// Whether the menu offers this dish. Specials share an id, so the whole dish is compared. This goes
// by the shelf's list and not by storage, so that a view can follow it.
pub fn is_on_menu(dish: Dish) -> Bool {
  find_house_dish(it => it == dish) is not none or shelf.ids.has(dish.id)
}

// Whether this dish is in storage, and so has a meal there. The shelf's list can be a moment behind
// another tab, and the menu offers a special even if there was no room to store it.
pub fn is_stored(dish: Dish) -> Bool {
  if dish.is_homemade() { return shelf.is_stored(dish.id) }
  is_on_menu(dish) and not (@board.has_failed and dish == @special)
}

// This is asked as the page starts, when no var can change, so a damaged dish is only passed over.
pub fn find_by_id(id: Str) -> Dish? { find_house_dish(it => it.id == id) else shelf.fetch(id) }

// The dish with the entree's name and plate. The house's ids don't tell those, so each is given the
// id that a homemade copy would have. A damaged dish is dropped, to make way for the entree.
pub fn find_same_as(entree: Entree) -> Dish? {
  id = entree.id()
  find_house_dish(it => id_of(it.name, it.puzzle.plate) == id) else shelf.check(id)
}
