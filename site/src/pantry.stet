// The meals that the browser keeps. Each dish has its own key, so that neither damage to one meal
// nor another tab's change to it can touch the rest.
import storage
import ./rules/chalkboard { Chalkboard }
import ./rules/dish { Dish }
import ./rules/leftovers { pack, resume, unpack }
import ./rules/meal { Meal }
import ./rules/menu { dishes }
import ./shelf

// This has the id of the dish on the table, both for this tab and for any that's opened later.
const table_key = "table"

live board = storage.slot("special", Chalkboard {})

// A slot holds on to its value when that's overwritten with what it can't read, but a reload won't.
pub live special: Dish? = if @board.is_unreadable {
  none
} else {
  @board.value.puzzle().map(puzzle => Dish.special(puzzle))
}

// Whether the meal on the table couldn't be kept.
pub var has_failed = false

pub fn keep_special(dish: Dish) {
  forget_meal(dish.id)
  @board.set(Chalkboard(dish.puzzle))
}

// Makes this the dish that a reload serves, and leaves its unfinished meal alone.
pub fn keep_choice(dish: Dish) {
  put_on_table(dish)

  // A reload would pass over a dish that another tab has finished.
  if was_finished(dish) { forget_meal(dish.id) }
}

pub fn keep(dish: Dish, meal: Meal) {
  put_on_table(dish)
  @has_failed = not (is_kept(dish) and Storage.set(:local, key_of(dish.id), pack(meal)))
}

pub fn forget_meal(id: Str) { _ = Storage.set(:local, key_of(id), none) }

pub fn meal_of(dish: Dish) -> Meal { resume(dish.puzzle.plate, kept_text(dish)) }

// The dish that was last on the table, unless its meal was finished.
pub fn last_dish() -> Dish? {
  id = try (Storage.get(:session, table_key) else Storage.get(:local, table_key))
  dish = try (dishes.first_where(it => it.id == id) else shelf.fetch(id) else @special)
  if dish.id != id or was_finished(dish) { return none }
  dish
}

fn put_on_table(dish: Dish) {
  _ = Storage.set(:session, table_key, dish.id)
  _ = Storage.set(:local, table_key, dish.id)
}

fn was_finished(dish: Dish) -> Bool {
  unpack(dish.puzzle.plate, kept_text(dish))?.outcome() is some(:mouthful(_))
}

// Specials share a key, which belongs to the one that a reload would find.
fn is_kept(dish: Dish) -> Bool {
  if dish.is_homemade() { return Storage.get(:local, dish.id) is not none }
  dishes.has(dish) or (dish == @special and not @board.has_failed)
}

fn kept_text(dish: Dish) -> Text {
  if is_kept(dish) and Storage.get(:local, key_of(dish.id)) is some(text) { text } else { "" }
}

fn key_of(id: Str) -> Text { "meal/{id}" }
