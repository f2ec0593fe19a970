// The meals that the browser keeps. Each dish has its own key, so that neither damage to one meal
// nor another tab's change to it can touch the rest.
import storage
import ./rules/chalkboard { Chalkboard }
import ./rules/dish { Dish }
import ./rules/leftovers { pack, resume, unpack }
import ./rules/meal { Meal }
import ./rules/menu { dishes }

// This has the name of the dish on the table, both for this tab and for any that's opened later.
const table_key = "table"

live board = storage.slot("special", Chalkboard {})
pub live special = @board.value.puzzle().map(puzzle => Dish.special(puzzle))

// Whether the meal on the table couldn't be kept.
pub var has_failed = false

pub fn keep_special(dish: Dish) {
  _ = Storage.set(:local, key_of(dish), none)
  @board.set(Chalkboard(dish.puzzle))
}

pub fn keep(dish: Dish, meal: Meal) {
  _ = Storage.set(:session, table_key, dish.name)
  _ = Storage.set(:local, table_key, dish.name)
  @has_failed = not (is_kept(dish) and Storage.set(:local, key_of(dish), pack(meal)))
}

pub fn meal_of(dish: Dish) -> Meal { resume(dish.puzzle.plate, kept_text(dish)) }

// The dish that was last on the table, unless its meal was finished.
pub fn last_dish() -> Dish? {
  name = try (Storage.get(:session, table_key) else Storage.get(:local, table_key))
  dish = try (dishes.first_where(it => it.name == name) else @special)
  if dish.name != name { return none }
  if unpack(dish.puzzle.plate, kept_text(dish))?.outcome() is some(:mouthful(_)) { return none }
  dish
}

// Specials share a key, which belongs to the one that a reload would find.
fn is_kept(dish: Dish) -> Bool {
  dishes.has(dish) or (dish == @special and not @board.has_failed)
}

fn kept_text(dish: Dish) -> Text {
  if is_kept(dish) and Storage.get(:local, key_of(dish)) is some(text) { text } else { "" }
}

fn key_of(dish: Dish) -> Text { "meal/{dish.name}" }
