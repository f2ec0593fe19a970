// The meals that the browser keeps, and which dish a reload serves.
import ./catalog
import ./meal_store
import ./rules/dish { Dish }
import ./rules/leftovers { pack, resume, unpack }
import ./rules/meal { Meal }

// This has the id of the dish on the table, both for this tab and for any that's opened later.
const table_key = "table"

// Whether the meal on the table couldn't be kept.
pub var has_failed = false

// Makes this the dish that a reload serves, and leaves its unfinished meal alone.
pub fn keep_choice(dish: Dish) {
  put_on_table(dish)

  // A reload would pass over a dish that another tab has finished.
  if was_finished(dish) { meal_store.forget(dish.id) }
}

pub fn keep(dish: Dish, meal: Meal) {
  put_on_table(dish)
  @has_failed = not (catalog.is_stored(dish) and meal_store.write(dish.id, pack(meal)))
}

pub fn meal_of(dish: Dish) -> Meal { resume(dish.puzzle.plate, kept_text(dish)) }

// The dish that was last on the table, unless its meal was finished.
pub fn last_dish() -> Dish? {
  id = try (Storage.get(:session, table_key) else Storage.get(:local, table_key))
  dish = try catalog.find_by_id(id)
  if was_finished(dish) { none } else { dish }
}

fn put_on_table(dish: Dish) {
  _ = Storage.set(:session, table_key, dish.id)
  _ = Storage.set(:local, table_key, dish.id)
}

fn was_finished(dish: Dish) -> Bool {
  unpack(dish.puzzle.plate, kept_text(dish))?.outcome() is some(:mouthful(_))
}

// Specials share a meal's key, which belongs to the one that a reload would find.
fn kept_text(dish: Dish) -> Text {
  if catalog.is_stored(dish) and meal_store.read(dish.id) is some(text) { text } else { "" }
}
