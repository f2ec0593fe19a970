// The meals that the browser keeps. Each dish has its own key, so that neither damage to one meal
// nor another tab's change to it can touch the rest.
import ./rules/dish { Dish }
import ./rules/leftovers { pack, resume, unpack }
import ./rules/meal { Meal }
import ./rules/menu { dishes }

// This has the name of the dish on the table, both for this tab and for any that's opened later.
const table_key = "table"

// Whether the browser refused the latest meal.
pub var has_failed = false

pub fn keep(dish: Dish, meal: Meal) {
  _ = Storage.set(:session, table_key, dish.name)
  _ = Storage.set(:local, table_key, dish.name)
  @has_failed = not Storage.set(:local, key_of(dish), pack(meal))
}

pub fn meal_of(dish: Dish) -> Meal { resume(dish.puzzle.plate, kept_text(dish)) }

// The dish that was last on the table, unless its meal was finished.
pub fn last_dish() -> Dish? {
  name = try (Storage.get(:session, table_key) else Storage.get(:local, table_key))
  dish = try dishes.first_where(it => it.name == name)
  if unpack(dish.puzzle.plate, kept_text(dish))?.outcome() is some(:mouthful(_)) { return none }
  dish
}

fn kept_text(dish: Dish) -> Text { Storage.get(:local, key_of(dish)) else "" }

fn key_of(dish: Dish) -> Text { "meal/{dish.name}" }
