// My dishes. Each is kept under its id, so that neither damage to one nor another tab's adding one
// can touch the rest. Checking a par takes a search, so a dish isn't read until it's wanted.
import storage
import ./meal_store
import ./rules/dish { Dish, homemade_prefix }
import ./rules/homemade { open_jar, preserve, when_added }

pub const most_dishes = 12

// These are oldest first, and may include some that will turn out to be damaged.
pub var ids = stored_ids()
pub var checked = Map<Text, Dish>()

pub live is_full = @ids.size >= most_dishes
live other_tabs = storage.watch(homemade_prefix, on.outside_change: refresh())

fn refresh() { @ids = stored_ids() }

fn stored_ids() -> List<Text> {
  keys = Storage.keys(:local).filter(key => key.starts_with(homemade_prefix))
  dated = keys.filter_map(id => some((try when_added(try Storage.get(:local, id)), id)))
  dated.sorted().map(((_, id)) => id)
}

pub fn is_stored(id: Str) -> Bool { Storage.get(:local, id) is not none }

// Returns none if the dish is missing or damaged.
pub fn fetch(id: Str) -> Dish? {
  dish = try open_jar(try Storage.get(:local, id))
  if dish.id == id { dish } else { none }
}

// Fetches a dish for the menu, or drops it if it's damaged.
pub fn check(id: Str) -> Dish? {
  found = fetch(id)
  if found is some(dish) { @checked[id] = dish } else { remove(id) }
  found
}

pub fn check_all() {
  refresh()
  while @ids.first_where(it => not @checked.has(it)) is some(id) {
    await sleep(1ms)
    _ = check(id)
  }
}

// Keeps the dish if there's room for it, which a damaged one doesn't take up.
pub fn add(dish: Dish) {
  refresh()
  if @is_full { await check_all() }
  if not @is_full and Storage.set(:local, dish.id, preserve(dish, Clock.now())) {
    @checked[dish.id] = dish
    refresh()
  }
}

pub fn remove(id: Str) {
  _ = Storage.set(:local, id, none)
  meal_store.forget(id)
  _ = @checked.swap_remove(id)
  refresh()
}
