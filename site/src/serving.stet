// How a draft gets to the table.
import ./game
import ./pantry
import ./rules/dish { Dish }
import ./rules/draft { Draft }
import ./rules/homemade { Entree, Flaw, Tasting, id_of }
import ./rules/menu { dishes }
import ./shelf

// Nothing is served or added until the last wait is over, so it's safe to stop this.
pub fn serve_draft(draft: Draft) fails Flaw {
  entree = Entree(draft)
  if find_on_menu(entree.id()) is some(known) { return game.serve(known) }
  dish = await taste(entree)
  await shelf.add(dish)
  game.serve(dish)
}

fn find_on_menu(id: Str) -> Dish? {
  if pantry.special is some(dish) and id_of(dish.name, dish.puzzle.plate) == id { return dish }
  dishes.first_where(it => id_of(it.name, it.puzzle.plate) == id) else shelf.check(id)
}

// Some plates take far longer to try than others, so the search goes by the clock in taking breaks.
fn taste(entree: Entree) -> Dish fails Flaw {
  var tasting = Tasting(entree)
  loop {
    await sleep(1ms)
    began = Clock.monotonic()
    while Clock.monotonic() - began < 20ms {
      if tasting.advance(5) is some(dish) { return dish }
    }
  }
}
