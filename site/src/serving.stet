// How a draft gets to the table.
import ./catalog
import ./game
import ./rules/dish { Dish }
import ./rules/draft { Draft }
import ./rules/homemade { Entree, Flaw, Tasting }
import ./shelf

// Nothing is served or added until the last wait is over, so it's safe to stop this.
pub fn serve_draft(draft: Draft) fails Flaw {
  entree = Entree(draft)
  if catalog.find_same_as(entree) is some(known) { return game.serve(known) }
  dish = await taste(entree)
  await shelf.add(dish)
  game.serve(dish)
}

// Some plates take far longer to try than others, so the search goes by the clock in taking breaks.
fn taste(entree: Entree) -> Dish fails Flaw {
  var tasting = Tasting(entree)
  loop {
    await sleep(1ms)
    began = Clock.monotonic()
    while Clock.monotonic() - began < 20ms {
      if tasting.advance(5) is some(dish) { return dish }
    }
  }
}
