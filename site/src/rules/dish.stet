// A puzzle with a name, and how an attempt at it is rated.
import ./puzzle { Puzzle }
import ./recipe { Recipe }
import ./square { Square }

// The browser keeps a dish's meal by its id. That's its name, unless it's homemade.
pub data Dish { key id: Text, name: Text, note: Text, puzzle: Puzzle }

pub const homemade_prefix = "dish/"

pub fn Dish.is_homemade(self) -> Bool { @id.starts_with(homemade_prefix) }

// The menu is a constant, so a mistake in one of its recipes stops the build.
pub fn Dish.new(name: Str, note: Str, recipe: Recipe, forks: Str) -> Dish {
  plate = recipe.cook() else panic("the recipe can't be read")
  solution = forks.words().list().map(fork => Square.named(fork) else panic("no such square"))
  Dish { id: name, name, note, puzzle: Puzzle { plate, solution } }
}

pub fn Dish.special(take puzzle: Puzzle) -> Dish {
  name = "Chef's Special"
  Dish { id: name, name, note: "Tangled to order, just for you.", puzzle }
}

pub fn Dish.stars(self, twirls: Int) -> Int {
  // The count may come from the browser's storage, so it can be any number.
  claim never panics
  claim result == 3 - min(max(twirls - @puzzle.solution.size, 0), 2)

  par = @puzzle.par()
  if twirls <= par { 3 } else if twirls == par + 1 { 2 } else { 1 }
}

// How many twirls a hint looks ahead. Each one more makes the player wait about ten times as long.
pub fn Dish.foresight(self, twirls_taken: Size) -> Int {
  // No way of making par is too far ahead to see.
  claim twirls_taken + result >= @puzzle.par()

  max(3, @puzzle.par() - twirls_taken)
}
