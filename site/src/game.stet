// The dish on the table, and the player's progress through it.
import extra/undo { History }
import ./rules/meal { Meal }
import ./rules/menu { dishes }
import ./rules/square { Square }

pub var dish = dishes[0]
pub var meal = Meal(@dish.puzzle.plate)
var history = History<Meal>.new()

// The bare square that the player has just tried to twirl.
pub var missed: Square? = none

pub live outcome = @meal.outcome()
pub live can_undo = @history.can_undo()

pub fn twirl(fork: Square) {
  if @outcome != :scattered { return }
  before = @meal
  if not @meal.twirl(fork) {
    @missed = fork
    return
  }

  @history.record(before)
  settle()
}

pub fn take_back() {
  if @history.undo(edit @meal) { settle() }
}

pub fn start_over() {
  @meal = Meal(@dish.puzzle.plate)
  @history.clear()
  settle()
}

// Drops whatever was about the plate as it used to be.
fn settle() { @missed = none }
