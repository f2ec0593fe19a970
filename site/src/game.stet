// The dish on the table, and the player's progress through it.
import extra/undo { History }
import ./picture/motion { Motion }
import ./rules/meal { Meal }
import ./rules/menu { dishes }
import ./rules/square { Square }

pub var dish = dishes[0]
pub var meal = Meal(@dish.puzzle.plate)
var history = History<Meal>.new()

// The latest twirl, while it plays out.
pub var motion: Motion? = none

// The bare square that the player has just tried to twirl.
pub var missed: Square? = none

pub live outcome = @meal.outcome()
pub live is_winding = @motion?.is_winding() else false
pub live can_undo = @history.can_undo()

// A press does nothing while the fork is winding, so a double click is one twirl.
pub live can_twirl = @outcome == :scattered and not @is_winding

pub fn twirl(fork: Square) {
  if not @can_twirl { return }
  before = @meal
  if not @meal.twirl(fork) {
    @missed = fork
    return
  }

  @history.record(before)
  settle()
  if not Window.matches_media("(prefers-reduced-motion: reduce)") {
    mouthful = if @outcome is :mouthful(square) { some(square) } else { none }
    play_out(Motion { start: before.plate, fork, mouthful })
  }
}

action play_out(first: Motion) {
  restart if running

  var frame = copy first
  @motion = frame
  began = await Window.next_frame()
  while not frame.is_over() {
    frame.seconds = (await Window.next_frame() - began) / 1000.0
    @motion = frame
  }

  @motion = none
}

pub fn take_back() {
  if @history.undo(edit @meal) { settle() }
}

pub fn start_over() {
  @meal = Meal(@dish.puzzle.plate)
  @history.clear()
  settle()
}

// Drops whatever was about the plate as it used to be.
fn settle() {
  @missed = none
  @motion = none
  play_out.stop()
}
