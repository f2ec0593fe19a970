// The dish on the table, and the player's progress through it.
import storage
import extra/undo { History }
import ./double_click
import ./pantry
import ./picture/motion { Motion }
import ./rules/dish { Dish }
import ./rules/meal { Meal }
import ./rules/menu { dishes }
import ./rules/scores { Scores }
import ./rules/square { Square }
import ./sound

live saved = storage.slot("scores", Scores {})
pub live scores = @saved.value

pub var dish =
  pantry.last_dish() else dishes.first_where(it => @scores.stars(it) == 0) else dishes[0]

pub var meal = pantry.meal_of(@dish)
var history = history_of(@meal)

// The latest twirl, while it plays out.
pub var motion: Motion? = none

// The bare square that the player has just tried to twirl.
pub var missed: Square? = none

pub live outcome = @meal.outcome()
pub live next_dish = dishes.get((dishes.find(@dish) else dishes.size) + 1)
pub live is_winding = @motion?.is_winding() else false
pub live has_begun = @meal.twirls > 0
pub live can_undo = @history.can_undo()
pub live can_twirl = @outcome == :scattered and not @is_winding
pub live is_at_rest = @motion is none and not pause.running

pub fn twirl(fork: Square) {
  // A press does nothing just after a twirl, so a double click is one twirl.
  if not @can_twirl or pause.running { return }
  before = @meal
  if not @meal.twirl(fork) {
    @missed = fork
    return
  }

  // A first twirl ends the chance to take back Start over.
  if before.twirls == 0 { @history.clear() }
  @history.record(before)
  settle()
  if @outcome is :mouthful(_) and dishes.has(@dish) { save_score(@dish.name, @meal.twirls) }
  if Window.matches_media("(prefers-reduced-motion: reduce)") {
    sound.play_outcome(@outcome)
    pause()
  } else {
    mouthful = if @outcome is :mouthful(square) { some(square) } else { none }
    play_out(Motion { start: before.plate, fork, mouthful })
  }
}

pub fn forget_miss() { @missed = none }

fn save_score(name: Str, twirls: Int) { @saved.change(it => it.record(name, twirls)) }

action play_out(first: Motion) {
  restart if running

  var frame = copy first
  @motion = frame
  sound.play_twirl()
  began = await Window.next_frame()
  while not frame.is_over() {
    frame.seconds = (await Window.next_frame() - began) / 1000.0
    if @is_winding and not frame.is_winding() { sound.play_outcome(@outcome) }
    @motion = frame
  }

  @motion = none
}

// With reduced motion there's nothing to play out, so this waits for as long as a double click.
action pause() {
  restart if running

  await sleep(double_click.longest_gap)
}

pub fn take_back() {
  if @history.undo(edit @meal) { settle() }
}

pub fn start_over() {
  if not @has_begun { return }
  @history.record(@meal)
  @meal = Meal(@dish.puzzle.plate)
  settle()
}

// Choosing the dish that's being eaten leaves it as it is, whatever another tab has kept since.
pub fn choose(chosen: Dish) {
  if chosen != @dish or @outcome is :mouthful(_) {
    serve(chosen)
  } else {
    pantry.keep_choice(chosen)
  }
}

pub fn serve(take ordered: Dish) {
  @dish = ordered
  @meal = pantry.meal_of(@dish)
  @history = history_of(@meal)
  settle()
}

fn history_of(restored: Meal) -> History<Meal> {
  var steps = History<Meal>.new(), earlier = Meal(restored.served)
  for fork in restored.forks {
    steps.record(earlier)
    _ = earlier.twirl(fork)
  }

  steps
}

// Keeps the meal as it now is, and drops whatever was about the plate as it used to be.
fn settle() {
  pantry.keep(@dish, @meal)
  @missed = none
  @motion = none
  play_out.stop()
  pause.stop()
}
