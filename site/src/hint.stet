// The waiter's advice on where to twirl next.
import ./game
import ./rules/solver { Search }
import ./rules/square { Square }

pub type Advice = thinking | twirl(fork: Square, twirls_left: Int) | none_within(twirls: Int)

pub var advice: Advice? = none
pub live square: Square? = if @advice is some(:twirl(fork, _)) { fork } else { none }

pub action ask() {
  skip if running

  if not game.can_twirl { return }
  game.forget_miss()
  if game.dish.puzzle.solution_from(game.meal.plate) is some(forks) {
    @advice = :twirl(forks[0], forks.size)
    return
  }

  @advice = :thinking
  foresight = game.dish.foresight(game.meal.twirls)
  var search = Search(game.meal.plate, foresight)
  while @advice == :thinking {
    await sleep(1ms)
    match search.advance(20) {
      some(:solved(forks)) => @advice = :twirl(forks[0], forks.size)
      some(:out_of_reach) => @advice = :none_within(foresight)
      none => continue
    }
  }
}

task forget_stale_advice {
  restart on game.meal

  ask.stop()
  @advice = none
}
