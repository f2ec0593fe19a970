// The note that appears under a finished mouthful.
import ./game
import ./special { SpecialButton }
import ./stars { Stars }

table praise(stars: Int) -> Str {
  3    => "Perfetto!"
  2    => "Molto bene!"
  else => "Buono!"
}

pub view Verdict() {
  live stars = game.dish.stars(game.meal.twirls)
  live par = game.dish.puzzle.par()

  <section class="verdict paper" aria-label="Your mouthful">
    <h2>{praise(@stars)} <Stars count={@stars}/></h2>
    <p>
      "You took {game.meal.twirls.with_noun("twirl", "twirls")}. "
      if game.meal.twirls == @par {
        "It can't be done in fewer."
      } else {
        "It can be done in {@par}."
      }
    </p>
    // Space may still be held from the winning twirl.
    <div
      class="buttons"
      on.keydown={if event.repeat and event.key == " " { event.prevent_default() }}
    >
      <button on.click={game.start_over()}>"Play again"</button>
      if game.next_dish is some(next) {
        <button class="primary" autofocus on.click={game.serve(next)}>"Next dish"</button>
      } else {
        <SpecialButton autofocus on.ready={game.serve(value)}/>
      }
    </div>
  </section>
}
