// The menu, with a picture of each dish and the stars that it has earned.
import browser
import icons { Icon }
import widgets/dialog { Dialog }
import ./game
import ./kitchen
import ./pantry
import ./picture/scene { draw_thumbnail }
import ./rules/dish { Dish }
import ./rules/menu { dishes }
import ./special { SpecialButton }
import ./stars { Stars }

pub view MenuDialog(on.close) {
  live earned = dishes.sum(dish => game.scores.stars(dish))

  fn order(dish: Dish) {
    // Choosing the dish that's being eaten leaves it as it is, whatever another tab has kept since.
    if dish != game.dish or game.outcome is :mouthful(_) { game.serve(dish) }
    on.close()
  }

  <Dialog class="menu" aria-label="The menu" on.close={on.close()}>
    <header>
      <h2>"The menu"</h2>
      <p id="earned">"{@earned} of {3 * dishes.size} stars"</p>
      <button on.click={on.close()}>"Close"</button>
    </header>
    <div class="special">
      if pantry.special is some(latest) {
        <Choice key={latest.puzzle} dish={latest} on.choose={order(latest)}/>
      }
      <p>"Fancy something off the menu?"</p>
      <SpecialButton on.ready={order(value)}/>
      <button
        on.click={
          on.close()
          kitchen.enter()
        }
      >
        <Icon name={icons.cooking_pot}/>"Kitchen"
      </button>
    </div>
    <div class="choices">
      for dish in dishes { <Choice dish={dish} on.choose={order(dish)}/> }
    </div>
  </Dialog>
}

view Choice(dish: Dish, on.choose) {
  <button class="plain choice" aria-current={dish == game.dish} on.click={on.choose()}>
    <canvas
      width="280"
      height="280"
      aria-hidden="true"
      on.mount={
        if element.get_context("2d") is some(pen) { draw_thumbnail(pen, dish.puzzle.plate) }
      }
    ></canvas>
    <strong>{dish.name}</strong>
    <small>
      "Par {dish.puzzle.par()} "
      if dishes.has(dish) { <Stars count={game.scores.stars(dish)}/> }
    </small>
  </button>
}
