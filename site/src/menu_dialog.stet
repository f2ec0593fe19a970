// The menu, with a picture of each dish and the stars that it has earned.
import browser
import icons { Icon }
import widgets/dialog { Dialog, confirm }
import ./catalog
import ./game
import ./kitchen
import ./picture/scene { draw_thumbnail }
import ./rules/dish { Dish }
import ./rules/menu { dishes }
import ./shelf
import ./special { SpecialButton }
import ./stars { Stars }

pub view MenuDialog(on.close) {
  live earned = dishes.sum(dish => game.scores.stars(dish))

  fn order(dish: Dish) {
    game.choose(dish)
    on.close()
  }

  <Dialog class="menu" aria-label="The menu" on.close={on.close()}>
    <header>
      <h2>"The menu"</h2>
      <p id="earned">"{@earned} of {3 * dishes.size} stars"</p>
      <button on.click={on.close()}>"Close"</button>
    </header>
    <div class="special">
      if catalog.special is some(latest) {
        <Choice key={latest.puzzle} dish={latest} on.choose={order(latest)}/>
      }
      <p>"Fancy something off the menu?"</p>
      <SpecialButton on.ready={order(value)}/>
      <button
        on.click={
          on.close()
          kitchen.enter()
        }
      >
        <Icon name={icons.cooking_pot}/>"Kitchen"
      </button>
    </div>
    <MyDishes on.choose={order(value)}/>
    <div class="choices">
      for dish in dishes { <Choice dish={dish} on.choose={order(dish)}/> }
    </div>
  </Dialog>
}

view MyDishes(on.choose: Dish) {
  task check_pars {
    restart on shelf.ids

    await shelf.check_all()
  }

  action ask_to_remove(dish: Dish) {
    skip if running

    detail = "Its meal will be removed too."
    if await confirm(
      "Remove {dish.name}?",
      detail: detail,
      accept: "Remove",
      is_destructive: true,
    ) {
      shelf.remove(dish.id)
    }
  }

  <section class="mine" aria-label="My dishes" tabindex="-1">
    <h3>"My dishes " <small>"{shelf.ids.size} of {shelf.most_dishes}"</small></h3>
    if shelf.ids.is_empty() {
      <p>"Lay a plate in the kitchen, and it will be kept here."</p>
    }
    <ul class="choices">
      for id in shelf.ids {
        <li>
          if shelf.checked.get(id) is some(dish) {
            <Choice dish={dish} on.choose={on.choose(dish)}/>
            <button class="small" aria-label="Remove {dish.name}" on.click={ask_to_remove(dish)}>
              "Remove"
            </button>
          } else {
            <p class="unchecked">"Checking…"</p>
          }
        </li>
      }
    </ul>
  </section>
}

view Choice(dish: Dish, on.choose) {
  <button class="plain choice" aria-current={dish == game.dish} on.click={on.choose()}>
    <canvas
      width="280"
      height="280"
      aria-hidden="true"
      on.mount={
        if element.get_context("2d") is some(pen) { draw_thumbnail(pen, dish.puzzle.plate) }
      }
    ></canvas>
    <strong dir="auto">{dish.name}</strong>
    <small>
      "Par {dish.puzzle.par()} "
      if dishes.has(dish) { <Stars count={game.scores.stars(dish)}/> }
    </small>
  </button>
}
