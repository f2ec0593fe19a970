// The card beside the plate, with the dish's name, the score and the buttons.
import icons { Icon }
import ./catalog
import ./game
import ./hint
import ./pantry
import ./picture/flavor { flavor_of }
import ./rules/menu { dishes }
import ./rules/plate { Plate }
import ./shelf
import ./words

live remark = words.most_pressing(game.meal, game.is_winding, hint.advice, game.missed)
live is_on_menu = catalog.is_on_menu(game.dish)

pub view Heading() {
  <hgroup class="dish">
    <h2 dir="auto">{game.dish.name}</h2>
    <p>{game.dish.note}</p>
  </hgroup>
}

pub view Controls() {
  <div class="score">
    <dl>
      <div><dt>"Twirls"</dt><dd id="twirls">{game.meal.twirls}</dd></div>
      <div><dt>"Par"</dt><dd id="par">{game.dish.puzzle.par()}</dd></div>
    </dl>
    <p id="remark" role="status" class.trouble={@remark.is_trouble}>{@remark.text}</p>
  </div>
  <div class="buttons">
    <button
      class.primary={@remark.is_trouble}
      disabled={not game.can_undo}
      on.click={game.take_back()}
    >
      <Icon name={icons.undo_2}/>"Undo"
    </button>
    <button disabled={not game.has_begun} on.click={game.start_over()}>
      <Icon name={icons.rotate_ccw}/>"Start over"
    </button>
    <button disabled={not game.can_twirl} on.click={hint.ask()}>
      <Icon name={icons.lightbulb}/>"Hint"
    </button>
  </div>
  if not @is_on_menu {
    <p id="unkept" role="alert">
      "This dish isn't kept." if game.dish.is_homemade() and shelf.is_full { " My dishes is full." }
    </p>
  } else if pantry.has_failed {
    <p id="unkept" role="alert">"This browser couldn't keep your meal."</p>
  }
}

// Each bar keeps its length, while the solid part that's on the plate turns into the wound part.
pub view Lengths(plate: Plate) {
  live longest = plate.noodles.map(noodle => noodle.length).max() else 1

  <section class="lengths">
    <h3>"Noodles" <small>"on the plate + on the fork"</small></h3>
    <ul>
      for index, noodle in plate.noodles key index {
        <li>
          <span>{flavor_of(index).label}</span>
          <span class="bar" style.color={flavor_of(index).color}>
            <span class="lying" style.width="{100 * noodle.pieces.size / @longest}%"></span>
            <span class="wound" style.width="{100 * noodle.wound / @longest}%"></span>
          </span>
          <span class="sum">"{noodle.pieces.size} + {noodle.wound} = {noodle.length}"</span>
        </li>
      }
    </ul>
  </section>
}
