// The canvas, which is painted again whenever what it shows has changed.
import browser
import ./aim
import ./game
import ./picture/layout { Layout }
import ./picture/scene { canvas_pixels, draw_scene }
import ./words

live scene = Layout.at_rest(game.dish.puzzle.plate, game.meal.plate)

fn keep_painted(canvas: HTMLCanvasElement) {
  pen = canvas.get_context("2d") else return
  loop {
    painted = @scene
    draw_scene(pen, painted)
    await until @scene != painted
  }
}

pub view Stage() {
  <canvas
    id="plate"
    width={canvas_pixels}
    height={canvas_pixels}
    role="img"
    aria-label="The plate. {words.toppings(game.meal.plate)}"
    on.mount={await keep_painted(element)}
    on.pointerdown={aim.press(event)}
    on.pointermove={aim.follow(event)}
    on.pointerup={aim.release(event)}
    on.pointerleave={aim.leave(event)}
    on.pointercancel={aim.leave(event)}
  ></canvas>
}
