// The canvas, which is painted again whenever what it shows has changed.
import browser
import ./aim
import ./game
import ./hint
import ./kitchen
import ./picture/scene { Scene, draw_scene }
import ./picture/sketch { Sketch, draw_sketch }
import ./rules/laying { held_noodle, plate_under }
import ./words

live scene = Scene {
  served: game.dish.puzzle.plate,
  plate: game.meal.plate,
  motion: game.motion,
  hint: hint.square,
  aim: if game.can_twirl { aim.square } else { none },
}

// While the kitchen is open, its draft takes the place of the scene.
live sketch: Sketch? = if kitchen.is_open {
  Sketch {
    plate: plate_under(kitchen.draft, kitchen.path),
    path: kitchen.path,
    held: held_noodle(kitchen.draft, kitchen.path),
    aim: aim.square,
  }
} else {
  none
}

live shown = @sketch?.plate else game.meal.plate

// How many of the screen's own pixels the canvas covers, each way.
var pixels = 0

fn measure(canvas: HTMLCanvasElement) {
  @pixels = (F64(canvas.client_width) * window.device_pixel_ratio).to_int_clamped(1, 4096)
}

// A move to another screen can change the pixels without resizing anything.
task follow_screen {
  loop {
    _ = await window.match_media("(resolution: {window.device_pixel_ratio}dppx)").next_change()
    measure(document.element("canvas#plate"))
  }
}

fn keep_painted(canvas: HTMLCanvasElement) {
  pen = canvas.get_context("2d") else return
  measure(canvas)
  ResizeObserver(_ => measure(canvas)).observe(canvas)
  loop {
    (painted, sketched, size) = (@scene, @sketch, @pixels)
    if canvas.width != size {
      canvas.width = size
      canvas.height = size
    }

    if sketched is some(draft) { draw_sketch(pen, draft) } else { draw_scene(pen, painted) }
    await until @scene != painted or @sketch != sketched or @pixels != size
  }
}

pub view Stage() {
  <canvas
    id="plate"
    role="application"
    tabindex="0"
    aria-label="The plate. {words.toppings(@shown)}"
    on.mount={await keep_painted(element)}
    on.pointerdown={aim.press(event)}
    on.pointermove={aim.follow(event)}
    on.pointerup={aim.release(event)}
    on.pointerleave={aim.leave(event)}
    on.pointercancel={aim.leave(event)}
    // A lifted finger would also click whatever has opened beneath it.
    on.touchend={event.prevent_default()}
    on.keydown.enter.prevent={aim.confirm(event)}
    on.keydown.space.prevent={aim.confirm(event)}
  ></canvas>
  <p id="aimed" class="sr-only" aria-live="polite">
    if aim.square is some(square) { {words.contents(@shown, square)} }
  </p>
}
