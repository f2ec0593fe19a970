import browser
import ./picture/layout { Layout }
import ./picture/scene { canvas_pixels, draw_scene }
import ./rules/menu { dishes }

fn paint(canvas: HTMLCanvasElement) {
  pen = canvas.get_context("2d") else return
  plate = dishes[0].puzzle.plate
  draw_scene(pen, Layout.at_rest(plate, plate))
}

view Page() {
  <canvas
    width={canvas_pixels}
    height={canvas_pixels}
    style.width="100vmin"
    role="img"
    aria-label="The plate"
    on.mount={paint(element)}
  ></canvas>
}
