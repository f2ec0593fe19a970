import browser
import ./picture/layout { Layout }
import ./picture/scene { canvas_pixels, draw_scene }
import ./rules/recipe { Recipe }

const sample = Recipe {
  noodles: [
    "I7 LLLlLLuUuUUURdDRR",
    "H4 UULLLLlLDLDRRRRDL",
    "G8 uUUULDDdDDLUUULLL",
    "I6 LURUUlLuULL",
    "D9 LULULUUR",
  ],
  meatballs: "A4 G1 D3 I3 B2",
  olives: "F2 C7 I4 E2 F9 B8",
}

fn paint(canvas: HTMLCanvasElement) {
  pen = canvas.get_context("2d") else return
  plate = sample.cook() else return
  draw_scene(pen, Layout.at_rest(plate, plate))
}

view Page() {
  <canvas
    width={canvas_pixels}
    height={canvas_pixels}
    style.width="100vmin"
    role="img"
    aria-label="The plate"
    on.mount={paint(element)}
  ></canvas>
}
