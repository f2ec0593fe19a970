// Paints the whole picture, from the bottom up.
import browser
import ./crockery { draw_crockery }
import ./layout { Layout }
import ./paint { Pen }
import ./point { picture_size }
import ./strands { draw_noodles, draw_sauce }
import ./toppings { draw_toppings }

// The canvas has this many pixels each way, which is sharp on a dense screen. CSS scales it to fit.
pub const canvas_pixels = 1512

pub fn draw_scene(pen: Pen, layout: Layout) {
  pen.reset()
  pen.translate(canvas_pixels / 2, canvas_pixels / 2)
  pen.scale(F64(canvas_pixels) / picture_size, F64(canvas_pixels) / picture_size)
  pen.line_cap = :round
  pen.line_join = :round

  draw_crockery(pen)
  draw_sauce(pen, layout)
  draw_noodles(pen, layout)
  draw_toppings(pen, layout)
}
