// The picture of a draft in the kitchen, which has no fork and no preview.
import ../rules/plate { Plate }
import ../rules/square { Square }
import ./flavor { Flavor, flavor_of }
import ./layout { Layout }
import ./marks { draw_aim_outline }
import ./paint { Pen, disc, line }
import ./point { center_of }
import ./scene { draw_riders, draw_untopped }

// `path` has the squares of the noodle that's being laid, and `held` is its place on the plate if
// it was picked up.
pub data Sketch { plate: Plate, path: List<Square>, held: Int?, aim: Square? }

pub fn draw_sketch(pen: Pen, sketch: Sketch) {
  layout = Layout.at_rest(sketch.plate, sketch.plate)
  draw_untopped(pen, layout)

  // A noodle that was picked up would hide its own toppings, so it goes under them.
  if sketch.held is some(index) { draw_path(pen, sketch.path, flavor_of(index)) }
  draw_riders(pen, layout)
  if sketch.held is none {
    draw_path(pen, sketch.path, flavor_of(sketch.plate.noodles.size))
  }

  if sketch.aim is some(square) { draw_aim_outline(pen, square) }
}

// It's thin and stiff until it's finished, with a knob at the end that's being led.
fn draw_path(pen: Pen, path: [Square], flavor: Flavor) {
  tip = path.last() else return
  for (width, color) in [(0.34, "white"), (0.24, "{flavor.edge}"), (0.15, "{flavor.color}")] {
    line(pen, path.map(center_of), width, color)
    disc(pen, center_of(tip), 0.15 + width / 2.0, color)
  }
}
