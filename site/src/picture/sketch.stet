// The picture of a draft in the kitchen, which has no fork and no preview.
import ../rules/plate { Plate }
import ../rules/square { Square }
import ./flavor { Flavor, flavor_of }
import ./marks { draw_aim_outline }
import ./paint { Pen, disc, line }
import ./point { center_of }
import ./scene { draw_thumbnail }

// `path` has the squares of the noodle that's being laid.
pub data Sketch { plate: Plate, path: List<Square>, aim: Square? }

pub fn draw_sketch(pen: Pen, sketch: Sketch) {
  draw_thumbnail(pen, sketch.plate)
  draw_path(pen, sketch.path, flavor_of(sketch.plate.noodles.size))
  if sketch.aim is some(square) { draw_aim_outline(pen, square) }
}

// It's thin and stiff until it's finished, with a knob at the end that's being led.
fn draw_path(pen: Pen, path: [Square], flavor: Flavor) {
  tip = path.last() else return
  for (width, color) in [(0.34, "white"), (0.24, "{flavor.edge}"), (0.15, "{flavor.color}")] {
    line(pen, path.map(center_of), width, color)
    disc(pen, center_of(tip), 0.15 + width / 2.0, color)
  }
}
