// The picture of a draft in the kitchen, which has no fork and no preview.
import ../rules/plate { Plate }
import ../rules/square { Square }
import ./marks { draw_aim_outline }
import ./paint { Pen }
import ./scene { draw_thumbnail }

pub data Sketch { plate: Plate, aim: Square? }

pub fn draw_sketch(pen: Pen, sketch: Sketch) {
  draw_thumbnail(pen, sketch.plate)
  if sketch.aim is some(square) { draw_aim_outline(pen, square) }
}
