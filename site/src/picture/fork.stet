// The fork, with whatever has been wound onto it.
import browser
import math { pi }
import ../rules/plate { Plate }
import ./flavor { Flavor, flavor_of }
import ./paint { Pen, line, shadow_color, stroke }
import ./point { Point, mix }

// `tines` is the middle of the tines. `lean` is clockwise from a handle that points up, and `spin`
// is how far the fork has turned about its own length. Both are in radians.
pub data Pose { tines: Point, lean: F64, spin: F64 = 0.0, size: F64 = 1.0 }

pub fn Pose.toward(self, other: Pose, share: F64) -> Pose {
  Pose {
    tines: @tines.toward(other.tines, share),
    lean: mix(@lean, other.lean, share),
    size: mix(@size, other.size, share),
  }
}

pub fn draw_fork(pen: Pen, pose: Pose, plate: Plate) {
  pen.save()
  pen.translate(pose.tines.x, pose.tines.y)
  pen.rotate(pose.lean)
  pen.scale(pose.size, pose.size)
  loops = loops_of(plate)
  draw_coil(pen, pose.spin, loops, pi)
  draw_metal(pen, pose.spin)
  draw_coil(pen, pose.spin, loops, 0.0)
  pen.restore()
}

fn draw_metal(pen: Pen, spin: F64) {
  pen.save()
  pen.scale(mix(0.25, 1.0, spin.cos().abs()), 1)
  pen.translate(0.1, 0.05)
  trace_fork(pen)
  pen.fill_style = shadow_color
  pen.fill()
  pen.translate(-0.1, -0.05)

  steel = pen.create_linear_gradient(-0.35, 0, 0.35, 0)
  steel.add_color_stop(0, "#b9c2cc")
  steel.add_color_stop(0.4, "#fbfdff")
  steel.add_color_stop(1, "#8793a1")
  trace_fork(pen)
  stroke(pen, 0.06, "#4b5563")
  pen.fill_style = steel
  pen.fill()
  line(pen, [Point { y: -2.3 }, Point { y: -3.25 }], 0.03, "#98a3b0")
  pen.restore()
}

fn trace_fork(pen: Pen) {
  pen.begin_path()
  for tine in 0..4 {
    x = 0.18 * F64(tine) - 0.27
    pen.line_to(x - 0.045, -0.3)
    pen.quadratic_curve_to(x - 0.055, 0.35, x, 0.58)
    pen.quadratic_curve_to(x + 0.055, 0.35, x + 0.045, -0.3)
  }

  pen.bezier_curve_to(0.34, -0.9, 0.07, -0.75, 0.07, -1.3)
  pen.bezier_curve_to(0.07, -2.2, 0.48, -3.5, 0, -3.55)
  pen.bezier_curve_to(-0.48, -3.5, -0.07, -2.2, -0.07, -1.3)
  pen.bezier_curve_to(-0.07, -0.75, -0.34, -0.9, -0.315, -0.3)
}

// There's a loop round the tines for each square of noodle.
fn loops_of(plate: Plate) -> List<Flavor> {
  var loops = List<Flavor>()
  for index, noodle in plate.noodles { loops.grow_by(noodle.wound, flavor_of(index)) }
  loops
}

// Draws the half of each loop that begins at the angle `from`.
fn draw_coil(pen: Pen, spin: F64, loops: [Flavor], from: F64) {
  pen.line_cap = :butt
  for index, flavor in loops {
    girth = 0.41 + 0.007 * F64(index)
    place = (2.4 * F64(index)).sin()
    radius = girth * (1.0 - 0.15 * place * place)
    tilt = 0.28 * (1.7 * F64(index) + 2.0 * spin).sin()
    pen.begin_path()
    pen.ellipse(0, 0.6 * girth * place - 0.15, radius, 0.15, tilt, from - 0.3, from + pi + 0.3)
    stroke(pen, 0.15, flavor.edge)
    stroke(pen, 0.11, flavor.color)
    stroke(pen, 0.02, flavor.shine)
  }
}
