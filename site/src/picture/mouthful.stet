// The finished mouthful, held up on the fork. `lift` goes from 0 on the plate to 1 in the air.
import browser
import math { tau }
import ../rules/plate { Plate }
import ./fork { Pose }
import ./layout { heap_offset }
import ./paint { Pen, oval }
import ./point { Point, polar }
import ./toppings { draw_meatball }

const rays = 14

pub fn draw_glory(pen: Pen, center: Point, lift: F64) {
  reach = 4.6 * lift
  glow = pen.create_radial_gradient(center.x, center.y, 0, center.x, center.y, reach)
  glow.add_color_stop(0.4, "rgb(255 250 225 / 0.9)")
  glow.add_color_stop(1, "rgb(255 215 110 / 0)")
  pen.fill_style = glow
  pen.fill_rect(center.x - reach, center.y - reach, 2.0 * reach, 2.0 * reach)
  pen.begin_path()
  for ray in 0..rays {
    angle = tau * F64(ray) / F64(rays) + lift
    pen.move_to(center.x, center.y)
    pen.arc(center.x, center.y, reach, angle, angle + 0.2)
  }

  pen.fill()
  for leaf in 0..26 {
    spot = center + polar(reach * (0.5 + 0.014 * F64(leaf)), 2.4 * F64(leaf))
    color = if leaf % 2 == 0 { "#3d9142" } else { "#eeb02e" }
    oval(pen, spot, 0.17, 0.075, F64(leaf) + 4.0 * lift, color)
  }
}

pub fn draw_speared_meatballs(pen: Pen, pose: Pose, plate: Plate, lift: F64) {
  // They slip toward the points of the tines as they rise, which shows the coil behind them.
  center = pose.tines + polar(0.55 * pose.size * lift, pose.lean + tau / 4.0)
  pen.save()
  pen.translate(center.x, center.y)
  pen.scale(1.0 + 0.7 * lift, 1.0 + 0.7 * lift)
  for index, topping in plate.toppings {
    if topping.kind == :meatball { draw_meatball(pen, heap_offset(plate, index), index) }
  }

  pen.restore()
}
