// Meatballs and olives.
import browser
import ../rules/meal { twirled }
import ../rules/plate { Kind }
import ../rules/square { Square }
import ./layout { Layout }
import ./marks { color_of }
import ./paint { Pen, disc, oval, shadow_color, stroke }
import ./point { Point, polar }

// Those that a twirl at `aim` would carry off are only outlined.
pub fn draw_toppings(pen: Pen, layout: Layout, kind: Kind, aim: Square? = none) {
  foreseen = aim.map(fork => twirled(layout.before, fork))
  for index, topping in layout.before.toppings {
    if topping.kind != kind { continue }
    center = layout.topping_center(index)
    is_leaving = foreseen is some(plate) and plate.toppings[index].square != topping.square
    match kind {
      :meatball if is_leaving => draw_ghost(pen, center, 0.33, 0.33, 0.0, kind)
      :olive if is_leaving => draw_ghost(pen, center, 0.33, 0.24, olive_tilt(index), kind)
      :meatball => draw_meatball(pen, center, index)
      :olive => draw_olive(pen, center, index)
    }
  }
}

fn draw_ghost(pen: Pen, center: Point, long: F64, short: F64, tilt: F64, kind: Kind) {
  oval(pen, center, long, short, tilt, if kind == :meatball { "#f3ddcd" } else { "#e6f0c2" })
  pen.save()
  pen.line_cap = :butt
  pen.set_line_dash([0.13, 0.08])
  stroke(pen, 0.07, color_of(kind))
  pen.restore()
}

// `variety` turns the lumps and the sauce, so that no two look alike.
pub fn draw_meatball(pen: Pen, center: Point, variety: Int) {
  turn = 1.9 * F64(variety)
  disc(pen, center + Point { x: 0.04, y: 0.1 }, 0.39, shadow_color)
  for lump in 0..11 {
    spot = center + polar(0.215 + 0.012 * F64(lump % 3), turn + 0.571 * F64(lump))
    disc(pen, spot, 0.16, "#4a2110")
  }

  disc(pen, center - Point { x: 0.01, y: 0.015 }, 0.335, "#7d3d1e")
  disc(pen, center - Point { x: 0.05, y: 0.06 }, 0.25, "#9a522a")
  for crumb in 0..14 {
    spot = center + polar(0.08 * F64(crumb + 1).sqrt(), turn + 2.4 * F64(crumb))
    disc(pen, spot, 0.028, if crumb % 2 == 0 { "#5e2b14" } else { "#b56e3c" })
  }

  crown = center - Point { x: 0.04, y: 0.07 }
  for drip in 0..4 {
    disc(pen, crown + polar(0.08, turn + 1.7 * F64(drip)), 0.1, "#cf3620")
  }

  oval(pen, crown - Point { x: 0.06, y: 0.07 }, 0.055, 0.025, -0.6, "#ff9d82")
  for leaf in 0..2 {
    angle = 0.2 + 1.6 * F64(leaf)
    oval(pen, crown + polar(0.05, angle), 0.065, 0.03, angle, "#2f7d32")
  }
}

fn olive_tilt(variety: Int) -> F64 { 2.2 * F64(variety) }

pub fn draw_olive(pen: Pen, center: Point, variety: Int) {
  tilt = olive_tilt(variety)
  oval(pen, center + Point { x: 0.04, y: 0.09 }, 0.35, 0.27, tilt, shadow_color)
  oval(pen, center, 0.35, 0.27, tilt, "#39470f")
  oval(pen, center, 0.315, 0.235, tilt, "#788f22")
  oval(pen, center - Point { x: 0.02, y: 0.035 }, 0.25, 0.17, tilt, "#97ad35")
  oval(pen, center + polar(0.2, tilt), 0.09, 0.125, tilt, "#4c5c14")
  oval(pen, center + polar(0.205, tilt), 0.065, 0.095, tilt, "#e5402a")
  oval(pen, center - Point { x: 0.06, y: 0.1 }, 0.075, 0.035, -0.5, "rgb(255 255 235 / 0.8)")
}
