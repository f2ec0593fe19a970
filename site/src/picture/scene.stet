// Everything that the picture depends on, and the order in which it's painted.
import browser
import ../rules/meal { outcome_of }
import ../rules/plate { Plate }
import ../rules/square { Square }
import ./crockery { draw_crockery, draw_labels }
import ./fork { draw_fork }
import ./layout { Layout }
import ./marks {
  draw_aim, draw_aim_outline, draw_clashes, draw_hint, draw_landings, draw_lost_ends, draw_routes,
  draw_warning,
}
import ./motion { Motion, raised, resting }
import ./mouthful { draw_glory, draw_speared_meatballs }
import ./paint { Pen }
import ./point { picture_size }
import ./strands { draw_hoops, draw_noodles, draw_sauce }
import ./toppings { draw_toppings }

pub data Scene {
  served: Plate,
  plate: Plate,
  motion: Motion? = none,
  aim: Square? = none,
  hint: Square? = none,
}

pub fn Scene.layout(self) -> Layout {
  @motion?.layout(@served) else Layout.at_rest(@served, @plate)
}

pub fn draw_scene(pen: Pen, scene: Scene) {
  layout = scene.layout()
  outcome = outcome_of(scene.plate)
  is_eaten = outcome is :mouthful(_)
  pose = scene.motion?.pose() else (if is_eaten { raised } else { resting })
  lift = scene.motion?.lift() else (if is_eaten { 1.0 } else { 0.0 })

  start_picture(pen)
  draw_crockery(pen)
  draw_sauce(pen, layout)
  if scene.aim is some(fork) { draw_aim(pen, layout, fork) }
  if scene.hint is some(square) { draw_hint(pen, square) }
  draw_labels(pen)
  draw_noodles(pen, layout)
  if scene.aim is some(fork) {
    draw_lost_ends(pen, scene.served, scene.plate, fork)
    draw_routes(pen, scene.served, scene.plate, fork)
  }

  if scene.motion is none and outcome is :spoiled(square) { draw_warning(pen, square) }
  draw_toppings(pen, layout, :olive, aim: scene.aim)
  if lift > 0.0 {
    draw_glory(pen, pose.tines, lift)
    draw_fork(pen, pose, layout.before)
    draw_speared_meatballs(pen, pose, scene.plate, lift)
  } else {
    draw_toppings(pen, layout, :meatball, aim: scene.aim)
    draw_hoops(pen, layout)
    if scene.aim is some(fork) { draw_landings(pen, scene.served, scene.plate, fork) }
    draw_fork(pen, pose, layout.before)
  }

  if scene.aim is some(fork) {
    draw_clashes(pen, scene.plate, fork)
    draw_aim_outline(pen, fork)
  }
}

pub fn draw_thumbnail(pen: Pen, plate: Plate) {
  layout = Layout.at_rest(plate, plate)
  draw_untopped(pen, layout)
  draw_riders(pen, layout)
}

pub fn draw_untopped(pen: Pen, layout: Layout) {
  start_picture(pen)
  draw_crockery(pen)
  draw_labels(pen)
  draw_noodles(pen, layout)
}

pub fn draw_riders(pen: Pen, layout: Layout) {
  draw_toppings(pen, layout, :olive)
  draw_toppings(pen, layout, :meatball)
  draw_hoops(pen, layout)
}

fn start_picture(pen: Pen) {
  pixels = F64(pen.canvas.width)
  pen.reset()
  pen.translate(pixels / 2.0, pixels / 2.0)
  pen.scale(pixels / picture_size, pixels / picture_size)
  pen.line_cap = :round
  pen.line_join = :round
}
