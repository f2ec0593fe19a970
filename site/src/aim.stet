// Which square the player is pointing at. A press can slide to another square, and acts where
// it's let go. In the kitchen, it can also drag a noodle behind it.
import ./double_click
import ./game
import ./kitchen
import ./picture/point { Point, is_at_corner, picture_size, square_at }
import ./rules/square { Direction, Square, middle }

pub var square: Square? = none

// The id of the pointer that's down on the plate. Any other finger is ignored.
var pressing: Int? = none

live is_drawing = @pressing is not none and kitchen.is_open and kitchen.tool == :noodle

pub fn press(event: PointerEvent) {
  if event.button != 0 or @pressing is not none or double_click.is_second_half(event) { return }
  @pressing = event.id
  @square = square_under(event)
}

pub fn follow(event: PointerEvent) {
  if is_other_finger(event) { return }

  // A diagonal drag goes through a corner, and it's only luck which square it grazes there.
  if not (@is_drawing and is_at_corner(point_under(event))) { slide_to(square_under(event)) }
}

fn slide_to(next: Square?) {
  left = replace(edit @square, next)
  if @is_drawing and next is some(entered) and entered != left { drag(left else entered, entered) }
}

fn drag(from: Square, to: Square) {
  if not kitchen.is_dragging and not kitchen.begin_drag(from) { return cancel_press() }
  kitchen.drag_to(to)
}

pub fn release(event: PointerEvent) {
  // A drag that's let go at a corner hasn't yet taken in that square.
  if @pressing == event.id { slide_to(square_under(event)) }

  // That can have canceled the press.
  if @pressing != event.id { return }
  @pressing = none
  if kitchen.is_dragging {
    kitchen.end_drag(square_under(event))
  } else if square_under(event) is some(target) {
    act_on(target)
  }
}

pub fn cancel_press() {
  @pressing = none
  kitchen.end_drag(none)
}

pub fn leave(event: PointerEvent) {
  if not is_other_finger(event) { forget() }
}

// A press that was held in the kitchen mustn't twirl the dish that takes the draft's place.
task forget_on_leaving_kitchen {
  run while not kitchen.is_open

  forget()
}

fn forget() {
  cancel_press()
  @square = none
}

table direction_of(key: Str) -> Direction? {
  "ArrowUp"    => :up
  "ArrowRight" => :right
  "ArrowDown"  => :down
  "ArrowLeft"  => :left
  else         => none
}

pub fn steer(event: KeyEvent) {
  direction = direction_of(event.key) else return
  if event.alt or event.ctrl or event.meta { return }
  event.prevent_default()
  next = @square?.step(direction) else middle
  if next.is_on_plate() { @square = next }
  Window.focus("plate")
}

pub fn confirm(event: KeyEvent) {
  if not event.repeat and @square is some(target) { act_on(target) }
}

fn act_on(target: Square) {
  if kitchen.is_open { kitchen.use_tool(target) } else { game.twirl(target) }
}

fn is_other_finger(event: PointerEvent) -> Bool { @pressing is some(id) and id != event.id }

fn square_under(event: PointerEvent) -> Square? { square_at(point_under(event)) }

fn point_under(event: PointerEvent) -> Point {
  Point { x: event.x / event.width - 0.5, y: event.y / event.height - 0.5 } * picture_size
}
