// A click on a button can close a dialog or move the page, and leave the plate under the second
// half of a double click. So the page notes each click here, and the plate ignores such a half.
import browser

// How far apart the halves of a double click or tap can be, in time and in pixels.
pub const longest_gap = 500ms
const reach = 60.0

// Where in the window a pointer was let go, and when.
data Click { x: F64, y: F64, time: F64 }

var last_click: Click? = none

// A click on the plate isn't noted. A cook presses squares in quick succession, and at the table
// the game itself pauses after a twirl.
pub fn note(event: PointerEvent) {
  if browser.event_of(event.handle)?.target?.as<Element>()?.id == "plate" { return }
  @last_click = Click { x: event.client_x, y: event.client_y, time: event.time_stamp }
}

pub fn is_second_half(event: PointerEvent) -> Bool {
  first = @last_click else return false
  event.time_stamp - first.time < F64(longest_gap.ms())
    and (event.client_x - first.x).hypot(event.client_y - first.y) < reach
}
