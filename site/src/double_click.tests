// A double click on a button, whose second half lands on whatever the first has uncovered.
import test_tabs { BrowserTab, css, wait }
import ./cook { copy_dish }
import ./diner { a_moment, choose, pixel_of, seen, sit_down, sit_down_with_phone, text_of, twirl }

with test_tabs

fn click_twice(tab: BrowserTab, target: Str, gap: Duration) {
  tab.hover(target)
  for pause in [gap, a_moment] {
    tab.pointer_down()
    tab.pointer_up()
    wait(pause)
  }
}

test "a double click on a dish serves it untouched, and a later press twirls" {
  set_time_limit(2m)
  tab = sit_down()
  tab.click("Menu")
  click_twice(tab, css(".choice strong", text: "Tricolore"), each(60ms, 120ms, 250ms))
  expect seen(tab) == "Tricolore | 0 | E5, H2, E1"
  expect text_of(tab, "#remark") == "The meatballs are in 3 squares. Gather them into one."
  twirl(tab, "G8")
  expect seen(tab) == "Tricolore | 1 | F7, H2, E4"
}

test "a double click on Next dish or Play again takes no twirl" {
  set_time_limit(2m)
  tab = sit_down()
  choose(tab, "Aglio e Olio")
  wait(a_moment)
  twirl(tab, "E4 D4")
  if each(true, false) {
    click_twice(tab, "Next dish", 120ms)
    expect seen(tab) == "Tricolore | 0 | E5, H2, E1"
  } else {
    click_twice(tab, "Play again", 120ms)
    expect text_of(tab, ".dish h2, #twirls") == "Aglio e Olio | 0"
    tab.click("Undo")
    expect text_of(tab, ".verdict p") == "You took 2 twirls. It can't be done in fewer."
  }
}

// Presses a point of the window, whatever is there.
fn press_at(tab: BrowserTab, x: F64, y: F64, is_finger: Bool) {
  front = css(if tab.count(css("dialog")) > 0 { "dialog" } else { "html" })
  box = tab.bounding_box(front)
  if is_finger {
    tab.finger_down(front, x - box.x, y - box.y)
    tab.finger_up()
  } else {
    tab.point_at(front, x - box.x, y - box.y)
    tab.pointer_down()
    tab.pointer_up()
  }
}

// The second press is a little way from the first, as a finger's is.
fn press_twice_at(tab: BrowserTab, x: F64, y: F64, is_finger: Bool) {
  press_at(tab, x, y, is_finger)
  wait(400ms)
  press_at(tab, x + 12.0, y - 9.0, is_finger)
  wait(a_moment)
}

// Starts afresh on a screen, and returns a selector for its buttons.
fn go_to(tab: BrowserTab, screen: Str) -> Text {
  for key in tab.stored_keys(:local) { tab.store(:local, key, none) }
  tab.store(:session, "table", none)
  tab.reload()
  if screen.starts_with("kitchen") { copy_dish(tab, "One Twirl") }
  match screen {
    "verdict" => twirl(tab, "E5")
    "menu" => tab.click("Menu")
    "help" | "kitchen help" => tab.click("How to play")
    else => {}
  }

  wait(a_moment)
  match screen {
    "verdict" => ".verdict button"
    "kitchen" => "button:enabled"
    else => "dialog button"
  }
}

// With the Noodle tool, any press on a square either starts a noodle or is refused.
fn is_untouched(tab: BrowserTab) -> Bool {
  remark = text_of(tab, "#remark")
  text_of(tab, "#twirls") is "" | "0"
    and not remark.starts_with("There's no noodle")
    and not remark.starts_with("Press the next square")
    and tab.count(css(".trouble")) == 0
}

test "no double click or double tap on any button acts on the plate" {
  set_time_limit(5m)
  is_finger = each(false, true)
  tab = if is_finger { sit_down_with_phone() } else { sit_down() }
  screen = each("menu", "verdict", "kitchen", "help", "kitchen help")
  buttons = go_to(tab, screen)
  labels = tab.texts(css(buttons))
  expect not labels.is_empty()
  for label in labels {
    tab.hover(css(buttons, text: label))
    box = tab.bounding_box(css(buttons, text: label))
    press_twice_at(tab, box.x + box.width / 2.0, box.y + box.height / 2.0, is_finger)
    expect (label, is_untouched(tab)) == (label, true)
    _ = go_to(tab, screen)
  }
}

test "nor does a double click outside a dialog, which closes it" {
  set_time_limit(2m)
  tab = sit_down()
  _ = go_to(tab, each("menu", "help", "kitchen help"))
  (plate, (x, y)) = (tab.bounding_box(css("#plate")), pixel_of(tab, "A5"))
  press_twice_at(tab, plate.x + x, plate.y + y, each(false, true))
  expect tab.count(css("dialog")) == 0 and is_untouched(tab)
}

test "the plate can be pressed half a second later, or at once in another place" {
  set_time_limit(2m)
  tab = sit_down()
  choose(tab, "Tricolore")
  if each(true, false) {
    wait(500ms)
    twirl(tab, "G8")
    expect seen(tab) == "Tricolore | 1 | F7, H2, E4"
  } else {
    twirl(tab, "C5")
    expect text_of(tab, "#twirls") == "1"
  }
}

test "keys twirl at once after a click on a button" {
  tab = sit_down()
  choose(tab, "Tricolore")
  for key in ["left", "enter"] { tab.press(key) }
  expect seen(tab) == "Tricolore | 1 | E5, H2, E4"
}
