// Presses and keys on the plate. What aiming draws is in preview.tests.
import test_tabs { css, wait }
import ./diner { a_moment, click_square, pixel_of, plate_label, point, sit_down, text_of, twirl }

with test_tabs

test "a press twirls where it's let go" {
  tab = sit_down()
  point(tab, "C7")
  tab.pointer_down()
  point(tab, "D4")
  tab.pointer_up()
  expect plate_label(tab).contains("Meatballs: D4, E5, D4.")
}

test "a press that's let go off the grid does nothing" {
  tab = sit_down()
  point(tab, "E5")
  tab.pointer_down()
  tab.point_at(css("#plate"), 5.0, 5.0)
  tab.pointer_up()
  expect text_of(tab, "#twirls") == "0"
}

test "a canceled touch and a second finger don't twirl, and the first finger does" {
  tab = sit_down()
  (x, y) = pixel_of(tab, "D4")
  tab.finger_down(css("#plate"), x, y)
  tab.cancel_touch()

  tab.finger_down(css("#plate"), x, y)
  (other_x, other_y) = pixel_of(tab, "C7")
  tab.finger_down(css("#plate"), other_x, other_y, finger: 2)
  tab.finger_up(finger: 2)
  expect text_of(tab, "#twirls") == "0"
  tab.finger_up()
  expect plate_label(tab).contains("Meatballs: D4, E5, D4.")
}

test "the arrows aim from the middle, stop at the rim, and say what's there" {
  tab = sit_down()
  tab.press("left")
  expect text_of(tab, "#aimed") == "E5: Egg noodle"
  for _ in 0..2 { tab.press("left") }
  expect text_of(tab, "#aimed") == "C5: Egg noodle over Tomato noodle"
  tab.press("up")
  expect text_of(tab, "#aimed") == "C4: meatball over Egg noodle"
  for _ in 0..5 { tab.press("up") }
  expect text_of(tab, "#aimed") == "C1: bare plate"
}

test "an arrow with Ctrl or Alt doesn't aim, and a right click doesn't twirl" {
  tab = sit_down()
  for key in ["ctrl+down", "alt+down"] {
    tab.press(key)
    expect text_of(tab, "#aimed") == ""
  }

  point(tab, "E5")
  tab.right_click(css("#plate"))
  expect text_of(tab, "#twirls") == "0"
  twirl(tab, "E5")
  expect text_of(tab, ".verdict p") == "You took 1 twirl. It can't be done in fewer."
}

test "a dish can be played with keys alone" {
  tab = sit_down()
  for key in ["left", "left", "space"] { tab.press(key) }
  expect text_of(tab, "#twirls") == "1"
  for key in [each("z", "r"), "right", "enter"] { tab.press(key) }
  wait(a_moment)
  expect text_of(tab, "#twirls") == "1" and tab.is_focused("Next dish")
}

test "keys leave the plate alone while a dialog is open" {
  tab = sit_down()
  for key in ["left", "left", "up", "enter", each("?", "m"), "z", "left"] { tab.press(key) }
  expect tab.count(css("dialog")) == 1
  tab.press("escape")
  expect tab.count(css("dialog")) == 0
  expect text_of(tab, "#aimed, #twirls") == "D4: meatball over meatball over Egg noodle | 1"
}

test "a double click is one twirl with reduced motion too" {
  tab = sit_down()
  point(tab, "D4")
  tab.double_click(css("#plate"))
  expect text_of(tab, "#twirls") == "1"
}

test "two quick presses of any kind are one twirl, and a later one is another" {
  set_time_limit(2m)
  tab = sit_down(is_animated: each(false, true))
  (x, y) = pixel_of(tab, "A6")
  point(tab, "A6")
  means = each("mouse", "finger", "enter", "space")
  for _ in 0..2 {
    match means {
      "mouse" => click_square(tab, "A6")
      "finger" => {
        tab.finger_down(css("#plate"), x, y)
        tab.finger_up()
      }
      else => tab.press_in(css("#plate"), means)
    }

    wait(300ms)
  }

  expect text_of(tab, "#twirls") == "1"
  wait(1s)
  click_square(tab, "E5")

  // The verdict isn't there yet for a second press to dismiss.
  wait(300ms)
  expect text_of(tab, "#twirls") == "2" and tab.count(css(".verdict")) == 0
  wait(2.5s)
  expect text_of(tab, ".verdict h2") == "Molto bene!"
}

test "a key that's still held from the winning twirl doesn't dismiss the verdict" {
  set_time_limit(2m)
  tab = sit_down(is_animated: each(false, true))
  key = each("space", "enter")
  tab.press("left")
  tab.key_down(key)
  wait(3s)
  tab.key_repeat(key)
  tab.key_up(key)
  expect text_of(tab, ".dish h2, .verdict h2") == "One Twirl | Perfetto!"
  tab.press(key)
  expect text_of(tab, ".dish h2") == "Hold the Olives"
}

test "a press that's held while the menu opens doesn't twirl" {
  tab = sit_down()
  point(tab, "D4")
  tab.pointer_down()
  tab.press("m")
  tab.pointer_up()
  expect tab.count(css("dialog.menu")) == 1 and text_of(tab, "#twirls") == "0"
  tab.click("Close")
  twirl(tab, "D4")
  expect text_of(tab, "#twirls") == "1" and plate_label(tab).contains("Meatballs: D4, E5, D4.")
}

test "opening a dialog cancels any press, even if the dialog closes before it's let go" {
  set_time_limit(3m)
  tab = sit_down()
  (x, y) = pixel_of(tab, "D4")
  is_finger = each(false, true)
  for (target, key) in [
    (css("#plate"), "m"), (css("#plate"), "?"), ("Menu", "enter"), ("How to play", "enter"),
  ] {
    for closes_first in [false, true] {
      if is_finger {
        tab.finger_down(css("#plate"), x, y)
      } else {
        point(tab, "D4")
        tab.pointer_down()
      }

      tab.press_in(target, key)
      expect tab.count(css("dialog")) == 1
      if closes_first { tab.press("escape") }
      if is_finger { tab.finger_up() } else { tab.pointer_up() }
      expect (key, text_of(tab, "#twirls")) == (key, "0")
      expect tab.count(css("dialog")) == if closes_first { 0 } else { 1 }
      tab.press("escape")
    }
  }
}
