import math { tau }
import test_tabs { BrowserTab, css, wait }
import ./diner {
  a_moment, choose, click_square, color_beside, colors_at, egg, meatball, olive, pixel_of,
  plate_label, point, shows, sit_down, text_of, twirl,
}
import ./picture/layout { Layout }
import ./picture/point as geometry { center_of, polar }
import ./rules/helpers { dish_named }
import ./rules/plate { Plate }
import ./rules/square { all_squares }

with test_tabs

test "a press twirls where it's let go" {
  tab = sit_down()
  point(tab, "C7")
  tab.pointer_down()
  point(tab, "D4")
  tab.pointer_up()
  expect plate_label(tab).contains("Meatballs: D4, E5, D4.")
}

test "a press that's let go off the grid does nothing" {
  tab = sit_down()
  point(tab, "E5")
  tab.pointer_down()
  tab.point_at(css("#plate"), 5.0, 5.0)
  tab.pointer_up()
  expect text_of(tab, "#twirls") == "0"
}

test "a canceled touch and a second finger don't twirl, and the first finger does" {
  tab = sit_down()
  (x, y) = pixel_of(tab, "D4")
  tab.finger_down(css("#plate"), x, y)
  tab.cancel_touch()

  tab.finger_down(css("#plate"), x, y)
  (other_x, other_y) = pixel_of(tab, "C7")
  tab.finger_down(css("#plate"), other_x, other_y, finger: 2)
  tab.finger_up(finger: 2)
  expect text_of(tab, "#twirls") == "0"
  tab.finger_up()
  expect plate_label(tab).contains("Meatballs: D4, E5, D4.")
}

test "pointing fades the ends that would be reeled in, until the pointer leaves" {
  tab = sit_down()
  point(tab, "E5")
  expect not shows(tab, "G8", egg) and shows(tab, "G7", egg)
  expect not shows(tab, "C2", egg) and shows(tab, "D2", egg)
  tab.hover(css("h1"))
  expect shows(tab, "G8", egg) and text_of(tab, "#twirls") == "0"
}

test "the arrows aim from the middle, stop at the rim, and say what's there" {
  tab = sit_down()
  tab.press("left")
  expect text_of(tab, "#aimed") == "E5: Egg noodle"
  for _ in 0..2 { tab.press("left") }
  expect text_of(tab, "#aimed") == "C5: Egg noodle over Tomato noodle"
  tab.press("up")
  expect text_of(tab, "#aimed") == "C4: meatball over Egg noodle"
  for _ in 0..5 { tab.press("up") }
  expect text_of(tab, "#aimed") == "C1: bare plate"
}

test "an arrow with Ctrl or Alt doesn't aim, and a right click doesn't twirl" {
  tab = sit_down()
  for key in ["ctrl+down", "alt+down"] {
    tab.press(key)
    expect text_of(tab, "#aimed") == ""
  }

  point(tab, "E5")
  tab.right_click(css("#plate"))
  expect text_of(tab, "#twirls") == "0"
  twirl(tab, "E5")
  expect text_of(tab, ".verdict p") == "You took 1 twirl. It can't be done in fewer."
}

test "a dish can be played with keys alone" {
  tab = sit_down()
  for key in ["left", "left", "space"] { tab.press(key) }
  expect text_of(tab, "#twirls") == "1"
  for key in [each("z", "r"), "right", "enter"] { tab.press(key) }
  wait(a_moment)
  expect text_of(tab, "#twirls") == "1" and tab.is_focused("Next dish")
}

test "keys leave the plate alone while a dialog is open" {
  tab = sit_down()
  for key in ["left", "left", "up", "enter", each("?", "m"), "z", "left"] { tab.press(key) }
  expect tab.count(css("dialog")) == 1
  tab.press("escape")
  expect tab.count(css("dialog")) == 0
  expect text_of(tab, "#aimed, #twirls") == "D4: meatball over meatball over Egg noodle | 1"
}

test "pointing puts a dot where each rider would stop" {
  tab = sit_down()
  point(tab, "D4")
  (brown, green) = ("#6b3016", "#56780c")
  expect ["D4", "E5", "C7"].map(name => color_beside(tab, name, 0.12)) == [brown, brown, green]
}

test "after a twirl, pointing shows the next one on what's left" {
  tab = sit_down()
  twirl(tab, "D4")
  tab.hover(css("h1"))
  expect shows(tab, "E7", egg) and shows(tab, "F2", egg)

  // The meatballs in D4 and E5 would ride to F5 and G4, and the olive in C7 to C4.
  point(tab, "G3")
  expect not shows(tab, "E7", egg) and shows(tab, "D7", egg)
  expect not shows(tab, "F2", egg) and color_beside(tab, "F3", 0.45) == egg
  (brown, green) = ("#6b3016", "#56780c")
  expect ["F5", "G4", "C4"].map(name => color_beside(tab, name, 0.12)) == [brown, brown, green]
  expect shows(tab, "C5", green)
}

test "a double click is one twirl with reduced motion too" {
  tab = sit_down()
  point(tab, "D4")
  tab.double_click(css("#plate"))
  expect text_of(tab, "#twirls") == "1"
}

test "two quick presses of any kind are one twirl, and a later one is another" {
  set_time_limit(2m)
  tab = sit_down(is_animated: each(false, true))
  (x, y) = pixel_of(tab, "A6")
  point(tab, "A6")
  means = each("mouse", "finger", "enter", "space")
  for _ in 0..2 {
    match means {
      "mouse" => click_square(tab, "A6")
      "finger" => {
        tab.finger_down(css("#plate"), x, y)
        tab.finger_up()
      }
      else => tab.press_in(css("#plate"), means)
    }

    wait(300ms)
  }

  expect text_of(tab, "#twirls") == "1"
  wait(1s)
  click_square(tab, "E5")

  // The verdict isn't there yet for a second press to dismiss.
  wait(300ms)
  expect text_of(tab, "#twirls") == "2" and tab.count(css(".verdict")) == 0
  wait(2.5s)
  expect text_of(tab, ".verdict h2") == "Molto bene!"
}

test "a key that's still held from the winning twirl doesn't dismiss the verdict" {
  set_time_limit(2m)
  tab = sit_down(is_animated: each(false, true))
  key = each("space", "enter")
  tab.press("left")
  tab.key_down(key)
  wait(3s)
  tab.key_repeat(key)
  tab.key_up(key)
  expect text_of(tab, ".dish h2, .verdict h2") == "One Twirl | Perfetto!"
  tab.press(key)
  expect text_of(tab, ".dish h2") == "Hold the Olives"
}

const outline = "#2b4f9c"

test "the aimed square is outlined even when it's the hinted one" {
  tab = sit_down()
  for key in ["h", "left"] { tab.press(key) }
  expect color_beside(tab, "E5", -0.475) == outline
}

test "nothing on the plate hides the aimed square's outline" {
  set_time_limit(2m)
  tab = sit_down()

  // This leaves heaps, crossings, loose ends and bare squares, and a hint.
  choose(tab, "Nonna's Knot")
  twirl(tab, "F3 C1 B3 F7")
  tab.press("h")
  corners = List.filled_by(4, corner => polar(0.61, tau * (F64(corner) + 0.5) / 4.0))
  for square in all_squares {
    point(tab, square.name())
    colors = colors_at(tab, corners.map(corner => center_of(square) + corner))
    expect (square.name(), colors) == (square.name(), List.filled(4, "{outline}"))
  }
}

test "a press that's held while the menu opens doesn't twirl" {
  tab = sit_down()
  point(tab, "D4")
  tab.pointer_down()
  tab.press("m")
  tab.pointer_up()
  expect tab.count(css("dialog.menu")) == 1 and text_of(tab, "#twirls") == "0"
  tab.click("Close")
  twirl(tab, "D4")
  expect text_of(tab, "#twirls") == "1" and plate_label(tab).contains("Meatballs: D4, E5, D4.")
}

test "opening a dialog cancels any press, even if the dialog closes before it's let go" {
  set_time_limit(3m)
  tab = sit_down()
  (x, y) = pixel_of(tab, "D4")
  is_finger = each(false, true)
  for (target, key) in [
    (css("#plate"), "m"), (css("#plate"), "?"), ("Menu", "enter"), ("How to play", "enter"),
  ] {
    for closes_first in [false, true] {
      if is_finger {
        tab.finger_down(css("#plate"), x, y)
      } else {
        point(tab, "D4")
        tab.pointer_down()
      }

      tab.press_in(target, key)
      expect tab.count(css("dialog")) == 1
      if closes_first { tab.press("escape") }
      if is_finger { tab.finger_up() } else { tab.pointer_up() }
      expect (key, text_of(tab, "#twirls")) == (key, "0")
      expect tab.count(css("dialog")) == if closes_first { 0 } else { 1 }
      tab.press("escape")
    }
  }
}

// The squares of the toppings that are drawn pale, on a plate that's as it was served.
fn pale_toppings(tab: BrowserTab, served: Plate) -> Text {
  var names = List<Text>()
  for index, topping in served.toppings {
    // This is along an olive's length, and just outside any landing's dot.
    spot = Layout.at_rest(served, served).topping_center(index) + polar(0.268, 2.2 * F64(index))
    pale = if topping.kind == :meatball { "#f3ddcd" } else { "#e6f0c2" }
    if colors_at(tab, [spot])[0] == pale { names.push(topping.square.name()) }
  }

  names.join(" ")
}

test "pointing turns the toppings that would leave pale, and not those that would stay" {
  tab = sit_down()
  choose(tab, "Amatriciana")
  served = dish_named("Amatriciana").puzzle.plate
  point(tab, "E6")
  expect pale_toppings(tab, served) == "B6 I6 F6 A6 G2 C9"
  expect shows(tab, "F9", meatball) and shows(tab, "H4", olive)
  point(tab, "B6")
  expect pale_toppings(tab, served) == "I6 F6 A6"
  tab.hover(css("h1"))
  expect pale_toppings(tab, served) == ""
}

fn marked_clashes(tab: BrowserTab) -> Text {
  colors = colors_at(tab, all_squares.map(square => center_of(square) + polar(0.76, tau / 4.0)))
  var names = List<Text>()
  for index, square in all_squares {
    if colors[index] == "#d6220c" { names.push(square.name()) }
  }

  names.join(" ")
}

test "pointing marks each square where an olive would end with a meatball, and no other" {
  set_time_limit(2m)
  tab = sit_down()
  for (dish, fork, expected) in [
    ("Amatriciana", "E6", ""), ("Amatriciana", "B6", "B6"), ("Arrabbiata", "C1", "C1 F5"),
  ] {
    choose(tab, dish)
    point(tab, fork)
    expect marked_clashes(tab) == expected
  }
}
