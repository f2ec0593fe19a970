// What the picture shows while the player aims, read from its pixels.
import math { tau }
import test_tabs { BrowserTab, css }
import ./diner {
  choose, color_beside, colors_at, egg, meatball, olive, point, shows, sit_down, text_of, twirl,
}
import ./picture/layout { Layout }
import ./picture/point as geometry { center_of, polar }
import ./rules/helpers { dish_named }
import ./rules/plate { Plate }
import ./rules/square { all_squares }

with test_tabs

test "pointing fades the ends that would be reeled in, until the pointer leaves" {
  tab = sit_down()
  point(tab, "E5")
  expect not shows(tab, "G8", egg) and shows(tab, "G7", egg)
  expect not shows(tab, "C2", egg) and shows(tab, "D2", egg)
  tab.hover(css("h1"))
  expect shows(tab, "G8", egg) and text_of(tab, "#twirls") == "0"
}

test "pointing puts a dot where each rider would stop" {
  tab = sit_down()
  point(tab, "D4")
  (brown, green) = ("#6b3016", "#56780c")
  expect ["D4", "E5", "C7"].map(name => color_beside(tab, name, 0.12)) == [brown, brown, green]
}

test "after a twirl, pointing shows the next one on what's left" {
  tab = sit_down()
  twirl(tab, "D4")
  tab.hover(css("h1"))
  expect shows(tab, "E7", egg) and shows(tab, "F2", egg)

  // The meatballs in D4 and E5 would ride to F5 and G4, and the olive in C7 to C4.
  point(tab, "G3")
  expect not shows(tab, "E7", egg) and shows(tab, "D7", egg)
  expect not shows(tab, "F2", egg) and color_beside(tab, "F3", 0.45) == egg
  (brown, green) = ("#6b3016", "#56780c")
  expect ["F5", "G4", "C4"].map(name => color_beside(tab, name, 0.12)) == [brown, brown, green]
  expect shows(tab, "C5", green)
}

const outline = "#2b4f9c"

test "the aimed square is outlined even when it's the hinted one" {
  tab = sit_down()
  for key in ["h", "left"] { tab.press(key) }
  expect color_beside(tab, "E5", -0.475) == outline
}

test "nothing on the plate hides the aimed square's outline" {
  set_time_limit(2m)
  tab = sit_down()

  // This leaves heaps, crossings, loose ends and bare squares, and a hint.
  choose(tab, "Nonna's Knot")
  twirl(tab, "F3 C1 B3 F7")
  tab.press("h")
  corners = List.filled_by(4, corner => polar(0.61, tau * (F64(corner) + 0.5) / 4.0))
  for square in all_squares {
    point(tab, square.name())
    colors = colors_at(tab, corners.map(corner => center_of(square) + corner))
    expect (square.name(), colors) == (square.name(), List.filled(4, "{outline}"))
  }
}

// The squares of the toppings that are drawn pale, on a plate that's as it was served.
fn pale_toppings(tab: BrowserTab, served: Plate) -> Text {
  var names = List<Text>()
  for index, topping in served.toppings {
    // This is along an olive's length, and just outside any landing's dot.
    spot = Layout.at_rest(served, served).topping_center(index) + polar(0.268, 2.2 * F64(index))
    pale = if topping.kind == :meatball { "#f3ddcd" } else { "#e6f0c2" }
    if colors_at(tab, [spot])[0] == pale { names.push(topping.square.name()) }
  }

  names.join(" ")
}

test "pointing turns the toppings that would leave pale, and not those that would stay" {
  tab = sit_down()
  choose(tab, "Amatriciana")
  served = dish_named("Amatriciana").puzzle.plate
  point(tab, "E6")
  expect pale_toppings(tab, served) == "B6 I6 F6 A6 G2 C9"
  expect shows(tab, "F9", meatball) and shows(tab, "H4", olive)
  point(tab, "B6")
  expect pale_toppings(tab, served) == "I6 F6 A6"
  tab.hover(css("h1"))
  expect pale_toppings(tab, served) == ""
}

fn marked_clashes(tab: BrowserTab) -> Text {
  colors = colors_at(tab, all_squares.map(square => center_of(square) + polar(0.76, tau / 4.0)))
  var names = List<Text>()
  for index, square in all_squares {
    if colors[index] == "#d6220c" { names.push(square.name()) }
  }

  names.join(" ")
}

test "pointing marks each square where an olive would end with a meatball, and no other" {
  set_time_limit(2m)
  tab = sit_down()
  for (dish, fork, expected) in [
    ("Amatriciana", "E6", ""), ("Amatriciana", "B6", "B6"), ("Arrabbiata", "C1", "C1 F5"),
  ] {
    choose(tab, dish)
    point(tab, fork)
    expect marked_clashes(tab) == expected
  }
}
