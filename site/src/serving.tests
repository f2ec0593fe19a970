import test_tabs { BrowserTab, css, wait }
import ./cook { apply, copy_dish, enter_kitchen, kept_dishes, lay_crossroads, serve }
import ./diner {
  a_moment, choose, follow_hint, seen, sit_down, sit_down_with_phone, text_of, touch, twirl, walk,
}

with test_tabs

fn expect_three_stars_and_no_score(tab: BrowserTab) {
  expect seen(tab) == "Crossroads | 2 | E5, E5" and text_of(tab, "#par") == "2"
  expect tab.count(css(".verdict .earned")) == 3
  tab.press("m")
  expect text_of(tab, "#earned") == "0 of 48 stars"
}

test "Crossroads is laid, served and finished by mouse" {
  set_time_limit(2m)
  tab = sit_down()
  lay_crossroads(tab)
  serve(tab)
  twirl(tab, "B5")
  expect seen(tab) == "Crossroads | 1 | B5, E5"
  twirl(tab, "F5")
  expect_three_stars_and_no_score(tab)
}

test "Crossroads is laid, served and finished by finger, in a window 390 wide" {
  set_time_limit(2m)
  tab = sit_down_with_phone()
  for button in ["Menu", "Kitchen"] { tab.tap(button) }
  touch(tab, "A5", "I5")
  for name in "E1 E2 E3 E4 E5 E6 E7 E8 E9 E9".words() { touch(tab, name, name) }
  for (tool, name) in [("Meatball", "B5"), ("Meatball", "G5"), ("Olive", "E8")] {
    tab.tap(tool)
    touch(tab, name, name)
  }

  tab.type("Name", "Crossroads")
  expect not tab.overflows_horizontally(css("html"))
  tab.tap("Serve")
  wait(a_moment)
  for name in ["B5", "F5"] { touch(tab, name, name) }
  expect_three_stars_and_no_score(tab)
}

fn tab_to(tab: BrowserTab, target: Str) {
  for _ in 0..20 {
    if tab.is_focused(target) { return }
    tab.press("tab")
  }

  panic("Tab doesn't get there")
}

test "Crossroads is laid, served and finished by keys alone" {
  set_time_limit(2m)
  tab = sit_down()
  tab.press("m")
  tab_to(tab, "Kitchen")
  for (key, route) in [
    ("enter", "LLLLL R R R R R R R R"),
    ("enter", "LLLLUUUU DDDDDDDD"),
    ("3", "UUUULLL RRRRR"),
    ("4", "LLDDD"),
  ] {
    tab.press(key)
    walk(tab, route)
  }

  tab_to(tab, "Name")
  tab.type("Name", "Crossroads")
  tab.press("enter")
  for route in ["LLLL", "RRRR"] {
    wait(a_moment)
    walk(tab, route)
  }

  wait(a_moment)
  expect_three_stars_and_no_score(tab)
}

test "a dish that's named after one of the sixteen shares neither its meal nor its score" {
  set_time_limit(2m)
  tab = sit_down()
  twirl(tab, "D4")
  copy_dish(tab, "Tricolore")
  tab.type("Name", "One Twirl")
  apply(tab, "Remove noodle", "F9")
  serve(tab)
  expect text_of(tab, "#remark.trouble") == "A dish needs two meatballs or more."
  tab.click("Undo")
  apply(tab, "Remove noodle", "I3")
  serve(tab)
  expect text_of(tab, ".dish h2, #twirls, #par") == "One Twirl | 0 | 2"
  twirl(tab, "B7 E2")
  expect tab.count(css(".verdict .earned")) == 3 and tab.stored(:local, "scores") is none
  tab.reload()
  expect seen(tab) == "One Twirl | 1 | D4, E5, D4"
}

test "a dish of par 4 is served and hinted at, and one that takes five isn't" {
  set_time_limit(2m)
  tab = sit_down()
  copy_dish(tab, "Hold the Olives")
  apply(tab, "Remove topping", "G4 F6 H4 D8")
  apply(tab, "Meatball", "B2 H8")
  serve(tab)
  for _ in 0..4 { follow_hint(tab) }
  expect text_of(tab, "#par") == "4" and tab.count(css(".verdict .earned")) == 3
  tab.click("Play again")
  twirl(tab, "B4 B4")
  tab.reload()
  twirl(tab, "B4 D4")
  expect text_of(tab, ".verdict p") == "You took 4 twirls. It can't be done in fewer."

  enter_kitchen(tab)
  apply(tab, "Remove topping", "H8")
  apply(tab, "Meatball", "G8")
  serve(tab)
  expect text_of(tab, ".dish h2, #remark") == "The kitchen | There's no finish within 4 twirls."
  expect kept_dishes(tab).size == 1
}

test "an unchanged copy is the menu's own dish with its meal, even at par 5" {
  tab = sit_down()
  choose(tab, "Nonna's Knot")
  twirl(tab, "F3")
  copy_dish(tab, "Nonna's Knot")
  tab.type("Name", "  ")
  serve(tab)
  expect text_of(tab, "#remark.trouble") == "A dish needs a name of 1 to 24 characters."
  tab.type("Name", " Nonna's Knot ")
  serve(tab)
  expect text_of(tab, "#twirls, #par") == "1 | 5" and kept_dishes(tab).is_empty()
}

test "Cancel, an edit or leaving stops the search, and nothing is served" {
  set_time_limit(2m)
  tab = sit_down()
  lay_crossroads(tab)
  for way in ["Cancel", "swap", "Undo", "name", "noodle", "Leave the kitchen"] {
    tab.click("Serve")
    expect text_of(tab, "#remark") == "Searching for the par…"
    match way {
      "swap" => apply(tab, "Swap", "E5")
      "name" => tab.type("Name", "Junction")
      "noodle" => apply(tab, "Noodle", "B2 C2")
      else => tab.click(way)
    }

    wait(a_moment)
    expect kept_dishes(tab).is_empty() and text_of(tab, "#remark") != "Searching for the par…"
  }

  expect seen(tab) == "One Twirl | 0 | C4, G4, F5"
}

test "a dish that storage has no room for is served, and said not to be kept" {
  tab = sit_down()
  lay_crossroads(tab)
  tab.set_storage_full(true)
  serve(tab)
  tab.set_storage_full(false)
  twirl(tab, "B5")
  expect seen(tab) == "Crossroads | 1 | B5, E5"
  expect text_of(tab, "#unkept") == "This dish isn't kept."
}
