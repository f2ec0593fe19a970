import test_tabs { css, wait }
import ./cook { apply, copy_dish, drag_along, enter_kitchen, lay_crossroads, layers, noodles }
import ./diner {
  a_moment, choose, egg, olive, pixel_of, plate_label, point, shows, sit_down, text_of, tomato,
  twirl,
}

with test_tabs

const bare = "The plate. Meatballs: none. Olives: none."
const tricolore = "The plate. Meatballs: E5, H2, E1. Olives: C1, D2, C3."

test "a copy is of the dish as it was served, and editing it touches no dish or meal" {
  tab = sit_down()
  choose(tab, "Tricolore")
  twirl(tab, "C5")
  eaten = plate_label(tab)
  copy_dish(tab, "Tricolore")
  expect plate_label(tab) == tricolore and tab.value("Name") == "Tricolore"
  expect text_of(tab, "#stock") == "You've used 3 of 5 noodles, 3 of 6 meatballs and 3 of 7 olives."
  apply(tab, "Remove noodle", "E3")
  for key in ["r", "h", "z", "z", "z"] { tab.press(key) }
  tab.click("Leave the kitchen")
  expect plate_label(tab) == eaten and text_of(tab, "#twirls") == "1"
  expect text_of(tab, "#remark").starts_with("The meatballs are in")
}

test "removing a noodle takes the toppings that it leaves bare, and keeps the others' order" {
  tab = sit_down()
  copy_dish(tab, "Tricolore")
  expect layers(tab, "H3") == "Tomato noodle over Beet noodle"
  apply(tab, "Remove noodle", "F9")
  expect plate_label(tab) == "The plate. Meatballs: H2. Olives: C1, D2, C3."
  expect layers(tab, "H3") == "Egg noodle over Tomato noodle" and shows(tab, "H3", egg)
  tab.click("Undo")
  expect plate_label(tab) == tricolore and shows(tab, "H3", tomato)
}

test "a swap shows in the picture, and works under a topping" {
  tab = sit_down()
  copy_dish(tab, "One Twirl")
  apply(tab, "Swap", "C5")
  expect shows(tab, "C5", tomato) and not shows(tab, "C5", egg)
  apply(tab, "Olive", "C5")
  apply(tab, "Swap", "C5")
  expect layers(tab, "C5") == "olive over Egg noodle over Tomato noodle" and shows(tab, "C5", olive)
}

test "an edit that's refused gets its reason, and leaves nothing to undo" {
  tab = sit_down()
  copy_dish(tab, "Nonna's Knot")
  for (tool, square, reason) in [
    ("Olive", "F3", "There's already a topping at F3."),
    ("Meatball", "A3", "There's no noodle at A3."),
    ("Meatball", "A5", "A plate has at most 6 meatballs."),
    ("Olive", "A5", "A plate has at most 7 olives."),
    ("Swap", "A5", "There's no crossing at A5."),
    ("Remove topping", "A5", "There's no topping at A5."),
    ("Remove noodle", "A3", "There's no noodle at A3."),
  ] {
    apply(tab, tool, square)
    expect text_of(tab, "#remark.trouble") == reason
  }

  tab.click("Undo")
  expect plate_label(tab) == bare and tab.count(css(".trouble")) == 0
}

test "Undo takes back a new draft and a spell of typing, which sets off no shortcut" {
  tab = sit_down()
  copy_dish(tab, "Tricolore")
  tab.type("Name", "zrhm? 123")
  tab.press("left")
  expect tab.is_focused("Name") and tab.count(css("dialog")) == 0 and plate_label(tab) == tricolore
  tab.click("Empty plate")
  expect plate_label(tab) == bare and tab.value("Name") == ""
  for name in ["zrhm? 123", "Tricolore"] {
    tab.click("Undo")
    expect plate_label(tab) == tricolore and tab.value("Name") == name
  }
}

test "the draft survives leaving and a reload, and its Undo doesn't" {
  tab = sit_down()
  copy_dish(tab, "Tricolore")
  tab.type("Name", "Mine")
  if each(false, true) { tab.reload() } else { tab.click("Leave the kitchen") }
  enter_kitchen(tab)
  expect plate_label(tab) == tricolore and tab.value("Name") == "Mine" and tab.is_disabled("Undo")
}

test "a draft that storage has no room for survives leaving, and the cook is told" {
  tab = sit_down()
  tab.set_storage_full(true)
  copy_dish(tab, "Tricolore")
  tab.click("Leave the kitchen")
  enter_kitchen(tab)
  expect plate_label(tab) == tricolore
  expect text_of(tab, "#unkept") == "This browser couldn't keep your draft."
}

test "a damaged draft is dropped alone" {
  tab = sit_down()
  twirl(tab, "D4")
  copy_dish(tab, "One Twirl")
  tab.store(:local, "draft", "spilled sauce")
  tab.reload()
  expect text_of(tab, "#twirls") == "1"
  enter_kitchen(tab)
  expect plate_label(tab) == bare
}

test "of two tabs' drafts the latest is kept, and neither changes the other's" {
  (first, second) = (sit_down(), sit_down())
  copy_dish(first, "All Change")
  copy_dish(second, "Tricolore")
  expect first.value("Name") == "All Change"
  first.reload()
  enter_kitchen(first)
  expect plate_label(first) == tricolore
}

test "a press that's held while the cook leaves doesn't twirl" {
  tab = sit_down()
  enter_kitchen(tab)
  point(tab, "D4")
  tab.pointer_down()
  tab.press_in("Leave the kitchen", "enter")
  tab.pointer_up()
  expect text_of(tab, "#twirls") == "0"
}

test "a press that's held while a draft is served doesn't twirl, or go on aiming" {
  set_time_limit(2m)
  tab = sit_down()
  lay_crossroads(tab)
  point(tab, "B5")
  tab.pointer_down()
  tab.press_in("Serve", "enter")
  wait(a_moment)
  expect text_of(tab, "#aimed") == ""
  tab.pointer_up()
  expect text_of(tab, ".dish h2, #twirls") == "Crossroads | 0"
}

const beet = "#c9508a"

test "a noodle is laid on top by presses or a drag, and one Undo removes it" {
  set_time_limit(2m)
  tab = sit_down()
  lay_crossroads(tab)
  expect shows(tab, "E5", tomato)
  for way in ["press", "drag", "Finish noodle", "Swap"] {
    match way {
      "press" => apply(tab, "Noodle", "C4 C5 C6 C6")
      "drag" => drag_along(tab, "C4 C5 C6")
      else => {
        apply(tab, "Noodle", "C4 C5 C6")
        expect shows(tab, "C4", beet) and noodles(tab) == "Egg 9 Tomato 9"
        tab.click(way)
      }
    }

    expect layers(tab, "C5") == "Beet noodle over Egg noodle" and shows(tab, "C5", beet)
    tab.click("Undo")
    expect noodles(tab) == "Egg 9 Tomato 9" and not shows(tab, "C4", beet)
  }

  tab.reload()
  enter_kitchen(tab)
  expect plate_label(tab) == "The plate. Meatballs: B5, G5. Olives: E8."
  expect noodles(tab) == "Egg 9 Tomato 9" and layers(tab, "E5") == "Tomato noodle over Egg noodle"
}

test "a noodle that breaks a rule gets its reason, whether it's pressed or dragged" {
  set_time_limit(2m)
  tab = sit_down()
  lay_crossroads(tab)
  tab.click("Noodle")
  askew = "Noodles can only meet at C5 if both pass straight through, at right angles."
  for (squares, reason) in [
    ("C3 C4 C5 C5", askew),
    ("C4 C5 D5", askew),
    ("C5", askew),
    ("B3 C3 C4 B4 B3", "A noodle can't meet itself."),
    ("B3 D4", "Each square of a noodle has to be beside the last."),
  ] {
    drag_along(tab, squares)
    expect text_of(tab, "#remark.trouble") == reason and tab.is_disabled("Drop noodle")
    apply(tab, "Noodle", squares)
    expect text_of(tab, "#remark.trouble") == reason
    tab.press("escape")
  }

  apply(tab, "Noodle", "B3 B3")
  expect text_of(tab, "#remark.trouble") == "A noodle needs two squares or more."
  for squares in ["C4 C5 D5 D7", "C5 C6 C7"] {
    drag_along(tab, squares)
    expect text_of(tab, "#remark.trouble") == askew and noodles(tab) == "Egg 9 Tomato 9"
  }
}

test "Undo takes back the last square of a noodle that's being laid" {
  tab = sit_down()
  enter_kitchen(tab)
  apply(tab, "Noodle", "B3 E3 E4")
  tab.press("z")
  tab.click("Finish noodle")
  expect text_of(tab, ".sum") == "4 + 0 = 4"
}

test "a drag that's interrupted, or let go off the grid, lays nothing" {
  set_time_limit(2m)
  tab = sit_down()
  enter_kitchen(tab)
  (from, to) = (pixel_of(tab, "B3"), pixel_of(tab, "F3"))
  for way in ["call", "off", "escape", "?"] {
    tab.finger_down(css("#plate"), from.0, from.1)
    tab.finger_move(css("#plate"), to.0, to.1)
    expect shows(tab, "D3", egg)
    match way {
      "call" => tab.cancel_touch()
      "off" => tab.finger_move(css("#plate"), to.0, 5.0)
      else => tab.press(way)
    }

    if way != "call" { tab.finger_up() }
    expect not shows(tab, "D3", egg)
  }
}

test "the kitchen fits a small phone, and pressing things at random never breaks it" {
  set_time_limit(3m)
  tab = sit_down()
  tab.resize(320, 640)
  copy_dish(tab, each("One Twirl", "Tricolore"))
  expect not tab.overflows_horizontally(css("html"))
  tab.run_random_steps(60)
  expect tab.count(css("#plate")) == 1
}
