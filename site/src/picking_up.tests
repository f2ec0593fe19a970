// Picking a noodle up again by its end.
import test_tabs { BrowserTab, css }
import ./cook {
  apply, copy_dish, drag_along, enter_kitchen, kept_dishes, layers, my_dishes, noodles, serve,
}
import ./diner {
  choose, click_square, egg, meatball, olive, plate_label, point, seen, shows, sit_down,
  sit_down_with_phone, text_of, tomato, touch, twirl, walk,
}
import ./rules/helpers { crossroads }
import ./rules/postcard { Postcard }

with test_tabs

const topped = "The plate. Meatballs: B5, G5. Olives: E8."

// Opens the kitchen on the draft of Crossroads, with nothing to undo.
fn at_crossroads(take tab: BrowserTab) -> BrowserTab {
  tab.store(:local, "draft", Postcard("Crossroads", crossroads().plate).code())
  enter_kitchen(tab)
  tab
}

// Presses each square, and Undo for each "z".
fn press(tab: BrowserTab, steps: Str) {
  for step in steps.words() {
    if step == "z" { tab.click("Undo") } else { click_square(tab, step) }
  }
}

fn expect_tomato_to_g9(tab: BrowserTab) {
  expect noodles(tab) == "Egg 9 Tomato 11" and plate_label(tab) == topped
  expect layers(tab, "G9") == "Tomato noodle" and shows(tab, "F9", tomato)
  tab.click("Undo")
  expect noodles(tab) == "Egg 9 Tomato 9" and plate_label(tab) == topped and tab.is_disabled("Undo")
}

test "a noodle is lengthened by presses, a drag or keys, in one edit" {
  set_time_limit(2m)
  tab = at_crossroads(sit_down())
  press(tab, "E9 G9 G9")
  expect_tomato_to_g9(tab)
  drag_along(tab, "E9 G9")
  expect_tomato_to_g9(tab)

  tab.reload()
  enter_kitchen(tab)
  walk(tab, "DDDDD RR")
  tab.press("enter")
  expect_tomato_to_g9(tab)
}

test "a noodle is lengthened by a finger's drag, in a window 390 wide" {
  set_time_limit(2m)
  tab = at_crossroads(sit_down_with_phone())
  touch(tab, "E9", "G9")
  expect_tomato_to_g9(tab)
}

test "a noodle that's shortened loses a topping only if it's bare in the end" {
  set_time_limit(2m)
  tab = at_crossroads(sit_down())
  press(tab, "E9")
  expect shows(tab, "E9", tomato) and shows(tab, "E8", olive)
  press(tab, "z z")
  expect not shows(tab, "E9", tomato) and shows(tab, "E7", tomato) and shows(tab, "E8", olive)
  press(tab, "E7")
  expect noodles(tab) == "Egg 9 Tomato 7" and plate_label(tab).ends_with("Olives: none.")
  press(tab, "z")
  expect noodles(tab) == "Egg 9 Tomato 9" and plate_label(tab) == topped

  press(tab, "E9 z z E8 G8 G8")
  expect noodles(tab) == "Egg 9 Tomato 10" and plate_label(tab) == topped
  expect layers(tab, "E9") == "bare plate" and layers(tab, "E8") == "olive over Tomato noodle"
}

test "the oldest noodle keeps its flavor, and stays under where it was, however it gets there" {
  set_time_limit(2m)
  tab = at_crossroads(sit_down())
  press(tab, each("A5 A3 G3", "A5 z z z z z z A5 A3 G3"))
  expect shows(tab, "B3", egg) and shows(tab, "E2", tomato) and shows(tab, "B5", meatball)
  press(tab, "G3")
  expect noodles(tab) == "Egg 17 Tomato 9" and plate_label(tab) == topped
  expect layers(tab, "E3") == "Egg noodle over Tomato noodle" and shows(tab, "E3", egg)
  expect layers(tab, "E5") == "Tomato noodle over Egg noodle" and shows(tab, "E5", tomato)
}

test "a noodle can be picked up on a plate of five, but there's still no sixth" {
  set_time_limit(2m)
  tab = sit_down()
  enter_kitchen(tab)
  press(tab, "C2 E2 E2 C3 E3 E3 C4 E4 E4 C5 E5 E5 C6 E6 E6 C2 B2 B2")
  expect noodles(tab) == "Egg 4 Tomato 3 Beet 3 Squid ink 3 Spinach 3"
  expect text_of(tab, "#stock").starts_with("You've used 5 of 5 noodles")
  press(tab, "G7")
  expect text_of(tab, "#remark.trouble") == "A plate has at most 5 noodles."
}

fn expect_put_back(tab: BrowserTab) {
  expect noodles(tab) == "Egg 9 Tomato 9" and plate_label(tab) == topped and tab.is_disabled("Undo")
  expect layers(tab, "E9") == "Tomato noodle" and layers(tab, "G9") == "bare plate"
  expect tab.stored(:local, "draft") == Postcard("Crossroads", crossroads().plate).code()
}

test "a noodle that would end on another is still held, and one that's too short is put back" {
  set_time_limit(2m)
  tab = at_crossroads(sit_down())
  press(tab, "E9 z z z z E5")
  expect text_of(tab, "#remark.trouble").starts_with("Noodles can only meet at E5")
  expect not tab.is_disabled("Drop noodle") and layers(tab, "E7") == "bare plate"
  tab.press("escape")
  expect_put_back(tab)

  press(tab, "E9 {"z ".repeat(8)} E1")
  expect text_of(tab, "#remark.trouble") == "A noodle needs two squares or more."
  expect_put_back(tab)

  press(tab, "E7")
  expect text_of(tab, "#remark.trouble").starts_with("Noodles can only meet at E7")
  expect_put_back(tab)
}

test "whatever would drop a new noodle puts back one that's held" {
  set_time_limit(3m)
  tab = at_crossroads(sit_down())
  for way in [
    "Drop noodle", "Undo", "Swap", "Empty plate", "Copy table's dish", "leave", "reload",
  ] {
    press(tab, "E9 G9")
    expect layers(tab, "E9") == "bare plate"
    match way {
      "Undo" => press(tab, "z ".repeat(11))
      // A tool can't finish it there.
      "Swap" => {
        press(tab, "G5")
        tab.click(way)
        tab.click("Noodle")
      }
      "Empty plate" | "Copy table's dish" => {
        tab.click(way)
        tab.click("Undo")
      }
      "leave" | "reload" => {
        if way == "leave" { tab.click("Leave the kitchen") } else { tab.reload() }
        enter_kitchen(tab)
      }
      else => tab.click(way)
    }

    expect_put_back(tab)
  }
}

test "a drag from an end that's interrupted or refused puts the noodle back" {
  set_time_limit(2m)
  tab = at_crossroads(sit_down())
  for squares in ["E9 E8", "E9 G9 G5"] {
    drag_along(tab, squares)
    expect tab.count(css(".trouble")) == 1
    expect_put_back(tab)
  }

  point(tab, "E9")
  tab.pointer_down()
  point(tab, "G9")
  expect shows(tab, "F9", tomato)
  tab.press("escape")
  tab.pointer_up()
  expect_put_back(tab)
}

test "the same squares are no edit, so another tab's later one is still kept" {
  set_time_limit(2m)
  (tab, other) = (at_crossroads(sit_down()), at_crossroads(sit_down()))
  press(tab, "A5 z z z z z z")
  other.type("Name", "Junction")
  press(tab, "A5 A5")
  expect tab.is_disabled("Undo") and layers(tab, "E5") == "Tomato noodle over Egg noodle"
  expect tab.stored(:local, "draft") == Postcard("Junction", crossroads().plate).code()
}

test "a noodle that's put down as it was gives the same dish, with its meal" {
  set_time_limit(2m)
  tab = at_crossroads(sit_down())
  serve(tab)
  twirl(tab, "B5")
  enter_kitchen(tab)
  press(tab, "E1 E1")
  expect tab.is_disabled("Undo")
  serve(tab)
  expect seen(tab) == "Crossroads | 1 | B5, E5" and my_dishes(tab) == "Crossroads | Par 2"
}

test "another tool finishes a copy's shortened noodle, and the menu's own dish stays whole" {
  set_time_limit(2m)
  tab = sit_down()
  copy_dish(tab, "Hold the Olives")
  press(tab, "B8 z z z")
  tab.click("Meatball")
  expect noodles(tab) == "Egg 28" and plate_label(tab).ends_with("Olives: H4.")
  serve(tab)
  twirl(tab, "B4 B5")
  expect text_of(tab, "#par") == "2" and tab.count(css(".verdict .earned")) == 3
  tab.click("Menu")
  tab.click(css(".choices > .choice strong", text: "Hold the Olives"))
  expect noodles(tab) == "Egg 31" and plate_label(tab).ends_with("Olives: H4, D8.")
}

test "Serve finishes a noodle that's held, and serves nothing while it can't" {
  set_time_limit(2m)
  tab = at_crossroads(sit_down())
  press(tab, "E9 G9 G5")
  serve(tab)
  expect text_of(tab, "#remark.trouble")
    == "Noodles can only meet at G5 if both pass straight through, at right angles."
  expect tab.is_enabled("Drop noodle") and kept_dishes(tab).is_empty()
  press(tab, "G3")
  serve(tab)
  expect text_of(tab, ".dish h2, #par") == "Crossroads | 4" and noodles(tab) == "Egg 9 Tomato 17"
  expect layers(tab, "G5") == "meatball over Tomato noodle over Egg noodle"
}

test "the tool's advice and How to play mention it" {
  tab = sit_down()
  enter_kitchen(tab)
  expect text_of(tab, "#remark").ends_with("Start at a noodle's end to pick it up again.")
  tab.click("How to play")
  expect tab.has_text(
    css("dialog"),
    "To pick a noodle up again, press either end or drag from there.",
  )
}
