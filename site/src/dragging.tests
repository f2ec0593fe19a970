// Drags that cut a corner in the kitchen.
import test_tabs { BrowserTab, css }
import ./cook { apply, drag_along, enter_kitchen, lay_crossroads, layers, swipe_along }
import ./diner { plate_label, sit_down, sit_down_with_phone, text_of }
import ./rules/postcard { read_code }

with test_tabs

// The squares of each noodle in the draft that's kept.
fn routes(tab: BrowserTab) -> List<Text> {
  draft = read_code(tab.stored(:local, "draft") else return []) else panic("it's damaged")
  draft.plate.noodles.map(noodle => noodle.path().map(square => square.name()).join(" "))
}

fn drag(tab: BrowserTab, squares: Str, is_finger: Bool) {
  if is_finger { swipe_along(tab, squares) } else { drag_along(tab, squares) }
}

test "a drag that cuts a corner takes in one square between, and is one edit" {
  set_time_limit(2m)
  is_finger = each(false, true)
  tab = if is_finger { sit_down_with_phone() } else { sit_down() }
  enter_kitchen(tab)
  for (squares, laid, length) in [
    ("B3 F3 G4 G8", "B3 C3 D3 E3 F3 G3 G4 G5 G6 G7 G8", 11),
    ("C2 C5 D6 G6", "C2 C3 C4 C5 C6 D6 E6 F6 G6", 9),
    ("B3 C4", "B3 C3 C4", 3),
    ("D1 G1 H2", "D1 E1 F1 G1 G2 H2", 6),
    ("C3 F3 E4", "C3 D3 E3 F3 F4 E4", 6),
  ] {
    drag(tab, squares, is_finger)
    expect routes(tab) == [laid] and text_of(tab, ".sum") == "{length} + 0 = {length}"
    tab.click("Undo")
    expect routes(tab).is_empty() and tab.is_disabled("Undo")
  }
}

test "a drag cuts a corner the other way if it must, and is refused if there's no way" {
  set_time_limit(2m)
  is_finger = each(false, true)
  tab = if is_finger { sit_down_with_phone() } else { sit_down() }
  lay_crossroads(tab)
  tab.click("Noodle")
  before = tab.stored(:local, "draft")

  drag(tab, "C3 D3 E2 G2", is_finger)
  expect routes(tab)[2..] == ["C3 D3 D2 E2 F2 G2"]
  expect layers(tab, "E2") == "Beet noodle over Tomato noodle"
  tab.click("Undo")

  drag(tab, "C4 D4 E5", is_finger)
  expect text_of(tab, "#remark.trouble").starts_with("Noodles can only meet at E4")
  expect tab.stored(:local, "draft") == before and tab.is_disabled("Drop noodle")

  drag(tab, "E9 F8", is_finger)
  expect routes(tab)[1..] == ["E1 E2 E3 E4 E5 E6 E7 E8 E9 F9 F8"]
  expect plate_label(tab).ends_with("Olives: E8.")
}

test "a press on a diagonal square is refused, and so is a longer slanting jump" {
  set_time_limit(2m)
  tab = sit_down()
  enter_kitchen(tab)
  jumps = "Each square of a noodle has to be beside the last."
  apply(tab, "Noodle", "B3 C4")
  expect text_of(tab, "#remark.trouble") == jumps

  // A drag begins with a press.
  drag_along(tab, "C4 C6")
  expect text_of(tab, "#remark.trouble") == jumps
  tab.press("escape")
  for squares in ["B3 D4", "B3 D5"] {
    drag_along(tab, squares)
    expect text_of(tab, "#remark.trouble") == jumps and tab.count(css(".sum")) == 0
  }
}
