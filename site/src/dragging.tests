// Drags that cut a corner in the kitchen.
import random
import test_tabs { BrowserTab, css }
import ./cook { apply, drag_along, enter_kitchen, lay_crossroads, layers, swipe_along }
import ./diner { pixel_of, plate_label, point, sit_down, sit_down_with_phone, text_of }
import ./rules/menu { dishes }
import ./rules/postcard { read_code }
import ./rules/square { Square }

with test_tabs

// The squares of each noodle in the draft that's kept.
fn routes(tab: BrowserTab) -> List<Text> {
  draft = read_code(tab.stored(:local, "draft") else return []) else panic("it's damaged")
  draft.plate.noodles.map(noodle => noodle.path().map(square => square.name()).join(" "))
}

fn drag(tab: BrowserTab, squares: Str, is_finger: Bool) {
  if is_finger { swipe_along(tab, squares) } else { drag_along(tab, squares) }
}

test "a drag that cuts a corner takes in one square between, and is one edit" {
  set_time_limit(2m)
  is_finger = each(false, true)
  tab = if is_finger { sit_down_with_phone() } else { sit_down() }
  enter_kitchen(tab)
  for (squares, laid, length) in [
    ("B3 F3 G4 G8", "B3 C3 D3 E3 F3 G3 G4 G5 G6 G7 G8", 11),
    ("C2 C5 D6 G6", "C2 C3 C4 C5 C6 D6 E6 F6 G6", 9),
    ("B3 C4", "B3 C3 C4", 3),
    ("D1 G1 H2", "D1 E1 F1 G1 G2 H2", 6),
    ("C3 F3 E4", "C3 D3 E3 F3 F4 E4", 6),
  ] {
    drag(tab, squares, is_finger)
    expect routes(tab) == [laid] and text_of(tab, ".sum") == "{length} + 0 = {length}"
    tab.click("Undo")
    expect routes(tab).is_empty() and tab.is_disabled("Undo")
  }
}

test "a drag cuts a corner the other way if it must, and is refused if there's no way" {
  set_time_limit(2m)
  is_finger = each(false, true)
  tab = if is_finger { sit_down_with_phone() } else { sit_down() }
  lay_crossroads(tab)
  tab.click("Noodle")
  before = tab.stored(:local, "draft")

  drag(tab, "C3 D3 E2 G2", is_finger)
  expect routes(tab)[2..] == ["C3 D3 D2 E2 F2 G2"]
  expect layers(tab, "E2") == "Beet noodle over Tomato noodle"
  tab.click("Undo")

  drag(tab, "C4 D4 E5", is_finger)
  expect text_of(tab, "#remark.trouble").starts_with("Noodles can only meet at E4")
  expect tab.stored(:local, "draft") == before and tab.is_disabled("Drop noodle")

  drag(tab, "E9 F8", is_finger)
  expect routes(tab)[1..] == ["E1 E2 E3 E4 E5 E6 E7 E8 E9 F9 F8"]
  expect plate_label(tab).ends_with("Olives: E8.")
}

test "a press on a diagonal square is refused, and so is a longer slanting jump" {
  set_time_limit(2m)
  tab = sit_down()
  enter_kitchen(tab)
  jumps = "Each square of a noodle has to be beside the last."
  apply(tab, "Noodle", "B3 C4")
  expect text_of(tab, "#remark.trouble") == jumps

  // A drag begins with a press.
  drag_along(tab, "C4 C6")
  expect text_of(tab, "#remark.trouble") == jumps
  tab.press("escape")
  for squares in ["B3 D4", "B3 D5"] {
    drag_along(tab, squares)
    expect text_of(tab, "#remark.trouble") == jumps and tab.count(css(".sum")) == 0
  }
}

test "a drag that's let go in the very corner of a square ends on that square" {
  tab = sit_down()
  enter_kitchen(tab)
  (here, beyond) = (pixel_of(tab, "C3"), pixel_of(tab, "D4"))
  point(tab, "B3")
  tab.pointer_down()
  tab.point_at(css("#plate"), (here.0 + beyond.0) / 2.0 - 2.0, (here.1 + beyond.1) / 2.0 - 2.0)
  tab.pointer_up()
  expect routes(tab) == ["B3 C3"]
}

test "a drag that's stopped goes on once it finds a way, and its complaint goes" {
  set_time_limit(2m)
  tab = sit_down()
  lay_crossroads(tab)
  tab.click("Noodle")
  point(tab, "C4")
  tab.pointer_down()
  for name in ["C5", "D5"] { point(tab, name) }
  expect text_of(tab, "#remark.trouble")
    == "Noodles can only meet at C5 if both pass straight through, at right angles."
  point(tab, "C6")
  tab.pointer_up()
  expect tab.count(css(".trouble")) == 0 and routes(tab)[2..] == ["C4 C5 C6"]
  expect layers(tab, "C5") == "Beet noodle over Egg noodle"
}

test "a drag that's let go off the grid leaves the squares that were pressed before it" {
  set_time_limit(2m)
  tab = sit_down()
  enter_kitchen(tab)
  apply(tab, "Noodle", "B3 D3")
  tab.pointer_down()
  point(tab, "D6")
  tab.point_at(css("#plate"), 5.0, 5.0)
  tab.pointer_up()
  expect text_of(tab, "#remark") == "Press the next square, or D3 again to finish the noodle."
  drag_along(tab, "D3 F3")
  expect routes(tab) == ["B3 C3 D3 E3 F3"] and layers(tab, "D5") == "bare plate"
}

fn is_bend(path: [Square], at: Int) -> Bool {
  0 < at < path.size - 1
    and path[at - 1].row != path[at + 1].row
    and path[at - 1].column != path[at + 1].column
}

// Follows a path, but cuts across each bend that comes after a straight, a pixel or so off the
// line.
fn trace_carelessly(tab: BrowserTab, path: [Square], edit rng: random.Rng) {
  for at, square in path {
    if at > 1 and is_bend(path, at) and not is_bend(path, at - 1) {
      (from, to) = (pixel_of(tab, path[at - 1].name()), pixel_of(tab, path[at + 1].name()))
      (x, y) = ((from.0 + to.0) / 2.0, (from.1 + to.1) / 2.0)
      tab.point_at(css("#plate"), x + 3.0 * (rng.float() - 0.5), y + 3.0 * (rng.float() - 0.5))
    } else {
      point(tab, square.name())
    }

    if at == 0 { tab.pointer_down() }
  }

  tab.pointer_up()
}

test "a careless drag lays any noodle on the menu, from either end" {
  set_time_limit(3m)
  seed = each(0..4)
  var rng = random.new(seed)
  tab = sit_down()
  tab.resize(390, 800)
  enter_kitchen(tab)
  for place in seed..dishes.size by 4 {
    tab.click("Empty plate")
    for index, noodle in dishes[place].puzzle.plate.noodles {
      path = if rng.chance(0.5) { noodle.path() } else { noodle.path().reversed() }
      trace_carelessly(tab, path, edit rng)
      expect routes(tab)[index..] == [path.map(square => square.name()).join(" ")]
    }
  }
}
