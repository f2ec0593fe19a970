import test_tabs { css, wait }
import ./diner { choose, color_beside, follow_hint, hear_hint, sit_down, text_of, twirl }
import ./rules/menu { dishes }

with test_tabs

test "following the hints earns every star on the menu" {
  set_time_limit(5m)
  tab = sit_down()
  for index, dish in dishes {
    if index > 0 { tab.click("Next dish") }
    for _ in dish.puzzle.solution { follow_hint(tab) }
  }

  tab.click("Menu")
  expect text_of(tab, "#earned") == "48 of 48 stars"
}

test "a hint is worked out for a plate that has left the known solution, and marks its square" {
  tab = sit_down()
  twirl(tab, "A7")
  expect color_beside(tab, "E5", -0.475) != "#e59400"
  expect hear_hint(tab) == "Try E5. You can finish in 1 more twirl."
  expect color_beside(tab, "E5", -0.475) == "#e59400"
}

test "a hint says when no finish is in sight, and goes when the plate changes" {
  set_time_limit(5m)
  tab = sit_down()
  choose(tab, "Hold the Olives")
  twirl(tab, "H5")
  expect hear_hint(tab) == "Try B5. You can finish in 2 more twirls."
  choose(tab, "Nonna's Knot")
  twirl(tab, "I3")
  expect hear_hint(tab) == "There's no finish within 4 more twirls. There may be a longer one."
  tab.click("Undo")
  expect text_of(tab, "#remark") == "The meatballs are in 6 squares. Gather them into one."
}

test "a hint that's overtaken by Undo never arrives" {
  tab = sit_down()
  choose(tab, "Nonna's Knot")
  twirl(tab, "I3")
  tab.click("Hint")
  expect text_of(tab, "#remark") == "The waiter is thinking…"
  tab.click("Undo")
  wait(5s)
  expect text_of(tab, "#remark") == "The meatballs are in 6 squares. Gather them into one."
}

test "a hint doesn't send the player back from a plate that can still be finished" {
  tab = sit_down()
  choose(tab, "Carbonara")
  twirl(tab, "E1")
  expect hear_hint(tab) == "There's no finish within 3 more twirls. There may be a longer one."
  expect tab.count(css("#remark.trouble")) == 0
  twirl(tab, "A3 D8 C2 C2")
  expect text_of(tab, "#remark") == "One mouthful, and not an olive in it."
}

test "a player who opens differently but can still make par is shown how" {
  set_time_limit(2m)
  tab = sit_down()
  choose(tab, "Sunday Lunch")
  twirl(tab, "D2")
  expect hear_hint(tab) == "Try B3. You can finish in 4 more twirls."
  twirl(tab, "B3")
  for _ in 0..3 { follow_hint(tab) }
  expect text_of(tab, ".verdict p") == "You took 5 twirls. It can't be done in fewer."
}

test "a bare square is remarked on while a hint shows, and the hint stays" {
  tab = sit_down()
  tab.press("h")
  twirl(tab, "I5")
  expect text_of(tab, "#remark")
    == "There's no noodle at I5, so that didn't count. Try E5. You can finish in 1 more twirl."
  expect color_beside(tab, "E5", -0.475) == "#e59400" and text_of(tab, "#twirls") == "0"
}

test "a hint doesn't bring up a bare square that was pressed before it" {
  tab = sit_down()
  twirl(tab, "I5")
  expect hear_hint(tab) == "Try E5. You can finish in 1 more twirl."
}
