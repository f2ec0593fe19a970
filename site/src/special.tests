import test_tabs { BrowserTab, css, wait }
import ./diner { choose, follow_hint, order_special, plate_label, sit_down, text_of, twirl }

with test_tabs

test "a special can be finished in par, isn't scored, and leads to a different one" {
  tab = sit_down()
  tab.click("Menu")
  order_special(tab)
  first = plate_label(tab)
  for _ in 0..3 { follow_hint(tab) }
  expect tab.count(css(".verdict .earned")) == 3
  expect tab.stored(:local, "scores") is none
  order_special(tab)
  expect plate_label(tab) != first
}

test "choosing another dish cancels a special that's still cooking" {
  tab = sit_down()
  tab.click("Menu")
  tab.click("Cook a special")
  tab.click("Close")
  choose(tab, "Tricolore")
  wait(2s)
  expect text_of(tab, ".dish h2") == "Tricolore"
}

fn one_into_a_special(tab: BrowserTab) {
  tab.click("Menu")
  order_special(tab)
  follow_hint(tab)
}

test "the latest special and its meal are kept beside the menu's meals" {
  set_time_limit(2m)
  tab = sit_down()
  choose(tab, "Hold the Olives")
  twirl(tab, "B5")
  one_into_a_special(tab)
  left = plate_label(tab)
  choose(tab, "One Twirl")
  tab.reload()
  expect text_of(tab, ".dish h2") == "One Twirl"

  choose(tab, "Hold the Olives")
  expect text_of(tab, "#twirls") == "1" and plate_label(tab).contains("Meatballs: D4, C6.")
  twirl(tab, "B5")
  expect text_of(tab, ".verdict p") == "You took 2 twirls. It can't be done in fewer."
  choose(tab, "Chef's Special")
  expect text_of(tab, "#twirls") == "1" and plate_label(tab) == left
}

test "a reload serves a special until it's finished, and the menu then offers it fresh" {
  set_time_limit(2m)
  tab = sit_down()
  one_into_a_special(tab)
  left = plate_label(tab)
  tab.reload()
  expect text_of(tab, ".dish h2, #twirls, #par") == "Chef's Special | 1 | 3"
  for _ in 0..2 { follow_hint(tab) }
  expect tab.count(css(".verdict .earned")) == 3 and tab.stored(:local, "scores") is none

  tab.reload()
  expect text_of(tab, ".dish h2") == "One Twirl"
  tab.click("Menu")
  expect (tab.count(css(".choice")), tab.count(css(".choice .stars"))) == (17, 16)
  tab.click(css(".special .choice"))
  follow_hint(tab)
  expect text_of(tab, "#twirls") == "1" and plate_label(tab) == left
}

test "a special that another tab has replaced stays on the table, but is no longer kept" {
  set_time_limit(2m)
  (first, second) = (sit_down(), sit_down())
  one_into_a_special(first)
  older = plate_label(first)
  one_into_a_special(second)
  newer = plate_label(second)
  expect plate_label(first) == older and newer != older

  follow_hint(first)
  expect text_of(first, "#twirls") == "2" and first.count(css("#unkept")) == 1
  choose(first, "Chef's Special")
  expect text_of(first, "#twirls") == "1" and plate_label(first) == newer
}

test "the card says at once that another tab has replaced its special" {
  set_time_limit(2m)
  first = sit_down()
  one_into_a_special(first)
  older = plate_label(first)
  expect first.count(css("#unkept")) == 0
  second = sit_down()
  second.click("Menu")
  order_special(second)
  expect text_of(first, "#twirls, #unkept") == "1 | This dish isn't kept."
  expect plate_label(first) == older and second.count(css("#unkept")) == 0
}

test "a special that storage has no room for is served with a warning, and a reload loses it" {
  set_time_limit(2m)
  tab = sit_down()
  tab.set_storage_full(true)
  tab.click("Menu")
  order_special(tab)
  expect text_of(tab, "#unkept") == "This browser couldn't keep your meal."
  tab.reload()
  expect text_of(tab, ".dish h2") == "One Twirl"
}

test "a special that couldn't be kept doesn't leave its twirls to the one before it" {
  set_time_limit(2m)
  tab = sit_down()
  one_into_a_special(tab)
  tab.set_storage_full(true)
  one_into_a_special(tab)
  tab.set_storage_full(false)
  follow_hint(tab)
  expect tab.stored(:local, "meal/Chef's Special") is none and tab.count(css("#unkept")) == 1
}

test "a damaged special is dropped, and the page still opens" {
  set_time_limit(2m)
  tab = sit_down()
  one_into_a_special(tab)
  tab.store(:local, "special", each("spilled sauce", `{"noodles":[[]]}`))
  tab.reload()
  tab.click("Menu")
  expect text_of(tab, ".dish h2, #twirls") == "One Twirl | 0" and tab.count(css(".choice")) == 16
  order_special(tab)
  expect tab.count(css("#unkept")) == 0
}
