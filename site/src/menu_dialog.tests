import test_tabs { css }
import ./diner { choose, sit_down, text_of, twirl }

with test_tabs

test "par earns three stars, and leads on to the next dish, even after a reload" {
  tab = sit_down()
  twirl(tab, "E5")
  expect text_of(tab, ".verdict p") == "You took 1 twirl. It can't be done in fewer."
  expect tab.count(css(".verdict .earned")) == 3
  tab.click("Next dish")
  expect text_of(tab, ".dish h2, #twirls, #par") == "Hold the Olives | 0 | 2"
  expect tab.is_disabled("Undo")
  tab.reload()
  expect text_of(tab, ".dish h2") == "Hold the Olives"
}

test "the menu keeps the best attempt at each dish" {
  tab = sit_down()
  twirl(tab, "D4 D4")
  expect text_of(tab, ".verdict p") == "You took 2 twirls. It can be done in 1."
  tab.click("Play again")
  twirl(tab, "A7 A7 E5")
  expect tab.count(css(".verdict .earned")) == 1
  choose(tab, "Two at Once")
  twirl(tab, "E5")
  tab.click("Menu")
  expect text_of(tab, "#earned") == "5 of 48 stars"
  expect [1, 2, 3].map(place => tab.count(css(".choice:nth-child({place}) .earned"))) == [2, 0, 3]
}

test "two twirls over par earn one star, and the last dish leads on to a special" {
  set_time_limit(2m)
  tab = sit_down()
  twirl(tab, "A7 A7 E5")
  expect text_of(tab, ".verdict :is(h2, p)") == "Buono! | You took 3 twirls. It can be done in 1."
  expect tab.count(css(".verdict .earned")) == 1
  choose(tab, "Nonna's Knot")
  twirl(tab, "F3 C1 B3 F7 B4")
  expect text_of(tab, ".verdict button") == "Play again | Cook a special"
  expect tab.is_focused("Cook a special")
}

test "a spoiled mouthful earns nothing" {
  tab = sit_down()
  choose(tab, "Hold the Olives")
  twirl(tab, "B4 B4")
  expect text_of(tab, "#remark") == "An olive has joined a meatball at B4. Undo that twirl."
  tab.click("Menu")
  expect text_of(tab, "#earned") == "0 of 48 stars"
}

test "choosing the dish that's on the table keeps its twirls" {
  tab = sit_down()
  twirl(tab, "D4")
  choose(tab, "One Twirl")
  expect text_of(tab, "#twirls") == "1"
}

test "the game goes on when scores can't be read or saved" {
  tab = sit_down()
  tab.store(:local, "scores", "spilled sauce")
  tab.reload()
  tab.set_storage_full(true)
  twirl(tab, "E5")
  tab.click("Next dish")
  expect text_of(tab, ".dish h2") == "Hold the Olives"
}

test "two tabs add to the same scores, and each keeps its own plate" {
  (first, second) = (sit_down(), sit_down())
  twirl(second, "D4")
  twirl(first, "E5")
  expect text_of(second, ".dish h2, #twirls") == "One Twirl | 1"
  twirl(second, "D4")
  choose(second, "Two at Once")
  twirl(second, "E5")
  first.click("Menu")
  expect text_of(first, "#earned") == "6 of 48 stars"
}

test "the page opens whatever number has been saved as a score" {
  tab = sit_down()
  tab.store(:local, "scores", `{"best":{"One Twirl":-9223372036854775808}}`)
  tab.reload()
  expect text_of(tab, ".dish h2") == "Hold the Olives"
}
