import test_tabs { BrowserTab, becomes_true, css, wait }
import ./diner { choose, plate_label, sit_down, text_of, twirl }

with test_tabs

fn order_special(tab: BrowserTab) {
  tab.click("Cook a special")
  expect becomes_true(10s, () => tab.count(css("dialog, .verdict")) == 0)
  expect text_of(tab, ".dish h2, #twirls, #par") == "Chef's Special | 0 | 3"
}

test "a special can be finished in par, isn't scored, and leads to a different one" {
  tab = sit_down()
  tab.click("Menu")
  order_special(tab)
  first = plate_label(tab)
  for _ in 0..3 {
    tab.click("Hint")
    twirl(tab, text_of(tab, "#remark")[4..6])
  }

  expect tab.count(css(".verdict .earned")) == 3
  expect tab.stored(:local, "scores") is none
  order_special(tab)
  expect plate_label(tab) != first
}

test "choosing another dish cancels a special that's still cooking" {
  tab = sit_down()
  tab.click("Menu")
  tab.click("Cook a special")
  tab.click("Close")
  choose(tab, "Tricolore")
  wait(2s)
  expect text_of(tab, ".dish h2") == "Tricolore"
}
