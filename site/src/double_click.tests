// A double click on a button, whose second half lands on whatever the first has uncovered.
import test_tabs { BrowserTab, css, wait }
import ./diner { a_moment, choose, seen, sit_down, text_of, twirl }

with test_tabs

fn click_twice(tab: BrowserTab, target: Str, gap: Duration) {
  tab.hover(target)
  for pause in [gap, a_moment] {
    tab.pointer_down()
    tab.pointer_up()
    wait(pause)
  }
}

test "a double click on a dish serves it untouched, and a later press twirls" {
  set_time_limit(2m)
  tab = sit_down()
  tab.click("Menu")
  click_twice(tab, css(".choice strong", text: "Tricolore"), each(60ms, 120ms, 250ms))
  expect seen(tab) == "Tricolore | 0 | E5, H2, E1"
  expect text_of(tab, "#remark") == "The meatballs are in 3 squares. Gather them into one."
  twirl(tab, "G8")
  expect seen(tab) == "Tricolore | 1 | F7, H2, E4"
}

test "a double click on Next dish or Play again takes no twirl" {
  set_time_limit(2m)
  tab = sit_down()
  choose(tab, "Aglio e Olio")
  wait(a_moment)
  twirl(tab, "E4 D4")
  if each(true, false) {
    click_twice(tab, "Next dish", 120ms)
    expect seen(tab) == "Tricolore | 0 | E5, H2, E1"
  } else {
    click_twice(tab, "Play again", 120ms)
    expect text_of(tab, ".dish h2, #twirls") == "Aglio e Olio | 0"
    tab.click("Undo")
    expect text_of(tab, ".verdict p") == "You took 2 twirls. It can't be done in fewer."
  }
}
