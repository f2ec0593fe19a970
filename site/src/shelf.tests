import test_tabs { css, wait }
import ./cook {
  apply, enter_kitchen, kept_dishes, lay_crossroads, my_dishes, remove_dish, serve, stock_shelf,
}
import ./diner { a_moment, choose, seen, sit_down, text_of, twirl }

with test_tabs

test "two dishes of one name have their own meals, and serving one again adds nothing" {
  set_time_limit(2m)
  tab = sit_down()
  lay_crossroads(tab)
  serve(tab)
  twirl(tab, "B5")
  enter_kitchen(tab)
  apply(tab, "Swap", "E5")
  serve(tab)
  tab.click("Hint")
  expect text_of(tab, "#twirls, #par, #remark") == "0 | 1 | Try D5. You can finish in 1 more twirl."
  twirl(tab, "B5")
  tab.reload()
  expect seen(tab) == "Crossroads | 1 | B5, D5"
  expect my_dishes(tab) == "Crossroads | Par 2 | Crossroads | Par 1"
  for (place, meatballs) in [(1, "B5, E5"), (2, "B5, D5")] {
    tab.click("Menu")
    tab.click(css(".mine li:nth-child({place}) .choice"))
    expect seen(tab) == "Crossroads | 1 | {meatballs}"
  }

  enter_kitchen(tab)
  apply(tab, "Swap", "E5")
  serve(tab)
  expect seen(tab) == "Crossroads | 1 | B5, E5" and kept_dishes(tab).size == 2
}

test "a dish is removed with its meal after confirming, and can still be played, in any tab" {
  set_time_limit(2m)
  tab = sit_down()
  lay_crossroads(tab)
  serve(tab)
  twirl(tab, "B5")
  remover = if each(true, false) { tab } else { sit_down() }
  remove_dish(remover, "Crossroads", answer: "Cancel")
  expect my_dishes(tab) == "Crossroads | Par 2" and tab.count(css("#unkept")) == 0
  remove_dish(remover, "Crossroads")
  expect text_of(tab, "#twirls, #unkept") == "1 | This dish isn't kept."
  twirl(tab, "F5")
  expect tab.count(css(".verdict .earned")) == 3 and my_dishes(tab) == ""
  expect not tab.stored_keys(:local).any(key => key.contains("dish/"))
}

test "dishes that two tabs serve at the same moment are both kept" {
  set_time_limit(2m)
  tabs = [sit_down(), sit_down()]
  lay_crossroads(tabs[0])
  enter_kitchen(tabs[1])
  tabs[1].type("Name", "Junction")
  for tab in tabs { tab.click("Serve") }
  wait(a_moment)
  for tab in tabs {
    expect my_dishes(tab) == "Crossroads | Par 2 | Junction | Par 2"
  }
}

test "a thirteenth dish is served unkept, until one is removed and it's served again" {
  set_time_limit(2m)
  tab = sit_down()
  twelve = stock_shelf(tab, 12)
  lay_crossroads(tab)
  serve(tab)
  expect text_of(tab, ".dish h2, #unkept")
    == "Crossroads | This dish isn't kept. My dishes is full."
  expect kept_dishes(tab) == twelve.sorted()
  remove_dish(tab, "No. 3")
  enter_kitchen(tab)
  serve(tab)
  expect tab.count(css("#unkept")) == 0
    and my_dishes(tab).ends_with("No. 12 | Par 2 | Crossroads | Par 2")
}

// D5, B5 and F5 still finish the dish.
fn with_false_par(text: Str) -> Text {
  text.replace(`"solution":[`, `"solution":[{"column":3,"row":4},`)
}

test "a dish that's damaged, has a false par or is under another's id is dropped alone" {
  set_time_limit(2m)
  tab = sit_down()
  [first, second] = stock_shelf(tab, 2) else panic("there are two")
  expect my_dishes(tab) == "No. 1 | Par 2 | No. 2 | Par 2"
  for name in ["No. 1", "No. 2"] {
    choose(tab, name)
    twirl(tab, "B5")
  }

  texts = [first, second].map(id => tab.stored(:local, id) else panic("it was kept"))
  tab.store(:local, second, each("spilled sauce", with_false_par(texts[1]), texts[0]))
  tab.reload()
  expect text_of(tab, ".dish h2") == "One Twirl" and my_dishes(tab) == "No. 1 | Par 2"
  choose(tab, "No. 1")
  expect seen(tab) == "No. 1 | 1 | B5, E5"
}

test "a damaged dish doesn't take up one of the twelve places" {
  set_time_limit(2m)
  tab = sit_down()
  id = stock_shelf(tab, 12)[5]
  tab.store(:local, id, with_false_par(tab.stored(:local, id) else panic("it was kept")))
  lay_crossroads(tab)
  serve(tab)
  expect text_of(tab, ".dish h2, #unkept") == "Crossroads" and kept_dishes(tab).size == 12
}
