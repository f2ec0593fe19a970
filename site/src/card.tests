import test_tabs { BrowserTab, becomes_true, css, wait }
import ./cook { stock_shelf }
import ./diner { a_moment, choose, plate_label, sit_down, text_of }

with test_tabs

fn cook_special(tab: BrowserTab) {
  tab.click("Menu")
  tab.click("Cook a special")
  expect becomes_true(10s, () => tab.count(css("dialog")) == 0)
}

fn on_table(tab: BrowserTab) -> Text { "{text_of(tab, ".dish h2")} | {plate_label(tab)}" }

test "whatever another tab does, the card warns exactly when a reload would lose the dish" {
  set_time_limit(3m)
  tab = sit_down()
  _ = stock_shelf(tab, 12)
  dish = each("Chef's Special", "No. 1", "Tricolore")
  if dish == "Chef's Special" {
    cook_special(tab)
  } else {
    tab.click("Menu")
    wait(a_moment)
    tab.click(css(".choice strong", text: dish))
  }

  before = on_table(tab)
  other = sit_down()
  match each("cook", "remove", "choose", "damage") {
    "cook" => cook_special(other)
    "remove" => {
      other.click("Menu")
      wait(a_moment)
      other.click("Remove No. 1")
      other.click(css("dialog.confirm button", text: "Remove"))
    }
    "choose" => choose(other, "Carbonara")
    else => for key in other.stored_keys(:local) { other.store(:local, key, "spilled sauce") }
  }

  wait(a_moment)
  warning = text_of(tab, "#unkept")
  expect on_table(tab) == before
  tab.reload()
  expect warning == if on_table(tab) == before { "" } else { "This dish isn't kept." }
}
