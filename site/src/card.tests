import test_tabs { BrowserTab, css, wait }
import ./cook { remove_dish, stock_shelf }
import ./diner { a_moment, choose, order_special, plate_label, sit_down, text_of }

with test_tabs

fn on_table(tab: BrowserTab) -> Text { "{text_of(tab, ".dish h2")} | {plate_label(tab)}" }

test "whatever another tab does, the card warns exactly when a reload would lose the dish" {
  set_time_limit(3m)
  tab = sit_down()
  _ = stock_shelf(tab, 12)
  dish = each("Chef's Special", "No. 1", "Tricolore")
  tab.click("Menu")
  if dish == "Chef's Special" {
    order_special(tab)
  } else {
    wait(a_moment)
    tab.click(css(".choice strong", text: dish))
  }

  before = on_table(tab)
  other = sit_down()
  match each("cook", "remove", "choose", "damage") {
    "cook" => {
      other.click("Menu")
      order_special(other)
    }
    "remove" => remove_dish(other, "No. 1")
    "choose" => choose(other, "Carbonara")
    else => for key in other.stored_keys(:local) { other.store(:local, key, "spilled sauce") }
  }

  wait(a_moment)
  warning = text_of(tab, "#unkept")
  expect on_table(tab) == before
  tab.reload()
  expect warning == if on_table(tab) == before { "" } else { "This dish isn't kept." }
}
