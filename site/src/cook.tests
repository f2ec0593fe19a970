// What a person does in the kitchen, for the page tests to share.
import test_tabs { BrowserTab, wait }
import ./diner { a_moment, choose, click_square, point, text_of }

pub fn enter_kitchen(tab: BrowserTab) {
  tab.click("Menu")
  tab.click("Kitchen")
}

pub fn copy_dish(tab: BrowserTab, dish: Str) {
  choose(tab, dish)
  enter_kitchen(tab)
  tab.click("Copy table's dish")
}

pub fn apply(tab: BrowserTab, tool: Str, squares: Str) {
  tab.click(tool)
  for name in squares.words() { click_square(tab, name) }
}

pub fn lay_crossroads(tab: BrowserTab) {
  enter_kitchen(tab)
  apply(tab, "Noodle", "A5 I5 I5 E1 E9 E9")
  apply(tab, "Meatball", "B5 G5")
  apply(tab, "Olive", "E8")
  tab.type("Name", "Crossroads")
}

pub fn drag_along(tab: BrowserTab, squares: Str) {
  for index, name in squares.words().list() {
    point(tab, name)
    if index == 0 { tab.pointer_down() }
  }

  tab.pointer_up()
}

// What the page says is in a square, from the top down.
pub fn layers(tab: BrowserTab, name: Str) -> Text {
  point(tab, name)
  text_of(tab, "#aimed")["A1: ".size..]
}

pub fn serve(tab: BrowserTab) {
  tab.click("Serve")
  wait(a_moment)
}

// Their keys in the browser's storage.
pub fn kept_dishes(tab: BrowserTab) -> List<Text> {
  tab.stored_keys(:local).filter(key => key.starts_with("dish/"))
}
