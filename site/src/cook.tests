// What a person does in the kitchen, for the page tests to share.
import test_tabs { BrowserTab, css, wait }
import ./diner { a_moment, choose, click_square, pixel_of, point, text_of }
import ./rules/dish { Dish }
import ./rules/helpers { at, crossroads }
import ./rules/homemade { id_of, preserve }
import ./rules/puzzle { Puzzle }

pub fn enter_kitchen(tab: BrowserTab) {
  tab.click("Menu")
  tab.click("Kitchen")
}

pub fn copy_dish(tab: BrowserTab, dish: Str) {
  choose(tab, dish)
  enter_kitchen(tab)
  tab.click("Copy table's dish")
}

pub fn apply(tab: BrowserTab, tool: Str, squares: Str) {
  tab.click(tool)
  for name in squares.words() { click_square(tab, name) }
}

pub fn lay_crossroads(tab: BrowserTab) {
  enter_kitchen(tab)
  apply(tab, "Noodle", "A5 I5 I5 E1 E9 E9")
  apply(tab, "Meatball", "B5 G5")
  apply(tab, "Olive", "E8")
  tab.type("Name", "Crossroads")
}

pub fn drag_along(tab: BrowserTab, squares: Str) {
  for index, name in squares.words().list() {
    point(tab, name)
    if index == 0 { tab.pointer_down() }
  }

  tab.pointer_up()
}

// A finger passes over everything on the way, where the mouse jumps from square to square.
pub fn swipe_along(tab: BrowserTab, squares: Str) {
  for index, name in squares.words().list() {
    (x, y) = pixel_of(tab, name)
    if index == 0 {
      tab.finger_down(css("#plate"), x, y)
    } else {
      tab.finger_move(css("#plate"), x, y)
    }
  }

  tab.finger_up()
}

// What the page says is in a square, from the top down.
pub fn layers(tab: BrowserTab, name: Str) -> Text {
  point(tab, name)
  text_of(tab, "#aimed")["A1: ".size..]
}

// Each noodle's flavor and length.
pub fn noodles(tab: BrowserTab) -> Text {
  tab.texts(css(".lengths li > :is(:first-child, .sum)"))
    .map(it => "{it.cut_text(" +").0}")
    .join(" ")
}

pub fn serve(tab: BrowserTab) {
  tab.click("Serve")
  wait(a_moment)
}

// Their keys in the browser's storage.
pub fn kept_dishes(tab: BrowserTab) -> List<Text> {
  tab.stored_keys(:local).filter(key => key.starts_with("dish/"))
}

// Their names and pars, as the menu shows them.
pub fn my_dishes(tab: BrowserTab) -> Text {
  tab.click("Menu")
  wait(a_moment)
  listed = text_of(tab, ".mine .choice > :is(strong, small)")
  tab.click("Close")
  listed
}

pub fn remove_dish(tab: BrowserTab, name: Str, answer: Str = "Remove") {
  tab.click("Menu")
  wait(a_moment)
  tab.click("Remove {name}")
  tab.click(css("dialog.confirm button", text: answer))
  tab.click("Close")
}

// Keeps Crossroads under this name, as another tab would, and returns its id.
pub fn shelve(tab: BrowserTab, name: Str, place: Int) -> Text {
  puzzle = Puzzle { plate: crossroads().plate, solution: [at("B5"), at("F5")] }
  dish = Dish { id: id_of(name, puzzle.plate), name, note: "", puzzle }
  added = Moment.checked_from_ms(place) else panic("it's in 1970")
  tab.store(:local, dish.id, preserve(dish, added))
  dish.id
}

// The same, under the names "No. 1" and so on.
pub fn stock_shelf(tab: BrowserTab, count: Int) -> List<Text> {
  var ids = List<Text>()
  for number in 1..=count { ids.push(shelve(tab, "No. {number}", number)) }
  ids
}
