// What a person does at the table, for the page tests to share.
import test_tabs { BrowserTab, TestColor, becomes_true, css, open_blank_tab, open_tab, wait }
import ./picture/point { Point }
import ./rules/helpers { at }

// Most tests ask for reduced motion, so that a twirl is over at once.
pub fn sit_down(is_animated: Bool = false) -> BrowserTab {
  tab = open_tab("/")
  tab.set_reduced_motion(not is_animated)
  tab.set_frame_rate(20)
  tab
}

pub fn sit_down_with_phone() -> BrowserTab {
  tab = open_blank_tab()
  tab.add_touch_screen()
  tab.resize(390, 800)
  tab.set_reduced_motion(true)
  tab.visit("/")
  tab
}

fn square_width(tab: BrowserTab) -> F64 { tab.bounding_box(css("#plate")).width / 12.6 }

// The middle of a square, in pixels from the canvas's corner.
pub fn pixel_of(tab: BrowserTab, name: Str) -> (F64, F64) {
  scale = square_width(tab)
  ((F64(at(name).column) + 2.3) * scale, (F64(at(name).row) + 2.3) * scale)
}

pub fn point(tab: BrowserTab, name: Str) {
  (x, y) = pixel_of(tab, name)
  tab.point_at(css("#plate"), x, y)
}

pub fn click_square(tab: BrowserTab, name: Str) {
  point(tab, name)
  tab.pointer_down()
  tab.pointer_up()
}

// Longer than a double click.
pub const a_moment = 600ms

pub fn twirl(tab: BrowserTab, names: Str) {
  for name in names.words() {
    click_square(tab, name)
    wait(a_moment)
  }
}

pub fn touch(tab: BrowserTab, from: Str, to: Str) {
  tab.finger_down(css("#plate"), pixel_of(tab, from).0, pixel_of(tab, from).1)
  if to != from {
    tab.finger_move(css("#plate"), pixel_of(tab, to).0, pixel_of(tab, to).1)
  }

  tab.finger_up()
  wait(a_moment)
}

// Presses the arrows that these letters stand for, and Enter after each word.
pub fn walk(tab: BrowserTab, route: Str) {
  for word in route.words() {
    for letter in word.chars {
      tab.press(match letter {
        'U' => "up"
        'D' => "down"
        'L' => "left"
        else => "right"
      })
    }

    tab.press("enter")
  }
}

pub fn choose(tab: BrowserTab, dish: Str) {
  tab.click("Menu")
  tab.click(css(".choice strong", text: dish))
}

// The menu or a verdict has to be offering one.
pub fn order_special(tab: BrowserTab) {
  tab.click("Cook a special")
  expect becomes_true(10s, () => tab.count(css("dialog, .verdict")) == 0)
  expect text_of(tab, ".dish h2, #twirls, #par") == "Chef's Special | 0 | 3"
}

pub fn hear_hint(tab: BrowserTab) -> Text {
  tab.click("Hint")
  expect becomes_true(10s, () => text_of(tab, "#remark") != "The waiter is thinking…")
  text_of(tab, "#remark")
}

pub fn follow_hint(tab: BrowserTab) {
  hint = hear_hint(tab)
  advice = hint.strip_prefix("Try ") else panic("the hint names no square")
  twirl(tab, advice.cut('.').0)
}

pub fn text_of(tab: BrowserTab, selector: Str) -> Text { tab.texts(css(selector)).join(" | ") }

pub fn plate_label(tab: BrowserTab) -> Text { tab.attribute(css("#plate"), "aria-label") else "" }

// The dish, its count and its meatballs.
pub fn seen(tab: BrowserTab) -> Text {
  label = plate_label(tab)
  "{text_of(tab, ".dish h2, #twirls")} | {label["The plate. Meatballs: ".size..].cut('.').0}"
}

// Whether this color, such as "#f6cb5a", is painted near the middle of a square.
pub fn shows(tab: BrowserTab, name: Str, color: Str) -> Bool {
  (x, y) = pixel_of(tab, name)
  for (right, down) in [
    (0.0, 0.0), (4.0, 4.0), (-4.0, -4.0), (4.0, -4.0), (-4.0, 4.0), (0.0, -7.0), (-7.0, 0.0),
  ] {
    if hex(tab.color_at(css("#plate"), x + right, y + down)) == color { return true }
  }

  false
}

// The color that's `squares` to the right of a square's middle.
pub fn color_beside(tab: BrowserTab, name: Str, squares: F64) -> Text {
  (x, y) = pixel_of(tab, name)
  hex(tab.color_at(css("#plate"), x + squares * square_width(tab), y))
}

// The colors at these points, which are measured in squares from the middle of the plate.
pub fn colors_at(tab: BrowserTab, points: [Point]) -> List<Text> {
  scale = square_width(tab)
  points.map(it => hex(tab.color_at(css("#plate"), (it.x + 6.3) * scale, (it.y + 6.3) * scale)))
}

fn hex(color: TestColor) -> Text { "#{color.r.hex(2)}{color.g.hex(2)}{color.b.hex(2)}" }

pub const egg = "#f6cb5a"
pub const tomato = "#f07f45"
pub const meatball = "#cf3620"
pub const olive = "#97ad35"
