import test_tabs { css, wait }
import ./diner {
  choose, click_square, egg, meatball, olive, plate_label, shows, sit_down, text_of, tomato, twirl,
}

with test_tabs

test "the picture has each topping in its square, and the upper strand at each crossing" {
  tab = sit_down()
  for name in ["C4", "G4", "F5"] { expect shows(tab, name, meatball) }
  for name in ["H4", "F7"] { expect shows(tab, name, olive) }
  expect shows(tab, "C5", egg) and not shows(tab, "C5", tomato)
  expect shows(tab, "E2", tomato) and not shows(tab, "E2", egg)
}

test "a twirl moves the riders, shortens the noodle and is counted" {
  tab = sit_down()
  expect shows(tab, "F8", egg)
  twirl(tab, "D4")
  expect plate_label(tab) == "The plate. Meatballs: D4, E5, D4. Olives: H4, C7."
  expect text_of(tab, ".sum") == "19 + 6 = 25 | 22 + 0 = 22"
  expect text_of(tab, "#twirls") == "1"
  expect text_of(tab, "#remark") == "The meatballs are in 2 squares. Gather them into one."
  tab.hover(css("h1"))
  expect shows(tab, "C7", olive) and not shows(tab, "F8", egg)
}

test "Undo takes back one twirl, and Start over takes back them all" {
  tab = sit_down()
  twirl(tab, "D4 A6 H6")
  tab.click("Undo")
  expect text_of(tab, "#twirls, #par, .sum") == "2 | 1 | 19 + 6 = 25 | 18 + 4 = 22"
  tab.click("Start over")
  expect text_of(tab, "#twirls, .sum") == "0 | 25 + 0 = 25 | 22 + 0 = 22"
  expect tab.is_disabled("Start over") and tab.is_enabled("Undo")
}

test "a bare square costs nothing, and says so" {
  tab = sit_down()
  twirl(tab, "I5")
  expect text_of(tab, "#twirls, #remark") == "0 | There's no noodle at I5, so that didn't count."
  expect tab.is_disabled("Undo")
}

test "an olive stops play until its twirl is undone" {
  tab = sit_down()
  twirl(tab, "C7 A6")
  expect text_of(tab, "#twirls, #remark")
    == "1 | An olive has joined a meatball at C7. Undo that twirl."
  tab.click("Undo")
  twirl(tab, "E5")
  expect text_of(tab, "#remark") == "One mouthful, and not an olive in it."
}

test "a double click is one twirl, and its riders take time to arrive" {
  tab = sit_down(is_animated: true)
  for _ in 0..2 { click_square(tab, "D4") }
  expect shows(tab, "F7", olive)
  wait(2s)
  tab.hover(css("h1"))
  expect shows(tab, "C7", olive) and not shows(tab, "F7", olive)
  expect text_of(tab, "#twirls") == "1"
}

test "Undo in the middle of a twirl puts the picture back at once" {
  tab = sit_down(is_animated: true)
  click_square(tab, "E5")
  wait(800ms)
  expect not shows(tab, "F7", olive)
  tab.click("Undo")
  expect shows(tab, "F7", olive)
  wait(200ms)
  expect shows(tab, "F7", olive) and shows(tab, "C4", meatball)
}

test "the page fits a small phone" {
  tab = sit_down()
  tab.resize(320, 640)
  expect not tab.overflows_horizontally(css("html"))
}

test "the verdict is centered below the mouthful" {
  tab = sit_down()
  tab.resize(each(360, 1280), 760)
  twirl(tab, "E5")
  plate = tab.bounding_box(css("#plate"))
  verdict = tab.bounding_box(css(".verdict"))
  expect (verdict.x + verdict.width / 2.0 - plate.x - plate.width / 2.0).abs() < 1.0
  expect verdict.y > plate.y + 0.6 * plate.height
}

test "a noodle's bar is split between the plate and the fork" {
  tab = sit_down()
  twirl(tab, "D4")
  expect tab.attribute(css("li:first-child .lying"), "style") == "width: 76%;"
  expect tab.attribute(css("li:first-child .wound"), "style") == "width: 24%;"
}

test "the player is told when the meatballs have been cut off from each other" {
  tab = sit_down()
  choose(tab, "All Change")
  twirl(tab, "C2")
  expect text_of(tab, "#remark") == "The meatballs are in 2 squares. Gather them into one."
  twirl(tab, "C2")
  expect text_of(tab, "#remark") == "The noodles no longer link the meatballs. Undo, or start over."
}

test "a dish that's ordered in the middle of a winning twirl starts clean, and the win is kept" {
  tab = sit_down(is_animated: true)
  click_square(tab, "E5")
  choose(tab, "All Change")
  expect shows(tab, "C6", meatball)
  wait(3s)
  expect tab.count(css(".verdict")) == 0 and text_of(tab, "#twirls") == "0"
  tab.click("Menu")
  expect text_of(tab, "#earned") == "3 of 48 stars"
}

test "pressing things at random never breaks the page" {
  set_time_limit(2m)
  tab = sit_down()
  tab.run_random_steps(60)
  expect tab.count(css("#plate")) == 1
}

test "the verdict waits until the fork has lifted the mouthful" {
  tab = sit_down(is_animated: true)
  click_square(tab, "E5")
  wait(1s)
  expect text_of(tab, "#remark") == "Twirling…" and tab.count(css(".verdict")) == 0
  wait(2s)
  expect text_of(tab, ".verdict h2") == "Perfetto!"
}

test "the warning that the meatballs are cut off outlasts a bare square and a hint" {
  tab = sit_down()
  choose(tab, "All Change")
  twirl(tab, "C2 C2 I5")
  warning = "The noodles no longer link the meatballs. Undo, or start over."
  expect text_of(tab, "#remark.trouble") == warning
  tab.click("Hint")
  wait(1s)
  expect text_of(tab, "#remark.trouble") == warning
}

test "the whole plate fits a small phone on its side" {
  tab = sit_down()
  tab.resize(640, 360)
  expect tab.bounding_box(css("#plate")).height <= 360.0
}

test "any window can show the whole plate, and leaves a finger room to scroll beside it" {
  set_time_limit(2m)
  tab = sit_down()
  for width in [320, 400, 568, 667, 703, 704, 844, 1280] {
    for height in [320, 400, 640, 900] {
      tab.resize(width, height)
      plate = tab.bounding_box(css("#plate"))
      expect plate.width == plate.height and not tab.overflows_horizontally(css("html"))
      expect 250.0 <= plate.width <= F64(min(width, height))
      expect plate.width + 44.0 <= F64(max(width, height))
    }
  }
}
