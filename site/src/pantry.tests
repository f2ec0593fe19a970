import json
import random
import test_tabs { BrowserTab, css, wait }
import ./diner { a_moment, choose, click_square, plate_label, seen, sit_down, text_of, twirl }
import ./rules/meal { outcome_of, twirled }
import ./rules/menu { dishes }
import ./rules/plate { Plate }
import ./rules/scores { Scores }
import ./rules/square { Square, all_squares }
import ./words

with test_tabs

const fresh_knot = "Nonna's Knot | 0 | F3, A7, B2, D5, D1, D8"
const knot_after_two = "Nonna's Knot | 2 | F2, A7, B2, C2, F2, D8"
const knot_after_three = "Nonna's Knot | 3 | C2, A7, B3, B3, C2, B7"

fn three_into_the_knot() -> BrowserTab {
  tab = sit_down()
  choose(tab, "Nonna's Knot")
  twirl(tab, "F3 C1 B3")
  tab
}

test "a meal survives a reload, with its Undo, until it's finished" {
  tab = three_into_the_knot()
  tab.reload()
  expect seen(tab) == knot_after_three
  tab.click("Undo")
  expect seen(tab) == knot_after_two
  twirl(tab, "B3 F7 B4")
  expect text_of(tab, "#twirls") == "5" and tab.count(css(".verdict .earned")) == 3
  tab.reload()
  expect seen(tab) == "One Twirl | 0 | C4, G4, F5"
  choose(tab, "Nonna's Knot")
  expect seen(tab) == fresh_knot and tab.is_disabled("Undo")
  tab.reload()
  expect seen(tab) == fresh_knot
}

test "a meal is restored whichever way the player comes back to it" {
  tab = sit_down()
  choose(tab, "Hold the Olives")
  twirl(tab, "B5")
  choose(tab, "One Twirl")
  wait(a_moment)
  twirl(tab, "E5")
  match each("menu", "next", "reload") {
    "menu" => choose(tab, "Hold the Olives")
    "next" => tab.click("Next dish")
    else => tab.reload()
  }

  expect seen(tab) == "Hold the Olives | 1 | D4, C6"
  tab.click("Undo")
  expect seen(tab) == "Hold the Olives | 0 | G4, F6" and tab.is_disabled("Undo")
}

test "a new tab has the meal that was left, even in the middle of a twirl" {
  tab = sit_down(is_animated: true)
  choose(tab, "Hold the Olives")
  click_square(tab, "B5")
  wait(300ms)
  tab.close()
  expect seen(sit_down()) == "Hold the Olives | 1 | D4, C6"
}

test "a spoiled meal is kept, with its warning" {
  tab = sit_down()
  choose(tab, "Amatriciana")
  twirl(tab, "B6")
  if each(true, false) { tab.reload() } else { choose(tab, "Amatriciana") }
  expect text_of(tab, "#remark") == "An olive has joined a meatball at B6. Undo that twirl."
  tab.click("Undo")
  expect seen(tab) == "Amatriciana | 0 | F9, B6, I6, F6"
}

test "a damaged or impossible meal is dropped, and the scores and other meals aren't" {
  set_time_limit(2m)
  tab = sit_down()
  twirl(tab, "E5")
  tab.click("Next dish")
  twirl(tab, "B5")
  choose(tab, "Nonna's Knot")
  twirl(tab, "F3")
  tab.store(:local, "meal/Nonna's Knot", each("spilled sauce", `{"forks":[{"column":0,"row":2}]}`))
  tab.reload()
  expect seen(tab) == fresh_knot
  choose(tab, "Hold the Olives")
  expect seen(tab) == "Hold the Olives | 1 | D4, C6"
  tab.click("Menu")
  expect text_of(tab, "#earned") == "3 of 48 stars"
  expect tab.count(css(".choice:first-child .earned")) == 3
}

test "old scores choose the dish when no dish on the menu was last on the table" {
  tab = sit_down()
  tab.store(:local, "scores", `{"best":{"One Twirl":1,"Hold the Olives":3}}`)
  if each(false, true) { tab.store(:local, "table", "Lasagne") }
  tab.reload()
  tab.click("Menu")
  expect text_of(tab, ".dish h2, #earned") == "Two at Once | 5 of 48 stars"
}

test "of two tabs' changes to a meal the latest is kept, and neither changes the other's plate" {
  first = three_into_the_knot()
  second = sit_down()
  twirl(second, "F7")
  expect seen(first) == knot_after_three
  first.click("Undo")
  choose(second, "Nonna's Knot")
  expect text_of(second, "#twirls") == "4"
  second.reload()
  expect seen(second) == knot_after_two
}

test "each of two tabs reloads its own dish" {
  first = three_into_the_knot()
  second = sit_down()
  choose(second, "Hold the Olives")
  twirl(second, "B5")
  for tab in [first, second] { tab.reload() }
  expect seen(first) == knot_after_three and seen(second) == "Hold the Olives | 1 | D4, C6"
}

test "choosing the dish that's showing makes it the one that the tab reloads" {
  set_time_limit(2m)
  (first, second) = (sit_down(), sit_down())
  choose(first, "One Twirl")
  choose(second, "Carbonara")
  for tab in [first, second] { tab.reload() }
  expect [first, second].map(tab => text_of(tab, ".dish h2")) == ["One Twirl", "Carbonara"]

  choose(first, "Tricolore")
  wait(a_moment)
  twirl(first, "G8")
  third = sit_down()
  choose(third, "Tricolore")
  choose(first, "Carbonara")
  third.reload()
  expect seen(third) == "Tricolore | 1 | F7, H2, E4"
}

test "the dish that's showing is reloaded once it's chosen, though another tab had finished it" {
  set_time_limit(2m)
  (first, second) = (sit_down(), sit_down())
  twirl(second, "E5")
  choose(first, "One Twirl")
  first.reload()
  expect seen(first) == "One Twirl | 0 | C4, G4, F5"
}

test "the player is told while the meal can't be kept" {
  tab = sit_down()
  tab.set_storage_full(true)
  twirl(tab, "D4")
  expect text_of(tab, "#twirls, #unkept") == "1 | This browser couldn't keep your meal."
  tab.set_storage_full(false)
  twirl(tab, "A6")
  expect tab.count(css("#unkept")) == 0
  tab.reload()
  expect text_of(tab, "#twirls") == "2"
}

test "Undo takes back Start over, however often that was pressed" {
  tab = three_into_the_knot()
  for _ in 0..2 { tab.press("r") }
  expect seen(tab) == fresh_knot
  tab.click("Undo")
  expect seen(tab) == knot_after_three
  if each(false, true) { tab.reload() }
  tab.click("Undo")
  expect seen(tab) == knot_after_two
}

test "Start over is for good after a twirl, another dish or a reload, but not a bare square" {
  set_time_limit(2m)
  tab = sit_down()
  twirl(tab, "D4 A6")
  tab.click("Start over")
  twirl(tab, "I5")
  expect tab.is_enabled("Undo")
  match each("twirl", "dish", "reload") {
    "twirl" => {
      twirl(tab, "A7")
      tab.click("Undo")
    }
    "dish" => for name in ["Tricolore", "One Twirl"] { choose(tab, name) }
    else => tab.reload()
  }

  expect seen(tab) == "One Twirl | 0 | C4, G4, F5" and tab.is_disabled("Undo")
}

test "a reload, Start over and Undo leave the scores alone, even with a better finish kept" {
  tab = sit_down()
  twirl(tab, "D4 D4")
  tab.click("Play again")
  tab.click("Undo")
  expect text_of(tab, ".verdict p") == "You took 2 twirls. It can be done in 1."
  tab.click("Undo")
  tab.click("Start over")
  tab.store(:local, "meal/One Twirl", `{"forks":[{"column":4,"row":4}]}`)
  tab.reload()
  choose(tab, "One Twirl")
  expect tab.stored(:local, "scores") == `{"best":{"One Twirl":2}}`
}

// The rest is README.md's rules for what's kept, in plain lists. A dish is its place on the menu.
data Seat { dish: Int = 0, forks: List<Square> = [], before_start_over: List<Square> = [] }
data Kept { forks: List<List<Square>>, best: List<Int?> }

type Step = reload | replace_tab | choose_either | choose_showing | start_over | undo | twirl

// A step is drawn from these, so one that's repeated comes up more often.
const steps: List<Step> = [
  :reload, :choose_either, :choose_either, :start_over, :undo, :undo, :twirl, :twirl, :twirl,
  :twirl, :replace_tab, :reload, :choose_showing,
]

fn plate_after(dish: Int, forks: [Square]) -> Plate {
  var plate = dishes[dish].puzzle.plate
  for fork in forks { plate = twirled(plate, fork) }
  plate
}

fn is_won(dish: Int, forks: [Square]) -> Bool {
  outcome_of(plate_after(dish, forks)) is :mouthful(_)
}

fn Kept.serve(self, dish: Int) -> Seat {
  Seat { dish, forks: if is_won(dish, @forks[dish]) { [] } else { @forks[dish] } }
}

// `last` is the dish that was last chosen or played.
fn Kept.reload(self, last: Int?) -> Seat {
  @serve(match last {
    some(dish) if not is_won(dish, @forks[dish]) => dish
    else => @best.find(none) else 0
  })
}

fn expect_to_show(tab: BrowserTab, seat: Seat) {
  expect text_of(tab, ".dish h2, #twirls") == "{dishes[seat.dish].name} | {seat.forks.size}"
  expect plate_label(tab).ends_with(words.toppings(plate_after(seat.dish, seat.forks)))
}

test "two tabs that play at random agree with a plain model of what's kept" {
  set_time_limit(5m)
  var rng = random.new(each(0..4))
  var tabs = [sit_down(), sit_down()], seats = List.filled(2, Seat {})
  var kept = Kept { forks: List.filled(16, List<Square>()), best: List.filled(16, none) }

  // The dish that was last chosen or played in each tab, and in any.
  var own: List<Int?> = [none, none], latest: Int? = none

  for _ in 0..60 {
    which = rng.below(2)
    step = steps[rng.below(steps.size)]
    if step == :replace_tab {
      tabs[which].close()
      tabs[which] = sit_down()
      own[which] = none
    }

    tab = tabs[which]
    var seat = seats[which]
    match step {
      :reload | :replace_tab => {
        tab.reload()
        seat = kept.reload(own[which] else latest)
      }
      :choose_either | :choose_showing => {
        // The tabs choose between the menu's first two dishes, so that they often share a meal.
        dish = if step == :choose_showing { seat.dish } else { rng.below(2) }
        choose(tab, dishes[dish].name)
        if dish != seat.dish or is_won(dish, seat.forks) { seat = kept.serve(dish) }
        kept.forks[dish] = kept.serve(dish).forks
      }
      :start_over => {
        tab.press("r")
        if not seat.forks.is_empty() {
          seat = Seat { dish: seat.dish, before_start_over: seat.forks }
        }
      }
      :undo => {
        tab.press("z")
        if seat.forks.pop() is none {
          seat = Seat { dish: seat.dish, forks: seat.before_start_over }
        }
      }
      :twirl => {
        // The verdict covers a finished plate.
        if is_won(seat.dish, seat.forks) { continue }
        plate = plate_after(seat.dish, seat.forks)
        choices = if rng.chance(0.5) { dishes[seat.dish].puzzle.solution } else { all_squares }
        fork = rng.choice(choices) else panic("there's always a square")
        wait(a_moment)
        twirl(tab, fork.name())
        if outcome_of(plate) == :scattered and plate.has_noodle(fork) {
          seat = Seat { dish: seat.dish, forks: seat.forks + [fork] }
          if is_won(seat.dish, seat.forks) {
            kept.best[seat.dish] = min(seat.forks.size, kept.best[seat.dish] else seat.forks.size)
          }
        }
      }
    }

    has_played = seat != seats[which] and step is not (:reload | :replace_tab)
    if has_played { kept.forks[seat.dish] = seat.forks }
    if has_played or step is :choose_either | :choose_showing {
      own[which] = seat.dish
      latest = seat.dish
    }

    seats[which] = seat
    for index, sat in seats { expect_to_show(tabs[index], sat) }
    scores = json.decode<Scores>(tab.stored(:local, "scores") else "\{}")
    expect dishes.map(dish => scores.best.get(dish.name)) == kept.best
  }
}
