// A player reads the over-and-under order from the picture, so these read it from the pixels.
import math { tau }
import test_tabs { BrowserTab, css, wait }
import ./diner {
  choose, click_square, colors_at, egg, pixel_of, point, sit_down, text_of, tomato, twirl,
}
import ./picture/flavor { flavor_of }
import ./picture/layout { along, distance_to }
import ./picture/point as geometry { Point, center_of, polar }
import ./rules/helpers { at, dish_named }
import ./rules/meal { after_pulls, twirled }
import ./rules/menu { dishes }
import ./rules/plate { Plate }
import ./rules/square { Square, all_squares }

with test_tabs

// `spot` is on both strands, and clear of the upper one's shine.
data Crossing { square: Square, upper: Int, spot: Point }

// The order comes from the plate as it was served, since it must never change.
fn crossings_of(served: Plate) -> List<Crossing> {
  all_squares.filter(square => served.noodles.count(it => it.touches(square)) > 1).map(square => {
    upper = served.top_noodle(square) else panic("two noodles are there")
    path = served.noodles[upper]
    Crossing {
      square,
      upper,
      spot: along(path, distance_to(path, square)) + Point { x: 0.06, y: 0.06 },
    }
  })
}

fn Crossing.is_in_view(self, plate: Plate) -> Bool {
  plate.noodles[@upper].touches(@square) and not plate.toppings.any(it => it.square == @square)
}

// A planted fork leans up and to the right.
fn Crossing.is_behind(self, fork: Square) -> Bool {
  (right, up) = (@square.column - fork.column, fork.row - @square.row)
  0 <= right <= 2 and 0 <= up <= 2 and (right - up).abs() <= 1
}

fn expect_upper_strands(tab: BrowserTab, crossings: [Crossing]) {
  for index, color in colors_at(tab, crossings.map(it => it.spot)) {
    name = crossings[index].square.name()
    expect (name, color) == (name, "{flavor_of(crossings[index].upper).color}")
  }
}

test "every dish shows the same strand on top at each crossing, from one twirl to the next" {
  set_time_limit(5m)
  tab = sit_down()
  var looks = 0
  for dish in dishes {
    choose(tab, dish.name)
    var plate = dish.puzzle.plate
    for fork in dish.puzzle.solution {
      tab.hover(css("h1"))
      in_view = crossings_of(dish.puzzle.plate).filter(it => it.is_in_view(plate))
      expect_upper_strands(tab, in_view)
      looks += in_view.size
      twirl(tab, fork.name())
      plate = twirled(plate, fork)
    }
  }

  expect looks > 200
}

test "the same strand stays on top while the fork winds" {
  set_time_limit(5m)
  tab = sit_down(is_animated: true)
  dish = dish_named("Arcobaleno")
  choose(tab, dish.name)
  var plate = dish.puzzle.plate
  for fork in dish.puzzle.solution {
    stages = List.filled_by(4, pulls => after_pulls(plate, fork, pulls))
    in_view = crossings_of(dish.puzzle.plate)
      .filter(it => not it.is_behind(fork) and stages.all(stage => it.is_in_view(stage)))
    expect in_view.size >= 4

    click_square(tab, fork.name())
    for _ in 0..13 {
      wait(100ms)
      expect text_of(tab, "#remark") == "Twirling…"
      expect_upper_strands(tab, in_view)
    }

    wait(100ms)
    plate = twirled(plate, fork)
  }
}

test "the tip of an upper strand stays on top as it's drawn across the lower one" {
  set_time_limit(5m)
  tab = sit_down()

  // The egg noodle now ends in C5, where it runs down over the tomato one.
  twirl(tab, "B3 B3 B3")
  tab.set_reduced_motion(false)
  click_square(tab, "B3")
  wait(300ms)

  egg_edge = "#b07d1c"
  downward = List.filled_by(76, step => center_of(at("C5")) + Point { y: 0.015 * F64(step) - 0.6 })
  var frames = 0
  loop {
    colors = colors_at(tab, downward)
    tip = colors.find_last(egg) else break

    // It's unbroken as far as its tip, which ends in its own outline.
    expect not colors[..tip].has(tomato)
    expect colors[tip..tip + 5].has(egg_edge)
    frames += 1
    wait(50ms)
  }

  expect frames >= 8
  expect colors_at(tab, downward).has(tomato)
}

test "the picture stays sharp as the window moves from screen to screen" {
  tab = sit_down()
  for (ratio, pixels) in [(2.0, "1600"), (1.5, "1200"), (1.0, "800"), (2.0, "1600")] {
    tab.resize(1280, 800, pixel_ratio: ratio)
    wait(200ms)
    expect tab.attribute(css("#plate"), "width") == pixels
    expect_upper_strands(tab, crossings_of(dish_named("One Twirl").puzzle.plate))
  }
}

test "on a phone, each label is dark, and as tall as the capitals of 11-pixel type" {
  set_time_limit(2m)
  tab = sit_down()
  tab.resize(390, 800, pixel_ratio: 3.0)
  wait(200ms)

  // This lights up a noodle whose tip is just below the H.
  choose(tab, "Sunday Lunch")
  point(tab, "D3")
  for (names, right, down) in [
    ("A3 B2 C1 D1 E1 F1 G1 H2 I3", 0.0, -21.0),
    ("C1 B2 A3 A4 A5 A6 A7 B8 C9", -21.0, 0.0),
  ] {
    for name in names.words() {
      (x, y) = pixel_of(tab, name)
      inked_rows = List
        .filled_by(12, row => F64(row - 6))
        .count(row => [0.0, -2.0, 2.0, -3.0, 3.0].any(column => {
          color = tab.color_at(css("#plate"), x + right + column, y + down + row)
          color.r < 64 and color.g < 64
        }))

      expect (name, inked_rows >= 8) == (name, true)
    }
  }
}

// The colors at four points round a crossing, between its strands.
fn hoop_colors(tab: BrowserTab, served: Plate, square: Square) -> List<Text> {
  path = served.noodles[served.top_noodle(square) else panic("there's no crossing")]
  center = along(path, distance_to(path, square))
  colors_at(tab, List.filled_by(4, it => center + polar(0.42, tau * (F64(it) + 0.5) / 4.0)))
}

test "the meatball in F2 has a hoop of the Tomato noodle, for as long as the Egg crosses there" {
  tab = sit_down()
  tab.resize(each(1280, 390), 800)
  knot = dish_named("Nonna's Knot")
  choose(tab, knot.name)
  for (fork, count) in [("F3", 4), ("C1", 0)] {
    twirl(tab, fork)
    tab.hover(css("h1"))
    expect hoop_colors(tab, knot.puzzle.plate, at("F2")).count(it => it == tomato) == count
  }
}

test "every crossing that toppings hide has a hoop of its upper strand, on a phone too" {
  set_time_limit(5m)
  tab = sit_down()
  tab.resize(each(1280, 390), 800)
  var plates = 0
  for dish in dishes {
    choose(tab, dish.name)
    var plate = dish.puzzle.plate
    for fork in dish.puzzle.solution {
      tab.hover(css("h1"))
      hidden = crossings_of(plate).filter(it => not it.is_in_view(plate))
      for crossing in hidden {
        name = "{dish.name} {crossing.square.name()}"
        expect (name, hoop_colors(tab, dish.puzzle.plate, crossing.square))
          == (name, List.filled(4, "{flavor_of(crossing.upper).color}"))
      }

      if not hidden.is_empty() { plates += 1 }
      twirl(tab, fork.name())
      plate = twirled(plate, fork)
    }
  }

  expect plates == 24
}
