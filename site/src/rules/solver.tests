import random
import ./helpers { at, cook }
import ./model { fewest_twirls }
import ./plate { Kind, Topping }
import ./tangle { tangle }

test "the one square between two far meatballs is found" {
  expect solve(cook(["A5 RRRRRRRR"], "B5 H5"), 9) == :solved([at("E5")])
}

test "a change of noodle takes a second twirl" {
  plate = cook(["A5 RRRrRRRR", "E1 DDDDDDDD"], "B5 E9")
  expect solve(plate, 1) == :out_of_reach
  expect solve(plate, each(2, 9)) is :solved(forks) and forks.size == 2
}

test "an olive between two meatballs on a lone noodle can't be avoided" {
  expect solve(cook(["A5 RRRRRRRR"], "B5 H5", olives: "D5"), 9) == :out_of_reach
}

test "a search that runs out of effort can be taken up again" {
  var search = Search(cook(["A5 RRRRRRRR"], "A5 I5"), 9)
  expect search.advance(1) is none
  expect search.advance(100) is some(:solved(_))
}

test "a search that has found its answer gives it again" {
  var search = Search(cook(["A5 RRRRRRRR"], "B5 H5"), 9)
  for _ in 0..2 { expect search.advance(100) == :solved([at("E5")]) }
}

// Tries every order of twirls, with none of the solver's shortcuts.
fn can_finish(plate: Plate, twirls: Int) -> Bool {
  if outcome_of(plate) is :mouthful(_) { return true }
  twirls > 0
    and all_squares.any(
      fork => plate.has_noodle(fork) and can_finish(twirled(plate, fork), twirls - 1)
    )
}

test "the solver agrees with trying everything" {
  set_time_limit(2m)
  var rng = random.new(each(0..24))
  noodles = tangle(edit rng, 3)
  pieces = rng.sample(noodles.flat_map(noodle => noodle.pieces), 4)
  toppings = List.filled_by(4, index => Topping {
    kind: if index < 3 { Kind.meatball } else { :olive },
    square: pieces[index].square,
  })

  plate = Plate.serve(noodles, toppings) else panic("a tangle has no level strands")
  match solve(plate, 3) {
    :solved(forks) => expect can_finish(plate, forks.size) and not can_finish(plate, forks.size - 1)
    :out_of_reach => expect not can_finish(plate, 3)
  }
}

// Five noodles that have had three twirls already, which keeps a deep search short.
fn half_eaten(seed: Int) -> Plate {
  var rng = random.new(seed)
  var plate = Plate.serve(tangle(edit rng, 5), []) else panic("a tangle has no level strands")
  for _ in 0..3 {
    fork =
      rng.choice(all_squares.filter(it => plate.has_noodle(it))) else panic("the plate is bare")
    plate = twirled(plate, fork)
  }

  pieces = rng.sample(plate.noodles.flat_map(noodle => noodle.pieces), 5)
  toppings = List.filled_by(5, index => Topping {
    kind: if index < 4 { Kind.meatball } else { :olive },
    square: pieces[index].square,
  })

  Plate.serve(plate.noodles, toppings) else panic("it was served before")
}

test "the solver agrees with a second model of the game, to five twirls on five noodles" {
  set_time_limit(5m)
  var answers = List<Int?>()
  for seed in 29..39 {
    plate = half_eaten(seed)
    twirls: Int? = if solve(plate, 5) is :solved(forks) { forks.size } else { none }
    expect twirls == fewest_twirls(plate, 5)
    answers.push(twirls)
  }

  // Most random plates can't be finished, so those seeds were picked to give every answer.
  expect answers.has(none) and [1, 2, 3, 4, 5].all(twirls => answers.has(twirls))
}
