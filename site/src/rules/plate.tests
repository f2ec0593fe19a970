import ./helpers { at, cook, places }

// The noodle along row 5 goes under the one down column E.
fn crossing(meatballs: Str) -> Plate { cook(["A5 RRRrRRRR", "E1 DDDDDDDD"], meatballs) }

test "riders on both sides move toward the fork, and those on other noodles stay" {
  expect places(crossing("A5 G5 I5 E2").pulled(at("G5"))) == "B5 G5 H5 E2"
}

test "a topping on a crossing moves with the upper strand alone" {
  expect places(crossing("E5").pulled(at("G5"))) == "E5"
  expect places(crossing("E5").pulled(at("E8"))) == "E6"
}

test "a rider drops onto a noodle that lies over its own" {
  expect places(crossing("D5").pulled(at("H5")).pulled(at("H5"))) == "E5"
}

test "a rider passes over a noodle that lies under its own" {
  expect places(crossing("E4").pulled(at("E8")).pulled(at("E8"))) == "E6"
}

test "a fork in a crossing pulls both noodles" {
  plate = crossing("B5 E9").pulled(at("E5"))
  expect places(plate) == "C5 E8"
  expect plate.noodles.map(noodle => noodle.wound) == [2, 2]
}

test "the lower strand is uppermost once the upper one has gone" {
  plate = cook(["A5 RRRrRR", "E3 DD"], "A5")
  expect plate.top_noodle(at("E5")) == 1
  expect plate.pulled(at("E3")).top_noodle(at("E5")) == 0
}

test "a fork on bare plate changes nothing" {
  expect crossing("A5").pulled(at("C3")) == crossing("A5")
}

test "a topping can't be served off the plate" {
  square = Square { column: each(-1, 0, 9), row: 0 }
  expect Plate.serve(crossing("").noodles, [Topping { kind: :olive, square }]) is none
}
