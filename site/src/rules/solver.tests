import ./kitchen { at, cook }

test "the one square between two far meatballs is found" {
  expect solve(cook(["A5 RRRRRRRR"], "B5 H5"), 9) == :solved([at("E5")])
}

test "a change of noodle takes a second twirl" {
  plate = cook(["A5 RRRrRRRR", "E1 DDDDDDDD"], "B5 E9")
  expect solve(plate, 1) == :out_of_reach
  expect solve(plate, each(2, 9)) is :solved(forks) and forks.size == 2
}

test "an olive between two meatballs on a lone noodle can't be avoided" {
  expect solve(cook(["A5 RRRRRRRR"], "B5 H5", olives: "D5"), 9) == :out_of_reach
}

test "a search that runs out of effort can be taken up again" {
  var search = Search(cook(["A5 RRRRRRRR"], "A5 I5"), 9)
  expect search.advance(1) is none
  expect search.advance(100) is some(:solved(_))
}

test "meatballs are linked through a chain of crossings, until a link is eaten" {
  plate = cook(["B7 RRrRR", "E2 DDDDDD", "B3 RRrRR"], "B3 B7")
  expect are_linked(plate)
  expect not are_linked(twirled(plate, at("E5")))
}
