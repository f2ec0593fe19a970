import ../rules/helpers { at, cook }

test "the fork has a loop of the right color for each square that it has wound" {
  plate = cook(["A5 RRRR", "A6 RRRR"], "")
  expect loops_of(plate).is_empty()
  expect loops_of(plate.pulled(at("A5")).pulled(at("C6"))) == [:egg, :tomato, :tomato]
}
