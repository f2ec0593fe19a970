import ./helpers { at, cook, places }

fn along_row_five(meatballs: Str, olives: Str = "") -> Meal {
  Meal(cook(["A5 RRRRRRRR"], meatballs, olives: olives))
}

test "a twirl draws in three squares from each end" {
  var meal = along_row_five("A5 I5")
  expect meal.twirl(at("E5"))
  expect places(meal.plate) == "D5 F5" and meal.plate.noodles[0].wound == 6
  expect meal.outcome() == :scattered
}

test "the meal is won when the meatballs meet, and then takes no more twirls" {
  var meal = along_row_five("B5 G5", olives: "I5")
  expect meal.twirl(at("E5"))
  expect meal.outcome() == :mouthful(at("E5"))
  expect not meal.twirl(at("E5"))
  expect meal.twirls == 1
}

test "an olive that comes along spoils the mouthful" {
  var meal = along_row_five("B5 G5", olives: "H5")
  expect meal.twirl(at("E5"))
  expect meal.outcome() == :spoiled(at("E5"))
}

test "a bare square costs no twirl" {
  var meal = along_row_five("A5 I5")
  expect not meal.twirl(at("E4"))
  expect meal.twirls == 0
}
