import ./helpers { at, cook, places }

fn row_five() -> Plate { cook(["A5 RRRRRRRR"], "A5 G5", olives: "I5") }

fn after(forks: Str) -> Text {
  json.encode(Leftovers { forks: forks.words().list().map(name => at(name)) })
}

test "an unfinished or spoiled meal comes back, and a finished or impossible one is served fresh" {
  (forks, twirls, toppings) = each(
    ("E5", 1, "D5 E5 F5"),
    ("H5", 1, "D5 H5 H5"),     // It's spoiled.
    ("D5", 0, "A5 G5 I5"),     // It's finished.
    ("E5 A5", 0, "A5 G5 I5"),  // The noodle has left A5.
    ("H5 H5", 0, "A5 G5 I5"),  // Play had stopped.
    ("D5 D5", 0, "A5 G5 I5"),
  )
  meal = resume(row_five(), after(forks))
  expect (meal.twirls, places(meal.plate)) == (twirls, toppings)
}

test "damaged text is dropped" {
  text = each(
    "",
    "spilled sauce",
    `{"forks":7}`,
    `{"forks":[{"column":4,"row":4},{"col`,
    `{"forks":[{"column":-9223372036854775808,"row":9223372036854775807}]}`,
  )
  expect unpack(row_five(), text) is none
}
