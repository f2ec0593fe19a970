test "each dish keeps its own best score" {
  var scores = Scores {}
  for (dish, twirls) in [("Carbonara", 5), ("Tricolore", 3), ("Tricolore", 2), ("Carbonara", 6)] {
    scores.record(dish, twirls)
  }

  expect scores.best.map((dish, twirls) => "{dish} {twirls}") == ["Carbonara 5", "Tricolore 2"]
}
