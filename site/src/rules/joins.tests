import random
import ./helpers { at, cook }

test "meatballs are joined through a chain of crossings, until one of its noodles is eaten" {
  plate = cook(["B7 RRrRR", "E2 DDDDDD", "B3 RRrRR"], "B3 B7")
  expect are_joined(plate)
  expect not are_joined(twirled(plate, at("E5")))
}

test "a chain of five noodles needs every one, in whatever order they were laid" (seed: Int) {
  var chain: List<Text> = ["A3 RR", "C2 dDD", "B5 rRR", "E4 dDD", "D7 rRR"]
  var rng = random.new(seed)
  rng.shuffle(edit chain)
  expect are_joined(cook(chain, "A3 G7"))
  expect not are_joined(cook(chain[1..], "A3 G7"))
}

test "noodles that lie side by side aren't joined" {
  expect not are_joined(cook(["A5 RRRR", "A6 RRRR"], "B5 B6"))
}

test "a meatball on bare plate is cut off, and an olive doesn't count" {
  expect not are_joined(cook(["A5 RRRR"], each("F5 A5", "A5 F5")))
  expect are_joined(cook(["A5 RRRR"], "A5 E5", olives: "F5"))
}
