test "a recipe gives each piece its square and its height" {
  plate = Recipe { noodles: ["B3 RrD"], meatballs: "B3", olives: "D4" }.cook() else panic("unread")
  expect plate.noodles[0].pieces.map(piece => "{piece.square.name()} {piece.height}")
    == ["B3 0", "C3 0", "D3 -1", "D4 0"]
  expect plate.toppings.map(it => "{it.kind.name} {it.square.name()}")
    == ["meatball B3", "olive D4"]
}

test "a noodle that's misspelled, leaves the plate or crosses itself is refused" {
  route = each("B3", "Z3 R", "B3 RX", "B3 LL", "C3 RDLU")
  expect Recipe { noodles: [route], meatballs: "" }.cook() is none
}

test "noodles that are level where they meet are refused" {
  (across, down) = each(("C5 RRRR", "E3 DDDD"), ("C5 RrRR", "E3 DdDD"), ("C5 RR", "E5 DD"))
  expect Recipe { noodles: [across, "C9 RR", down], meatballs: "" }.cook() is none
}
