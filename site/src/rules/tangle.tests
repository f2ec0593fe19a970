import ./helpers { has_clear_crossings }

test "a tangle stays on the plate, and its crossings are clear" {
  var rng = random.new(each(0..30))
  noodles = tangle(edit rng, 4)
  expect noodles.size == 4
  expect noodles.all(noodle => noodle.pieces.all(piece => piece.square.is_on_plate()))
  expect has_clear_crossings(noodles)
}
