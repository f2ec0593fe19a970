import ../rules/helpers { at, cook }
import ./point { square_at }

test "the curve passes through each of the noodle's squares in turn" {
  path = cook(["C3 RRDLDD"], "").noodles[0]
  offset = each(-0.3, 0.0, 0.3)
  for index, piece in path.pieces {
    expect square_at(along(path, F64(index) + offset)) == piece.square
  }
}

test "partway through a pull, the ends and the rider have come part of the way" {
  served = cook(["A5 RRRRRRRR"], "B5")
  layout = Layout { served, before: served, after: served.pulled(at("E5")), progress: 0.25 }
  span = layout.span(0) else panic("the noodle has gone")
  expect (span.from.to_fixed(2), span.to.to_fixed(2)) == ("-0.03", "8.03")
  expect layout.topping_center(0) == along(served.noodles[0], 1.25)
}

test "toppings in one square don't hide each other" {
  plate = cook(["A5 RR"], "B5 B5")
  layout = Layout.at_rest(plate, plate)
  gap = layout.topping_center(0) - layout.topping_center(1)
  expect gap.x.hypot(gap.y) > 0.4
}

test "a hoop stays through a pull that leaves its square alone, and goes as its rider sets off" {
  served = cook(["A5 RrRRRRRR", "C3 DDDD"], "C5")
  (fork, progress, has_hoop) = each(("E5", 0.5, true), ("C7", 0.0, true), ("C7", 0.5, false))
  layout = Layout { served, before: served, after: served.pulled(at(fork)), progress }
  expect layout.hidden_crossings() == if has_hoop { [(at("C5"), 1)] } else { [] }
}
