import ../rules/menu { dishes }
import ../rules/square { all_squares }
import ./point { square_at }

test "every route runs from a rider to where the twirl will leave it" {
  served = dishes[each(0..dishes.size)].puzzle.plate
  for fork in all_squares {
    for index, landed in twirled(served, fork).toppings {
      start = served.toppings[index].square
      route = route_of(served, served, fork, index).filter_map(point => square_at(point))
      expect route.is_empty() == (landed.square == start)
      if route is [first, .., last] { expect (first, last) == (start, landed.square) }
    }
  }
}
