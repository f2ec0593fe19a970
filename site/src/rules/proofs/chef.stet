// Why the decoys, which go on after the search for shortcuts, can't make a new one.
part of chef

proof fn olives_never_help(plain: Plate, garnished: Plate, twirls: Int) {
  require has_more_olives(garnished, plain) and outcome_of(garnished) == :scattered
  require is_finished(plain) or takes_more_than(plain, twirls)
  claim takes_more_than(garnished, twirls)

  prove every forks: List<Square> {
    if is_finished(played(garnished, forks)) { is_finished(played(plain, forks)) }
  } by {
    finishes_both(plain, garnished, forks)
  }
}

proof fn finishes_both(plain: Plate, garnished: Plate, forks: [Square]) {
  require has_more_olives(garnished, plain) and is_finished(played(garnished, forks))
  claim is_finished(played(plain, forks))

  // The two plates stay in step through each of a twirl's three pulls.
  if forks.first() is some(fork) {
    pulls_both(plain, garnished, fork)
    pulls_both(plain.pulled(fork), garnished.pulled(fork), fork)
    pulls_both(plain.pulled(fork).pulled(fork), garnished.pulled(fork).pulled(fork), fork)
    finishes_both(twirled(plain, fork), twirled(garnished, fork), forks[1..])
  }
}

proof fn pulls_both(plain: Plate, garnished: Plate, fork: Square) {
  require has_more_olives(garnished, plain)
  claim has_more_olives(garnished.pulled(fork), plain.pulled(fork))
}

spec fn has_more_olives(garnished: Plate, plain: Plate) -> Bool {
  garnished.noodles == plain.noodles
    and plain.toppings.size <= garnished.toppings.size
    and (every index, topping in plain.toppings { garnished.toppings[index] == topping })
    and every index in plain.toppings.size..garnished.toppings.size {
      garnished.toppings[index].kind == :olive
    }
}
