// Why the search misses no finish, although it skips plates that are seen, spoiled or split.
part of solver

spec fn is_reached(lead: Lead, start: Plate) -> Bool {
  lead.plate == played(start, lead.forks) and is_left_from(lead.plate, start)
}

// Leads are in order of their twirls, and none is more than one past the next to be followed.
spec fn is_breadth_first(found: [Lead], next: Int) -> Bool {
  every later, lead in found {
    (every earlier in 0..later { found[earlier].forks.size <= lead.forks.size })
      and if found.get(next) is some(first) { lead.forks.size <= first.forks.size + 1 }
  }
}

spec fn has_only_known_plates(seen: Set<Fingerprint>, found: [Lead], start: Plate) -> Bool {
  opaque

  every plate: Plate {
    if is_left_from(plate, start) and seen.has(Fingerprint(plate)) {
      is_hopeless(plate) or any lead in found { lead.plate == plate }
    }
  }
}

// There's nothing to gain from reaching this plate in this many twirls.
spec fn is_known(plate: Plate, twirls: Int, found: [Lead]) -> Bool {
  is_hopeless(plate) or any lead in found { lead.plate == plate and lead.forks.size <= twirls }
}

spec fn is_tried(lead: Lead, fork: Square, found: [Lead], most_twirls: Int) -> Bool {
  opaque

  next = twirled(lead.plate, fork)
  twirls = lead.forks.size + 1
  if lead.plate.has_noodle(fork) {
    not is_finished(next) and (twirls >= most_twirls or is_known(next, twirls, found))
  }
}

spec fn is_followed(lead: Lead, found: [Lead], most_twirls: Int) -> Bool {
  every fork: Square { is_tried(lead, fork, found, most_twirls) }
}

proof fn stays_tried(before: [Lead], after: [Lead], most_twirls: Int) {
  require before.is_prefix_of(after)
  claim every lead: Lead {
    every fork: Square {
      if is_tried(lead, fork, before, most_twirls) { is_tried(lead, fork, after, most_twirls) }
    }
  }
}

// A square that's off the plate has no noodle to twirl.
proof fn all_tried(lead: Lead, found: [Lead], most_twirls: Int) {
  require every fork in all_squares { is_tried(lead, fork, found, most_twirls) }
  claim is_followed(lead, found, most_twirls)

  prove every fork: Square { is_tried(lead, fork, found, most_twirls) } by {
    prove if fork.is_on_plate() { all_squares.has(fork) }
  }
}

proof fn seeing_one_more(search: Search, lead: Lead) {
  require is_left_from(lead.plate, search.start)
  claim every plate: Plate {
    if is_left_from(plate, search.start) and Fingerprint(plate) == Fingerprint(lead.plate) {
      plate == lead.plate
    }
  } by {
    // This is why it's safe to skip a plate whose fingerprint has been seen.
    tells_apart(plate, lead.plate, search.start)
  }
}

// How many twirls the search has ruled out.
spec fn Search.depth(self) -> Int {
  if @leads.size > 0 { @leads[0].forks.size } else { @most_twirls }
}

proof fn nothing_shorter(search: Search) {
  claim is_finished(search.start) or takes_more_than(search.start, search.depth())

  if not is_finished(search.start) {
    prove every forks: List<Square> {
      if is_finished(played(search.start, forks)) { forks.size > search.depth() }
    } by {
      nothing_shorter_from(search, 0, forks)
    }
  }
}

// Any finish goes from lead to lead, until it comes to one that hasn't been followed yet.
proof fn nothing_shorter_from(search: Search, index: Int, forks: [Square]) {
  require 0 <= index < search.found.size and not is_finished(search.found[index].plate)
  require forks.size <= Size.max_items() and is_finished(played(search.found[index].plate, forks))
  claim search.found[index].forks.size + forks.size > search.depth()
  decreases forks.size

  lead = search.found[index]
  if index >= search.found.size - search.leads.size { return }
  next = twirled(lead.plate, forks[0])
  prove is_finished(played(next, forks[1..]))
  if not lead.plate.has_noodle(forks[0]) {
    nothing_shorter_from(search, index, forks[1..])
    return
  }

  prove is_tried(lead, forks[0], search.found, search.most_twirls)
  prove every later, other in search.found {
    if other.plate == next { other.forks.size + forks.size - 1 > search.depth() }
  } by {
    nothing_shorter_from(search, later, forks[1..])
  }
}
