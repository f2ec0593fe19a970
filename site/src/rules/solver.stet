// Finds the fewest twirls that finish a plate, for par and for hints.
import ./fingerprint { Fingerprint, is_left_from, tells_apart, twirl_keeps_to_paths }
import ./joins { are_joined }
import ./meal {
  is_finished, is_hopeless, is_shortest_finish, outcome_of, played, played_one_more,
  takes_more_than, twirled,
}
import ./plate { Plate }
import ./ride { would_gather }
import ./square { Square, all_squares }

part proofs/solver

pub type Answer = solved(forks: List<Square>) | out_of_reach

// The solver is only asked about plates that aren't finished yet.
pub spec fn is_right(answer: Answer, plate: Plate, most_twirls: Int) -> Bool {
  is_finished(plate) or match answer {
    :solved(forks) => forks.size <= most_twirls and is_shortest_finish(plate, forks)
    :out_of_reach => takes_more_than(plate, most_twirls)
  }
}

type Lead { plate: Plate, forks: List<Square> }

// A breadth-first search that can be run a little at a time, so that the page stays responsive.
// `found` has every lead so far: those that have been followed, and then those still in `leads`.
pub type Search {
  leads: Deque<Lead>,
  seen: Set<Fingerprint>,
  pub readonly most_twirls: Int,
  pub readonly start: ProofOnly<Plate>,
  found: ProofOnly<List<Lead>>,
}
  claim @found.first() is some(first) and first.plate == @start and first.forks.is_empty()
  claim @leads.size <= @found.size and @leads.items() == @found[@found.size - @leads.size..]
  claim every lead in @found { is_reached(lead, @start) and lead.forks.size < @most_twirls }
  claim is_breadth_first(@found, @found.size - @leads.size)
  claim has_only_known_plates(@seen, @found, @start)
  claim every index in 0..@found.size - @leads.size {
    is_followed(@found[index], @found, @most_twirls)
  }

pub fn Search.new(take plate: Plate, most_twirls: Int) -> Search {
  require most_twirls >= 1
  claim result.start == old plate and result.most_twirls == most_twirls

  first = Lead { plate, forks: [] }
  Search {
    start: proof_only(first.plate),
    found: proof_only([first]),
    leads: Deque.of([first]),
    seen: Set(),
    most_twirls,
  }
}

// Tries every twirl on up to `effort` more plates. Returns none if there's no answer yet.
pub fn Search.advance(edit self, effort: Int) -> Answer? {
  claim @start == old @start and @most_twirls == old @most_twirls
  claim terminates
  claim if result is some(answer) { is_right(answer, @start, @most_twirls) }

  for _ in 0..effort {
    proof nothing_shorter(self)
    if @leads.is_empty() { return :out_of_reach }
    if @follow_first() is some(forks) { return :solved(forks) }
  }

  none
}

// A lead that finishes the plate stays first, so asking again gives the same answer.
fn Search.follow_first(edit self) -> List<Square>? {
  require not @leads.is_empty()
  claim @start == old @start and @most_twirls == old @most_twirls
  claim if result is some(forks) {
    forks.size == old @leads[0].forks.size + 1 and is_finished(played(@start, forks))
  }

  lead = copy @leads[0]
  twirls = lead.forks.size + 1
  for done, fork in all_squares {
    invariant @start == old @start and @most_twirls == old @most_twirls and @leads.first() == lead
    invariant every index in 0..done { is_tried(lead, all_squares[index], @found, @most_twirls) }

    if not lead.plate.has_noodle(fork) { continue }
    if twirls == @most_twirls and not would_gather(lead.plate, fork) { continue }
    plate = twirled(lead.plate, fork)
    prove played(@start, lead.forks + [fork]) == plate by {
      played_one_more(@start, lead.forks, fork)
    }

    proof twirl_keeps_to_paths(lead.plate, @start, fork)
    spec found_before = @found
    match outcome_of(plate) {
      :mouthful(_) => return lead.forks + [fork]
      :spoiled(_) => continue
      :scattered => if twirls < @most_twirls {
        @consider(Lead { plate, forks: lead.forks + [fork] })
      }
    }

    proof stays_tried(found_before, @found, @most_twirls)
  }

  proof all_tried(lead, @found, @most_twirls)
  @leads.pop_front()
  none
}

// Keeps a lead for later, unless its plate has been seen or can't be finished.
fn Search.consider(edit self, take lead: Lead) {
  proved require is_reached(lead, @start) and lead.forks.size < @most_twirls
  proved require @leads.first() is some(first) and lead.forks.size == first.forks.size + 1
  claim @start == old @start and @most_twirls == old @most_twirls
  claim @leads.first() == old @leads.first() and (old @found).is_prefix_of(@found)
  claim is_known(old lead.plate, old lead.forks.size, @found)

  proof seeing_one_more(self, lead)
  if @seen.put(Fingerprint(lead.plate)) and are_joined(lead.plate) {
    proof stays_tried(@found, @found + [lead], @most_twirls)
    @found = proof_only(@found + [lead])
    @leads.push_back(lead)
  }
}

pub fn solve(plate: Plate, most_twirls: Int) -> Answer {
  claim is_right(result, plate, most_twirls)

  var search = Search(plate, most_twirls)
  loop {
    if search.advance(1000) is some(answer) { return answer }
  }
}
