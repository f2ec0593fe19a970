// Finds the fewest twirls that finish a plate, for par and for hints.
import ./fingerprint { Fingerprint }
import ./links { are_linked }
import ./meal { outcome_of, twirled }
import ./plate { Plate }
import ./square { Square, all_squares }

pub type Answer = solved(forks: List<Square>) | out_of_reach

type Lead { plate: Plate, forks: List<Square> }

// A breadth-first search that can be run a little at a time, so that the page stays responsive.
pub type Search { leads: Deque<Lead>, seen: Set<Fingerprint>, most_twirls: Int }

pub fn Search.new(take plate: Plate, most_twirls: Int) -> Search {
  require most_twirls >= 1

  var leads = Deque<Lead>()
  leads.push_back(Lead { plate, forks: [] })
  Search { leads, seen: Set(), most_twirls }
}

// Tries every twirl on up to `effort` more plates. Returns none if there's no answer yet.
pub fn Search.advance(edit self, effort: Int) -> Answer? {
  for _ in 0..effort {
    lead = @leads.pop_front() else return :out_of_reach
    if @follow(lead) is some(forks) { return :solved(forks) }
  }

  none
}

fn Search.follow(edit self, lead: Lead) -> List<Square>? {
  can_go_on = lead.forks.size + 1 < @most_twirls
  for fork in all_squares {
    if not lead.plate.has_noodle(fork) { continue }
    plate = twirled(lead.plate, fork)
    match outcome_of(plate) {
      :mouthful(_) => return lead.forks + [fork]
      :spoiled(_) => continue
      :scattered => if can_go_on and @seen.add(Fingerprint(plate)) and are_linked(plate) {
        @leads.push_back(Lead { plate, forks: lead.forks + [fork] })
      }
    }
  }

  none
}

pub fn solve(plate: Plate, most_twirls: Int) -> Answer {
  var search = Search(plate, most_twirls)
  loop {
    if search.advance(1000) is some(answer) { return answer }
  }
}
