// A plate with its solution, whoever made it.
import ./meal { is_finished, outcome_of, played, twirled }
import ./plate { Plate }
import ./square { Square }

// A plate, and a shortest way to finish it.
pub data Puzzle { plate: Plate, solution: List<Square> }

pub fn Puzzle.par(self) -> Int { @solution.size }

// The rest of the solution, if this plate is one that it passes through.
pub fn Puzzle.solution_from(self, plate: Plate) -> List<Square>? {
  claim if result is some(rest) {
    not rest.is_empty() and played(plate, rest) == played(@plate, @solution)
  }

  var reached = copy @plate
  for index, fork in @solution {
    // The rest of the solution still ends on the same plate.
    invariant played(reached, @solution[index..]) == played(@plate, @solution)

    if reached == plate { return @solution[index..] }
    reached = twirled(reached, fork)
  }

  none
}

// Whether these twirls take the plate from scattered to a mouthful.
pub fn finishes(plate: Plate, forks: [Square]) -> Bool {
  claim result == (outcome_of(plate) == :scattered and is_finished(played(plate, forks)))

  var reached = copy plate
  for done, fork in forks {
    invariant played(reached, forks[done..]) == played(plate, forks)

    reached = twirled(reached, fork)
  }

  outcome_of(plate) == :scattered and outcome_of(reached) is :mouthful(_)
}
