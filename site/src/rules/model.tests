// The game written a second time, from README.md, and a search with none of the solver's shortcuts.
// It reads a plate's fields and calls none of the rules, so the two can't share a mistake.
import ./plate { Plate }
import ./square { Square }

// Where one noodle passes through a square.
data Strand { noodle: Int, position: Int }

// What never changes: each noodle's path, and each square's strands from the top down.
data Board { paths: List<List<Int>>, strands: List<List<Strand>>, is_meatball: List<Bool> }

// The first and last positions that are left of each noodle, and each topping's square.
data State { ends: List<(Int, Int)>, places: List<Int> }

// Returns none if it takes more than `limit`.
pub fn fewest_twirls(plate: Plate, limit: Int) -> Int? {
  board = board_of(plate)
  start = State {
    ends: plate.noodles.map(noodle => (0, noodle.pieces.size - 1)),
    places: plate.toppings.map(topping => cell(topping.square)),
  }

  if board.is_won(start) { return 0 }
  var states = Set.of([start])
  for twirls in 1..=limit {
    var next_states = Set<State>()
    for state in states {
      for strands in board.strands {
        caught = strands.filter(strand => state.has(strand))
        if caught.is_empty() { continue }
        var next = copy state
        for _ in 0..3 { board.pull(edit next, caught) }
        if board.is_won(next) { return twirls }
        if twirls < limit { next_states.put(next) }
      }
    }

    states = next_states
  }

  none
}

fn cell(square: Square) -> Int { 9 * square.column + square.row }

fn board_of(plate: Plate) -> Board {
  var strands = List.filled(81, List<Strand>())
  for index, noodle in plate.noodles {
    for position, piece in noodle.pieces {
      strands[cell(piece.square)].push(Strand { noodle: index, position })
    }
  }

  for edit stack in strands {
    stack.sort_by(it => -plate.noodles[it.noodle].pieces[it.position].height)
  }

  Board {
    paths: plate.noodles.map(noodle => noodle.pieces.map(piece => cell(piece.square))),
    strands,
    is_meatball: plate.toppings.map(topping => topping.kind == :meatball),
  }
}

fn State.has(self, strand: Strand) -> Bool {
  (first, last) = @ends[strand.noodle]
  first <= strand.position <= last
}

fn Board.pull(self, edit state: State, caught: [Strand]) {
  for topping in 0..state.places.size {
    top = @strands[state.places[topping]].first_where(strand => state.has(strand)) else continue
    held = caught.first_where(strand => strand.noodle == top.noodle) else continue
    if top.position < held.position { state.places[topping] = @paths[top.noodle][top.position + 1] }
    if top.position > held.position { state.places[topping] = @paths[top.noodle][top.position - 1] }
  }

  for held in caught {
    if not state.has(held) { continue }
    (first, last) = state.ends[held.noodle]
    state.ends[held.noodle] = if first == last {
      (0, -1)
    } else {
      (min(first + 1, held.position), max(last - 1, held.position))
    }
  }
}

fn Board.is_won(self, state: State) -> Bool {
  mouth = state.places[@is_meatball.find(true) else return false]
  every topping in 0..state.places.size {
    (state.places[topping] == mouth) == @is_meatball[topping]
  }
}
