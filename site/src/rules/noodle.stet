// One noodle, and what a fork does to it.
import ./square { Square }

// One square's worth of noodle. Where pieces share a square, the highest lies on top.
pub data Piece { square: Square, height: Int = 0 }

// `pieces` is what lies on the plate, from one end to the other, and `wound` counts the pieces that
// are on the fork.
pub type Noodle {
  pub readonly pieces: List<Piece>,
  pub readonly wound: Size,
  pub readonly length: Size,
}
  claim @pieces.size + @wound == @length
  claim never_crosses_itself(@pieces)
  claim is_unbroken(@pieces)

fn never_crosses_itself(pieces: [Piece]) -> Bool {
  every later in 0..pieces.size {
    every earlier in 0..later { pieces[earlier].square != pieces[later].square }
  }
}

// Each piece is on the plate, and beside the one before it.
fn is_unbroken(pieces: [Piece]) -> Bool {
  (pieces.all(piece => piece.square.is_on_plate()))
    and every later in 1..pieces.size { pieces[later - 1].square.is_beside(pieces[later].square) }
}

// Returns none if the noodle would jump or leave the plate. It can't cross itself either, since a
// fork there would have no one way to pull it.
pub fn Noodle.lay(take pieces: List<Piece>) -> Noodle? {
  claim (result is not none) == (is_unbroken(old pieces) and never_crosses_itself(old pieces))
  claim if result is some(noodle) { noodle.pieces == old pieces and noodle.wound == 0 }

  if not is_unbroken(pieces) or not never_crosses_itself(pieces) { return none }
  Noodle { length: pieces.size, wound: 0, pieces }
}

// Which of its pieces lies in this square.
pub fn Noodle.position_of(self, square: Square) -> Int? {
  claim every position, piece in @pieces { (result == position) == (piece.square == square) }
  claim if result is some(found) { 0 <= found < @pieces.size }

  @pieces.find_where(piece => piece.square == square)
}

pub fn Noodle.height_at(self, square: Square) -> Int? {
  claim every piece in @pieces {
    if piece.square == square { result == piece.height }
  }

  claim (result is none) == every piece in @pieces { piece.square != square }

  @pieces[try @position_of(square)].height
}

pub fn Noodle.touches(self, square: Square) -> Bool { @position_of(square) is not none }

pub fn Noodle.path(self) -> List<Square> { @pieces.map(piece => piece.square) }

// Raises or lowers the piece in this square.
pub fn Noodle.with_height(self, square: Square, height: Int) -> Noodle {
  require @touches(square)
  claim result.path() == @path()
  claim every other: Square {
    result.height_at(other) == if other == square { some(height) } else { @height_at(other) }
  }

  pieces =
    @pieces.map(it => Piece { ..it, height: if it.square == square { height } else { it.height } })
  Noodle { ..self, pieces }
}

// Draws each end one square toward the fork. The noodle slides along its own path, so the squares
// that it leaves are those at its ends. The piece under the fork is the last to go.
pub fn Noodle.pulled(self, fork: Square) -> Noodle {
  claim result.length == @length
  claim if @touches(fork) { @wound < result.wound <= @wound + 2 } else { result == self }
  claim every square: Square {
    if result.touches(square) { result.height_at(square) == @height_at(square) }
  }

  claim every position, piece in @pieces {
    is_loose_end = (position == 0 or position == @pieces.size - 1)
      and (piece.square != fork or @pieces.size == 1)
    result.touches(piece.square) == not (@touches(fork) and is_loose_end)
  }

  held = @position_of(fork) else return self
  last = @pieces.size - 1
  start = if held > 0 or last == 0 { 1 } else { 0 }
  end = if held < last { last } else { last + 1 }
  Noodle { pieces: @pieces[start..end], wound: @wound + start + (last + 1 - end), length: @length }
}

// What's left once each end has come this many squares toward the fork, or as far as it can.
pub spec fn Noodle.left_after(self, fork: Square, squares: Int) -> [Piece] {
  held = @position_of(fork) else return @pieces
  if squares <= 0 { return @pieces }
  if squares > held and squares >= @pieces.size - held { return [] }
  @pieces[min(squares, held)..max(@pieces.size - squares, held + 1)]
}

pub proof fn pulls_add_up(was: Noodle, now: Noodle, fork: Square, pulls: Int) {
  require pulls >= 0 and now.pieces == was.left_after(fork, pulls)
  claim now.pulled(fork).pieces == was.left_after(fork, pulls + 1)
}

// Where one pull takes the piece that lies in `square`.
pub fn Noodle.slide(self, square: Square, fork: Square) -> Square {
  claim if square == fork or not @touches(fork) { result == square }
  claim if @position_of(square) is some(here) and @position_of(fork) is some(there) {
    (if here < there { result == @pieces[here + 1].square })
      and (if here > there { result == @pieces[here - 1].square })
  }

  claim if @touches(square) and square != fork { @pulled(fork).touches(result) }

  // Nothing jumps.
  claim result == square or result.is_beside(square)

  from = @position_of(square) else return square
  held = @position_of(fork) else return square
  @pieces[from + (held - from).clamp(-1, 1)].square
}
