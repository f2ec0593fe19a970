// The plate's grid, which is a square with its corners cut off.

pub const grid_size = 9

// Columns run to the right and rows run down, both from 0.
pub data Square { column: Int, row: Int }

pub table Direction | letter: Char | across: Int | along: Int {
  up                | 'U'          | 0           | -1
  right             | 'R'          | 1           | 0
  down              | 'D'          | 0           | 1
  left              | 'L'          | -1          | 0
}

pub const middle = Square { column: 4, row: 4 }

// The solver's proof relies on no square being left out.
pub type WholePlate = List<Square> where has_every_square(it)

fn has_every_square(squares: [Square]) -> Bool {
  claim if result {
    every square: Square {
      if square.is_on_plate() { squares.has(square) }
    }
  }

  for number in 0..grid_size * grid_size {
    invariant every square: Square {
      if square.is_on_plate() and square.number() < number { squares.has(square) }
    }

    next = numbered(number)
    if next.is_on_plate() and not squares.has(next) { return false }
  }

  true
}

// Every square of the plate, in reading order.
pub const all_squares: WholePlate =
  List.filled_by(grid_size * grid_size, numbered).filter(square => square.is_on_plate())

pub fn Square.is_on_plate(self) -> Bool {
  0 <= @column < grid_size
    and 0 <= @row < grid_size
    and (@column - middle.column).abs() + (@row - middle.row).abs() <= 6
}

pub fn Square.step(self, direction: Direction) -> Square {
  Square { column: @column + direction.across, row: @row + direction.along }
}

// Whether two squares of the plate share a side.
pub fn Square.is_beside(self, other: Square) -> Bool {
  claim result
    == (@is_on_plate() and other.is_on_plate() and any way: Direction { @step(way) == other })

  @is_on_plate()
    and other.is_on_plate()
    and (@column - other.column).abs() + (@row - other.row).abs() == 1
}

// Counts the grid's squares in reading order, corners and all.
pub fn Square.number(self) -> Int {
  require @is_on_plate()
  claim 0 <= result < grid_size * grid_size
  claim result % grid_size == @column and result / grid_size == @row

  @row * grid_size + @column
}

pub fn numbered(number: Int) -> Square {
  Square { column: number % grid_size, row: number / grid_size }
}

pub fn column_letter(column: Int) -> Text { "{Char(u8('A' + column))}" }

// A name such as "C4", which is the third column and the fourth row.
pub fn Square.name(self) -> Text { "{column_letter(@column)}{@row + 1}" }

pub fn Square.named(name: Str) -> Square? {
  all_squares.first_where(square => square.name() == name)
}
