// The shape of the table, and the square cells that its floor is divided into.
//
// Lengths are whole numbers, 2,000 to a cell, so that the rules about them are exact. The origin is
// the middle of the table, with x to the right and y downward.

pub const cell_size = 2000
pub const half_cell = cell_size / 2

// The ellipse that a ball's center stays inside. It's as large as fits a terminal of 80 by 24.
pub const half_length = 33_000
pub const half_width = 18_500

// The square of the distance from the middle to each focus.
pub const focus_squared = half_length * half_length - half_width * half_width

pub const last_column = half_length / cell_size
pub const last_row = half_width / cell_size

// These ranges leave room around the table, and keep a product of four lengths inside an Int.
pub type X = Int where -40_000 <= it <= 40_000
pub type Y = Int where -25_000 <= it <= 25_000
pub type Column = Int where -20 <= it <= 20
pub type Row = Int where -12 <= it <= 12

pub data Point { x: X, y: Y }
pub data Cell { column: Column, row: Row }

pub table Direction | across: Int | downward: Int {
  up                | 0           | -1
  down              | 0           | 1
  left              | -1          | 0
  right             | 1           | 0
}

pub fn Point.is_on_table(self) -> Bool {
  (a2, b2) = (half_length * half_length, half_width * half_width)
  @x * @x * b2 + @y * @y * a2 <= a2 * b2
}

// Says that the point is on the table, but one unit further out along each axis isn't.
pub spec fn Point.is_at_cushion(self) -> Bool {
  (a2, b2) = (half_length * half_length, half_width * half_width)
  (x, y) = (@x.abs() + 1, @y.abs() + 1)
  @is_on_table() and x * x * b2 + y * y * a2 > a2 * b2
}

// Returns none if that's off the table.
pub fn Point.moved(self, x: Int, y: Int) -> Point? {
  point = Point { x: try X.of(@x + x), y: try Y.of(@y + y) }
  if point.is_on_table() { point } else { none }
}

pub fn Point.distance_squared(self, other: Point) -> Int {
  (@x - other.x) * (@x - other.x) + (@y - other.y) * (@y - other.y)
}

pub fn Cell.center(self) -> Point { Point { x: @column * cell_size, y: @row * cell_size } }

// A cell has its top and left edges, so that each point is in exactly one cell.
pub fn Cell.has(self, point: Point) -> Bool {
  -half_cell <= point.x - @column * cell_size < half_cell
    and -half_cell <= point.y - @row * cell_size < half_cell
}

pub fn Cell.is_floor(self) -> Bool { @center().is_on_table() }

// Returns the next cell in that direction, or none if the cushion is in the way.
pub fn Cell.neighbor(self, direction: Direction) -> Cell? {
  claim if result is some(cell) { cell.is_floor() }

  next = Cell {
    column: try Column.of(@column + direction.across),
    row: try Row.of(@row + direction.downward),
  }

  if next.is_floor() { next } else { none }
}

pub const top_middle = Cell { column: 0, row: -last_row }
pub const bottom_middle = Cell { column: 0, row: last_row }

// The prover doesn't look inside the list, so its type says what the proofs need.
pub type Cells = List<Cell>
  where it.has(top_middle) and it.has(bottom_middle) and it.all(cell => cell.is_floor())

pub const cells: Cells = list_floor()

fn list_floor() -> List<Cell> {
  var found = List<Cell>()
  for row in -last_row..=last_row {
    for column in -last_column..=last_column {
      cell = Cell { column, row }
      if cell.is_floor() { found.push(cell) }
    }
  }

  found
}
