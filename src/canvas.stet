// A picture of the table in characters, which is drawn in layers over the felt.
//
// A cell of the floor is two characters side by side, which makes it square on most terminals.
import extra/tui { Color, Frame, Style }
import ./floor { Cell, Point, cell_size, half_cell, half_length, half_width }

// The number of cells from the middle one to the edge of the picture.
const cells_across = floor.last_column + 2
const cells_down = floor.last_row + 1

pub const columns = 2 * (2 * cells_across + 1)
pub const rows = 2 * cells_down + 1

const wood = Color.numbered(94)
const blank_braille = 0x2800

// The bit for each dot of a braille character, by its row and column.
const dot_bits = [[0x01, 0x08], [0x02, 0x10], [0x04, 0x20], [0x40, 0x80]]

// How one cell of felt looks. `pattern` has two characters, and tells felts apart without color.
pub data Felt { background: Color, color: Color = :usual, pattern: [Char; 2] = [' ', ' '] }

// `felt` is the color of the tile's cell, whatever has been drawn over it.
type Tile { char: Char, style: Style, felt: Color, is_cushion: Bool = false }
type Material = felt | cushion | outside

pub type Canvas { tiles: List<Tile> } where tiles.size == columns * rows

// Draws the empty table, and asks `felt_of` how each cell looks.
pub fn Canvas.new(felt_of: fn(Cell) -> Felt) -> Canvas {
  var tiles = List<Tile>()
  for row in -cells_down..=cells_down {
    for column in -cells_across..=cells_across {
      cell = Cell { column, row }
      felt = felt_of(cell)
      for half in 0..2 { tiles.push(tile_of(cell, half, felt)) }
    }
  }

  Canvas { tiles }
}

// Returns the left or right half of a cell. The cushion is drawn in half blocks, to look rounder.
fn tile_of(cell: Cell, half: Int, felt: Felt) -> Tile {
  on_felt = Style { color: felt.color, background: felt.background }
  if cell.is_floor() {
    return Tile { char: felt.pattern[half], style: on_felt, felt: felt.background }
  }

  center = cell.center()
  x = center.x + (2 * half - 1) * half_cell / 2
  (top, bottom) = (material(x, center.y - half_cell / 2), material(x, center.y + half_cell / 2))
  background = if top is :felt or bottom is :felt { felt.background } else { Color.usual }
  char = match (top, bottom) {
    (:cushion, :cushion) => '█'
    (:cushion, _) => '▀'
    (_, :cushion) => '▄'
    else => ' '
  }

  Tile {
    char,
    style: Style { color: wood, background },
    felt: felt.background,
    is_cushion: char != ' ',
  }
}

fn material(x: Int, y: Int) -> Material {
  if is_within(x, y, 500) { :felt } else if is_within(x, y, 2300) { :cushion } else { :outside }
}

// Returns whether the point is inside the table's ellipse, once that's grown by `margin`.
fn is_within(x: Int, y: Int, margin: Int) -> Bool {
  (F64(x) / F64(half_length + margin)).hypot(F64(y) / F64(half_width + margin)) <= 1.0
}

// Returns the column and row of the character that shows a point.
pub fn place_of(point: Point) -> (Int, Int) {
  // That's one of the two characters that `Canvas.new` draws for the point's cell.
  claim every cell: Cell {
    cell.has(point)
      == (result.0.floor_div(2) - cells_across == cell.column and result.1 - cells_down == cell.row)
  }

  (
    (point.x + half_cell).floor_div(half_cell) + 2 * cells_across,
    (point.y + half_cell).floor_div(cell_size) + cells_down,
  )
}

fn Canvas.tile_at(self, point: Point) -> edit Tile {
  (column, row) = place_of(point)
  @tiles[row * columns + column]
}

// Says that a point is between the picture's sides, which are 18 and a half cells from its middle.
// Beyond them, `char_at` would wrap around into another row.
pub spec fn is_between_sides(point: Point) -> Bool { point.x.abs() < 37_000 }

// Says which character the picture has at a point of the table.
pub spec fn Canvas.char_at(self, point: Point) -> Char? {
  (column, row) = place_of(point)
  @tiles.get(row * columns + column)?.char
}

// Draws a character at a point of the table, on the felt unless it has its own background.
pub fn Canvas.mark(
  edit self,
  point: Point,
  char: Char,
  color: Color,
  background: Color? = none,
  is_reversed: Bool = false,
) {
  claim @char_at(point) == char
  claim every other: Point {
    @char_at(other) == char or @char_at(other) == (old self).char_at(other)
  }

  // A mark on the table leaves every other cell of the floor alone.
  claim every cell: Cell, other: Point {
    if point.is_on_table() and cell.is_floor() and cell.has(other) and not cell.has(point) {
      @char_at(other) == (old self).char_at(other)
    }
  }

  edit tile = @tile_at(point)
  tile.char = char
  tile.style = Style {
    color,
    background: background else tile.felt,
    bold: true,
    reverse: is_reversed,
  }
}

// Draws one of the eight dots of a braille character, and keeps any others that it has.
pub fn Canvas.dot(edit self, point: Point, color: Color) {
  edit tile = @tile_at(point)
  if tile.is_cushion { return }

  dot_size = cell_size / 4
  (x, y) = (point.x.floor_mod(half_cell), (point.y + half_cell).floor_mod(cell_size))
  before = if tile.char is '\u{2800}'..='⣿' { Int(tile.char) } else { blank_braille }
  code = before | dot_bits[y / dot_size][x / dot_size]
  tile.char = Char.of(u32(code)) else panic("every pattern of dots is a character")
  tile.style = Style { color, background: tile.style.background }
}

// Covers both characters of a cell.
pub fn Canvas.fill(edit self, cell: Cell, chars: [Char; 2], style: Style) {
  claim every point: Point {
    if cell.has(point) {
      @char_at(point) == chars[if point.x < cell.center().x { 0 } else { 1 }]
    }
  }

  // Filling a cell of the floor leaves the rest of the picture alone, out to its sides.
  claim every point: Point {
    if cell.is_floor() and not cell.has(point) and is_between_sides(point) {
      @char_at(point) == (old self).char_at(point)
    }
  }

  center = cell.center()
  for half, char in chars {
    edit tile = @tile_at(Point { x: center.x + (half - 1) * half_cell, y: center.y })
    tile.char = char
    tile.style = style
  }
}

// Copies the picture to the top left of a frame.
pub fn Canvas.show(self, edit frame: Frame) {
  for at, tile in @tiles {
    frame.put(at % columns, at / columns, "{tile.char}", tile.style)
  }
}
