import math { tau }
import ./ball { nearest }

fn bare_table() -> Canvas { Canvas(_ => Felt { background: :green }) }

test "the cushion closes all the way around, and is the same on both sides" {
  var frame = Frame.new((columns, rows))
  bare_table().show(edit frame)
  lines = frame.text().lines().map(line => line.pad_end(columns).char_list())
  expect lines.size == 21
  for line in lines {
    expect line == line.reversed() and line.any(char => char != ' ')
  }
}

test "the cushion is drawn around the ellipse that the balls bounce off, with felt inside it" {
  var canvas = bare_table()
  (margin, color) = each((-200.0, Color.green), (1400.0, wood))
  for step in 0..720 {
    (x, y) = ((F64(step) * tau / 720.0).cos(), (F64(step) * tau / 720.0).sin())
    point = Point { x: nearest((33_000.0 + margin) * x), y: nearest((18_500.0 + margin) * y) }

    // This is the color of the half of the character that the point is in.
    tile = canvas.tile_at(point)
    half = if (point.y + 1000).floor_mod(2000) < 1000 { '▀' } else { '▄' }
    is_inked = tile.char == half or tile.char == '█'
    expect color == if is_inked { tile.style.color } else { tile.style.background }
  }
}

test "dots aren't drawn over the cushion" {
  var canvas = bare_table()
  canvas.dot(Point { x: 34_500, y: 0 }, :white)
  expect canvas.tile_at(Point { x: 34_500, y: 0 }).char == '█'
}

test "a point is drawn in one of the two characters of its cell" (point: Point) {
  if floor.cells.first_where(cell => cell.has(point)) is some(cell) {
    (column, row) = place_of(point)
    expect (column / 2 - 18, row - 10) == (cell.column, cell.row)
  }
}

test "dots in one character add up" {
  var canvas = bare_table()
  canvas.dot(Point { x: 0, y: -1000 }, :white)
  expect canvas.tile_at(Point { x: 0, y: 0 }).char == '⠁'
  canvas.dot(Point { x: 999, y: 999 }, :white)
  expect canvas.tile_at(Point { x: 0, y: 0 }).char == '⢁'
}
