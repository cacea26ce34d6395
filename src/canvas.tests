fn bare_table() -> Canvas { Canvas(_ => Felt { background: :green }) }

test "the cushion closes all the way around, and is the same on both sides" {
  var frame = Frame.new((columns, rows))
  bare_table().show(edit frame)
  lines = frame.text().lines().map(line => line.pad_end(columns).char_list())
  expect lines.size == 21
  for line in lines {
    expect line == line.reversed() and line.any(char => char != ' ')
  }
}

test "a point is drawn in one of the two characters of its cell" (point: Point) {
  if floor.cells.first_where(cell => cell.has(point)) is some(cell) {
    (column, row) = place_of(point)
    expect (column / 2 - 18, row - 10) == (cell.column, cell.row)
  }
}

test "dots in one character add up" {
  var canvas = bare_table()
  canvas.dot(Point { x: 0, y: -1000 }, :white)
  expect canvas.tile_at(Point { x: 0, y: 0 }).char == '⠁'
  canvas.dot(Point { x: 999, y: 999 }, :white)
  expect canvas.tile_at(Point { x: 0, y: 0 }).char == '⢁'
}
