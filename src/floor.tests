test "the table reaches the ends of its axes, and no further" {
  expect Point { x: 33_000, y: 0 }.is_on_table() and Point { x: 0, y: -18_500 }.is_on_table()
  expect not Point { x: 33_000, y: 1 }.is_on_table()
  expect not Point { x: 0, y: -18_501 }.is_on_table()
}

test "a point on the edge between cells is in just one of them" {
  point = Point { x: each(-1001, -1000, 999, 1000), y: each(-1001, -1000, 999, 1000) }
  expect cells.count(cell => cell.has(point)) == 1
}

test "the list of cells is the whole floor" (cell: Cell) {
  expect cells.has(cell) == cell.is_floor()
}

test "every cell of the floor can be walked to from the middle" {
  var reached: List<Cell> = [Cell { column: 0, row: 0 }], done = 0
  while done < reached.size {
    for direction in Direction.all {
      if reached[done].neighbor(direction) is some(next) { reached.push_unique(next) }
    }

    done += 1
  }

  expect reached.size == cells.size
}
