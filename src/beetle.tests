pub fn beetle_at(cell: Cell) -> Beetle { Beetle { cell } }

test "keys that are pressed together are all walked, in order" {
  var beetle = Beetle()
  for direction in [Direction.up, :left, :up] { beetle.plan_step(direction) }
  beetle.take_step(0)
  expect beetle.cell == Cell { column: 0, row: -1 }
  for now in 1..10 { beetle.take_step(now) }
  expect beetle.cell == Cell { column: -1, row: -1 }
}

test "a held key walks a cell every other tick, as far as the cushion" {
  var beetle = Beetle()
  for now in 0..50 {
    beetle.plan_step(:right)
    beetle.take_step(now)
    expect beetle.cell.column == min(now / 2 + 1, 16)
  }
}
