const sideways = Velocity { x: 700, y: 0 }
const downward = Velocity { x: 0, y: 700 }

fn territory_of(x: floor.X, y: floor.Y, velocity: Velocity) -> Territory {
  Territory.of_caustic(caustic_of(Point { x, y }, velocity))
}

// The columns of a row that a territory spares.
fn spared_columns(territory: Territory, row: Int) -> List<Int> {
  floor.cells
    .filter(cell => cell.row == row and territory.spares(cell))
    .map(cell => Int(cell.column))
}

// The textbook definitions, by the distances to the foci. Returns how far the point is into the
// part that's spared, which is negative if it's in the territory.
fn clearance(territory: Territory, x: Int, y: Int) -> F64 {
  focus = (33_000.0 * 33_000.0 - 18_500.0 * 18_500.0).sqrt()
  (left, right) = ((F64(x) + focus).hypot(F64(y)), (F64(x) - focus).hypot(F64(y)))
  axis = 2.0 * (focus * focus + F64(territory.edge)).sqrt()
  if territory.edge > 0 { axis - (left + right) } else { (left - right).abs() - axis }
}

test "a line along the top leaves the middle empty" {
  territory = territory_of(0, -10_000, sideways)
  expect territory.shape() == :around_middle
  expect spared_columns(territory, -4) == range_of(-5, 5)
  expect spared_columns(territory, -5).is_empty()
}

test "a line between the foci leaves both ends empty" {
  territory = territory_of(20_000, 0, downward)
  expect territory.shape() == :between_ends
  expect spared_columns(territory, 0) == range_of(-16, -11) + range_of(11, 16)
}

test "a line through the foci spares nothing" {
  territory = territory_of(5000, 0, sideways)
  expect territory.shape() == :whole_table
  expect not floor.cells.any(cell => territory.spares(cell))
}

fn range_of(first: Int, last: Int) -> List<Int> { List.filled_by(last - first + 1, i => first + i) }

test "a cell is spared just when its whole rim is, by the distances to the foci" {
  territory = Territory { edge: each(-740, -500, -200, -40, -3, 3, 40, 150, 330) * 1_000_003 }
  for cell in floor.cells {
    Point { x, y } = cell.center()
    is_clear = range_of(-4, 4).all(i => [-1000, 1000].all(side => {
      clearance(territory, x + i * 250, y + side) > 0.0
        and clearance(territory, x + side, y + i * 250) > 0.0
    }))

    expect territory.spares(cell) == is_clear
  }
}

test "a territory holds the line that it was made from" (at: Point, velocity: Velocity) {
  if at.is_on_table() {
    expect territory_of(at.x, at.y, velocity).holds_line(at, velocity)
  }
}

test "a territory doesn't hold a line that cuts into what it spares" {
  expect not territory_of(0, 10_000, sideways).holds_line(Point { x: 0, y: 9000 }, sideways)
  expect not territory_of(9000, 0, downward).holds_line(Point { x: 10_000, y: 0 }, downward)
}
