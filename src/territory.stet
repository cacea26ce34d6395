// The region that a ball keeps to.
//
// Every line that a ball follows is tangent to one curve, its caustic, which has the same foci as
// the table. A single number k names that curve:
//
//     x² / (k + focus²) + y² / k = 1
//
// If k is positive it's an ellipse, which the ball circles and never enters. If k is negative it's
// a hyperbola, whose two branches keep the ball from the ends. If k is 0 the ball runs through the
// foci, and no part of the table is spared.
import ./floor { Cell, Point, focus_squared, half_cell, half_width }

part territory_proofs

// The k of a line that crosses the table.
pub type Caustic = Int where -focus_squared <= it <= half_width * half_width

// How far a ball moves along one axis in a tick.
pub type Stride = Int where -1000 <= it <= 1000

pub data Velocity { x: Stride, y: Stride } where x != 0 or y != 0

pub data Territory { edge: Caustic } where edge > -focus_squared

pub type Shape = around_middle | between_ends | whole_table

// Rounding a bounce to whole numbers moves a line's k by up to about 1,200,000. A territory is made
// wider than its caustic by this much, which is typically a twentieth of a cell, to allow for that.
pub const slack = 2_000_000

pub fn Territory.of_caustic(caustic: Caustic) -> Territory {
  Territory { edge: if caustic.abs() <= slack { 0 } else { caustic - caustic.sign() * slack } }
}

pub fn Territory.shape(self) -> Shape {
  if @edge > 0 { :around_middle } else if @edge < 0 { :between_ends } else { :whole_table }
}

// Says what a territory is: all but the inside of its ellipse, or of its hyperbola's branches.
pub spec fn Territory.covers(self, x: Int, y: Int) -> Bool {
  (a2, b2) = (@edge + focus_squared, @edge)
  x * x * b2 + y * y * a2 >= a2 * b2
}

// Returns whether the whole cell, up to its edges, is outside the territory.
pub fn Territory.spares(self, cell: Cell) -> Bool {
  claim if result {
    every point: Point {
      if cell.has(point) { not @covers(point.x, point.y) }
    }
  }

  // It's false only if the territory reaches the cell or its rim.
  claim result or any x in -half_cell..=half_cell {
    any y in -half_cell..=half_cell { @covers(cell.center().x + x, cell.center().y + y) }
  }

  // Only the point that's most at risk needs a test. Inside an ellipse that's the corner furthest
  // from the middle. Beyond a hyperbola it's on the side of the cell that faces the middle.
  center = cell.center()
  x = if @edge > 0 { center.x.abs() + half_cell } else { max(center.x.abs() - half_cell, 0) }
  y = center.y.abs() + half_cell
  (a2, b2) = (@edge + focus_squared, @edge)
  prove every point: Point {
    if cell.has(point) {
      point.x * point.x * b2 + point.y * point.y * a2 <= x * x * b2 + y * y * a2
    }
  } by {
    weighs_less(point.x, point.y, x, y, a2, b2)
  }

  proof reaches_cell(
    self,
    cell,
    if center.x < 0 { -x } else { x },
    if center.y < 0 { -y } else { y },
  )
  x * x * b2 + y * y * a2 < a2 * b2
}

// Returns whether the line through `at` stays inside the territory all the way along.
pub fn Territory.holds_line(self, at: Point, velocity: Velocity) -> Bool {
  (scaled, edge) = (scaled_caustic(at, velocity), @edge * velocity.speed_squared())
  if @edge > 0 { scaled > edge } else if @edge < 0 { scaled < edge } else { true }
}

// Returns the caustic of the line through `at`, rounded toward 0.
pub fn caustic_of(at: Point, velocity: Velocity) -> Caustic {
  require at.is_on_table()
  claim never panics

  proof has_caustic(at, velocity)
  scaled_caustic(at, velocity) / velocity.speed_squared()
}

// A line's k times its speed squared, which is the product of the ball's angular momenta about the
// two foci. It's the same at every point of the line.
fn scaled_caustic(at: Point, velocity: Velocity) -> Int {
  momentum = at.x * velocity.y - at.y * velocity.x
  momentum * momentum - focus_squared * velocity.y * velocity.y
}

pub fn Velocity.speed_squared(self) -> Int { @x * @x + @y * @y }
