// The algebra behind the claims about territories. In each lemma, the territory's edge is the conic
// x² / a2 + y² / b2 = 1, and a point's weight is x² b2 + y² a2.
part of territory

// A ball on a line that its territory holds is in that territory.
pub proof fn covers_its_line(territory: Territory, at: Point, velocity: Velocity) {
  require territory.holds_line(at, velocity)
  claim territory.covers(at.x, at.y)

  if territory.edge != 0 {
    line_misses_conic(
      at.x,
      at.y,
      velocity.x,
      velocity.y,
      territory.edge + focus_squared,
      territory.edge,
    )
  }
}

// Every line that crosses the table has a k that fits a Caustic.
proof fn has_caustic(at: Point, velocity: Velocity) {
  require at.is_on_table()

  spec (scaled, square) = (scaled_caustic(at, velocity), velocity.speed_squared())
  claim square > 0 and -focus_squared <= scaled / square <= half_width * half_width

  line_meets_table(at.x, at.y, velocity.x, velocity.y)
  quotient_within(scaled, square, -focus_squared, half_width * half_width)
}

proof fn line_meets_table(x: Int, y: Int, u: Int, v: Int) {
  spec (a2, b2) = (focus_squared + half_width * half_width, half_width * half_width)

  require x * x * b2 + y * y * a2 <= a2 * b2

  claim (x * v - y * u) * (x * v - y * u) <= a2 * v * v + b2 * u * u

  spec reach = a2 * v * v + b2 * u * u
  spec weight = x * x * b2 + y * y * a2
  spec rest = b2 * x * u + a2 * y * v

  // Lagrange's identity, for the table's own ellipse.
  prove weight * reach == a2 * b2 * ((x * v - y * u) * (x * v - y * u)) + rest * rest
  mul_monotonic(weight, a2 * b2, reach)
}

pub proof fn quotient_within(n: Int, divisor: Int, low: Int, high: Int) {
  require divisor > 0, low * divisor <= n <= high * divisor
  claim low <= n / divisor <= high
}

// A territory holds every line that's within the slack of the caustic that it was made from.
pub proof fn slack_is_enough(caustic: Caustic, at: Point, velocity: Velocity) {
  require at.is_on_table()

  spec drift = caustic_of(at, velocity) - caustic

  require (caustic <= slack or drift > -slack) and (caustic >= -slack or drift < slack)

  claim Territory.of_caustic(caustic).holds_line(at, velocity)

  spec (scaled, square) = (scaled_caustic(at, velocity), velocity.speed_squared())

  // `holds_line` compares the same two numbers, each times the speed squared.
  scaling_keeps_order(scaled / square, Territory.of_caustic(caustic).edge, square)
}

proof fn line_misses_conic(x: Int, y: Int, u: Int, v: Int, a2: Int, b2: Int) {
  require a2 > 0, b2 != 0, u != 0 or v != 0
  require if b2 > 0 {
    (x * v - y * u) * (x * v - y * u) > a2 * v * v + b2 * u * u
  } else {
    (x * v - y * u) * (x * v - y * u) < a2 * v * v + b2 * u * u
  }

  claim x * x * b2 + y * y * a2 >= a2 * b2

  spec momentum = x * v - y * u
  spec reach = a2 * v * v + b2 * u * u
  spec weight = x * x * b2 + y * y * a2
  spec rest = b2 * x * u + a2 * y * v

  // This is Lagrange's identity, as in the proof of the Cauchy-Schwarz inequality.
  prove weight * reach == a2 * b2 * (momentum * momentum) + rest * rest
  divide_out(weight, a2 * b2, reach, momentum * momentum)
}

proof fn divide_out(weight: Int, limit: Int, reach: Int, square: Int) {
  require reach > 0, weight * reach >= limit * square
  require if limit > 0 { square > reach } else { square < reach }
  claim weight >= limit
}

// No point of a cell weighs more than the one that `Territory.spares` tests.
proof fn weighs_less(x: Int, y: Int, worst_x: Int, worst_y: Int, a2: Int, b2: Int) {
  spec is_x_better = if b2 > 0 { x.abs() <= worst_x } else { 0 <= worst_x <= x.abs() }
  claim if a2 > 0 and y.abs() <= worst_y and is_x_better {
    x * x * b2 + y * y * a2 <= worst_x * worst_x * b2 + worst_y * worst_y * a2
  }
}

// The point that `Territory.spares` tests is in the cell, or on its rim.
proof fn reaches_cell(territory: Territory, cell: Cell, at_x: Int, at_y: Int) {
  require (at_x - cell.center().x).abs() <= half_cell, (at_y - cell.center().y).abs() <= half_cell
  claim if territory.covers(at_x, at_y) {
    any x in -half_cell..=half_cell {
      any y in -half_cell..=half_cell { territory.covers(cell.center().x + x, cell.center().y + y) }
    }
  }
}

// Of two territories around the middle, the one with the larger ellipse spares all that the other
// does.
pub proof fn spares_more(inner: Territory, outer: Territory) {
  claim every cell: Cell {
    if 0 < inner.edge <= outer.edge and inner.spares(cell) { outer.spares(cell) }
  } by {
    ellipses_nest(
      cell.center().x.abs() + half_cell,
      cell.center().y.abs() + half_cell,
      inner.edge,
      outer.edge,
    )
  }
}

proof fn ellipses_nest(x: Int, y: Int, inner: Int, outer: Int) {
  spec (inner_a2, outer_a2) = (inner + focus_squared, outer + focus_squared)
  claim if 0 < inner <= outer and x * x * inner + y * y * inner_a2 < inner_a2 * inner {
    x * x * outer + y * y * outer_a2 < outer_a2 * outer
  }

  // Both squared axes grow by the same amount, and the point was inside each of them.
  if 0 < inner <= outer and x * x * inner + y * y * inner_a2 < inner_a2 * inner {
    prove x * x <= inner_a2 and y * y <= inner
    mul_monotonic(x * x + y * y, inner_a2 + inner, outer - inner)
  }
}
