// Which way a ball leaves the cushion. It's worked out in whole numbers, so that it can be proved.
part of ball

// The table's half axes without their common factor, which keeps the products below inside an Int.
const axis_unit = half_length.gcd(half_width)
const long_axis = half_length / axis_unit
const short_axis = half_width / axis_unit

const invariant_scale = long_axis * long_axis * short_axis * short_axis

// Points straight in from the cushion. Its length depends on the place.
data Normal { x: Int, y: Int }

fn normal_at(at: Point) -> Normal {
  Normal { x: -at.x * short_axis * short_axis, y: -at.y * long_axis * long_axis }
}

// Returns the velocity that leaves the cushion at `at`, along a tangent to the caustic. That's the
// mirror image of `incoming`, but without the error that `incoming` has from its own rounding.
fn rebound(at: Point, incoming: Velocity, caustic: Caustic) -> Velocity {
  Normal { x, y } = normal_at(at)
  normal_squared = x * x + y * y

  // Joachimsthal's invariant: a unit velocity's dot product with the normal is the same at every
  // bounce. If the ball meets the cushion head on, rounding can put that just out of reach.
  inward_squared = min(invariant_scale * (half_width * half_width - caustic), normal_squared)
  inward = inward_squared.isqrt()
  is_clockwise = x * incoming.y - y * incoming.x > 0
  along = (normal_squared - inward_squared).isqrt() * if is_clockwise { 1 } else { -1 }

  Velocity {
    x: nearest_quotient(speed * (inward * x - along * y), normal_squared),
    y: nearest_quotient(speed * (inward * y + along * x), normal_squared),
  }
}

fn nearest_quotient(n: Int, divisor: Int) -> Int { (n + divisor / 2).floor_div(divisor) }
