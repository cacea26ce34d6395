// Which way a ball leaves the cushion. It's worked out in whole numbers, so that it can be proved.
part of ball

// The table's half axes without their common factor, which keeps the products below inside an Int.
const axis_unit = half_length.gcd(half_width)
const long_axis = half_length / axis_unit
const short_axis = half_width / axis_unit

const invariant_scale = long_axis * long_axis * short_axis * short_axis

// Points straight in from the cushion. Its length depends on the place.
data Normal { x: NormalX, y: NormalY }
type NormalX = Int where -55_000_000 <= it <= 55_000_000
type NormalY = Int where -109_000_000 <= it <= 109_000_000

fn normal_at(at: Point) -> Normal {
  Normal { x: -at.x * short_axis * short_axis, y: -at.y * long_axis * long_axis }
}

fn Normal.squared(self) -> Int { @x * @x + @y * @y }

// The part of a velocity that's along the normal, times the normal's length.
spec fn Normal.inward(self, velocity: Velocity) -> Int { @x * velocity.x + @y * velocity.y }

// The same for the part that's along the cushion.
fn Normal.along(self, velocity: Velocity) -> Int { @x * velocity.y - @y * velocity.x }

// Says that a velocity is along the normal, but for its rounding.
spec fn is_head_on(normal: Normal, velocity: Velocity) -> Bool {
  2 * normal.along(velocity) * normal.along(velocity) <= normal.squared()
}

// The squared sine of a velocity's angle to the cushion, times `squared`.
spec fn Normal.steepness(self, velocity: Velocity) -> Int {
  @inward(velocity) * @inward(velocity) / velocity.speed_squared()
}

// Says that a ball leaves the cushion as steeply as it came, and goes on the same way along it. The
// squared sines of the two angles are within 0.01, which is 0.6 degrees at 45 and under 6 at worst.
spec fn is_mirrored(at: Point, incoming: Velocity, outgoing: Velocity) -> Bool {
  normal = normal_at(at)
  (before, after) = (normal.steepness(incoming), normal.steepness(outgoing))
  is_as_steep = 100 * (after - before).abs() <= normal.squared()
  is_graze = 100 * max(before, after) <= 3 * normal.squared()  // Both are under 10 degrees.
  keeps_its_way = (normal.along(outgoing) > 0) == (normal.along(incoming) > 0)
  normal.inward(outgoing) > 0
    and (is_as_steep or is_graze)
    and (keeps_its_way or is_head_on(normal, outgoing))
}

// Returns the velocity that leaves the cushion at `at`. That's the mirror image of `incoming`, but
// without the error that `incoming` has from its own rounding.
fn rebound(at: Point, incoming: Velocity, caustic: Caustic) -> Velocity {
  proved require at.is_at_cushion() and caustic <= widest_caustic
  proved require is_rolling_speed(incoming) and lands_on_course(at, incoming, caustic)
  claim is_rolling_speed(result) and is_on_course(at, result, caustic)
  claim is_mirrored(at, incoming, result)

  normal = normal_at(at)
  velocity = with_steepness(normal, steepness_for(normal, caustic), normal.along(incoming) > 0)
  proof bounces_on_course(at, velocity, caustic)
  proof steepness_gives_caustic(at, incoming)
  proof parts_add_up(normal, incoming)
  velocity
}

// Returns the steepness of a tangent to the caustic. By Joachimsthal's invariant it's the same at
// every bounce. If the ball meets the cushion head on, rounding can put that just out of reach.
fn steepness_for(normal: Normal, caustic: Caustic) -> Int {
  min(invariant_scale * (half_width * half_width - caustic), normal.squared())
}

// Returns the velocity that leaves the cushion that steeply, to one side of the normal.
fn with_steepness(normal: Normal, steepness: Int, is_clockwise: Bool) -> Velocity {
  proved require least_normal <= normal.squared() <= most_normal
  proved require least_steepness <= steepness <= normal.squared()
  claim is_rolling_speed(result) and normal.inward(result) > 0
  claim (normal.along(result) > 0) == is_clockwise or is_head_on(normal, result)
  claim if steepness == normal.squared() { is_head_on(normal, result) }
  claim 950 * (normal.steepness(result) - steepness).abs() <= normal.squared()

  inward = steepness.isqrt()
  along = (normal.squared() - steepness).isqrt() * if is_clockwise { 1 } else { -1 }
  x = nearest_quotient(speed * (inward * normal.x - along * normal.y), normal.squared())
  y = nearest_quotient(speed * (inward * normal.y + along * normal.x), normal.squared())
  proof aims_true(normal.x, normal.y, steepness, inward, along, x, y)
  Velocity { x, y }
}

fn nearest_quotient(n: Int, divisor: Int) -> Int {
  require divisor > 0
  claim (2 * (result * divisor - n)).abs() <= divisor

  (n + divisor / 2).floor_div(divisor)
}
