// Why rounding never takes a bounce far from the ball's caustic.
//
// A velocity has a part along the normal and a part along the cushion. At the cushion, the first
// fixes its caustic. Rounding turns it by about a thousandth of a radian, which changes that part
// by too little to use up a territory's slack.
part of ball

// Bounds on the square of a normal's length, which is least at the ends of the table.
const least_normal = 2_040_000_000_000_000
const most_normal = invariant_scale * half_length * half_length

// How much a velocity's steepness can be off, since the ball is up to a unit from the cushion.
const gap_error = 1_100_000_000_000

const least_steepness = invariant_scale * (half_width * half_width - widest_caustic)

// The most that `inset` is for a point that's at the cushion.
const most_inset = 252_000_000

// How far inside the ellipse a point is, by its equation.
spec fn inset(x: Int, y: Int) -> Int {
  invariant_scale * axis_unit * axis_unit
    - x * x * short_axis * short_axis
    - y * y * long_axis * long_axis
}

proof fn is_barely_inset(at: Point) {
  require at.is_at_cushion()
  claim 0 <= inset(at.x, at.y) <= most_inset
  claim least_normal <= normal_at(at).squared() <= most_normal
}

// Joachimsthal's invariant, for a point that's only close to the ellipse.
proof fn steepness_gives_caustic(at: Point, velocity: Velocity) {
  require at.is_at_cushion()

  spec ideal = invariant_scale * (half_width * half_width - caustic_of(at, velocity))
  claim -invariant_scale <= ideal - normal_at(at).steepness(velocity) <= gap_error

  spec (u, v) = (velocity.x, velocity.y)
  spec square = velocity.speed_squared()
  spec inward = normal_at(at).inward(velocity)
  spec scaled = (at.x * v - at.y * u) * (at.x * v - at.y * u) - focus_squared * v * v
  spec reach = long_axis * long_axis * v * v + short_axis * short_axis * u * u

  // On the ellipse itself the inset is 0, and the invariant is exact.
  prove invariant_scale * (half_width * half_width * square - scaled)
    == inward * inward + reach * inset(at.x, at.y)
  product_grows(reach, inset(at.x, at.y), long_axis * long_axis * square, most_inset)
  divide_by_speed(scaled, inward * inward, square)
}

proof fn divide_by_speed(scaled: Int, inward_squared: Int, square: Int) {
  require square > 0, inward_squared >= 0

  spec excess = invariant_scale * (half_width * half_width * square - scaled) - inward_squared

  require 0 <= excess <= 1_099_000_000_000 * square

  spec ideal = invariant_scale * (half_width * half_width - scaled / square)
  claim -invariant_scale <= ideal - inward_squared / square <= gap_error
}

// Rounding each axis by up to a half moves a velocity by up to the square root of a half, whichever
// way the normal points. `p` and `q` are the parts that were wanted, inward and along the cushion.
proof fn rounding_is_small(x: Int, y: Int, u: Int, v: Int, p: Int, q: Int) {
  spec m = x * x + y * y
  spec (error_x, error_y) = (u * m - speed * (p * x - q * y), v * m - speed * (p * y + q * x))

  require m > 0, (2 * error_x).abs() <= m, (2 * error_y).abs() <= m

  spec (alpha, beta) = (x * u + y * v - speed * p, x * v - y * u - speed * q)
  claim 2 * (alpha * alpha + beta * beta) <= m

  square_grows(2 * error_x, m)
  square_grows(2 * error_y, m)
  scaling_keeps_order(2 * (alpha * alpha + beta * beta), m, m)
}

// The Cauchy-Schwarz inequality, for a vector of length up to √m and one of up to √(m / 2).
proof fn error_is_small(p: Int, q: Int, alpha: Int, beta: Int, m: Int) {
  require m > 0, p * p + q * q <= m, 2 * (alpha * alpha + beta * beta) <= m
  claim 100 * (p * alpha + q * beta).abs() <= 71 * m
  claim 100 * (p * beta - q * alpha).abs() <= 71 * m

  product_grows(p * p + q * q, 2 * (alpha * alpha + beta * beta), m, m)
  root_grows(100 * (p * alpha + q * beta), 71 * m)
  root_grows(100 * (p * beta - q * alpha), 71 * m)
}

// How far below a number of up to `most_normal` the square of its whole root can be.
const root_error = 162_000_000

proof fn root_is_close(n: Int, root: Int) {
  require 0 <= root, root * root <= n < (root + 1) * (root + 1), n <= most_normal
  claim n - root * root <= root_error
}

// In this lemma and the next, `m` is the normal's square and `square` is the velocity's.
proof fn keeps_speed(inward: Int, along: Int, p: Int, q: Int, m: Int, square: Int) {
  spec (alpha, beta) = (inward - speed * p, along - speed * q)

  require m >= least_normal, m - 2 * root_error <= p * p + q * q <= m
  require 2 * (alpha * alpha + beta * beta) <= m, inward * inward + along * along == m * square

  claim (speed - 1) * (speed - 1) < square < (speed + 1) * (speed + 1)

  error_is_small(p, q, alpha, beta, m)
  scaling_keeps_order(square, (speed - 1) * (speed - 1), m)
  scaling_keeps_order(square, (speed + 1) * (speed + 1), m)
}

proof fn keeps_steepness(
  inward: Int,
  along: Int,
  p: Int,
  q: Int,
  m: Int,
  square: Int,
  wanted: Int,
) {
  spec (alpha, beta) = (inward - speed * p, along - speed * q)

  require m >= least_normal, m - 2 * root_error <= p * p + q * q <= m
  require 2 * (alpha * alpha + beta * beta) <= m, inward * inward + along * along == m * square
  require (speed - 1) * (speed - 1) < square < (speed + 1) * (speed + 1)
  require 0 <= wanted - p * p <= root_error

  claim 950 * (inward * inward / square - wanted).abs() <= m

  spec length = p * p + q * q
  spec (turn, mate) = (inward * q - along * p, inward * q + along * p)

  // The error is a difference of squares. One factor is the rounding, and the other is bounded.
  prove inward * inward * length - p * p * (m * square) == turn * mate
  prove 100 * turn.abs() <= 71 * m by { error_is_small(p, q, alpha, beta, m) }
  prove mate.abs() <= (speed + 1) * m by { mate_is_small(inward, along, p, q, m, square) }
  prove (turn * mate).abs() <= 498 * m * m by { product_is_small(turn, mate, m) }
  drop_root_errors(inward * inward, length, p * p, m, square, wanted)
}

proof fn mate_is_small(inward: Int, along: Int, p: Int, q: Int, m: Int, square: Int) {
  require m > 0, p * p + q * q <= m, inward * inward + along * along == m * square
  require square < (speed + 1) * (speed + 1)
  claim (inward * q + along * p).abs() <= (speed + 1) * m

  spec most_square = (speed + 1) * (speed + 1) - 1
  products_within(inward, along, q, p, most_square * m, m, (speed + 1) * m)
}

proof fn product_is_small(turn: Int, mate: Int, m: Int) {
  require 100 * turn.abs() <= 71 * m, mate.abs() <= (speed + 1) * m
  claim (turn * mate).abs() <= 498 * m * m
}

proof fn drop_root_errors(actual: Int, length: Int, rooted: Int, m: Int, square: Int, wanted: Int) {
  require m >= least_normal, 0 <= m - length <= 2 * root_error, 0 <= wanted - rooted <= root_error
  require 0 < square < (speed + 1) * (speed + 1), 0 <= actual <= m * square
  require (actual * length - rooted * (m * square)).abs() <= 498 * m * m
  claim (actual - wanted * square).abs() <= 499 * m

  spec most = (speed + 1) * (speed + 1) * m
  product_grows(actual, m - length, most, 2 * root_error)
}

// All of that, for the velocity that `with_steepness` works out.
proof fn aims_true(x: Int, y: Int, wanted: Int, p: Int, q: Int, u: Int, v: Int) {
  spec m = x * x + y * y

  require least_normal <= m <= most_normal, least_steepness <= wanted <= m
  require 0 <= p, p * p <= wanted < (p + 1) * (p + 1)
  require q * q <= m - wanted < (q.abs() + 1) * (q.abs() + 1)
  require (2 * (u * m - speed * (p * x - q * y))).abs() <= m
  require (2 * (v * m - speed * (p * y + q * x))).abs() <= m

  spec (inward, along, square) = (x * u + y * v, x * v - y * u, u * u + v * v)
  claim (speed - 1) * (speed - 1) < square < (speed + 1) * (speed + 1)
  claim 950 * (inward * inward / square - wanted).abs() <= m
  claim inward > 0
  claim (along > 0 and q > 0) or (along < 0 and q < 0) or 2 * along * along <= m

  root_is_close(wanted, p)
  root_is_close(m - wanted, q.abs())
  rounding_is_small(x, y, u, v, p, q)
  legs_within(inward - speed * p, along - speed * q, 57_000_000)
  keeps_speed(inward, along, p, q, m, square)
  keeps_steepness(inward, along, p, q, m, square, wanted)
}
