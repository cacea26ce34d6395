// The algebra behind the claims about balls.
part of ball

// Rounding each axis of a step leaves it close to the line.
proof fn stays_on_line(u: Int, v: Int, distance: Int) {
  spec (x, y) = (u * distance / speed, v * distance / speed)
  claim (x * v - y * u).abs() <= u.abs() + v.abs()
}

// One more unit of distance moves a ball by at most a unit along each axis.
proof fn creeps(stride: Int, distance: Int) {
  require stride.abs() <= speed, 0 <= distance
  claim (stride * (distance + 1) / speed - stride * distance / speed).abs() <= 1
}

proof fn square_grows(n: Int, limit: Int) {
  require n.abs() <= limit
  claim n * n <= limit * limit
}

proof fn root_grows(n: Int, limit: Int) {
  require limit >= 0, n * n < limit * limit
  claim n.abs() < limit
}

// The Cauchy-Schwarz inequality, from bounds on the squares of two vectors' lengths.
proof fn products_within(a: Int, b: Int, c: Int, d: Int, first: Int, second: Int, limit: Int) {
  require a * a + b * b <= first, c * c + d * d <= second
  require limit >= 0, first * second < limit * limit
  claim (a * c + b * d).abs() < limit and (a * d - b * c).abs() < limit

  legs_within(a * c + b * d, a * d - b * c, limit)
}

proof fn legs_within(a: Int, b: Int, limit: Int) {
  require limit >= 0, a * a + b * b < limit * limit
  claim a.abs() < limit and b.abs() < limit
}

// The last point of a ball's line that's on the table is at the cushion.
proof fn stops_at_cushion(ball: Ball, distance: Int) {
  require 0 <= distance < speed

  spec (last, next) = (ball.ahead(distance), ball.ahead(distance + 1))
  claim if last.is_on_table() and not next.is_on_table() { last.is_at_cushion() }

  root_grows(ball.velocity.y, speed + 1)
  creeps(ball.velocity.x, distance)
  square_grows(next.x, last.x.abs() + 1)
  square_grows(next.y, last.y.abs() + 1)
}
