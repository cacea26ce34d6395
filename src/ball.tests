import math { tau }
import random

fn random_ball(edit rng: random.Rng) -> Ball {
  loop {
    at = Point { x: rng.between(-33_000, 33_000), y: rng.between(-18_500, 18_500) }
    if at.is_on_table() { return Ball(at, at_angle(rng.float() * tau)) }
  }
}

// Rolls the ball, and returns how many times it bounced. It may never stick to the cushion.
fn count_bounces(start: Ball, ticks: Int) -> Int {
  var ball = start, bounces = 0, has_just_bounced = false
  for _ in 0..ticks {
    bounces_now = not ball.ahead(speed).is_on_table()
    expect not (bounces_now and has_just_bounced)
    if bounces_now { bounces += 1 }
    has_just_bounced = bounces_now
    ball = ball.rolled()
  }

  bounces
}

test "a ball that's sent across the middle comes straight back" {
  path = Ball(Point { x: 0, y: 0 }, toward(:down)).path(28)
  expect path[25..] == [18_200, 18_500, 17_800].map(y => Point { x: 0, y })
}

test "a ball that bounces ends its tick where its own line meets the cushion" {
  // This line crosses the ellipse at (19_800, 14_800), half of a tick's roll on.
  ball = Ball(Point { x: 19_590, y: 14_520 }, Velocity { x: 420, y: 560 }).rolled()
  expect ball.at == Point { x: 19_800, y: 14_800 }
}

test "a ball that leaves one focus passes through the other" {
  ball = Ball(Point { x: -27_327, y: 0 }, at_angle(each(0.4, 1.0, 2.0, -1.5)))
  other = Point { x: 27_327, y: 0 }
  expect ball.path(100).any(point => point.distance_squared(other) < 400 * 400)
}

test "a ball can set off at any angle" {
  for step in -40_000..40_000 { expect is_rolling_speed(at_angle(F64(step) / 6000.0)) }
}

// Returns the angle between two vectors, in degrees.
fn degrees_between(a: (F64, F64), b: (F64, F64)) -> F64 {
  (a.0 * b.1 - a.1 * b.0).atan2(a.0 * b.0 + a.1 * b.1).abs().to_degrees()
}

// Rolls the ball, and holds each bounce to the bounds in NOTES.md, which are tighter than the
// claim.
fn expect_mirrored(start: Ball, ticks: Int) {
  var ball = start
  for _ in 0..ticks {
    next = ball.rolled()
    if next.velocity != ball.velocity {
      (x, y) = (F64(next.at.x) / 33_000.0, F64(next.at.y) / 18_500.0)
      expect 0.9998 < x.hypot(y) <= 1.0

      (nx, ny) = (x / 33_000.0, y / 18_500.0)
      (vx, vy) = (F64(ball.velocity.x), F64(ball.velocity.y))
      twice = 2.0 * (vx * nx + vy * ny) / (nx * nx + ny * ny)
      mirrored = (vx - twice * nx, vy - twice * ny)

      // Head on, the caustic hardly depends on the angle, so undoing a rounding error takes a
      // larger turn. A graze is steepened on purpose, to `widest_caustic`.
      incidence = degrees_between((vx, vy), (nx, ny))
      allowed = if incidence < 10.0 { 3.5 } else if incidence > 80.0 { 10.0 } else { 0.5 }
      expect degrees_between(mirrored, (F64(next.velocity.x), F64(next.velocity.y))) < allowed
    }

    ball = next
  }
}

test "a ball turns only at the cushion, and as off a mirror" {
  var rng = random.new(each(0..200))
  expect_mirrored(random_ball(edit rng), 2000)
}

test "so does one that meets the cushion head on, or sets off along it" {
  turn = each(0.0, tau / 2.0, tau / 4.0, -tau / 4.0)
  for step in 0..720 {
    (x, y) = ((F64(step) * tau / 720.0).cos(), (F64(step) * tau / 720.0).sin())
    at = Point { x: nearest(32_998.0 * x), y: nearest(18_499.0 * y) }
    expect_mirrored(Ball(at, at_angle((y / 18_500.0).atan2(x / 33_000.0) + turn)), 300)
  }
}

// A bounce by trigonometry, as the velocity before it's rounded.
fn plain_rebound(at: Point, incoming: Velocity, caustic: Caustic) -> (F64, F64) {
  (a, b) = (33_000.0, 18_500.0)
  (x, y) = (-F64(at.x) / (a * a), -F64(at.y) / (b * b))
  from_normal = min((b * b - F64(caustic)).sqrt() / (a * b) / x.hypot(y), 1.0).acos()
  is_clockwise = x * F64(incoming.y) - y * F64(incoming.x) > 0.0
  angle = y.atan2(x) + if is_clockwise { from_normal } else { -from_normal }
  (700.0 * angle.cos(), 700.0 * angle.sin())
}

test "a bounce is the whole velocity that's nearest to the one from trigonometry" {
  var rng = random.new(each(0..100))
  var ball = random_ball(edit rng)
  for _ in 0..2000 {
    next = ball.rolled()
    if not ball.ahead(speed).is_on_table() {
      (x, y) = plain_rebound(next.at, ball.velocity, ball.caustic)
      expect (F64(next.velocity.x) - x).abs() < 0.5001 and (F64(next.velocity.y) - y).abs() < 0.5001
    }

    ball = next
  }
}

test "after an hour of play, a ball is still clear of the cells that it spared" {
  var rng = random.new(each(0..8))
  ball = random_ball(edit rng)
  visited = Set.of(ball.path(90_000).map(point => {
    ((point.x + 1000).floor_div(2000), (point.y + 1000).floor_div(2000))
  }))

  for cell in floor.cells {
    if ball.territory.spares(cell) { expect not visited.has((cell.column, cell.row)) }
  }
}

test "any ball keeps bouncing, and never sticks to the cushion" {
  var rng = random.new(each(0..10))
  for _ in 0..200 { expect count_bounces(random_ball(edit rng), 500) >= 5 }
}

test "so does a ball that's shoved while it's at the cushion" {
  direction = each(Direction.all)
  for step in 0..360 {
    angle = F64(step) * tau / 360.0
    at = Point { x: nearest(32_998.0 * angle.cos()), y: nearest(18_499.0 * angle.sin()) }
    expect count_bounces(Ball(at, toward(direction)), 300) >= 3
  }
}

test "so does a ball that's shoved along an axis, or through a focus" {
  x = each(0, 1, 30, 1414, 27_326, 27_327, 27_364, 32_999, 33_000)
  expect count_bounces(Ball(Point { x, y: 0 }, toward(each(Direction.all))), 3000) >= 30
}

test "a reversed ball goes back the way it came, around a bounce" {
  start = Ball(Point { x: 10_000, y: 15_000 }, toward(:right))
  var ball = start
  for _ in 0..20 { ball = ball.rolled() }
  expect ball.velocity != start.velocity
  expect ball.reversed().path(21).any(point => point.distance_squared(start.at) < 400 * 400)
}
