// A ball, which rolls in a straight line and bounces off the cushion.
import ./floor { Direction, Point, focus_squared, half_length, half_width }
import ./territory { Caustic, Territory, Velocity, caustic_of, slack }

part bounce, ball_proofs, bounce_proofs, course_proofs

// The distance that a ball rolls in a tick.
pub const speed = 700

// A ball that grazed the cushion more closely than this would bounce several times in a tick, so
// its next bounce steepens it to this caustic.
const widest_caustic = (half_width - 250) * (half_width - 250)

pub type Ball {
  pub readonly at: Point,
  pub readonly velocity: Velocity,
  pub readonly territory: Territory,
  // Each bounce aims for this again, so that rounding errors never add up.
  caustic: Caustic,
}
  claim @at.is_on_table()
  claim is_rolling_speed(@velocity)
  claim @caustic <= widest_caustic and @territory == Territory.of_caustic(@caustic)
  claim is_on_course(@at, @velocity, @caustic)

  // A ball is always in its territory.
  claim @territory.covers(@at.x, @at.y)

pub fn Ball.new(at: Point, velocity: Velocity) -> Ball {
  require at.is_on_table(), is_rolling_speed(velocity)
  claim never panics
  claim result.at == at and result.velocity == velocity

  caustic = min(caustic_of(at, velocity), widest_caustic)
  proof small_drift_lands_well(at, velocity, caustic)
  proof course_is_covered(at, velocity, caustic)
  Ball { at, velocity, caustic, territory: Territory.of_caustic(caustic) }
}

// Every ball has the same speed, give or take the rounding of its velocity.
fn is_rolling_speed(velocity: Velocity) -> Bool {
  (speed - 1) * (speed - 1) < velocity.speed_squared() < (speed + 1) * (speed + 1)
}

// Returns a ball's velocity along an axis.
pub fn toward(direction: Direction) -> Velocity {
  claim result.x == 700 * direction.across and result.y == 700 * direction.downward

  Velocity { x: direction.across * speed, y: direction.downward * speed }
}

// Returns a ball's velocity at an angle, in radians clockwise from the right.
pub fn at_angle(angle: F64) -> Velocity {
  Velocity { x: nearest(F64(speed) * angle.cos()), y: nearest(F64(speed) * angle.sin()) }
}

pub fn nearest(length: F64) -> Int { length.round().to_int() else panic("a length is finite") }

// Returns the ball one tick later. It depends on nothing but the ball, so nothing else can turn it.
pub fn Ball.rolled(self) -> Ball {
  claim never panics
  claim result.territory == @territory

  // It goes straight on, unless the cushion is in the way. Then it gets as far as the cushion, and
  // bounces as off a mirror.
  claim if (Point { x: @at.x + @velocity.x, y: @at.y + @velocity.y }).is_on_table() {
    result.velocity == @velocity
      and result.at.x == @at.x + @velocity.x
      and result.at.y == @at.y + @velocity.y
  } else {
    result.at.is_at_cushion()
      and @passes(result.at)
      and is_mirrored(result.at, @velocity, result.velocity)
  }

  next = @ahead(speed)
  if next.is_on_table() {
    proof rolls_on_course(@at, next, @velocity, @caustic)
    proof course_is_covered(next, @velocity, @caustic)
    return Ball { ..self, at: next }
  }

  at = @contact()
  proof lands_heading_out(self, at)
  proof lands_near_its_line(@at, @velocity, at)
  velocity = rebound(at, @velocity, @caustic)
  Ball { ..self, at, velocity }
}

// Says that the point is on the ball's own line, to within a unit along each axis, and is neither
// behind the ball nor more than one tick's roll ahead.
spec fn Ball.passes(self, point: Point) -> Bool {
  (x, y) = (point.x - @at.x, point.y - @at.y)
  (x * @velocity.y - y * @velocity.x).abs() <= @velocity.x.abs() + @velocity.y.abs()
    and min(@velocity.x, 0) <= x <= max(@velocity.x, 0)
    and min(@velocity.y, 0) <= y <= max(@velocity.y, 0)
}

// Returns the point that's this far along the ball's line.
fn Ball.ahead(self, distance: Int) -> Point {
  require 0 <= distance <= speed
  claim @passes(result)

  proof stays_on_line(@velocity.x, @velocity.y, distance)
  Point { x: @at.x + @velocity.x * distance / speed, y: @at.y + @velocity.y * distance / speed }
}

// Returns where the ball meets the cushion during this tick. It ends the tick there.
fn Ball.contact(self) -> Point {
  proved require not @ahead(speed).is_on_table()
  claim result.is_at_cushion() and @passes(result)

  for distance in reverse 1..speed {
    invariant not @ahead(distance).is_on_table()

    point = @ahead(distance)
    proof stops_at_cushion(self, distance)
    if point.is_on_table() { return point }
  }

  proof stops_at_cushion(self, 0)
  @at
}

// Returns a ball that retraces this one's path.
pub fn Ball.reversed(self) -> Ball {
  claim never panics

  Ball(@at, Velocity { x: -@velocity.x, y: -@velocity.y })
}

// Returns where the ball will be after each of the next ticks.
pub fn Ball.path(self, ticks: Size) -> List<Point> {
  var ball = self, points = List<Point>()
  for _ in 0..ticks {
    ball = ball.rolled()
    points.push(ball.at)
  }

  points
}
