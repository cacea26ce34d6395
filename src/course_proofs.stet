// Why a ball stays on course, bounce after bounce.
//
// A bounce aims at the caustic again, so errors don't add up. The exception is a ball that lands
// past the corner where its hyperbola crosses the cushion. No tangent goes through that point, so
// the ball leaves along the normal and keeps its error. But a chord that starts along the normal
// ends at a slant, further from the corners, which wins back more than the rounding has lost.
part of ball

// How far past the corner a ball can land, as a change in k.
const most_overshoot = 1_450_000

// How much k can differ between a ball's line and the whole point where it lands.
const landing_error = 95_000

// A ball that lands may be heading this far inward, if it only grazes the cushion.
const graze_error = 1_300_000_000

spec fn momentum(at: Point, velocity: Velocity) -> Int { at.x * velocity.y - at.y * velocity.x }

// Says that a ball whose line has this momentum could end a tick at `point`, and bounce there.
spec fn may_land(line: Int, velocity: Velocity, point: Point) -> Bool {
  point.is_at_cushion()
    and (momentum(point, velocity) - line).abs() <= 1000
    and normal_at(point).inward(velocity) <= graze_error
}

spec fn is_near_corner(point: Point, caustic: Int) -> Bool {
  invariant_scale * (half_width * half_width - caustic - most_overshoot)
    <= normal_at(point).squared()
}

// Says that a ball that shuns the ends won't land far past a corner of its territory.
spec fn lands_well(line: Int, velocity: Velocity, caustic: Int) -> Bool {
  opaque
  caustic >= -slack or every point: Point {
    if may_land(line, velocity, point) { is_near_corner(point, caustic) }
  }
}

// Says that a line is close to the caustic that its ball aims for. A graze may be much wider, and a
// ball whose territory is the whole table a little wider.
spec fn is_on_course(at: Point, velocity: Velocity, caustic: Int) -> Bool {
  drift = caustic_of(at, velocity) - caustic
  drift > -slack
    and (drift < slack
      or (caustic >= -slack and drift < slack + 100_000)
      or caustic == widest_caustic)
    and lands_well(momentum(at, velocity), velocity, caustic)
}

// What's left of that at the whole point where the ball lands.
spec fn lands_on_course(at: Point, velocity: Velocity, caustic: Int) -> Bool {
  drift = caustic_of(at, velocity) - caustic
  (drift.abs() < slack + 100_000 + landing_error or (drift > 0 and caustic == widest_caustic))
    and (caustic >= -slack or is_near_corner(at, caustic))
}

// A ball that's on course is in its territory.
proof fn course_is_covered(at: Point, velocity: Velocity, caustic: Caustic) {
  require at.is_on_table(), is_on_course(at, velocity, caustic)
  claim Territory.of_caustic(caustic).covers(at.x, at.y)

  // The territory holds the ball's whole line, and so it holds the ball.
  territory.slack_is_enough(caustic, at, velocity)
  territory.covers_its_line(Territory.of_caustic(caustic), at, velocity)
}

proof fn rolls_on_course(at: Point, next: Point, velocity: Velocity, caustic: Caustic) {
  require at.is_on_table(), next.is_on_table(), is_on_course(at, velocity, caustic)
  require next.x == at.x + velocity.x, next.y == at.y + velocity.y
  claim is_on_course(next, velocity, caustic)

  // Being on course depends only on the line, which is the same.
  prove momentum(next, velocity) == momentum(at, velocity)
}

// A ball that meets the cushion was heading out, or very nearly along it.
proof fn lands_heading_out(ball: Ball, point: Point) {
  require point.is_at_cushion(), ball.passes(point), not ball.ahead(speed).is_on_table()
  claim may_land(momentum(ball.at, ball.velocity), ball.velocity, point)

  spec (u, v) = (ball.velocity.x, ball.velocity.y)
  is_barely_inset(point)
  strides_add_up(u, v)
  crosses_outward(point.x, point.y, point.x - ball.at.x, point.y - ball.at.y, u, v)
}

proof fn strides_add_up(u: Int, v: Int) {
  require u * u + v * v < (speed + 1) * (speed + 1)
  claim u.abs() + v.abs() <= 1000

  prove (u.abs() - v.abs()) * (u.abs() - v.abs()) >= 0
}

// The ball has rolled (p, q) of its (u, v) when it reaches (x, y).
proof fn crosses_outward(x: Int, y: Int, p: Int, q: Int, u: Int, v: Int) {
  require 0 <= inset(x, y) <= most_inset, inset(x - p, y - q) >= 0, inset(x - p + u, y - q + v) < 0
  require (u - p).abs() <= u.abs(), (v - q).abs() <= v.abs()
  require u * u + v * v < (speed + 1) * (speed + 1)
  claim -x * short_axis * short_axis * u - y * long_axis * long_axis * v <= graze_error
}

proof fn lands_near_its_line(at: Point, velocity: Velocity, point: Point) {
  require at.is_on_table(), is_rolling_speed(velocity)
  require may_land(momentum(at, velocity), velocity, point)
  claim (caustic_of(point, velocity) - caustic_of(at, velocity)).abs() <= landing_error

  spec (from, to) = (momentum(at, velocity), momentum(point, velocity))
  momentum_is_bounded(at.x, at.y, velocity.x, velocity.y)
  product_grows((to - from).abs(), (to + from).abs(), 1000, 2 * half_length * (speed + 1) + 1000)
  spec rest = focus_squared * velocity.y * velocity.y
  quotients_are_close(to * to - rest, from * from - rest, velocity.speed_squared())
}

proof fn momentum_is_bounded(x: Int, y: Int, u: Int, v: Int) {
  require inset(x, y) >= 0, u * u + v * v < (speed + 1) * (speed + 1)
  claim (x * v - y * u).abs() <= half_length * (speed + 1)

  spec most_square = (speed + 1) * (speed + 1) - 1
  products_within(x, y, u, v, half_length * half_length, most_square, half_length * (speed + 1))
}

proof fn quotients_are_close(a: Int, b: Int, square: Int) {
  require (a - b).abs() <= 46_300_000_000, square > (speed - 1) * (speed - 1)
  claim (a / square - b / square).abs() <= landing_error
}

// What isn't steep in a velocity is along the cushion.
proof fn parts_add_up(normal: Normal, velocity: Velocity) {
  require is_rolling_speed(velocity)

  spec (along, flat) = (normal.along(velocity), normal.squared() - normal.steepness(velocity))
  claim flat >= 0
  claim (flat - 1) * (speed - 1) * (speed - 1) <= along * along <= flat * (speed + 1) * (speed + 1)

  split_square(normal.inward(velocity), along, normal.squared(), velocity.speed_squared())
}

proof fn split_square(inward: Int, along: Int, m: Int, square: Int) {
  require inward * inward + along * along == m * square
  require (speed - 1) * (speed - 1) < square < (speed + 1) * (speed + 1)

  spec flat = m - inward * inward / square
  claim flat >= 0
  claim (flat - 1) * (speed - 1) * (speed - 1) <= along * along <= flat * (speed + 1) * (speed + 1)
}

// A line whose error is no more than one bounce's rounding lands well.
proof fn small_drift_lands_well(at: Point, velocity: Velocity, caustic: Int) {
  require at.is_on_table(), is_rolling_speed(velocity)
  require caustic >= -slack or caustic_of(at, velocity) - caustic <= 1_160_000
  claim lands_well(momentum(at, velocity), velocity, caustic)

  prove every point: Point {
    if caustic < -slack and may_land(momentum(at, velocity), velocity, point) {
      is_near_corner(point, caustic)
    }
  } by {
    lands_near_its_line(at, velocity, point)
    steepness_gives_caustic(point, velocity)
    parts_add_up(normal_at(point), velocity)
  }
}

// So does one that leaves along the normal, with any error that a ball can have.
proof fn normal_lands_well(at: Point, velocity: Velocity, caustic: Caustic) {
  require at.is_at_cushion(), is_rolling_speed(velocity), caustic < -slack
  require normal_at(at).inward(velocity) > 0, is_head_on(normal_at(at), velocity)
  require 1_160_000 < caustic_of(at, velocity) - caustic <= most_overshoot + 2000
  claim lands_well(momentum(at, velocity), velocity, caustic)

  prove every point: Point {
    if may_land(momentum(at, velocity), velocity, point) { is_near_corner(point, caustic) }
  } by {
    lands_near_its_line(at, velocity, point)
    steepness_gives_caustic(point, velocity)
    parts_add_up(normal_at(point), velocity)
    lands_at_a_slant(at, velocity, point)
    square_grows(920_000_000, normal_at(point).along(velocity).abs())
  }
}

// The only chords that are normal at both ends are the axes, and a line with this k is far from
// both.
proof fn lands_at_a_slant(at: Point, velocity: Velocity, point: Point) {
  require at.is_at_cushion(), is_rolling_speed(velocity)
  require normal_at(at).inward(velocity) > 0, is_head_on(normal_at(at), velocity)
  require -focus_squared + 1_000_000 <= caustic_of(at, velocity) <= -540_000
  require may_land(momentum(at, velocity), velocity, point)
  claim normal_at(point).along(velocity).abs() >= 920_000_000

  spec (u, v) = (velocity.x, velocity.y)
  spec (start, end) = (normal_at(at), normal_at(point))
  spec (line, square) = (momentum(at, velocity), velocity.speed_squared())
  spec weight = short_axis * short_axis * u * u + long_axis * long_axis * v * v
  spec skew = (long_axis * long_axis - short_axis * short_axis) * u * v

  steepness_gives_caustic(at, velocity)
  steepness_gives_caustic(point, velocity)
  lands_near_its_line(at, velocity, point)
  root_grows(start.along(velocity), 57_000_000)
  ends_are_as_steep(start.inward(velocity), end.inward(velocity), square)

  // This splits the line's momentum along the normal and the cushion where it starts.
  momentum_in_parts(at, velocity)

  // The line has the same momentum at its other end, where the part along the normal is reversed.
  momentum_in_parts(point, velocity)
  misses_the_middle(u, v, line, start.inward(velocity), start.along(velocity))
  slant_grows(
    weight,
    skew,
    square,
    line,
    start.inward(velocity),
    start.along(velocity),
    momentum(point, velocity),
    end.inward(velocity),
    end.along(velocity),
  )
}

proof fn ends_are_as_steep(first: Int, last: Int, square: Int) {
  require first > 0, last <= graze_error, square > (speed - 1) * (speed - 1)
  require first * first / square >= least_normal
  require last * last / square >= first * first / square - 2_000_000_000_000
  claim first >= 31_500_000_000 and -100 * last >= 99 * first
}

proof fn momentum_in_parts(at: Point, velocity: Velocity) {
  spec (u, v) = (velocity.x, velocity.y)
  spec weight = short_axis * short_axis * u * u + long_axis * long_axis * v * v
  spec skew = (long_axis * long_axis - short_axis * short_axis) * u * v
  claim weight * normal_at(at).along(velocity) + skew * normal_at(at).inward(velocity)
    == -invariant_scale * velocity.speed_squared() * momentum(at, velocity)
}

// A normal that passed close to the middle would be close to an axis.
proof fn misses_the_middle(u: Int, v: Int, line: Int, inward: Int, along: Int) {
  spec square = u * u + v * v
  spec weight = short_axis * short_axis * u * u + long_axis * long_axis * v * v
  spec skew = (long_axis * long_axis - short_axis * short_axis) * u * v

  require (speed - 1) * (speed - 1) < square < (speed + 1) * (speed + 1)
  require inward >= 31_500_000_000, along.abs() <= 57_000_000
  require weight * along + skew * inward == -invariant_scale * square * line
  require -focus_squared + 1_000_000 <= (line * line - focus_squared * v * v) / square <= -540_000

  claim line.abs() > 370_000

  if line.abs() <= 370_000 {
    spec most_square = (speed + 1) * (speed + 1)
    product_grows(square, line.abs(), most_square, 370_000)
    mul_monotonic(31_500_000_000, inward, skew.abs())
    one_is_small(u.abs(), v.abs())
    square_grows(line, 370_000)
    spec scaled = line * line - focus_squared * v * v
    if u.abs() <= 18 {
      territory.quotient_within(scaled, square, -focus_squared, -focus_squared + 900_000)
    } else {
      // The line is all but level, so its k is near 0, which the requirement rules out too.
      territory.quotient_within(scaled, square, -500_000, 500_000)
    }
  }
}

proof fn one_is_small(u: Int, v: Int) {
  require u >= 0, v >= 0, u * v <= 13_000, u * u + v * v > (speed - 1) * (speed - 1)
  claim u <= 18 or v <= 18
}

// The parts of the momentum that cancel where a chord starts add up where it ends.
proof fn slant_grows(
  weight: Int,
  skew: Int,
  square: Int,
  line: Int,
  inward: Int,
  along: Int,
  end_line: Int,
  end_inward: Int,
  end_along: Int,
) {
  require 0 < weight <= long_axis * long_axis * square
  require weight * along + skew * inward == -invariant_scale * square * line
  require weight * end_along + skew * end_inward == -invariant_scale * square * end_line
  require inward > 0, -100 * end_inward >= 99 * inward, along.abs() <= 57_000_000
  require line.abs() > 370_000, (end_line - line).abs() <= 1000
  claim end_along.abs() >= 920_000_000

  // The two cases are mirror images.
  if line < 0 {
    slant_adds_up(weight, skew, square, -line, inward, along, -end_line, end_inward, end_along)
  } else {
    // This turns over the parts that are along the cushion.
    slant_adds_up(weight, -skew, square, line, inward, -along, end_line, end_inward, -end_along)
  }
}

proof fn slant_adds_up(
  weight: Int,
  skew: Int,
  square: Int,
  line: Int,
  inward: Int,
  along: Int,
  end_line: Int,
  end_inward: Int,
  end_along: Int,
) {
  require 0 < weight <= long_axis * long_axis * square
  require weight * along + skew * inward == invariant_scale * square * line
  require weight * end_along + skew * end_inward == invariant_scale * square * end_line
  require inward > 0, -100 * end_inward >= 99 * inward, along <= 57_000_000
  require line >= 370_000, end_line >= 369_000
  claim end_along >= 920_000_000
}

// A bounce that's aimed as `rebound` aims it is on course.
proof fn bounces_on_course(at: Point, velocity: Velocity, caustic: Caustic) {
  spec normal = normal_at(at)
  spec wanted = steepness_for(normal, caustic)

  require at.is_at_cushion(), is_rolling_speed(velocity), normal.inward(velocity) > 0
  require caustic >= -slack or is_near_corner(at, caustic)
  require 950 * (normal.steepness(velocity) - wanted).abs() <= normal.squared()
  require wanted < normal.squared() or is_head_on(normal, velocity)

  claim is_on_course(at, velocity, caustic)

  steepness_gives_caustic(at, velocity)
  parts_add_up(normal, velocity)
  if caustic >= -slack or caustic_of(at, velocity) - caustic <= 1_160_000 {
    small_drift_lands_well(at, velocity, caustic)
  } else {
    normal_lands_well(at, velocity, caustic)
  }
}
