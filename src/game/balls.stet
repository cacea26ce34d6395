// How the balls roll on each tick, and how new ones are announced and enter.
part of game

// How long before it enters that each ball is announced.
pub const warning_ticks = 75

// The first ball always circles the beetle, to show what a refuge is.
const first_ball = Ball(Point { x: -23_000, y: -13_000 }, toward(:right))

// A new ball starts a tenth of a cell inside the cushion, so that rounding can't put it off the
// table.
const start_inset = 200

// It sets off within a fan of this many half turns, around straight in. That keeps it 22.5 degrees
// clear of the cushion on each side, so it never starts with a graze.
const start_fan = 0.75

pub data Announcement { ball: Ball, enters_at: Int }

pub fn Announcement.seconds_left(self, now: Int) -> Int {
  (@enters_at - now).ceil_div(ticks_per_second)
}

// Says what a tick does to the balls.
spec fn follows_ball_rules(before: Game, after: Game) -> Bool {
  // Each ball rolls as it would if it were alone on the table.
  rolls_alone = after.balls.size >= before.balls.size
    and every i, ball in before.balls { after.balls[i] == ball.rolled() }

  // A ball enters only if it was announced for this tick, and then it does, just as announced.
  enters_as_announced = if before.announced is some(next) and next.enters_at == after.now {
    after.balls.size == before.balls.size + 1
      and after.balls.last() == next.ball
      and after.announced is none
  } else {
    after.balls.size == before.balls.size
  }

  // An announcement gives the full warning, and stands until its ball enters.
  warns_in_full = if before.announced is some(next) {
    next.enters_at == after.now or after.announced == next
  } else {
    after.announced is not some(next) or next.enters_at == after.now + 75
  }

  // The wait from one ball's entry to the next announcement is 3 to 11 seconds, and then it comes.
  waits = if after.balls.size > before.balls.size {
    after.now + 75 <= after.announces_at <= after.now + 275
  } else {
    after.announces_at == before.announces_at
  }

  announces_on_time = before.announced is not none
    or (after.announced is not none) == (after.now >= after.announces_at)

  rolls_alone and enters_as_announced and warns_in_full and waits and announces_on_time
}

// Returns the balls as they were before they rolled.
fn Game.roll_balls(edit self) -> List<Ball> {
  rolled = @balls.map(ball => ball.rolled())
  replace(edit @balls, rolled)
}

// Moves the clock on, and brings in or announces a ball that's due. That has to be one step, since
// Game claims that an announced ball is never overdue.
fn Game.advance_clock(edit self) {
  claim identical(self, Game {
    ..old self,
    now: old @now + 1,
    balls: @balls,
    announced: @announced,
    announces_at: @announces_at,
    rng: @rng,
  })

  @now += 1
  if @announced is some(next) {
    if next.enters_at == @now {
      @balls.push(next.ball)
      @announced = none
      @announces_at = @now + lull_ticks(@balls.size)
    }
  } else if @now >= @announces_at {
    @announced = Announcement { ball: new_ball(edit @rng), enters_at: @now + warning_ticks }
  }
}

// The time from one ball's entry to the next announcement. The first few come quickly, since they
// are easy to dodge, and the rest leave time to herd each one.
fn lull_ticks(ball_count: Size) -> Int { min(2 * ball_count + 1, 11) * ticks_per_second }

// Returns a ball that sets off from a random place by the cushion, at a random angle.
fn new_ball(edit rng: random.Rng) -> Ball {
  around = rng.float() * tau
  x = F64(half_length - start_inset) * around.cos()
  y = F64(half_width - start_inset) * around.sin()
  at = Point { x: nearest(x), y: nearest(y) }
  inward = (-F64(half_length) * around.sin()).atan2(-F64(half_width) * around.cos())
  Ball(at, at_angle(inward + (rng.float() - 0.5) * start_fan * pi))
}
