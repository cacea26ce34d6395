// Which ball a shove turns, and which way. It happens at once, between ticks.
part of game

// How far from the middle of the beetle a ball can be shoved: three and a half cells.
pub const reach = 7000

// How long after a shove, even one that missed, before the next. So holding the key is no use.
const recovery_ticks = 12

// How long a shoved ball's new territory is shaded.
const shade_ticks = 30

// What a shove would do: send the ball at this index in this direction.
// It `spares_den` if there's a den, and the ball's new territory would be clear of it.
pub data Aim { index: Size, direction: Direction, spares_den: Bool }

type Shade { territory: Territory, until: Int }

pub fn Game.can_shove(self) -> Bool { @now >= @next_shove_at }

// Says that a tick leaves the wait between shoves alone, so that nothing but time ends it.
spec fn keeps_shove_wait(before: Game, after: Game) -> Bool {
  after.next_shove_at == before.next_shove_at
}

// Returns what a shove would do now, or none if it would do nothing.
pub fn Game.aim(self) -> Aim? {
  claim (result is not none) == (@can_shove() and @balls.any(ball => is_in_reach(ball, @beetle)))
  claim if result is some(aim) {
    aim.index < @balls.size and is_in_reach(@balls[aim.index], @beetle)
  }

  // It's the nearest ball, or the oldest of those that are as near, and it goes away from the
  // beetle.
  claim if result is some(aim) {
    every i, ball in @balls {
      gap(ball, @beetle) > gap(@balls[aim.index], @beetle)
        or (gap(ball, @beetle) == gap(@balls[aim.index], @beetle) and i >= aim.index)
    }
  }

  claim if result is some(aim) {
    aim.direction == away_from(@beetle.cell.center(), @balls[aim.index].at)
  }

  // No den is out of reach: a shove left or right in the top or bottom three rows clears it.
  claim if result is some(aim) and @dens.current is not none and aim.direction is :left | :right {
    if @balls[aim.index].at.y.abs() >= 13_000 { aim.spares_den }
  }

  center = @beetle.cell.center()
  index = try @balls.find_min_by(ball => ball.at.distance_squared(center))
  if not @can_shove() or not is_in_reach(@balls[index], @beetle) { return none }

  direction = away_from(center, @balls[index].at)
  shoved = Ball(@balls[index].at, toward(direction))
  proof spares_more(first_ball.territory, shoved.territory)
  Aim { index, direction, spares_den: @dens.current is not none and not @is_stray(shoved) }
}

// The square of the distance from the middle of the beetle to a ball.
spec fn gap(ball: Ball, beetle: Beetle) -> Int {
  (x, y) = (ball.at.x - 2000 * beetle.cell.column, ball.at.y - 2000 * beetle.cell.row)
  x * x + y * y
}

fn is_in_reach(ball: Ball, beetle: Beetle) -> Bool {
  claim result == (gap(ball, beetle) <= 7000 * 7000)

  ball.at.distance_squared(beetle.cell.center()) <= reach * reach
}

// Returns the direction that's nearest to straight away from `center`.
fn away_from(center: Point, point: Point) -> Direction {
  // A shove never sends a ball toward the beetle, and no other way leads away from it faster.
  claim result.across * (point.x - center.x) + result.downward * (point.y - center.y)
    == max((point.x - center.x).abs(), (point.y - center.y).abs())

  (x, y) = (point.x - center.x, point.y - center.y)
  if x.abs() >= y.abs() {
    return if x < 0 { :left } else { :right }
  }

  if y < 0 { :up } else { :down }
}

pub fn Game.shove(edit self) {
  claim identical(self, Game {
    ..old self,
    balls: @balls,
    chalk: @chalk,
    shade: @shade,
    next_shove_at: @next_shove_at,
    has_herded: @has_herded,
  })

  claim @has_herded == (old @has_herded or (old self).aim() is not none)

  // A shove that makes the beetle's cell safe is a touch. It does nothing else to the chalk.
  claim @chalk.has_touched
    == (old @chalk.has_touched or ((old self).aim() is not none and @ground(@beetle.cell) is :safe))
  claim @chalk.cell == old @chalk.cell and @chalk.score == old @chalk.score
  claim @chalk.gathered == old @chalk.gathered

  claim @balls.size == (old @balls).size
  claim if (old self).aim() is none { @balls == old @balls and @shaded() == (old self).shaded() }

  // After a shove, even a miss, the next has to wait. One that's too soon doesn't restart the wait.
  claim @next_shove_at == if @now >= old @next_shove_at { @now + 12 } else { old @next_shove_at }

  // The ball that was aimed at turns where it is, its new territory is shaded, and no other
  // changes.
  claim if (old self).aim() is some(aim) {
    @balls[aim.index].at == (old @balls)[aim.index].at
      and @balls[aim.index].velocity == toward(aim.direction)
      and @shaded() == @balls[aim.index].territory
      and every i, ball in old @balls { i == aim.index or @balls[i] == ball }
  }

  // The aim foretells whether the ball will be a stray.
  claim if (old self).aim() is some(aim) {
    aim.spares_den == (@dens.current is not none and not @is_stray(@balls[aim.index]))
  }

  if not @can_shove() { return }
  if @aim() is some(aim) {
    @balls[aim.index] = Ball(@balls[aim.index].at, toward(aim.direction))
    @shade = Shade { territory: @balls[aim.index].territory, until: @now + shade_ticks }
    @has_herded = proof_only(true)
    @look_for_touch()
  }

  @next_shove_at = @now + recovery_ticks
}

// Returns the territory of a ball that was just shoved.
pub fn Game.shaded(self) -> Territory? {
  if @shade is some(shade) and @now < shade.until { shade.territory } else { none }
}
