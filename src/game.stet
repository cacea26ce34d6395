// The rules of one game. Time is counted in ticks, and nothing here knows about the screen.
import math { pi, tau }
import random
import ./ball { Ball, at_angle, nearest, toward }
import ./beetle { Beetle, dash_cells }
import ./chalk { Chalk }
import ./den { Den, Dens }
import ./floor { Cell, Direction, Point, half_length, half_width }
import ./territory { Territory, spares_more }

part game/balls, game/safety, game/hits, game/moves, game/shoves, game/chalk_rules

pub const ticks_per_second = 25

pub const starting_lives = 3

// How long the player is told what a den won.
const prize_ticks = 50

// What a den won. It has no life if the beetle had lost none.
pub data Prize { points: Int, has_life: Bool, until: Int }

pub type Game {
  pub readonly now: Int = 0,
  pub readonly balls: List<Ball> = [],
  pub readonly announced: Announcement?,
  pub readonly beetle: Beetle = Beetle(),
  pub readonly chalk: Chalk = Chalk(),
  pub readonly dens: Dens,
  pub readonly lives: Size = starting_lives,
  dazed_until: Int = 0,
  announces_at: Int = 0,
  next_shove_at: Int = 0,
  shade: Shade? = none,
  prize: Prize? = none,
  rng: random.Rng,
  // Whether a shove has turned a ball since the den appeared.
  has_herded: ProofOnly<Bool> = proof_only(false),
}
  // An announced ball is never overdue.
  claim if @announced is some(next) { @now < next.enters_at <= @now + warning_ticks }

  // There's always a ball, in play or on its way.
  claim @announced is not none or not @balls.is_empty()

  // What's shaded is the territory that a ball has now.
  claim if @shade is some(shade) {
    any ball in @balls { ball.territory == shade.territory }
  }

  // A dash is only planned if the next tick isn't too soon for it, and there's floor ahead.
  claim if @beetle.planned_dash is some(direction) {
    @now + 1 >= @beetle.next_dash_at and @beetle.cell.neighbor(direction) is not none
  }

  // The first ball's territory is clear of any den.
  claim if @dens.current is some(current) { current.is_spared_by(first_ball.territory) }

  // Until a shove, a ball still reaches the middle of the den.
  claim if @dens.current is some(current) and not @has_herded {
    any ball in @balls { not ball.territory.spares(current.middle) }
  }

pub fn Game.new(seed: u64) -> Game {
  claim result.balls.is_empty()
  claim result.announced is some(first) and first.enters_at == result.now + 75
  claim result.dens.current is none and result.dens.last_won is none and result.score() == 0
  claim result.beetle.heading is none and result.beetle.planned_dash is none
  claim result.beetle.next_dash_at <= result.now
  claim every cell: Cell {
    (result.ground(cell) is :safe) == first_ball.territory.spares(cell)
  }

  Game {
    announced: Announcement { ball: first_ball, enters_at: warning_ticks },
    dens: Dens(seed),
    rng: random.new(seed),
  }
}

pub fn Game.is_over(self) -> Bool { @lives == 0 }

pub fn Game.score(self) -> Int { @chalk.score + @dens.score }

// Returns whether this ball's territory reaches a cell of the den.
pub fn Game.is_stray(self, ball: Ball) -> Bool {
  claim result
    == (@dens.current is some(current) and not every cell: Cell {
      if current.has(cell) { ball.territory.spares(cell) }
    })

  @dens.current is some(den) and not den.is_spared_by(ball.territory)
}

pub fn Game.strays(self) -> List<Ball> { @balls.filter(ball => @is_stray(ball)) }

// Returns the prize of a den that was just won.
pub fn Game.recent_prize(self) -> Prize? {
  if @prize is some(prize) and @now < prize.until { prize } else { none }
}

pub fn Game.tick(edit self) {
  require not @is_over()
  claim @now == old @now + 1
  claim follows_ball_rules(old self, self)
  claim follows_move_rules(old self, self)
  claim follows_safety_rules(old self, self)
  claim follows_hit_rule(old self, self)
  claim keeps_shove_wait(old self, self)
  claim follows_chalk_rule(old @chalk, self, crosses_refuge(old @beetle.cell, self))

  // A den is won just when the beetle is in it and it's all safe, and another appears if it can.
  claim follows_den_rule(old @dens, self)

  // No den is won without a shove since it appeared.
  claim if @dens.won != old @dens.won { old @has_herded }
  claim if @dens.current is not none {
    @has_herded == (old @has_herded and @dens.current == old @dens.current)
  }

  unrolled = @roll_balls()
  @advance_clock()  // A new ball may enter now, or be announced.
  @move_beetle(unrolled)

  // However the beetle came to a cell that was safe, no ball is there, before or after it rolled.
  prove if (old self).ground(@beetle.cell) is :safe {
    not is_any_ball_in(unrolled, @beetle.cell) and not is_any_ball_in(@balls, @beetle.cell)
  }

  @look_for_hit(unrolled)
  @look_for_chalk()
  @look_for_den()
}

fn Game.look_for_den(edit self) {
  claim identical(self, Game {
    ..old self,
    dens: @dens,
    lives: @lives,
    prize: @prize,
    has_herded: @has_herded,
  })

  claim follows_den_rule(old @dens, self)
  claim @lives == old @lives + if wins(old @dens.current, self) and old @lives < 3 { 1 } else { 0 }

  if @dens.current is some(current) and current.has(@beetle.cell) and @is_clear(current) {
    has_life = @lives < starting_lives
    if has_life { @lives += 1 }
    @dens.win(@balls.size)
    @prize = Prize { points: den.worth(@balls.size), has_life, until: @now + prize_ticks }
  }

  if @dens.current is none { @has_herded = proof_only(false) }
  @dens.place(first_ball.territory, @balls)
}

fn Game.is_clear(self, den: Den) -> Bool {
  claim result == every cell: Cell {
    if den.has(cell) { @ground(cell) is :safe }
  }

  den.cells().all(cell => @ground(cell) is :safe)
}

// Says that a den that's won scores 3 for each ball in play, and that any other stays where it is.
// If that leaves none, the next appears, unless there's no place for it.
spec fn follows_den_rule(before: Dens, game: Game) -> Bool {
  after = game.dens
  is_placed = after.is_well_placed(first_ball.territory, game.balls)
  if wins(before.current, game) {
    after.score == before.score + 3 * game.balls.size
      and after.won == before.won + 1
      and after.last_won == before.current
      and is_placed
  } else {
    after.score == before.score
      and after.won == before.won
      and after.last_won == before.last_won
      and if before.current is none { is_placed } else { after.current == before.current }
  }
}

// Says that there's a den, that the beetle is on one of its nine cells, and that they're all safe.
spec fn wins(current: Den?, game: Game) -> Bool {
  current is some(den) and den.has(game.beetle.cell) and every cell: Cell {
    if den.has(cell) { game.ground(cell) is :safe }
  }
}
