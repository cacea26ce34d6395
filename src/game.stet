// The rules of one game. Time is counted in ticks, and nothing here knows about the screen.
//
// This file has the state, and the order of a tick. Each part has one subject's code, and a spec
// function that says what a tick does about it, which `Game.tick` claims.
import math { pi, tau }
import random
import ./ball { Ball, at_angle, nearest, toward }
import ./beetle { Beetle, dash_cells }
import ./chalk { Chalk }
import ./den { Den, Dens }
import ./floor { Cell, Direction, Point, half_length, half_width }
import ./territory { Territory, spares_more }

part game/balls, game/safety, game/hits, game/moves, game/shoves, game/chalk_rules, game/den_rules

pub const ticks_per_second = 25

pub const starting_lives = 3

pub type Game {
  pub readonly now: Int = 0,
  pub readonly balls: List<Ball> = [],
  pub readonly announced: Announcement?,
  pub readonly beetle: Beetle = Beetle(),
  pub readonly chalk: Chalk = Chalk(),
  pub readonly dens: Dens,
  pub readonly lives: Size = starting_lives,
  dazed_until: Int = 0,
  announces_at: Int = 0,
  next_shove_at: Int = 0,
  shade: Shade? = none,
  prize: Prize? = none,
  rng: random.Rng,
  // Whether a shove has turned a ball since the den appeared.
  has_herded: ProofOnly<Bool> = proof_only(false),
}
  // An announced ball is never overdue.
  claim if @announced is some(next) { @now < next.enters_at <= @now + warning_ticks }

  // There's always a ball, in play or on its way.
  claim @announced is not none or not @balls.is_empty()

  // What's shaded is the territory that a ball has now.
  claim if @shade is some(shade) {
    any ball in @balls { ball.territory == shade.territory }
  }

  // A dash is only planned if the next tick isn't too soon for it, and there's floor ahead.
  claim if @beetle.planned_dash is some(direction) {
    @now + 1 >= @beetle.next_dash_at and @beetle.cell.neighbor(direction) is not none
  }

  // The first ball's territory is clear of any den.
  claim if @dens.current is some(current) { current.is_spared_by(first_ball.territory) }

  // Until a shove, a ball still reaches the middle of the den.
  claim if @dens.current is some(current) and not @has_herded {
    any ball in @balls { not ball.territory.spares(current.middle) }
  }

pub fn Game.new(seed: u64) -> Game {
  claim result.balls.is_empty()
  claim result.announced is some(first) and first.enters_at == result.now + 75
  claim result.dens.current is none and result.dens.last_won is none and result.score() == 0
  claim result.beetle.heading is none and result.beetle.planned_dash is none
  claim result.beetle.next_dash_at <= result.now
  claim every cell: Cell {
    (result.ground(cell) is :safe) == first_ball.territory.spares(cell)
  }

  Game {
    announced: Announcement { ball: first_ball, enters_at: warning_ticks },
    dens: Dens(seed),
    rng: random.new(seed),
  }
}

pub fn Game.is_over(self) -> Bool { @lives == 0 }

pub fn Game.score(self) -> Int { @chalk.score + @dens.score }

// Plays one tick. `unrolled` has the balls as they were before it, since a ball can hit the beetle
// both before and after it rolls.
pub fn Game.tick(edit self) {
  require not @is_over()
  claim @now == old @now + 1
  claim follows_ball_rules(old self, self)
  claim follows_move_rules(old self, self)
  claim follows_dash_rules(old self, self)
  claim follows_safety_rules(old self, self)
  claim follows_hit_rule(old self, self)
  claim keeps_shove_wait(old self, self)
  claim follows_chalk_rule(old @chalk, self, crosses_refuge(old @beetle.cell, self))
  claim follows_den_rule(old @dens, self)
  claim follows_herding_rule(old self, self)

  unrolled = @roll_balls()
  @advance_clock()  // A new ball may enter now, or be announced.
  @move_beetle(unrolled)

  // However the beetle came to a cell that was safe, no ball is there, before or after it rolled.
  prove if (old self).ground(@beetle.cell) is :safe {
    not is_any_ball_in(unrolled, @beetle.cell) and not is_any_ball_in(@balls, @beetle.cell)
  }

  @look_for_hit(unrolled)
  @look_for_chalk()
  @look_for_den()
}
