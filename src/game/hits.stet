// When a ball costs the beetle a life.
part of game

// How long after a hit that the beetle can't be hit again.
const daze_ticks = 50

// Says that a ball in the beetle's own cell takes one life on a tick, unless it's under 50 ticks
// since the last. Nothing else does. Winning a den gives one back, up to three, and nothing else
// does.
spec fn follows_hit_rule(before: Game, after: Game) -> Bool {
  cell = after.beetle.cell
  if (is_on_cell(before.balls, cell) or is_on_cell(after.balls, cell))
      and after.now >= before.dazed_until {
    after.lives == before.lives - 1 and after.dazed_until == after.now + 50
  } else {
    lives_won = if wins(before.dens.current, after) and before.lives < 3 { 1 } else { 0 }
    after.lives == before.lives + lives_won and after.dazed_until == before.dazed_until
  }
}

// Says that a ball is within half a cell of this cell's middle, along both axes.
spec fn is_on_cell(balls: [Ball], cell: Cell) -> Bool {
  any ball in balls {
    -1000 <= ball.at.x - 2000 * cell.column < 1000 and -1000 <= ball.at.y - 2000 * cell.row < 1000
  }
}

fn Game.look_for_hit(edit self, unrolled: [Ball]) {
  claim identical(self, Game { ..old self, lives: @lives, dazed_until: @dazed_until })

  if @is_hit_on(@beetle.cell, unrolled) {
    @lives -= 1
    @dazed_until = @now + daze_ticks
  }
}

// Returns whether being on this cell costs a life on this tick. It looks at the balls both before
// and after they rolled, or the beetle could swap cells with one.
fn Game.is_hit_on(self, cell: Cell, unrolled: [Ball]) -> Bool {
  not @is_dazed() and (is_any_ball_in(unrolled, cell) or is_any_ball_in(@balls, cell))
}

fn is_any_ball_in(balls: [Ball], cell: Cell) -> Bool { balls.any(ball => cell.has(ball.at)) }

pub fn Game.is_dazed(self) -> Bool { @now < @dazed_until }
