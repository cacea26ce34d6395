// Which cells are safe, and what that promises the player.
part of game

// A cell is `closing` if only the announced ball's territory reaches it.
pub type Ground = safe | closing | exposed

pub fn Game.ground(self, cell: Cell) -> Ground {
  // No point of a safe cell is in the territory of any ball, whether it's in play or announced.
  claim if result is :safe {
    every ball in @balls { is_outside(cell, ball) }
      and if @announced is some(next) { is_outside(cell, next.ball) }
  }

  // And no cell is held back that the territories spare.
  claim (result is :exposed) == @balls.any(ball => not ball.territory.spares(cell))
  claim if result is :closing {
    @announced is some(next) and not next.ball.territory.spares(cell)
  }

  if not @balls.all(ball => ball.territory.spares(cell)) { return :exposed }
  if @announced is some(next) and not next.ball.territory.spares(cell) { :closing } else { :safe }
}

spec fn is_outside(cell: Cell, ball: Ball) -> Bool {
  every point: Point {
    if cell.has(point) { not ball.territory.covers(point.x, point.y) }
  }
}

pub fn Game.is_sheltered(self) -> Bool { @ground(@beetle.cell) is :safe }

// Says that a tick does no harm on a cell that was shown as safe before it.
spec fn follows_safety_rules(before: Game, after: Game) -> Bool {
  // A beetle that ends the tick there loses no life.
  spares_beetle = before.ground(after.beetle.cell) is not :safe or after.lives >= before.lives

  // No ball is there, even one that has only just entered.
  keeps_balls_out = every cell: Cell {
    if before.ground(cell) is :safe {
      every ball in after.balls { not cell.has(ball.at) }
    }
  }

  spares_beetle and keeps_balls_out
}
