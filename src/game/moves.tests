import ../beetle { beetle_at }
import ../chalk { chalk_at }
import ../setups { game_dazed_in_den }

// Dashes, and returns the beetle's column and row after that tick.
fn Game.dash_toward(edit self, direction: Direction) -> (Int, Int) {
  @plan_step(direction)
  @plan_dash()
  @tick()
  (@beetle.cell.column, @beetle.cell.row)
}

// The refuge is just the middle row, and the beetle is above it.
fn game_above_thin_refuge() -> Game {
  game = game_with([ball_at(20_000, -2500, :right)], beetle: (0, -1))
  expect game.refuge().all(cell => cell.row == 0)
  game
}

test "a held key walks the beetle a cell every other tick" {
  var game = Game(1)
  for _ in 0..10 {
    game.plan_step(:right)
    game.tick()
  }

  expect game.beetle.cell == Cell { column: 5, row: 0 }
}

test "a dash stops on the chalk, and gathers it" {
  var game = Game { ..Game(1), beetle: beetle_at(Cell { column: each(1, 2, 3), row: 8 }) }
  expect game.dash_toward(:right) == (4, 8)
  expect game.score() == 1 and cells_apart(game.chalk.cell, game.beetle.cell) >= 7.0
}

test "a ball in a dash's last cell costs a life, and one beside its way doesn't" {
  (x, y, lives) = each((6000, 0, 2), (4000, 2000, 3))
  var game = game_with([ball_at(x, y, :down)])
  expect game.dash_toward(:right) == (3, 0) and game.lives == lives
}

test "a ball that's in a dash's way before or after it rolls costs a life, and ends it there" {
  (column, y) = (each(1, 2, 3), each(-1700, 0, 999))
  var game = game_with([ball_at(2000 * column, y, :down)])
  expect game.dash_toward(:right) == (column, 0) and game.lives == 2
}

test "a ball that's just clear of a dash's way, or in the cell that it leaves, is a miss" {
  (x, y) = each((4000, -1701), (4000, 1000), (8000, 0), (0, -1400))
  var game = game_with([ball_at(x, y, :down)])
  expect game.dash_toward(:right) == (3, 0) and game.lives == 3
}

test "a ball is in a dash's way from the tick that it enters" {
  (enters_at, column, lives) = each((1, 2, 2), (2, 3, 3))
  var game = with_announced(Game(1), ball_at(4000, 0, :up), enters_at)
  expect game.dash_toward(:right) == (column, 0) and game.lives == lives
}

test "a dash through a ball toward the refuge loses its life short of the safe cell" {
  var game = game_with([ball_at(0, 9000, :right)], beetle: (0, 6))
  expect game.ground(Cell { column: 0, row: 3 }) == :safe
  expect game.dash_toward(:up) == (0, 5) and game.lives == 2 and not game.is_sheltered()
}

test "a dazed beetle dashes through a ball unhurt, up to the tick that the daze ends" {
  (dazed_until, column, lives) = each((2, 3, 3), (1, 1, 2))
  var game = game_with([ball_at(2000, 0, :down)], dazed_until: dazed_until)
  expect game.dash_toward(:right) == (column, 0) and game.lives == lives
}

test "a dash that a ball cuts short still starts the whole wait" {
  var game = game_with([ball_at(2000, 0, :down)])
  expect game.dash_toward(:right) == (1, 0)
  game.wait(23)
  expect game.dash_toward(:right) == (2, 0)
  expect game.dash_toward(:right) == (5, 0) and game.is_dazed()
}

test "a dash across a safe cell is a touch, and one that passes beside it isn't" {
  (direction, is_touch, offer) = each((Direction.down, true, 2), (Direction.right, false, 1))
  var game = game_above_thin_refuge()
  _ = game.dash_toward(direction)
  expect not game.is_sheltered()
    and game.chalk.has_touched == is_touch
    and game.chalk_offer() == offer
}

test "that touch counts for the piece that the dash stops on, and not for the next" {
  var game = game_above_thin_refuge()
  game.chalk = chalk_at(0, 1)
  expect game.dash_toward(:down) == (0, 1)
  expect game.score() == 2 and game.chalk_offer() == 1
}

test "a safe cell beyond the end of a dash isn't touched" {
  var game = Game {
    ..game_above_thin_refuge(),
    beetle: beetle_at(Cell { column: 0, row: -3 }),
    chalk: chalk_at(0, -1),
  }

  expect game.dash_toward(:down) == (0, -1)
  expect game.score() == 1 and game.chalk_offer() == 1
}

test "a dash out of a den that a shove has just cleared doesn't win it" {
  var game = game_dazed_in_den()
  game.shove()
  expect game.dash_toward(:down) == (0, 2) and game.dens.won == 0
}
