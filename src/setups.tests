// The games that several files of tests start from, and a way to walk in them. A set-up that only
// one file needs is in that file.
import ./ball { Ball }
import ./chalk { chalk_at }
import ./floor { Cell, Direction }
import ./game { Game, ball_at, first_balls, game_with, with_announced }

// Returns the step that takes the beetle nearest to the goal, whatever balls are in the way.
pub fn way_toward(game: Game, goal: Cell) -> Direction {
  Direction.all.min_by(way => {
    cell = game.beetle.cell.neighbor(way) else return Int.max_value()
    cell.center().distance_squared(goal.center())
  }) else panic("there are four directions")
}

pub fn walk_to(edit game: Game, goal: Cell) {
  while game.beetle.cell != goal {
    game.plan_step(way_toward(game, goal))
    for _ in 0..2 { game.tick() }
  }
}

// Two balls are in play, and the beetle has been hit, and has stepped onto a safe cell and off.
pub fn game_sheltered_while_dazed() -> Game {
  (outside, inside) = (Cell { column: 0, row: 4 }, Cell { column: 0, row: 3 })
  var game = game_with([ball_at(-1400, 8000, :right), ball_at(0, -9000, :right)], beetle: (0, 4))
  game.tick()
  expect game.is_dazed() and not game.chalk.has_touched
  walk_to(edit game, inside)
  expect game.ground(inside) == :safe
  walk_to(edit game, outside)
  expect game.is_dazed()
  game
}

// Two balls are in play, and a shove would make the chalk's cell safe, but not the beetle's beside
// it.
pub fn game_beside_exposed_chalk() -> Game {
  game = game_with([ball_at(4000, 12_000, :left), ball_at(1000, 0, :up)], beetle: (3, 8))
  expect game.ground(game.chalk.cell) == :exposed and not game.chalk.has_touched
  game
}

// The only ball is exactly at (0, -7), where a shove would send it down.
pub fn game_above_the_middle() -> Game { game_with([ball_at(0, -14_000, :right)], beetle: (0, -9)) }

// The den is clear of this many balls, and the beetle is a step left of its corner.
pub fn game_beside_clear_den(ball_count: Size, lives: Size) -> Game {
  game_with(first_balls(ball_count), beetle: (-2, 1), den: (0, 0), lives: lives)
}

// The beetle is in the den, and only the last ball reaches the den's left column.
pub fn game_with_one_stray() -> Game {
  balls: List<Ball> = [ball_at(0, -8000, :right), ball_at(10_000, 0, :up), ball_at(18_000, 0, :up)]
  game_with(balls, beetle: (11, 0), den: (10, 0))
}

// The ball that enters on tick 75 will reach the den's left column.
pub fn game_with_closing_den() -> Game {
  game = game_with(first_balls(1), beetle: (12, 0), den: (10, 0))
  with_announced(game, ball_at(18_000, 14_000, :up))
}

// The beetle is in the den, dazed and on its last life, and a shove would clear the den.
pub fn game_dazed_in_den() -> Game {
  game_with([ball_at(4000, -4000, :up)], beetle: (0, -1), den: (0, 0), lives: 1, dazed_until: 50)
}

// A dozen strays that still leave most of the refuge, at a score of four digits.
pub fn game_with_full_status() -> Game {
  var game = game_with(
    List.filled_by(12, i => ball_at(3000 * i - 18_000, -10_000, :right)),
    den: (0, 4),
    chalk: chalk_at(4, 8, score: 9999, gathered: 999),
  )
  game.tick()
  game
}
