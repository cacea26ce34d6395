import ../setups { game_beside_exposed_chalk, game_sheltered_while_dazed, walk_to }

fn game_beside_safe_chalk() -> Game {
  var game = game_beside_exposed_chalk()
  game.shove()
  expect game.ground(game.chalk.cell) == :safe and game.ground(game.beetle.cell) == :exposed
  game
}

test "chalk is worth a point more for each ball after a touch" {
  var game = game_with([ball_at(0, -9000, :right), ball_at(0, -9000, :left)])
  game.tick()
  expect game.chalk.has_touched and game.chalk_offer() == 3
  walk_to(edit game, copy game.chalk.cell)
  expect (game.chalk.gathered, game.chalk.score, game.chalk_offer()) == (1, 3, 1)
}

test "the bonus is a point for each ball in play, however many, and none for one that's announced" {
  count = each(1, 4, 5, 6, 100)
  var game = game_with(List.filled(count, ball_at(0, -9000, :right)))
  game = with_announced(game, ball_at(0, -9000, :left))
  walk_to(edit game, copy game.chalk.cell)
  expect game.announced is not none and game.chalk.score == 1 + count
}

test "a touch of a safe cell counts while the beetle is dazed" {
  var game = game_sheltered_while_dazed()
  walk_to(edit game, copy game.chalk.cell)
  expect game.chalk.score == 3
}

test "the chalk's own cell counts as a touch, if it's safe" {
  var game = game_beside_safe_chalk()
  game.tick()
  expect game.chalk.cell == Cell { column: 4, row: 8 } and not game.chalk.has_touched
  game.plan_step(:right)
  game.tick()
  expect game.chalk.score == 3
}

test "a shove that makes the beetle's cell safe is a touch, even if it steps off on the next tick" {
  var game = game_with([ball_at(5000, 10_000, :left)], beetle: (4, 7))
  expect not game.is_sheltered() and not game.chalk.has_touched
  game.shove()
  expect game.ground(game.beetle.cell) == :safe
  game.plan_step(:left)
  game.tick()
  expect game.ground(game.beetle.cell) == :exposed
  expect game.chalk.has_touched and game.chalk_offer() == 2
}

test "a beetle that's left on a safe cell by a piece has touched it, even if it closes at once" {
  var game = game_beside_safe_chalk()
  game.plan_step(:right)
  game.tick()
  expect game.chalk.gathered == 1 and game.ground(game.beetle.cell) == :safe
  game.announces_at = game.now + 1
  game.tick()
  expect game.ground(game.beetle.cell) == :closing
  expect game.chalk.has_touched and game.chalk_offer() == 3
}

test "being on floor that's closing isn't a touch" {
  var game = with_announced(Game(1), ball_at(0, 5000, :up))
  game.wait(10)
  expect game.ground(game.beetle.cell) == :closing and not game.chalk.has_touched
}

test "with no refuge, each piece is worth one point" {
  var game = with_endless_lives(game_with([ball_at(9000, 0, :right)]))
  for _ in 0..5 { walk_to(edit game, copy game.chalk.cell) }
  expect (game.chalk.gathered, game.chalk.score) == (5, 5)
}

test "new chalk is far away and outside the refuge, even the largest refuge" {
  ball = each(ball_at(0, -18_500, :right), ball_at(0, 18_000, :up))
  var game = with_endless_lives(game_with([ball]))
  for _ in 0..100 {
    last = copy game.chalk.cell
    walk_to(edit game, last)
    expect game.chalk.cell.is_floor() and game.ground(game.chalk.cell) == :exposed
    expect game.chalk.cell.center().distance_squared(last.center()) >= 14_000 * 14_000
  }
}
