test "a shove sends a ball away from the beetle, along the nearer axis" {
  (x, y, direction) = each(
    (4000, 3000, Direction.right),
    (-4000, -4000, Direction.left),
    (3000, -4000, Direction.up),
    (0, 7000, Direction.down),
  )
  var game = game_with([ball_at(x, y, :left)])
  game.shove()
  expect game.balls == [ball_at(x, y, direction)]
}

test "a shove turns only the nearest ball, or the older of two that are as near" {
  var game = game_with([ball_at(0, 5000, :left), ball_at(3000, 0, :up), ball_at(-3000, 0, :up)])
  game.shove()
  expect game.balls == [ball_at(0, 5000, :left), ball_at(3000, 0, :right), ball_at(-3000, 0, :up)]
}

test "a shove that's too early misses, and the next has to wait" {
  var game = game_with([ball_at(-7001, 0, :right)])
  game.shove()
  expect game.balls[0].velocity == toward(:right) and game.shaded() is none
  game.wait(11)
  game.shove()
  expect game.shaded() is none
  game.wait(1)
  game.shove()
  expect game.shaded() is not none
}

test "the new territory is shaded for 30 ticks" {
  var game = game_with([ball_at(2000, 5000, :left)])
  game.shove()
  game.wait(29)
  expect game.shaded() == game.balls[0].territory
  game.wait(1)
  expect game.shaded() is none
}

test "shoving the odd ball out wins the refuge back" {
  var game = game_with([ball_at(0, -6000, :right), ball_at(4000, 3500, :up)])
  expect game.ground(game.beetle.cell) == :exposed
  game.shove()
  expect game.ground(game.beetle.cell) == :safe
}
