test "a ball takes one life as it crosses the beetle, and rolls on" {
  var game = game_with([ball_at(-3500, 0, :right)])
  game.wait(3)
  expect game.lives == 3
  game.wait(1)
  expect game.lives == 2 and game.is_dazed()
  game.wait(6)
  expect game.lives == 2 and game.balls[0].at == Point { x: 3500, y: 0 }
}

test "the beetle can't be hit for 50 ticks after a hit, and can be on the 50th" {
  var game = game_with([ball_at(-700, 0, :right)])
  for tick in 0..=100 {
    game.balls = [ball_at(-700, 0, :right)]
    game.tick()
    expect game.lives == 2 - tick / 50 and game.is_dazed()
  }
}

test "the daze wears off" {
  var game = game_with([ball_at(-700, 0, :right)])
  game.wait(50)
  expect game.is_dazed()
  game.wait(1)
  expect not game.is_dazed()
}

test "two balls at once take only one life" {
  var game = game_with([ball_at(-1400, 0, :right), ball_at(0, -1400, :down)])
  game.wait(5)
  expect game.lives == 2
}

test "a ball that enters in the beetle's cell takes a life, but not before it does" {
  var game = with_announced(Game(1), ball_at(0, 0, :up))
  game.wait(74)
  expect game.lives == 3 and game.ground(game.beetle.cell) == :closing
  game.wait(1)
  expect game.lives == 2
}

test "a ball in the next cell is a miss" {
  var game = game_with([ball_at(-3500, each(1000, -1001), :right)])
  game.wait(10)
  expect game.lives == 3
}

test "the beetle can't swap cells with a ball" {
  var game = game_with([ball_at(1200, 0, :left)])
  game.plan_step(:right)
  game.tick()
  expect game.lives == 2
}

test "the third hit ends the game" {
  var game = game_with([ball_at(0, 5000, :down)])
  while not game.is_over() { game.tick() }
  expect 150 < game.now < 160
}
