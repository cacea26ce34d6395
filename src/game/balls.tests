test "each ball enters 75 ticks after it's announced, as it was announced" {
  var game = with_endless_lives(Game(each(u64(1), 2, 3)))
  var announcements = [(0, (game.announced else panic("none at first")).ball)].map(pair => pair)
  var entries = List<(Int, Ball)>()
  while entries.size < 12 {
    (was_announced, count) = (game.announced is not none, game.balls.size)
    game.tick()
    if not was_announced and game.announced is some(next) {
      announcements.push((game.now, next.ball))
    }

    for ball in game.balls[count..] { entries.push((game.now, ball)) }
  }

  expect entries == announcements.map(((at, ball)) => (at + 75, ball))
}

test "the wait from one ball's entry to the next announcement grows from 3 seconds to 11" {
  var game = with_endless_lives(Game(1)), waits = List<Int>()
  for _ in 0..8 {
    while game.announced is not none { game.tick() }
    entered_at = game.now
    while game.announced is none { game.tick() }
    waits.push(game.now - entered_at)
  }

  expect waits == [3, 5, 7, 9, 11, 11, 11, 11].map(seconds => seconds * 25)
}

test "new balls have both kinds of territory" {
  var rng = random.new(1)
  shapes = List.filled_by(5000, _ => new_ball(edit rng).territory.shape())
  expect shapes.count(shape => shape is :around_middle) > 1500
  expect shapes.count(shape => shape is :between_ends) > 1500
}

test "a new ball can always be made, and sets off inward from beside the cushion" (seed: u64) {
  var rng = random.new(seed)
  for _ in 0..200 {
    ball = new_ball(edit rng)
    expect 0.98 < (F64(ball.at.x) / 33_000.0).hypot(F64(ball.at.y) / 18_500.0) < 1.0
    expect ball.rolled().rolled().velocity == ball.velocity
  }
}

test "balls that meet head on pass through each other" {
  var game = game_with([ball_at(-2100, 8000, :right), ball_at(2100, 8000, :left)])
  game.wait(3)
  expect game.balls[0].at == game.balls[1].at
  game.wait(3)
  expect game.balls.map(ball => Int(ball.at.x)) == [2100, -2100]
}
