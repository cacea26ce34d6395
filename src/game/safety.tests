expect Game(1).refuge().size == 263

test "the beetle starts in the first ball's refuge" {
  game = Game(7)
  expect game.ground(game.beetle.cell) == :safe
  expect game.ground(Cell { column: 0, row: -7 }) == :closing
}

test "the refuge is what all of the territories leave" {
  (high, low) = (ball_at(0, -14_000, :left), ball_at(0, 8000, :left))
  across = ball_at(9000, 0, :up)
  expect game_with([high, low]).refuge() == game_with([low]).refuge()

  // Balls of both kinds leave only a patch around each focus.
  refuge = game_with([high, across]).refuge()
  expect refuge.has(Cell { column: 13, row: 0 }) and refuge.has(Cell { column: -13, row: 0 })
  expect not refuge.has(Cell { column: 0, row: 0 }) and not refuge.has(Cell { column: 16, row: 0 })
}
