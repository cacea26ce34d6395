import ../chalk { chalk_at }
import ../setups {
  game_above_the_middle, game_beside_clear_den, game_dazed_in_den, game_with_closing_den,
  game_with_one_stray, walk_to,
}

// Works out the places for a game's next den without asking `Dens`. All nine cells were safe as the
// game started, a ball in play reaches the middle, and that's at least 7 cells from the last den's.
fn Game.den_places(self) -> List<Den> {
  opening = Set.of(Game(1).refuge())
  floor.cells
    .filter(middle => opening.count(cell => cells_apart(cell, middle) < 1.5) == 9)
    .filter(middle => @ground(middle) is :exposed)
    .filter(middle => @dens.last_won is not some(last) or cells_apart(last.middle, middle) >= 7.0)
    .map(middle => Den { middle })
}

test "with no shove, the first den waits for the second ball, and comes if that leaves a place" {
  var dens_seen = 0
  for seed in 0..60 {
    var game = Game(u64(seed))
    while game.now < 225 {
      expect game.dens.current is none and game.strays().is_empty()
      game.tick()
    }

    expect game.balls.size == 2
    expect (game.dens.current is none) == game.den_places().is_empty()
    if not game.balls[1].territory.spares(Cell { column: 0, row: 0 }) {
      expect game.dens.current is some(den) and game.den_places().has(den)
      expect game.strays() == [game.balls[1]]
      dens_seen += 1
    }
  }

  expect dens_seen > 20
}

test "a ball that's shoved down the middle brings a den on the next tick, at any of 27 places" {
  var counts = Map<Den, Int>()
  for seed in 0..1080 {
    var game = Game { ..game_above_the_middle(), dens: Dens(u64(seed)) }
    game.shove()
    expect game.balls == [ball_at(0, -14_000, :down)] and game.dens.current is none
    game.tick()
    counts.increment(game.dens.current else panic("no den appeared"))
  }

  // Each is expected 40 times.
  expect counts.size == 27
  for den, count in counts {
    expect den.middle.column.abs() <= 1 and den.middle.row.abs() <= 4 and 20 < count < 60
  }
}

test "a den may appear wherever its cells were all safe at the start, and nowhere else" {
  game = game_with([ball_at(9000, 0, :right)])
  seen = Set.of(List.filled_by(2000, seed => {
    var next = Game { ..game, dens: Dens(u64(seed)) }
    next.tick()
    next.dens.current else panic("no den appeared")
  }))

  expect seen == Set.of(game.den_places())
  expect seen.has(den_at(0, 0)) and seen.has(den_at(4, 4)) and not seen.has(den_at(0, 5))
}

test "a den stays where it is, and gives no shelter" {
  var game = with_endless_lives(game_with([ball_at(9000, 0, :right)]))
  game.tick()
  den = game.dens.current else panic("no den appeared")
  walk_to(edit game, den.middle)
  game.wait(200)
  expect game.dens.current == den and not game.is_sheltered()
}

test "a seed brings the same balls and chalk as it did before there were dens" {
  var game = with_endless_lives(Game(1))
  for _ in 0..4 {
    game.wait(225)
    walk_to(edit game, copy game.chalk.cell)
  }

  expect game.dens.current is not none
  expect (game.now, game.chalk.cell, game.chalk.score) == (1014, Cell { column: -8, row: 8 }, 6)
  expect game.balls.map(ball => (Int(ball.at.x), Int(ball.at.y)))
    == [(1268, -13_761), (-3946, 10_474), (18_300, 5013), (-23_741, 6266), (-17_522, 12_364)]
}

test "stepping onto a corner of a clear den scores 3 a ball, and gives back a life, up to three" {
  (lives, is_chalk_there) = (each(1, 2, 3), each(false, true))
  var game = game_beside_clear_den(3, lives)
  game.chalk = chalk_at(-1, if is_chalk_there { 1 } else { 8 }, score: 10, gathered: 3)
  game.tick()
  expect (game.score(), game.lives, game.dens.current) == (10, lives, den_at(0, 0))
  game.plan_step(:right)
  game.tick()
  expect game.score() == if is_chalk_there { 23 } else { 19 }
  expect game.lives == min(lives + 1, 3) and game.dens.won == 1 and game.dens.current is none
}

test "a den is won from its own nine cells, and from no other" {
  (column, row) = (each(-2..=2), each(-2..=2))
  var game = game_with([first_ball], beetle: (column, row), den: (0, 0))
  game.tick()
  expect (game.score() == 3) == (column.abs() < 2 and row.abs() < 2)
}

test "a beetle on a safe cell of the den wins nothing while a ball reaches another" {
  var game = game_with_one_stray()
  game.wait(200)
  expect game.is_sheltered() and game.score() == 0 and game.dens.current == den_at(10, 0)
}

test "a den that's closing can't be won" {
  var game = game_with_closing_den()
  game.plan_step(:left)
  game.wait(100)
  expect game.beetle.cell == Cell { column: 11, row: 0 } and game.is_sheltered()
  expect game.score() == 0 and game.dens.current == den_at(10, 0)
}

test "a ball that's announced on the tick of the step can close the den first" {
  var outcomes = Set<Bool>()
  for seed in 0..20 {
    var game = Game { ..game_beside_clear_den(1, 3), announces_at: 1, rng: random.new(seed) }
    game.plan_step(:right)
    game.tick()
    next = game.announced else panic("no ball was announced")
    expect game.score() == if den_at(0, 0).is_spared_by(next.ball.territory) { 3 } else { 0 }
    outcomes.add(game.score() == 3)
  }

  expect outcomes.size == 2
}

test "a ball counts toward a den's points from the tick that it enters" {
  (enters_at, points) = each((1, 6), (2, 3))
  var game = with_announced(game_beside_clear_den(1, 3), first_ball, enters_at)
  game.plan_step(:right)
  game.tick()
  expect game.score() == points
}

test "a dazed beetle wins on the tick after its shove, and the next den appears on that tick" {
  var game = game_dazed_in_den()
  game.shove()
  expect (game.score(), game.lives) == (0, 1)
  game.tick()
  expect (game.score(), game.lives) == (3, 2) and game.is_dazed()
  expect game.dens.current is some(den) and game.den_places().has(den)
}

test "the next den may be exactly 7 cells from the last, but no nearer" {
  var game = game_with([first_ball], den: (0, 0))
  game.tick()
  game.balls = [ball_at(9000, 0, :right)]
  seen = Set.of(List.filled_by(1500, seed => {
    var next = Game { ..game, dens: den.reseeded(game.dens, seed) }
    next.tick()
    next.dens.current else panic("no den appeared")
  }))

  expect seen == Set.of(game.den_places())
  expect seen.has(den_at(7, 0)) and seen.has(den_at(6, 4)) and not seen.has(den_at(6, 3))
}
