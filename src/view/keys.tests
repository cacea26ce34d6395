import ../chalk { chalk_at }
import ../floor { Cell }
import ../game { ball_at, first_balls, game_with }

// Starting a game.

test "the title gives the rules, and waits for Enter" {
  var player = player_at(:title)
  player.wait(10)
  expect player.screen().contains("SAFE INSIDE THE ELLIPSE") and player.app.game.now == 0
  expect player.screen().contains("While you are safe on it, you curl up like this: @@.")
  for words in ["a den □", "a stray (●)", "A doubled arrow ⇒"] {
    expect player.screen().contains(words)
  }
}

test "after the last life the table stands still, until Enter starts a new game" {
  var player = Player(1)
  player.play_to_end()
  ended_at = player.app.game.now
  player.wait(5)
  expect player.screen().contains("Squashed!") and player.app.game.now == ended_at
  player.press(" ")
  expect player.app.phase == :over
  player.press("\r")
  expect player.screen().contains("♥ ♥ ♥") and player.app.game.now == 0
}

// Capitals.

test "capitals walk, pause, resume and quit" {
  var player = Player(1)
  for (key, column, row) in [("D", 1, 0), ("S", 1, 1), ("H", 0, 1), ("K", 0, 0)] {
    player.press(key)
    player.wait(6)
    expect player.app.game.beetle.cell == Cell { column, row }
  }

  player.press("P")
  expect player.screen().contains("Paused")
  player.press("P")
  expect player.app.phase == :playing and not player.session.has_quit()
  player.press("QY")
  expect player.session.has_quit()
}

table quitting_letter(phase: Phase, is_too_small: Bool) -> Char? {
  :playing | false => none
  :asking  | false => 'y'
  _        | _     => 'q'
}

test "each capital does what its small letter does, and one letter at most quits, on every screen" {
  (phase, columns) = (each(Phase.all), each(80, 73))
  for letter in "abcdefghijklmnopqrstuvwxyz".chars {
    outcomes = [letter, letter.upper_ascii()].map(key => {
      var player = player_at(phase)
      player.session.resize((columns, 24))
      player.press("{key}")
      player.wait(1)
      (player.app.phase, player.app.game.beetle.cell, player.session.has_quit())
    })

    expect outcomes[0] == outcomes[1]
    expect outcomes[1].2 == (quitting_letter(phase, is_too_small: columns < 74) == letter)
  }
}

// Walking and shoving.

test "arrows, WASD and HJKL all walk the beetle" {
  var player = Player(1)
  (keys, column, row) = each(
    ("\x1b[A\x1b[C", 1, -1),
    ("\x1b[B\x1b[D", -1, 1),
    ("wd", 1, -1),
    ("sa", -1, 1),
    ("kl", 1, -1),
    ("jh", -1, 1),
  )
  player.press(keys)
  player.wait(4)
  expect cells_showing(player.screen(), '@') == [Cell { column, row }]
}

test "at most one step waits in each direction, so repeats in a burst are lost" {
  var player = Player(7)
  (keys, place) = each(("ddd", (1, 0)), ("dsd", (1, 1)))
  player.press(keys)
  expect player.track(10).last() == place
}

test "presses that are 120 ms apart all count" {
  var player = Player(7)
  for _ in 0..5 {
    player.press("d")
    player.wait(3)
  }

  expect player.track(10).last() == (5, 0)
}

test "an arrow shows the aim, and Space shoves and briefly shades just the new territory" {
  var player = Player(1)
  player.walk("wwww")
  while not player.screen().contains("↑") { player.wait(1) }
  player.press(" ")
  ball = player.app.game.balls[0]
  expect ball.velocity.x == 0 and ball.velocity.y < 0

  // Only the ball, its tail, the chalk and the beetle are drawn over the shading.
  shaded = cells_showing(player.screen(), '░')
  expect not shaded.any(cell => ball.territory.spares(cell))
  expect floor.cells.count(cell => not ball.territory.spares(cell)) - shaded.size <= 5

  player.wait(30)
  expect not player.screen().contains("░")
}

// Dashing.

test "f dashes three cells on the tick after a step, and the next step comes 2 ticks later" {
  var player = Player(1)
  player.press("d")
  expect player.track(1) == [(1, 0)]
  player.press("f")
  expect player.track(1) == [(4, 0)]
  expect cells_showing(player.screen(), '@') == [Cell { column: 4, row: 0 }]
  player.press("s")
  expect player.track(2) == [(4, 0), (4, 1)]
}

test "a dash needs a walking key in this game, and drops that key's step" {
  var player = Player(1)
  last_keys = each("a", "df")
  for _ in 0..2 {
    player.press("f")
    expect player.track(1) == [(0, 0)]
    player.press("\x1b[AF")
    expect player.track(30) == List.filled(30, (0, -3))

    // The game ends on a step or on a dash, and more keys come too late.
    player.app.game = game_with([ball_at(-2000, 0, :down), ball_at(6000, 0, :down)], lives: 1)
    player.press(last_keys)
    player.wait(1)
    expect player.app.phase == :over
    player.press("df\r")
  }
}

test "a dash goes the way of the last walking key before the f" {
  var player = Player(1)
  (keys, place) =
    each(("wasdf", (3, 0)), ("dadf", (3, 0)), ("dhf", (-3, 0)), ("jfd", (0, 3)), ("kfdf", (0, -3)))
  player.press(keys)
  expect player.track(10) == List.filled(10, place)
}

test "a key whose step was dropped still sets the way of the next dash" {
  var player = Player(1)
  player.press("sfd")
  player.wait(25)
  player.press("f")
  expect player.track(1) == [(3, 3)]
}

// The beetle has just dashed right from (-6, 0), on tick 20.
fn player_just_dashed() -> Player {
  var player = Player(1)
  player.walk("aaaaaa")
  expect player.track(7).last() == (-6, 0)
  player.press("df")
  expect player.track(1) == [(-3, 0)] and player.app.game.now == 20
  player
}

test "an f that would dash 24 ticks after the last is ignored, and isn't remembered" {
  var player = player_just_dashed()
  player.wait(23)
  player.press("f")
  expect player.track(30) == List.filled(30, (-3, 0))
}

test "an f dashes 25 ticks after the last, whether or not one came too soon" {
  var player = player_just_dashed()
  player.wait(23)
  player.press(each("", "f"))
  player.wait(1)
  player.press("f")
  expect player.track(1) == [(0, 0)] and player.app.game.now == 45
}

test "an f that's too soon drops no step" {
  var player = player_just_dashed()
  player.press("sdf")
  expect player.track(4) == [(-3, 0), (-3, 1), (-3, 1), (-2, 1)]
}

test "the cushion cuts a dash short, and an f with it right ahead starts no wait" {
  var player = player_in(game_with([ball_at(0, 0, :up)], beetle: (14, 0)))
  player.press("df")
  expect player.track(31) == List.filled(31, (16, 0))
  player.press("f")
  expect player.track(1) == [(16, 0)]
  player.press("\x1b[Df")
  expect player.track(1) == [(13, 0)]
}

test "a walking key sets the way even if the cushion blocks its step" {
  var player = player_in(game_with([ball_at(0, 0, :up)], beetle: (16, 0)))
  player.walk("sd")
  player.press("f")
  expect player.track(2) == [(16, 1), (16, 1)]
}

test "an f with the cushion right ahead drops no step" {
  var player = player_in(game_with([ball_at(0, 0, :up)], beetle: (16, 0)))
  player.press("adf")
  expect player.track(3) == [(15, 0), (15, 0), (16, 0)]
}

test "a dash that ends in a clear den wins it" {
  chalk = chalk_at(4, 8, score: 10, gathered: 3)
  var player = player_in(game_with(first_balls(3), beetle: (6, 0), den: (10, 0), chalk: chalk))
  player.press("df")
  expect player.track(1) == [(9, 0)] and player.status().starts_with("Score 19 ")
}
