// These read the table and the status line back from the whole screen. scene.tests has the details
// of the picture.
import random
import extra/tui { Frame }
import ../ball { Ball, at_angle }
import ../floor { Cell }
import ../game { ball_at, game_with, with_announced }
import ../setups {
  game_above_the_middle, game_beside_exposed_chalk, game_sheltered_while_dazed,
  game_with_closing_den, game_with_full_status, game_with_one_stray,
}

// The whole screen.

fn styled_chars(frame: Frame) -> List<List<(Char, Style)>> {
  frame.runs()
    .map(runs => runs.flat_map(run => run.text.char_list().map(char => (char, run.style))))
}

test "the screen has the table as it's drawn, in its colors, under a true status line" {
  var player = Player(each(u64(1), 2))
  while player.app.phase is :playing {
    for _ in 0..37 { player.app.tick() }
    game = copy player.app.game
    var expected = Frame.new((74, 21))
    scene.draw(game).show(edit expected)
    shown = styled_chars(player.frame())
    for row, line in styled_chars(expected) { expect shown[1 + row][3..77] == line }

    safe_count = floor.cells.count(cell => {
      game.balls.all(ball => ball.territory.spares(cell))
        and (game.announced?.ball.territory.spares(cell) else true)
    })

    status = player.status().replace("♥ ", "♥").replace("♡ ", "♡")
    expect status.contains("Balls {game.balls.size}   Safe cells {safe_count} ")
    expect status.ends_with(" " + "♥".repeat(game.lives) + "♡".repeat(3 - game.lives))
  }
}

test "the table is in the middle of the window, and a resize that leaves room doesn't pause" {
  var player = Player { app: App(7), session: ui.Session.new((120, 40)) }
  player.press("\r")
  expect player.find("Score") == (23, 8) and player.find("@@") == (59, 19)
  player.session.resize((80, 24))
  expect player.find("Score") == (3, 0) and player.find("@@") == (39, 11)
  player.wait(1)
  expect player.app.phase == :playing and player.app.game.now == 1
}

test "the status line fits 74 columns with a score of four digits and a dozen strays" {
  var player = player_in(game_with_full_status())
  player.session.resize((74, 24))
  expect player.status()
    == "Score 9999   Next chalk +13   Balls 12   Safe cells 191   Strays 12 ♥ ♥ ♥"
}

// New balls, and safe cells.

test "the first ball is counted down for three seconds, and then enters" {
  var player = Player(1)
  expect player.screen().contains("New ball in 3")
  player.wait(74)
  expect player.screen().contains("New ball in 1") and not player.screen().contains("●")
  player.wait(1)
  expect player.screen().contains("Balls 1") and player.screen().contains("●")
}

test "the warning lasts three seconds by the clock, however often the screen is drawn" {
  var player = Player(1), waited = 0s
  while not player.screen().contains("●") {
    player.session.advance(10ms)
    _ = player.screen()
    waited += 10ms
    if waited == 1500ms { expect player.screen().contains("New ball in 2") }
  }

  expect waited == 3s
}

test "no ball visits a cell that the screen shows as safe, even one that's yet to enter" {
  var player = Player(each(u64(1), 2, 3, 4)), seen = 0
  while player.app.phase is :playing and player.app.game.now < 400 {
    shown = cells_showing(player.screen(), '·')
    seen += shown.size
    var balls = copy player.app.game.balls
    if player.app.game.announced is some(next) { balls.push(next.ball) }
    for ball in balls {
      for point in ball.path(500) { expect not shown.any(cell => cell.has(point)) }
    }

    player.wait(50)
  }

  expect seen > 200
}

test "long games of random keys can always be drawn, and never lose a life on a dotted cell" {
  var rng = random.new(each(0..4)), player = Player(rng.next())
  for _ in 0..200 {
    (shown, lives) = (cells_showing(player.screen(), '·'), player.app.game.lives)
    key = rng.choice(["w", "a", "s", "d", " ", "\r"]) else panic("there are keys")
    player.press(key)
    player.wait(1)
    if shown.has(player.app.game.beetle.cell) { expect player.app.game.lives >= lives }

    // Hold the key for a while, without the cost of drawing each tick.
    for _ in 0..rng.below(40) {
      if Direction.all.first_where(way => walking_keys(way).has(:char(Char(key[0])))) is some(way) {
        player.app.game.plan_step(way)
      }

      player.app.tick()
    }
  }
}

// The beetle's look.

test "the beetle looks sheltered up to the refuge's last cell, whether or not the ball is in" {
  var player = Player(each(u64(1), 2))
  player.wait(each(0, 80))
  for _ in 0..14 {
    expect player.beetle() == "@@"
    player.walk("d")
  }

  expect player.beetle() == "@@"
  player.walk("d")
  expect player.beetle() == "}\{"
  player.walk("a")
  expect player.beetle() == "@@"
}

test "it stops looking sheltered in the first frame of a countdown that will take its cell" {
  var player = Player(1)
  player.wait(75)
  while not player.screen().contains("New ball in") {
    expect player.beetle() == "@@"
    player.wait(1)
  }

  expect player.app.game.ground(player.app.game.beetle.cell) == :closing
  expect player.beetle() == "}\{"
}

// Stands just outside the first ball's refuge, at the right end, until a shove would spare the
// cell.
fn player_about_to_clear_the_end() -> Player {
  var player = Player(1)
  player.walk("w".repeat(4) + "d".repeat(11))
  while player.app.game.aim()?.direction != :up { player.wait(1) }
  player
}

test "it looks sheltered in the first frame of the shading, if a shove spares its cell" {
  var player = player_about_to_clear_the_end()
  expect player.app.game.announced is none and player.beetle() == "}\{"
  player.press(" ")
  expect player.screen().contains("░") and player.beetle() == "@@"
}

// The chalk, and the offer for it.

test "walking to the chalk scores it, and another piece appears" {
  var player = Player(1)
  player.wait(75)
  expect cells_showing(player.screen(), '[') == [Cell { column: 4, row: 8 }]
  expect player.screen().contains("Score 0   Next chalk +2")
  player.walk("ddddssssssss")
  expect player.screen().contains("Score 2   Next chalk +1")
  expect player.screen().contains("Touch the dotted refuge, and the next chalk is worth 2.")
  expect cells_showing(player.screen(), '[') == [player.app.game.chalk.cell]
}

test "the first game in README.md goes as it says, at two taps a second or faster" {
  var player = Player(7)
  ticks_per_tap = each(3..=13)
  player.wait(75)
  expect player.beetle() == "@@" and player.screen().contains("●")
  for key in "ddddssssssss".chars {
    player.press("{key}")
    player.wait(ticks_per_tap)
  }

  expect player.status().starts_with("Score 2 ") and player.status().ends_with("♥ ♥ ♥")
  expect cells_showing(player.screen(), '[') == [player.app.game.chalk.cell]
  expect player.app.game.chalk.cell != player.app.game.beetle.cell
}

test "the status line offers the bonus for a touch just after a hit" {
  var player = Player(1)
  player.app.game = game_sheltered_while_dazed()
  expect player.screen().contains("Next chalk +3")
}

test "the bonus is offered, and no touch is asked for, just while the chalk's own cell is safe" {
  var player = player_in(game_beside_exposed_chalk())
  expect player.status().contains("Next chalk +1 ") and player.message().starts_with("Touch the")
  player.press(" ")
  expect player.status().contains("Next chalk +3 ") and player.message().starts_with("Watch for")

  // This ball runs through the foci, so it will take every cell.
  player.app.game = with_announced(player.app.game, ball_at(0, 0, :right))
  expect player.app.game.ground(player.app.game.chalk.cell) == :closing
  expect player.status().contains("Next chalk +1 ")
}

// Strays, their count and the arrow.

test "the status line counts a stray from the tick that a shove brings the first den" {
  var player = player_in(game_above_the_middle())
  player.press(" ")
  expect not player.status().contains("Strays")
  player.wait(1)
  expect player.status().contains("Strays 1 ") and player.screen().contains("(◆)")
}

test "a ball that reaches just one column of the den is the one stray, though the beetle is safe" {
  var player = player_in(game_with_one_stray())
  player.wait(5)
  expect player.status().starts_with("Score 0 ") and player.status().contains("Strays 1 ")
  expect player.beetle() == "@@" and player.screen().count("(") == 1
}

test "a ball that will take the den is only counted once it enters" {
  var player = player_in(game_with_closing_den())
  player.press("a")
  for _ in 0..75 {
    expect player.status().contains("Strays 0 ") and not player.screen().contains("(")
    player.wait(1)
  }

  expect player.status().starts_with("Score 0 ") and player.status().contains("Strays 1 ")
}

test "the arrow is doubled just when the shove leaves its ball unmarked, whatever it was before" {
  // Any ball at (6, -1) is a stray already, so the last row has one that a plain arrow spoils.
  (at, row, was_stray, arrow, is_stray_after) = each(
    ((4, -2), -2, true, "⇒", false),
    ((4, -2), -2, false, "⇒", false),
    ((4, -1), -1, true, "→", true),
    ((6, 0), -2, false, "↑", true),
  )
  ball = Ball(Cell { column: 6, row }.center(), at_angle(if was_stray { 1.0 } else { 0.15 }))
  var player = player_in(game_with([ball], beetle: at, den: (0, 0)))
  expect player.screen().lines()[1..22].join("").contains(arrow)
  expect player.screen().contains("(") == was_stray
  player.press(" ")
  expect player.screen().contains("(") == is_stray_after
  expect player.status().contains(if is_stray_after { "Strays 1 " } else { "Strays 0 " })
}

test "with no den, nothing is marked and the arrow is plain, up to the second ball's entry" {
  var player = Player(each(u64(1), 2, 3)), arrows_seen = 0
  player.walk("wwww")
  while player.app.game.now < 225 {
    screen = player.screen()
    expect not screen.contains("Strays")
      and not screen.char_list().any(char => char is '□' | '⊡' | '⊠' | '(' | ')' | '⇐'..='⇓')
    if screen.char_list().any(char => char is '←'..='↓') { arrows_seen += 1 }
    player.wait(1)
  }

  expect arrows_seen > 0
}
