import ../setups { game_dazed_in_den }

// Pausing by p.

test "nothing moves during a pause, and keys that are pressed then are forgotten" {
  var player = Player(1)
  player.wait(5)
  player.press("pd ")
  player.wait(100)
  expect player.screen().contains("Paused") and player.app.game.now == 5
  player.press(each("p", "\r"))
  player.wait(5)
  expect player.app.game.now == 10 and player.app.game.beetle.cell.column == 0
  expect player.app.game.can_shove()
}

test "a pause doesn't count toward the wait after a shove" {
  var player = Player(7)
  player.wait(10)
  player.press(" ")
  expect player.app.game.shaded() is none
  player.wait(5)
  player.press("p")
  player.wait(100)
  player.press("p")
  player.wait(6)
  expect player.app.game.now == 21 and not player.app.game.can_shove()
  player.wait(1)
  expect player.app.game.now == 22 and player.app.game.can_shove()
}

test "a den that's cleared just before a pause is won on the first tick after it" {
  var player = player_in(game_dazed_in_den())
  expect player.status().contains("Strays 1 ") and player.screen().contains("(◆)")
  player.press(" ")
  expect player.status().contains("Strays 0 ") and not player.screen().contains("(")
  player.press("p")
  player.wait(100)
  expect player.status().contains("Strays 0 ")
  expect player.status().starts_with("Score 0 ") and player.status().ends_with("♥ ♡ ♡")
  player.press("p")
  player.wait(1)
  expect player.status().starts_with("Score 3 ") and player.status().ends_with("♥ ♥ ♡")
}

test "an f in a pause is ignored, and a dash that's waiting outlasts one" {
  var player = Player(1)
  player.walk("da")
  player.press("pfwp")
  expect player.track(5) == List.filled(5, (0, 0))
  player.press("fp")
  expect player.track(100) == List.filled(100, (0, 0))
  player.press("p")
  expect player.track(1) == [(-3, 0)]
}

test "a pause and the end of a game list their own keys, and y isn't one of them" {
  (phase, help) =
    each((Phase.paused, "p resume   q quit"), (Phase.over, "enter play again   q quit"))
  var player = player_at(phase, seed: 7)
  screen = player.screen()
  expect player.help() == help
  player.press("y")
  player.wait(5)
  expect player.screen() == screen and player.app.phase == phase and not player.session.has_quit()
}

// Asking before q quits.

test "q pauses a game and asks, and then only y quits" {
  var player = Player(7)
  player.wait(30)
  for key in ["q", "q", "Q"] { player.press(key) }
  player.wait(125)
  expect not player.session.has_quit() and player.app.game.now == 30
  expect player.message() == "Quit this game?"
  expect player.help() == "y quit   p or enter resume"

  player.press(each("p", "P", "\r"))
  player.press("y")
  player.wait(25)
  expect not player.session.has_quit() and player.app.game.now == 55
  player.press(each("qy", "qY", "QY"))
  expect player.session.has_quit()
}

// Keys that don't lead to another screen, and a tick's wait.
table Slip  | keys: Str {
  small_q   | "q"
  capital_q | "Q"
  held_q    | "qqq"
  beside_q  | "wa"
  act       | "f "
  nothing   | ""
}

test "no slips onto q quit a game that's being played" (slips: List<Slip>) {
  var player = Player(7)
  for slip in slips.first_items(40) {
    player.press(slip.keys)
    player.wait(1)
    expect not player.session.has_quit()
  }
}

// A window that's too small.

test "a window that's too small pauses the game" {
  var player = Player(1)
  player.session.resize(each((73, 24), (80, 23)))
  expect player.screen().contains("needs a window of 74 by 24")
  player.wait(10)
  expect player.app.game.now == 0
  player.session.resize((74, 24))
  expect player.screen().contains("Paused")
  player.press("p")
  player.wait(10)
  expect player.app.game.now == 10
}

test "a window that's too small doesn't skip the title or the final score" {
  phase = each(Phase.title, :over)
  var player = player_at(phase)
  player.session.resize((73, 24))
  player.wait(2)
  expect player.app.phase == phase
}

test "the question on quitting waits behind a window that's too small" {
  var player = Player(7)
  player.wait(25)
  player.press("q")
  player.press_in_small_window("yp\r")
  expect player.message() == "Quit this game?" and not player.session.has_quit()
  player.press("p")
  expect player.app.phase == :playing and player.app.game.now == 25
}

// Ctrl-Z.

const ctrl_z = "\x1a"

test "Ctrl-Z pauses, and the ball enters once the rest of its warning has been played" {
  var player = Player(1)
  player.wait(30)
  before = player.screen().lines()
  expect before[22].contains("New ball in 2")

  // The next tick is all but due when the key comes.
  player.session.advance(39ms)
  player.press(ctrl_z)
  player.wait(250)
  after = player.screen().lines()
  expect after[..22] == before[..22] and after[22].trim() == "Paused"
  expect player.app.game.now == 30

  // A Session has no `fg`, and takes no keys once it's suspended. test/run.stet uses a real shell.
  player.session = ui.Session.new((80, 24))
  player.press(each("p", "\r"))
  player.wait(44)
  expect player.screen().contains("Balls 0")
  player.wait(1)
  expect player.screen().contains("Balls 1")
}

test "Ctrl-Z leaves any other screen as it was" {
  var player = player_at(each(Phase.title, :paused, :held_up, :asking, :over))
  player.session.resize((each(80, 73), 24))
  (screen, phase) = (player.screen(), player.app.phase)
  player.press(ctrl_z)
  player.wait(5)
  expect player.screen() == screen and player.app.phase == phase
}
