// A Player runs the view in a Session, with no terminal. The tests that use it are in view/.
import extra/tui { Frame }
import ./floor { Cell }

type Player { app: App, session: ui.Session }

// The player has just pressed Enter.
fn Player.new(seed: u64) -> Player {
  var player = player_at_title(seed)
  player.press("\r")
  player
}

fn player_at_title(seed: u64) -> Player {
  Player { app: App(seed), session: ui.Session.new((80, 24)) }
}

fn player_at(phase: Phase, seed: u64 = 1) -> Player {
  var player = if phase is :title { player_at_title(seed) } else { Player(seed) }
  match phase {
    :title | :playing => {}
    :paused => player.press("p")
    :held_up => player.hold_up(1s)
    :asking => player.press("q")
    :over => player.play_to_end()
  }

  expect player.app.phase == phase
  player
}

fn player_in(game: Game) -> Player {
  var player = Player(1)
  player.app.game = game
  player
}

fn Player.press(edit self, keys: Str) {
  @session.send_keys(keys)
  _ = @screen()
}

fn Player.wait(edit self, ticks: Int) {
  for _ in 0..ticks {
    @session.advance(40ms)
    _ = @screen()
  }
}

// Presses each key in turn, and gives its step the time that it takes.
fn Player.walk(edit self, keys: Str) {
  for key in keys.chars {
    @press("{key}")
    @wait(2)
  }
}

// Lets time pass with nothing drawn, as it does while the program is stopped, and types meanwhile.
fn Player.hold_up(edit self, time: Duration, keys: Str = "") {
  @session.advance(time)
  @press(keys)
}

// Shrinks the window until it's too small, presses each of the keys, and enlarges it again.
fn Player.press_in_small_window(edit self, keys: Str) {
  @session.resize((73, 24))
  expect @screen().contains("needs a window")
  for key in keys.chars { @press("{key}") }
  @wait(5)
  @session.resize((80, 24))
}

// Stands still until the last life is lost, without the cost of drawing each tick.
fn Player.play_to_end(edit self) {
  while @app.phase is :playing { @app.tick() }
}

// A Session has no terminal to watch, and shows each frame at once, so the next starts unfrozen.
fn Player.frame(edit self) -> Frame {
  edit app = @app
  with FrozenScreen = Freeze {}, LatestKeys = KeysRead {} {
    @session.render((edit provider) => with ui.View = edit provider { show(edit app) })
  }
}

fn Player.screen(edit self) -> Text { @frame().text() }

fn Player.status(edit self) -> Text { copy @screen().lines()[0].trim() }

fn Player.message(edit self) -> Text { copy @screen().lines()[22].trim() }

fn Player.help(edit self) -> Text { copy @screen().lines()[23].trim() }

// Returns the two characters that the screen shows in the beetle's cell.
fn Player.beetle(edit self) -> Text {
  cell = copy @app.game.beetle.cell
  line = @screen().lines()[11 + cell.row].char_list()
  "{line[39 + 2 * cell.column]}{line[40 + 2 * cell.column]}"
}

// Returns the column and row at which the screen first shows this text.
fn Player.find(edit self, text: Str) -> (Int, Int)? {
  for row, line in @screen().lines() {
    if line.cut_text(text) is (before, some(_)) { return (before.char_count(), row) }
  }

  none
}

// Returns the beetle's column and row after each of the next few ticks.
fn Player.track(edit self, ticks: Size) -> List<(Int, Int)> {
  List.filled_by(ticks, _ => {
    @wait(1)
    (Int(@app.game.beetle.cell.column), Int(@app.game.beetle.cell.row))
  })
}

// Returns the cells in whose left half the screen shows `char`.
fn cells_showing(screen: Str, char: Char) -> List<Cell> {
  lines = screen.lines().map(line => line.char_list())
  floor.cells.filter(cell => lines[11 + cell.row].get(39 + 2 * cell.column) == char)
}
