// These tests run the real main on a fake terminal. Time is simulated, so waiting takes no time.
import sim
import sockets { FakeSignals }
import system { FakeEnv, FakeLog, FakeStdin, FakeStdout }
import tasks
import unix { FakeTerminal }

with Env = FakeEnv.new(),
  Log = FakeLog.new(),
  Signals = FakeSignals.new(),
  Stdin = FakeStdin { input: [], stays_open: true },
  Stdout, Console = FakeStdout.new(),
  Terminal = FakeTerminal.new()

test "q and then y quit, and the terminal is put back" {
  // If the q were lost, the program would rightly keep running.
  run_as_written()
  Stdin.after(1s, "\r")
  Stdin.after(2s, each("qy", "QY"))
  expect main() == 0 and Terminal.mode is :normal
  expect Stdout.out.contains("Balls")
}

test "Ctrl-C quits at once, and isn't a success" {
  run_as_written()
  Stdin.after(500ms, each("", "\r", "\rp", "\rq"))
  Stdin.after(1s, "\x03")
  expect main() == 130
}

test "the terminal is put back after SIGTERM" {
  run_as_written()  // If the signal were lost, the program would rightly keep running.
  Signals.after(1s, :term)
  _ = main()
  expect Terminal.mode is :normal and Signals.exit_signal == :term
}

test "it says so if there's no terminal" {
  Terminal.attached = false
  expect main() == 1 and Log.lines.any(line => line.contains("can't use the terminal"))
}

// Plays until the second ball has been announced, and returns all that was drawn.
fn drawn_with(arguments: List<Text>) -> List<u8> {
  with Env = FakeEnv { arguments },
      Stdin = FakeStdin { input: [], stays_open: true },
      Stdout, Console = FakeStdout.new() {
    Stdin.after(1s, "\r")
    Stdin.after(9s, "qy")
    expect main() == 0
    copy Stdout.out
  }
}

test "--seed repeats a game, and without it each game is different" {
  run_as_written()
  seven = drawn_with(["--seed", "7"])
  expect seven == drawn_with(["--seed", "7"]) and seven != drawn_with(["--seed", "8"])
  expect drawn_with([]) != drawn_with([])
}

test "a seed that's no whole number of 64 bits is refused, before the screen is taken over" {
  Env.arguments = ["--seed", each("x", "-1", "18446744073709551616")]
  expect main() == 2 and Log.lines.any(line => line.contains("--seed"))
  expect not Terminal.has_set_mode and Stdout.out.is_empty()
}

test "the largest seed shows the title" {
  run_as_written()
  Env.arguments = ["--seed", "18446744073709551615"]
  Stdin.after(1s, "q")
  expect main() == 0 and Stdout.out.contains("SAFE INSIDE THE ELLIPSE")
}

// A stretch of time in which the terminal takes no output.
data Hold { from: Duration, until: Duration }

type HeldOutput { start: MonotonicTime, holds: List<Hold> }

HeldOutput is Stdout {
  forward write, flush

  fn write_unbuffered(self, data: [u8], more_ms: Int) -> Stdout.write_unbuffered {
    now = Clock.monotonic() - @start
    if @holds.first_where(hold => hold.from <= now < hold.until) is some(hold) {
      if tasks.sleep(hold.until - now) is not :woke { return :canceled }
    }

    Stdout.write_unbuffered(data, more_ms)
  }
}

// Types each of the keys at its time, and sends SIGTERM at `end`.
fn sit(edit app: App, keys: [(Duration, Str)], holds: List<Hold>, end: Duration) -> ui.Ending {
  with Stdin = FakeStdin { input: [], stays_open: true },
      Signals = FakeSignals.new(),
      Stdout = HeldOutput { start: Clock.monotonic(), holds } {
    for (time, typed) in keys { Stdin.after(time, typed) }
    Signals.after(end, :term)
    run_on_screen(edit app)
  }
}

fn app_after(keys: [(Duration, Str)], holds: List<Hold>, end: Duration) -> App {
  var app = App(7)
  expect sit(edit app, keys, holds, end) == :interrupted
  app
}

// From just after Enter to the second countdown, in milliseconds.
type PlayTime = Int where 1 <= it <= 7000

// Any keys but Enter and those that end the program.
table Mashed  | keys: Str {
  nothing     | ""
  walk        | "d"
  pause       | "p"
  pause_twice | "pp"
  suspend     | "\x1a"
}

type LongHold = Int where 500 <= it <= 5000
type ShortHold = Int where 0 <= it < 200

test "a hold of half a second or more pauses the game within a second" (
  start: PlayTime,
  length: LongHold,
  mashed: Mashed,
) {
  set_time_limit(120s)
  run_as_written()
  from = Duration.from_ms(start)
  until = from + Duration.from_ms(length)
  app = app_after([(0s, "\r"), (until - 1ms, mashed.keys)], [Hold { from, until }], until + 2s)
  expect app.phase != :playing and 40ms * app.game.now <= from + 1s
}

test "a hold of under a fifth of a second never pauses it" (start: PlayTime, length: ShortHold) {
  set_time_limit(120s)
  run_as_written()
  from = Duration.from_ms(start)
  until = from + Duration.from_ms(length)
  app = app_after([(0s, "\r")], [Hold { from, until }], until + 1s)
  expect app.phase == :playing and 40ms * app.game.now >= from + 900ms
}

test "an Enter at the frozen screen plays on once the hold ends" {
  run_as_written()
  sim.set_max_delay(0ms)
  (end, tick, ball_count) = each((4_990ms, 74, 0), (5_010ms, 75, 1))
  app = app_after([(0s, "\r"), (2s, "\r")], [Hold { from: 1s, until: 3s }], end)
  expect (app.phase, app.game.now, app.game.balls.size) == (:playing, tick, ball_count)
}

test "a hold at the title only delays the start" {
  run_as_written()
  app = app_after([(0s, "\r")], [Hold { from: 0s, until: 500ms }], 2510ms)
  expect app.phase == :playing and app.game.now == 50
}

test "Ctrl-Z during a short hold comes before the tick that was delayed" {
  run_as_written()
  sim.set_max_delay(0ms)  // No program could tell a key that's delivered late from a later key.
  until = each(4_120ms, 4_150ms)
  app = app_after([(0s, "\r"), (4_100ms, "\x1a")], [Hold { from: 4_060ms, until }], 6s)
  expect app.phase == :paused and app.game.now == 102
}

type AnyHold = Int where 0 <= it <= 1000

test "no tick passes after Ctrl-Z, whenever it comes in a hold" (
  start: PlayTime,
  before_key: AnyHold,
  after_key: AnyHold,
) {
  set_time_limit(120s)
  run_as_written()
  sim.set_max_delay(0ms)
  from = Duration.from_ms(start)
  pressed = from + Duration.from_ms(before_key)
  holds: List<Hold> = [Hold { from, until: pressed + Duration.from_ms(after_key) }]

  // A tick in the very millisecond of the key may come first.
  as_pressed = app_after([(0s, "\r")], holds, pressed + 1ms)
  later = app_after([(0s, "\r"), (pressed, "\x1a")], holds, pressed + 2s)
  expect later.phase != :playing and later.game.now <= as_pressed.game.now
}

test "a q at the frozen screen doesn't quit, but one does as soon as the pause is shown" {
  run_as_written()
  sim.set_max_delay(0ms)
  holds: List<Hold> = [Hold { from: 4s, until: each(4_400ms, 6s) }]
  var app = App(7), keys: List<(Duration, Str)> = [(0s, "\r"), (4_100ms, "q")]
  expect app_after(keys, holds, 7s).phase == :held_up
  keys.push((holds[0].until + 20ms, "q"))
  expect sit(edit app, keys, holds, 7s) == :quit
}

test "no q quits while the screen shows a game being played, however long it's held" (
  start: PlayTime,
  length: AnyHold,
  presses: List<AnyHold>,
) {
  set_time_limit(120s)
  run_as_written()
  sim.set_max_delay(0ms)
  from = Duration.from_ms(start)
  until = from + Duration.from_ms(length)
  var app = App(7), keys: List<(Duration, Str)> = [(0s, "\r")]
  for press in presses.first_items(5).sorted() {
    keys.push((min(from + Duration.from_ms(press), until), "q"))
  }

  expect sit(edit app, keys, [Hold { from, until }], until + 1s) == :interrupted
}
