// These tests run the real main on a fake terminal. Time is simulated, so waiting takes no time.
import sim
import sockets { FakeSignals }
import system { FakeEnv, FakeLog, FakeStdin, FakeStdout }
import tasks
import unix { FakeTerminal }

with Env = FakeEnv.new(),
  Log = FakeLog.new(),
  Signals = FakeSignals.new(),
  Stdin = FakeStdin { input: [], stays_open: true },
  Stdout, Console = FakeStdout.new(),
  Terminal = FakeTerminal.new()

test "q and then y quit, and the terminal is put back" {
  // If the q were lost, the program would rightly keep running.
  run_as_written()
  Stdin.after(1s, "\r")
  Stdin.after(2s, each("qy", "QY"))
  expect main() == 0 and Terminal.mode is :normal
  expect Stdout.out.contains("Balls")
}

test "Ctrl-C quits at once, and isn't a success" {
  run_as_written()
  Stdin.after(500ms, each("", "\r", "\rp", "\rq"))
  Stdin.after(1s, "\x03")
  expect main() == 130
}

test "the terminal is put back after SIGTERM" {
  run_as_written()  // If the signal were lost, the program would rightly keep running.
  Signals.after(1s, :term)
  _ = main()
  expect Terminal.mode is :normal and Signals.exit_signal == :term
}

test "it says so if there's no terminal" {
  Terminal.attached = false
  expect main() == 1 and Log.lines.any(line => line.contains("can't use the terminal"))
}

// Plays until the second ball has been announced, and returns all that was drawn.
fn drawn_with(arguments: List<Text>) -> List<u8> {
  with Env = FakeEnv { arguments },
      Stdin = FakeStdin { input: [], stays_open: true },
      Stdout, Console = FakeStdout.new() {
    Stdin.after(1s, "\r")
    Stdin.after(9s, "qy")
    expect main() == 0
    copy Stdout.out
  }
}

test "--seed repeats a game, and without it each game is different" {
  run_as_written()
  seven = drawn_with(["--seed", "7"])
  expect seven == drawn_with(["--seed", "7"]) and seven != drawn_with(["--seed", "8"])
  expect drawn_with([]) != drawn_with([])
}

test "a seed that's no whole number of 64 bits is refused, before the screen is taken over" {
  Env.arguments = ["--seed", each("x", "-1", "18446744073709551616")]
  expect main() == 2 and Log.lines.any(line => line.contains("--seed"))
  expect not Terminal.has_set_mode and Stdout.out.is_empty()
}

test "the largest seed shows the title" {
  run_as_written()
  Env.arguments = ["--seed", "18446744073709551615"]
  Stdin.after(1s, "q")
  expect main() == 0 and Stdout.out.contains("SAFE INSIDE THE ELLIPSE")
}

// The rest are about holds. view/hold_up.stet names three of them, which pin term_ui's order.

// A stretch of time in which the terminal takes no output.
data Hold { from: Duration, until: Duration }

fn Hold.new(start_ms: Int, length_ms: Int) -> Hold {
  Hold { from: Duration.from_ms(start_ms), until: Duration.from_ms(start_ms + length_ms) }
}

type HeldOutput { start: MonotonicTime, hold: Hold }

HeldOutput is Stdout {
  forward write, flush

  fn write_unbuffered(self, data: [u8], more_ms: Int) -> Stdout.write_unbuffered {
    now = Clock.monotonic() - @start
    if @hold.from <= now < @hold.until {
      if tasks.sleep(@hold.until - now) is not :woke { return :canceled }
    }

    Stdout.write_unbuffered(data, more_ms)
  }
}

// Presses Enter at once, types each of the keys at its time, and sends SIGTERM at `end`. The hold
// is the only fault.
fn play_through(hold: Hold, keys: [(Duration, Str)], end: Duration) -> (ui.Ending, App) {
  run_as_written()
  var app = App(7)
  with Stdin = FakeStdin { input: [], stays_open: true },
      Signals = FakeSignals.new(),
      Stdout = HeldOutput { start: Clock.monotonic(), hold } {
    Stdin.after(0s, "\r")
    for (time, typed) in keys { Stdin.after(time, typed) }
    Signals.after(end, :term)
    ending = run_on_screen(edit app)
    (ending, app)
  }
}

// Returns the app as it is at `end`, and expects that the keys didn't quit it.
fn app_after(hold: Hold, keys: [(Duration, Str)], end: Duration) -> App {
  (ending, app) = play_through(hold, keys, end)
  expect ending == :interrupted
  app
}

// The fakes deliver a key a little late, and no program could tell that from a later key.
fn deliver_keys_on_time() { sim.set_max_delay(0ms) }

// These are in milliseconds. A PlayTime is from just after Enter to the second countdown.
type PlayTime = Int where 1 <= it <= 7000
type LongHold = Int where 500 <= it <= 5000
type ShortHold = Int where 0 <= it < 200
type AnyHold = Int where 0 <= it <= 1000

// Any keys but Enter and those that end the program.
table Mashed  | keys: Str {
  nothing     | ""
  walk        | "d"
  pause       | "p"
  pause_twice | "pp"
  suspend     | "\x1a"
}

test "a hold of half a second or more pauses the game within a second" (
  start: PlayTime,
  length: LongHold,
  mashed: Mashed,
) {
  set_time_limit(120s)
  hold = Hold(start, length)
  app = app_after(hold, [(hold.until - 1ms, mashed.keys)], hold.until + 2s)
  expect app.phase != :playing and 40ms * app.game.now <= hold.from + 1s
}

test "a hold of under a fifth of a second never pauses it" (start: PlayTime, length: ShortHold) {
  set_time_limit(120s)
  hold = Hold(start, length)
  app = app_after(hold, [], hold.until + 1s)
  expect app.phase == :playing and 40ms * app.game.now >= hold.from + 900ms
}

test "a hold at the title only delays the start" {
  app = app_after(Hold { from: 0s, until: 500ms }, [], 2510ms)
  expect app.phase == :playing and app.game.now == 50
}

test "an Enter at the frozen screen plays on once the hold ends" {
  deliver_keys_on_time()
  (end, tick, ball_count) = each((4_990ms, 74, 0), (5_010ms, 75, 1))
  app = app_after(Hold { from: 1s, until: 3s }, [(2s, "\r")], end)
  expect (app.phase, app.game.now, app.game.balls.size) == (:playing, tick, ball_count)
}

test "Ctrl-Z during a short hold comes before the tick that was delayed" {
  deliver_keys_on_time()
  app = app_after(Hold { from: 4_060ms, until: each(4_120ms, 4_150ms) }, [(4_100ms, "\x1a")], 6s)
  expect app.phase == :paused and app.game.now == 102
}

test "no tick passes after Ctrl-Z, whenever it comes in a hold" (
  start: PlayTime,
  before_key: AnyHold,
  after_key: AnyHold,
) {
  set_time_limit(120s)
  deliver_keys_on_time()
  hold = Hold(start, before_key + after_key)
  pressed = hold.from + Duration.from_ms(before_key)

  // A tick in the very millisecond of the key may come first.
  as_pressed = app_after(hold, [], pressed + 1ms)
  later = app_after(hold, [(pressed, "\x1a")], pressed + 2s)
  expect later.phase != :playing and later.game.now <= as_pressed.game.now
}

test "a q at the frozen screen doesn't quit, but one does as soon as the pause is shown" {
  deliver_keys_on_time()
  hold = Hold { from: 4s, until: each(4_400ms, 6s) }
  expect app_after(hold, [(4_100ms, "q")], 7s).phase == :held_up
  expect play_through(hold, [(4_100ms, "q"), (hold.until + 20ms, "q")], 7s).0 == :quit
}

test "no q quits while the screen shows a game being played, however long it's held" (
  start: PlayTime,
  length: AnyHold,
  presses: List<AnyHold>,
) {
  set_time_limit(120s)
  deliver_keys_on_time()
  hold = Hold(start, length)
  var keys = List<(Duration, Str)>()
  for press in presses.first_items(5).sorted() {
    keys.push((min(hold.from + Duration.from_ms(press), hold.until), "q"))
  }

  expect play_through(hold, keys, hold.until + 1s).0 == :interrupted
}
