// These tests run the real main on a fake terminal. Time is simulated, so waiting takes no time.
import sockets { FakeSignals }
import system { FakeEnv, FakeLog, FakeStdin, FakeStdout }
import unix { FakeTerminal }

with Env = FakeEnv.new(),
  Log = FakeLog.new(),
  Signals = FakeSignals.new(),
  Stdin = FakeStdin { input: [], stays_open: true },
  Stdout, Console = FakeStdout.new(),
  Terminal = FakeTerminal.new()

test "q or Q quits, and the terminal is put back" {
  // If the q were lost, the program would rightly keep running.
  run_as_written()
  Stdin.after(1s, "\r")
  Stdin.after(2s, each("q", "Q"))
  expect main() == 0 and Terminal.mode is :normal
  expect Stdout.out.contains("Balls")
}

test "Ctrl-C isn't a success" {
  run_as_written()
  Stdin.after(1s, "\x03")
  expect main() == 130
}

test "the terminal is put back after SIGTERM" {
  run_as_written()  // If the signal were lost, the program would rightly keep running.
  Signals.after(1s, :term)
  _ = main()
  expect Terminal.mode is :normal and Signals.exit_signal == :term
}

test "it says so if there's no terminal" {
  Terminal.attached = false
  expect main() == 1 and Log.lines.any(line => line.contains("can't use the terminal"))
}

// Plays until the second ball has been announced, and returns all that was drawn.
fn drawn_with(arguments: List<Text>) -> List<u8> {
  with Env = FakeEnv { arguments },
      Stdin = FakeStdin { input: [], stays_open: true },
      Stdout, Console = FakeStdout.new() {
    Stdin.after(1s, "\r")
    Stdin.after(9s, "q")
    expect main() == 0
    copy Stdout.out
  }
}

test "--seed repeats a game, and without it each game is different" {
  run_as_written()
  seven = drawn_with(["--seed", "7"])
  expect seven == drawn_with(["--seed", "7"]) and seven != drawn_with(["--seed", "8"])
  expect drawn_with([]) != drawn_with([])
}
