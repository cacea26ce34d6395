// Types into the built program, PROGRAM, on a terminal of its own, and checks what it draws.
//
// Keep this to starting, suspending and quitting. Test whole screens with a ui.Session.
import exec
import net
import settings
import tasks
import extra/tui

// Plays the program's output on `screen`, which is a terminal emulator, until that shows `text`.
fn wait_for(terminal: net.Conn, edit screen: tui.Pane, text: Str) {
  while not screen.frame(0).text().contains(text) {
    output = tasks.limit_waits(10s, () => terminal.next()) catch _ { none }
    _ = screen.push(output else panic("it didn't show {text}, but {screen.frame(0).text()}"))
  }
}

// Runs a command, types each of the keys and waits for its text, and then quits the game.
fn play(command: exec.Command, steps: [(Str, Str)]) {
  options = exec.Start {
    input: :terminal,
    output: :terminal,
    error: :terminal,
    rows: 24,
    columns: 80,
    input_permit: exec.any_input(),
  }

  :started(child) = exec.start(command, options) else panic("it didn't start")
  terminal = Exec.stream(child, :input) else panic("it has no terminal")
  var screen = tui.Pane.new(80, 24, 0)
  for (keys, text) in steps {
    terminal.add(keys.bytes)
    wait_for(terminal, edit screen, text)
  }

  terminal.add("qy".bytes)

  // Read to the end, since it can't end while the terminal's buffer is full.
  while tasks.limit_waits(10s, () => terminal.next()) is not none {}
  if not exec.wait_for_end(child) is :exited(0) { panic("it didn't end cleanly") }
}

fn main() {
  program = settings.program("PROGRAM") else panic("PROGRAM isn't set")
  play(program, [("", "Press Enter"), ("\r", "New ball in"), ("", "Balls 1")])

  // Only a real shell shows that Ctrl-Z stops the program, and how `fg` brings it back. The printf
  // clears the screen, so that the first "Stopped" can't pass for the second.
  play("sh -i", [
    ("\"$PROGRAM\"\r", "Press Enter"),
    ("\x1a", "Stopped"),
    ("printf '\\033[2J'; fg\r", "Press Enter"),
    ("\r", "New ball in 2"),
    ("\x1a", "Stopped"),
    ("sleep 3; echo slept $((1 + 2))\r", "slept 3"),
    ("fg; exit\r", "Paused"),
    ("", "Balls 0"),
    ("p", "Balls 1"),
  ])
}
