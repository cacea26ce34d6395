// A hold-up: the terminal takes no output, or the program is stopped, so the screen freezes. The
// game then pauses by itself, and keys that were typed at the frozen screen can't lose it.
//
// When a hold ends, term_ui catches up in this order:
//
// 1. It reads the keys that were typed during the hold.
// 2. It runs the timers that are due. After a long hold, that pauses the game.
// 3. It gives the view those keys. So they land in the pause, though they were meant for the game.
// 4. It sends the next frame, which is the first to show the pause.
//
// This file relies on that order, and so does Ctrl-Z in pauses.stet, but term_ui doesn't document
// it. These tests in main.tests pin it, and test/hold.py tries holds on a real terminal:
//
// - 1 before 2: "Ctrl-Z during a short hold comes before the tick that was delayed"
// - 2 before 3: "an Enter at the frozen screen plays on once the hold ends"
// - 3 before 4: "a q at the frozen screen doesn't quit, but one does as soon as the pause is shown"
part of view

// A game that goes this long without a tick is held up. A delay of a fifth of a second leaves 240
// ms between ticks at most. A terminal that takes no output for half a second leaves over 300, even
// though it's only noticed at the next change to the picture.
const held_up_time = 300ms

// A timer that's named for the tick starts afresh with each one, and whenever the game resumes.
fn pause_if_held_up(edit app: App) {
  if ui.after("held up at {app.game.now}", held_up_time) {
    app.pause(:held_up)
    FrozenScreen.freeze()
  }
}

// A p that was meant to pause the game mustn't resume it, so only Enter does. A q that was meant to
// ask first mustn't quit, so it's ignored until the pause has been shown.
fn handle_held_up_keys(edit app: App) {
  if is_pressed(:enter) { app.play() }

  // The key is asked for first, since term_ui only offers one that the last frame asked for.
  if is_pressed(:char('q')) and not FrozenScreen.is_frozen() { ui.quit() }
}

// The screen counts as frozen from the hold-up's pause until the next frame is sent.
shared port FrozenScreen = Freeze { is_frozen, freeze, thaw }

data Freeze { awaits_frame: Bool = false }

fn Freeze.is_frozen(self) -> Bool { @awaits_frame }

fn Freeze.freeze(edit self) { @awaits_frame = true }

fn Freeze.thaw(edit self) { @awaits_frame = false }

data FrameWatcher {}

FrameWatcher is ScreenIo {
  forward size, palette, is_full_screen, hold, release, write, read, wait_for_resize, suspend

  fn draw(self, text: Str) -> ScreenIo.draw {
    FrozenScreen.thaw()
    ScreenIo.draw(text)
  }
}
