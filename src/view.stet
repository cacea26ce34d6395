// Runs the game on a screen, and keeps its time. The parts have the keys, the layout, the wording,
// the pauses and the hold-up.
import screen_io { ScreenIo }
import extra/term_ui as ui
import extra/tui { Key, Run, Style }
import ./app { App, Phase }
import ./canvas
import ./chalk
import ./floor { Direction }
import ./game { Game, starting_lives, ticks_per_second }
import ./scene
import ./title

part view/keys, view/layout, view/messages, view/pauses, view/hold_up

const tick_time = 1s / ticks_per_second

// Runs the view until the player quits. It watches what passes to and from the terminal, for two
// things that term_ui doesn't tell a view.
pub fn run(edit app: App) -> ui.Ending {
  with FrozenScreen = Freeze {}, ScreenIo = FrameWatcher {} {
    with LatestKeys = KeysRead {}, ScreenIo = KeyWatcher {} {
      ui.run(edit app, ui.Options { uses_mouse: false }, (edit draft, edit provider) => {
        with ui.View = edit provider { show(edit draft) }
      })
    }
  }
}

// This runs again after every key or timer, so the state changes only inside a handler.
fn show(edit app: App) {
  pause_at_ctrl_z(edit app)
  ui.with_size((columns, rows) => {
    if columns >= canvas.columns and rows >= needed_rows {
      handle_events(edit app)
      centered(() => draw(app))
    } else {
      ask_for_room(edit app)
    }
  })
}

fn keep_time(edit app: App) {
  pause_if_held_up(edit app)
  if ui.every("tick", tick_time) and not LatestKeys.has_ctrl_z() { app.tick() }
}
