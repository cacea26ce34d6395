// What the screen shows, and what each key does.
import screen_io { ScreenIo }
import extra/term_ui as ui
import extra/tui { Key, Run, Style }
import ./app { App, Phase }
import ./canvas
import ./chalk
import ./floor { Direction }
import ./game { Game, starting_lives, ticks_per_second }
import ./scene
import ./title

part view/hold_up, view/ctrl_z

const tick_time = 1s / ticks_per_second

// The table has a line above it and two below.
const needed_rows = canvas.rows + 3

table walking_keys(direction: Direction) -> [Key; 3] {
  :up    => [:up, :char('w'), :char('k')]
  :down  => [:down, :char('s'), :char('j')]
  :left  => [:left, :char('a'), :char('h')]
  :right => [:right, :char('d'), :char('l')]
}

// Runs the view until the player quits. It watches what passes to and from the terminal, for two
// things that term_ui doesn't tell a view.
pub fn run(edit app: App) -> ui.Ending {
  with FrozenScreen = Freeze {}, ScreenIo = FrameWatcher {} {
    with LatestKeys = KeysRead {}, ScreenIo = KeyWatcher {} {
      ui.run(edit app, ui.Options { uses_mouse: false }, (edit draft, edit provider) => {
        with ui.View = edit provider { show(edit draft) }
      })
    }
  }
}

// This runs again after every key or timer, so the state changes only inside a handler.
fn show(edit app: App) {
  pause_at_ctrl_z(edit app)
  ui.with_size((columns, rows) => {
    if columns >= canvas.columns and rows >= needed_rows {
      handle_events(edit app)
      centered(() => draw(app))
    } else {
      if ui.after("too small", 0s) { app.pause() }
      ui.text(
        "The table needs a window of {canvas.columns} by {needed_rows}. Enlarge it, or press q to quit."
      )

      if is_pressed(:char('q')) { ui.quit() }
    }
  })
}

// A capital counts as its small letter, so that the keys work with Caps Lock on.
fn is_pressed(key: Key) -> Bool {
  ui.is_pressed(key) or (key is :char(letter) and ui.is_pressed(:char(letter.upper_ascii())))
}

fn handle_events(edit app: App) {
  match app.phase {
    :playing => {
      for direction in Direction.all {
        for key in walking_keys(direction) {
          if is_pressed(key) { app.game.plan_step(direction) }
        }
      }

      if is_pressed(:char('f')) { app.game.plan_dash() }
      if is_pressed(:char(' ')) { app.game.shove() }
      if is_pressed(:char('p')) { app.pause() }
      if is_pressed(:char('q')) { app.pause(:asking) }
      keep_time(edit app)
    }
    :paused => {
      if is_pressed(:char('p')) or is_pressed(:enter) { app.play() }
      if is_pressed(:char('q')) { ui.quit() }
    }
    :asking => {
      if is_pressed(:char('p')) or is_pressed(:enter) { app.play() }
      if is_pressed(:char('y')) { ui.quit() }
    }
    :held_up => handle_held_up_keys(edit app)

    // Space won't do here, since the player may still be shoving as the game ends.
    :title | :over => {
      if is_pressed(:enter) { app.play() }
      if is_pressed(:char('q')) { ui.quit() }
    }
  }
}

fn keep_time(edit app: App) {
  pause_if_held_up(edit app)
  if ui.every("tick", tick_time) and not LatestKeys.has_ctrl_z() { app.tick() }
}

fn centered(children: fn()) {
  ui.spacer()
  ui.row(height: :fixed(needed_rows), () => {
    ui.spacer()
    ui.column(width: :fixed(canvas.columns), children)
    ui.spacer()
  })

  ui.spacer()
}

fn draw(app: App) {
  if app.phase is :title {
    ui.label("")
    ui.canvas(height: :fixed(canvas.rows), (edit frame) => title.show(edit frame))
  } else {
    status_line(app.game)
    ui.canvas(height: :fixed(canvas.rows), (edit frame) => scene.draw(app.game).show(edit frame))
  }

  message = message_for(app)
  ui.label(message.text, style: message.style, align: :center)
  ui.label(key_help(app.phase), style: Style { dim: true }, align: :center)
}

fn status_line(game: Game) {
  ui.row(() => {
    // The lives are outside this row, since a full line has no room for a gap before them.
    ui.row(gap: 3, () => {
      ui.label("Score {game.score()}", style: Style { bold: true })
      ui.label("Next chalk +{game.chalk_offer()}")
      ui.label("Balls {game.balls.size}")
      ui.label("Safe cells {refuge_size(game)}")
      if game.dens.current is not none { ui.label("Strays {game.strays().size}") }
    })

    ui.spacer()
    hearts = "♥ ".repeat(game.lives) + "♡ ".repeat(starting_lives - game.lives)
    ui.label(hearts, style: Style { color: :red })
  })
}

fn message_for(app: App) -> Run {
  match app.phase {
    :title => Run { text: "" }
    :playing => advice(app.game)
    :paused => Run { text: "Paused", style: Style { bold: true } }
    :held_up => Run { text: "Paused: the screen was held up", style: Style { bold: true } }
    :asking => Run { text: "Quit this game?", style: Style { bold: true } }
    :over => Run { text: final_score(app), style: Style { color: :red, bold: true } }
  }
}

fn final_score(app: App) -> Text {
  pieces = app.game.chalk.gathered.with_noun("piece", "pieces")
  dens = app.game.dens.won.with_noun("den", "dens")
  "Squashed! Score {app.game.score()}: {pieces} of chalk and {dens}. Best {app.best}."
}

// Returns the one thing that the player most needs to know.
fn advice(game: Game) -> Run {
  if game.announced is some(next) {
    seconds = next.seconds_left(game.now)
    return Run {
      text: "New ball in {seconds}. It will take any floor marked ×.",
      style: Style { color: :yellow },
    }
  }

  if game.recent_prize() is some(prize) {
    and_life = if prize.has_life { " and a life" } else { "" }
    return Run {
      text: "You won the den: {prize.points} points{and_life}!",
      style: Style { color: :green, bold: true },
    }
  }

  if game.dens.current is not none { return Run { text: den_advice(game) } }
  if game.has_chalk_bonus() {
    return Run { text: "Watch for a gap, and run for the chalk []." }
  }

  worth = chalk.worth(game.balls.size, has_touched: true)
  Run { text: "Touch the dotted refuge, and the next chalk is worth {worth}." }
}

// Those rows are as far out as the first ball's path, so that shove clears a den wherever it is.
// But some strays never come to them.
fn den_advice(game: Game) -> Str {
  if game.strays().is_empty() {
    "No strays are left. Run to the den!"
  } else if game.now % 400 >= 300 {
    "If a stray never comes to the top or bottom rows, shove it another way."
  } else {
    "To clear the den, shove strays ⇐ or ⇒ in the top or bottom three rows."
  }
}

fn refuge_size(game: Game) -> Int { floor.cells.count(cell => game.ground(cell) is :safe) }

table key_help(phase: Phase) -> Str {
  :title or :playing => "arrows walk   f dash   space shove   p pause   q quit"
  :paused            => "p resume   q quit"
  :held_up           => "enter resume   q quit"
  :asking            => "y quit   p or enter resume"
  :over              => "enter play again   q quit"
}
