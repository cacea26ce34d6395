// What the screen shows, and what each key does.
import extra/term_ui as ui
import extra/tui { Key, Run, Style }
import ./app { App, Phase }
import ./canvas
import ./chalk
import ./floor { Direction }
import ./game { Game, starting_lives, ticks_per_second }
import ./scene
import ./title
import ./traffic { Traffic }

const tick_time = 1s / ticks_per_second

// A game that goes this long without a tick is held up. A delay of a fifth of a second leaves 240
// ms between ticks at most. A terminal that takes no output for half a second leaves over 300, even
// though it's only noticed at the next change to the picture.
const held_up_time = 300ms

// The table has a line above it and two below.
const needed_rows = canvas.rows + 3

table walking_keys(direction: Direction) -> [Key; 3] {
  :up    => [:up, :char('w'), :char('k')]
  :down  => [:down, :char('s'), :char('j')]
  :left  => [:left, :char('a'), :char('h')]
  :right => [:right, :char('d'), :char('l')]
}

// This runs again after every key or timer, so the state changes only inside a handler.
pub fn show(edit app: App, traffic: Traffic) {
  // Ctrl-Z is passed on, so that it still suspends the program.
  ui.intercept_keys(event => {
    if event is :key(:char('z'), :ctrl) { app.pause() }
    false
  })

  ui.with_size((columns, rows) => {
    if columns >= canvas.columns and rows >= needed_rows {
      handle_events(edit app, traffic)
      centered(() => draw(app))
    } else {
      if ui.after("too small", 0s) { app.pause() }
      ui.text(
        "The table needs a window of {canvas.columns} by {needed_rows}. Enlarge it, or press q to quit."
      )

      if is_pressed(:char('q')) { ui.quit() }
    }
  })
}

// A capital counts as its small letter, so that the keys work with Caps Lock on.
fn is_pressed(key: Key) -> Bool {
  ui.is_pressed(key) or (key is :char(letter) and ui.is_pressed(:char(letter.upper_ascii())))
}

fn handle_events(edit app: App, traffic: Traffic) {
  match app.phase {
    :playing => {
      for direction in Direction.all {
        for key in walking_keys(direction) {
          if is_pressed(key) { app.game.plan_step(direction) }
        }
      }

      if is_pressed(:char('f')) { app.game.plan_dash() }
      if is_pressed(:char(' ')) { app.game.shove() }
      if is_pressed(:char('p')) { app.pause() }
      if is_pressed(:char('q')) { app.pause(:asking) }
      keep_time(edit app, traffic)
    }
    :paused => {
      if is_pressed(:char('p')) or is_pressed(:enter) { app.play() }
      if is_pressed(:char('q')) { ui.quit() }
    }
    :asking => {
      if is_pressed(:char('p')) or is_pressed(:enter) { app.play() }
      if is_pressed(:char('y')) { ui.quit() }
    }

    // Keys that were typed at the frozen screen arrive here, though they were meant for the game.
    // So p doesn't resume it, and q only quits once this pause has been shown.
    :held_up => {
      if is_pressed(:enter) { app.play() }

      // The key is asked for first, since term_ui only offers one that the last frame asked for.
      if is_pressed(:char('q')) and traffic.frames > app.frozen_frame { ui.quit() }
    }

    // Space won't do here, since the player may still be shoving as the game ends.
    :title | :over => {
      if is_pressed(:enter) { app.play() }
      if is_pressed(:char('q')) { ui.quit() }
    }
  }
}

// A timer that's named for the tick starts afresh with each one, and whenever the game resumes.
fn keep_time(edit app: App, traffic: Traffic) {
  if ui.after("held up at {app.game.now}", held_up_time) {
    app.pause(:held_up)
    app.frozen_frame = traffic.frames
  }

  if ui.every("tick", tick_time) and not traffic.has_ctrl_z { app.tick() }
}

fn centered(children: fn()) {
  ui.spacer()
  ui.row(height: :fixed(needed_rows), () => {
    ui.spacer()
    ui.column(width: :fixed(canvas.columns), children)
    ui.spacer()
  })

  ui.spacer()
}

fn draw(app: App) {
  if app.phase is :title {
    ui.label("")
    ui.canvas(height: :fixed(canvas.rows), (edit frame) => title.show(edit frame))
  } else {
    status_line(app.game)
    ui.canvas(height: :fixed(canvas.rows), (edit frame) => scene.draw(app.game).show(edit frame))
  }

  message = message_for(app)
  ui.label(message.text, style: message.style, align: :center)
  ui.label(key_help(app.phase), style: Style { dim: true }, align: :center)
}

fn status_line(game: Game) {
  ui.row(() => {
    // The lives are outside this row, since a full line has no room for a gap before them.
    ui.row(gap: 3, () => {
      ui.label("Score {game.score()}", style: Style { bold: true })
      ui.label("Next chalk +{game.chalk_offer()}")
      ui.label("Balls {game.balls.size}")
      ui.label("Safe cells {refuge_size(game)}")
      if game.dens.current is not none { ui.label("Strays {game.strays().size}") }
    })

    ui.spacer()
    hearts = "♥ ".repeat(game.lives) + "♡ ".repeat(starting_lives - game.lives)
    ui.label(hearts, style: Style { color: :red })
  })
}

fn message_for(app: App) -> Run {
  match app.phase {
    :title => Run { text: "" }
    :playing => advice(app.game)
    :paused => Run { text: "Paused", style: Style { bold: true } }
    :held_up => Run { text: "Paused: the screen was held up", style: Style { bold: true } }
    :asking => Run { text: "Quit this game?", style: Style { bold: true } }
    :over => Run { text: final_score(app), style: Style { color: :red, bold: true } }
  }
}

fn final_score(app: App) -> Text {
  pieces = app.game.chalk.gathered.with_noun("piece", "pieces")
  dens = app.game.dens.won.with_noun("den", "dens")
  "Squashed! Score {app.game.score()}: {pieces} of chalk and {dens}. Best {app.best}."
}

// Returns the one thing that the player most needs to know.
fn advice(game: Game) -> Run {
  if game.announced is some(next) {
    seconds = next.seconds_left(game.now)
    return Run {
      text: "New ball in {seconds}. It will take any floor marked ×.",
      style: Style { color: :yellow },
    }
  }

  if game.recent_prize() is some(prize) {
    and_life = if prize.has_life { " and a life" } else { "" }
    return Run {
      text: "You won the den: {prize.points} points{and_life}!",
      style: Style { color: :green, bold: true },
    }
  }

  if game.dens.current is not none { return Run { text: den_advice(game) } }
  if game.has_chalk_bonus() {
    return Run { text: "Watch for a gap, and run for the chalk []." }
  }

  worth = chalk.worth(game.balls.size, has_touched: true)
  Run { text: "Touch the dotted refuge, and the next chalk is worth {worth}." }
}

// Those rows are as far out as the first ball's path, so that shove clears a den wherever it is.
// But some strays never come to them.
fn den_advice(game: Game) -> Str {
  if game.strays().is_empty() {
    "No strays are left. Run to the den!"
  } else if game.now % 400 >= 300 {
    "If a stray never comes to the top or bottom rows, shove it another way."
  } else {
    "To clear the den, shove strays ⇐ or ⇒ in the top or bottom three rows."
  }
}

fn refuge_size(game: Game) -> Int { floor.cells.count(cell => game.ground(cell) is :safe) }

table key_help(phase: Phase) -> Str {
  :title or :playing => "arrows walk   f dash   space shove   p pause   q quit"
  :paused            => "p resume   q quit"
  :held_up           => "enter resume   q quit"
  :asking            => "y quit   p or enter resume"
  :over              => "enter play again   q quit"
}
