// The wording of the two lines below the table.
part of view

// The advice on strays goes round every 16 seconds, and the last 4 have the way that's needed less
// often. That's longer than a countdown's 3, so no countdown can hide all of it.
const advice_cycle_ticks = 16 * ticks_per_second
const other_advice_ticks = 4 * ticks_per_second

fn message_for(app: App) -> Run {
  match app.phase {
    :title => Run { text: "" }
    :playing => advice(app.game)
    :paused => Run { text: "Paused", style: Style { bold: true } }
    :held_up => Run { text: "Paused: the screen was held up", style: Style { bold: true } }
    :asking => Run { text: "Quit this game?", style: Style { bold: true } }
    :over => Run { text: final_score(app), style: Style { color: :red, bold: true } }
  }
}

fn final_score(app: App) -> Text {
  pieces = app.game.chalk.gathered.with_noun("piece", "pieces")
  dens = app.game.dens.won.with_noun("den", "dens")
  "Squashed! Score {app.game.score()}: {pieces} of chalk and {dens}. Best {app.best}."
}

// Returns the one thing that the player most needs to know.
fn advice(game: Game) -> Run {
  if game.announced is some(next) {
    seconds = next.seconds_left(game.now)
    return Run {
      text: "New ball in {seconds}. It will take any floor marked ×.",
      style: Style { color: :yellow },
    }
  }

  if game.recent_prize() is some(prize) {
    and_life = if prize.has_life { " and a life" } else { "" }
    return Run {
      text: "You won the den: {prize.points} points{and_life}!",
      style: Style { color: :green, bold: true },
    }
  }

  if game.dens.current is not none { return Run { text: den_advice(game) } }
  if game.has_chalk_bonus() {
    return Run { text: "Watch for a gap, and run for the chalk []." }
  }

  worth = chalk.worth(game.balls.size, has_touched: true)
  Run { text: "Touch the dotted refuge, and the next chalk is worth {worth}." }
}

// The top and bottom rows are as far out as the first ball's path, so a shove along them clears a
// den wherever it is. But some strays never come to them.
fn den_advice(game: Game) -> Str {
  if game.strays().is_empty() {
    "No strays are left. Run to the den!"
  } else if game.now % advice_cycle_ticks >= advice_cycle_ticks - other_advice_ticks {
    "If a stray never comes to the top or bottom rows, shove it another way."
  } else {
    "To clear the den, shove strays ⇐ or ⇒ in the top or bottom three rows."
  }
}

table key_help(phase: Phase) -> Str {
  :title or :playing => "arrows walk   f dash   space shove   p pause   q quit"
  :paused            => "p resume   q quit"
  :held_up           => "enter resume   q quit"
  :asking            => "y quit   p or enter resume"
  :over              => "enter play again   q quit"
}
