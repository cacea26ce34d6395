// Where things go on the screen: a status line, the table, a message and a line of keys.
part of view

// The table has a line above it and two below.
const needed_rows = canvas.rows + 3

fn centered(children: fn()) {
  ui.spacer()
  ui.row(height: :fixed(needed_rows), () => {
    ui.spacer()
    ui.column(width: :fixed(canvas.columns), children)
    ui.spacer()
  })

  ui.spacer()
}

fn draw(app: App) {
  if app.phase is :title {
    ui.label("")
    ui.canvas(height: :fixed(canvas.rows), (edit frame) => title.show(edit frame))
  } else {
    status_line(app.game)
    ui.canvas(height: :fixed(canvas.rows), (edit frame) => scene.draw(app.game).show(edit frame))
  }

  message = message_for(app)
  ui.label(message.text, style: message.style, align: :center)
  ui.label(key_help(app.phase), style: Style { dim: true }, align: :center)
}

fn status_line(game: Game) {
  ui.row(() => {
    // The lives are outside this row, since a full line has no room for a gap before them.
    ui.row(gap: 3, () => {
      ui.label("Score {game.score()}", style: Style { bold: true })
      ui.label("Next chalk +{game.chalk_offer()}")
      ui.label("Balls {game.balls.size}")
      ui.label("Safe cells {refuge_size(game)}")
      if game.dens.current is not none { ui.label("Strays {game.strays().size}") }
    })

    ui.spacer()
    hearts = "♥ ".repeat(game.lives) + "♡ ".repeat(starting_lives - game.lives)
    ui.label(hearts, style: Style { color: :red })
  })
}

fn refuge_size(game: Game) -> Int { floor.cells.count(cell => game.ground(cell) is :safe) }
