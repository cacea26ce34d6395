// What each key does, on each screen. The clock only runs on the one where a game is played.
part of view

table walking_keys(direction: Direction) -> [Key; 3] {
  :up    => [:up, :char('w'), :char('k')]
  :down  => [:down, :char('s'), :char('j')]
  :left  => [:left, :char('a'), :char('h')]
  :right => [:right, :char('d'), :char('l')]
}

fn handle_events(edit app: App) {
  match app.phase {
    :playing => {
      for direction in Direction.all {
        for key in walking_keys(direction) {
          if is_pressed(key) { app.game.plan_step(direction) }
        }
      }

      if is_pressed(:char('f')) { app.game.plan_dash() }
      if is_pressed(:char(' ')) { app.game.shove() }
      if is_pressed(:char('p')) { app.pause() }
      if is_pressed(:char('q')) { app.pause(:asking) }
      keep_time(edit app)
    }
    :paused => {
      if is_pressed(:char('p')) or is_pressed(:enter) { app.play() }
      if is_pressed(:char('q')) { ui.quit() }
    }
    :asking => {
      if is_pressed(:char('p')) or is_pressed(:enter) { app.play() }
      if is_pressed(:char('y')) { ui.quit() }
    }
    :held_up => handle_held_up_keys(edit app)

    // Space won't do here, since the player may still be shoving as the game ends.
    :title | :over => {
      if is_pressed(:enter) { app.play() }
      if is_pressed(:char('q')) { ui.quit() }
    }
  }
}

// A capital counts as its small letter, so that the keys work with Caps Lock on.
fn is_pressed(key: Key) -> Bool {
  ui.is_pressed(key) or (key is :char(letter) and ui.is_pressed(:char(letter.upper_ascii())))
}
