// These are on a Session, which has no terminal to freeze. main.tests holds up the real output.

test "a game that's held up for half a second pauses, and only Enter resumes it" {
  var player = Player(7)
  player.wait(25)
  player.hold_up(each(500ms, 1h), each("", "p", "pp", "df ", "qq", "qp"))
  player.press("pP")
  player.wait(50)
  expect player.message() == "Paused: the screen was held up" and player.app.game.now == 25
  expect player.help() == "enter resume   q quit"

  player.press("\r")
  player.wait(49)
  expect player.status().contains("Balls 0")
  player.wait(1)
  expect player.status().contains("Balls 1") and player.app.game.now == 75
  expect player.app.game.beetle.cell.column == 0
}

test "an Enter at the frozen screen plays on, and the first ball still enters on tick 75" {
  var player = Player(7)
  player.wait(25)
  player.hold_up(2s, "\r")
  player.wait(49)
  expect player.status().contains("Balls 0")
  player.wait(1)
  expect player.status().contains("Balls 1") and player.app.game.now == 75
}

test "a hold-up's pause waits behind a window that's too small" {
  var player = Player(7)
  player.wait(25)
  player.hold_up(1s)
  player.press_in_small_window("yp\r")
  expect player.message() == "Paused: the screen was held up" and not player.session.has_quit()
  player.press("p")
  player.wait(5)
  expect player.app.phase == :held_up and player.app.game.now == 25
}

test "a delay of under a fifth of a second doesn't pause it, even just before a tick" {
  var player = Player(7)
  for _ in 0..5 {
    player.session.advance(39ms)
    player.hold_up(199ms)
    player.wait(1)
    expect player.app.phase == :playing
  }
}

test "time that's spent on any other screen doesn't count as being held up" {
  var player = player_at(each(Phase.all.filter(phase => phase is not :playing)))
  screen = player.screen()
  player.hold_up(5s)
  expect player.screen() == screen
  player.press(if player.app.phase is :paused { "p" } else { "\r" })
  player.wait(25)
  expect player.app.phase == :playing and player.app.game.now == 25
}

// Nothing is sent to the terminal while the picture stays the same, so a hold would go unnoticed.
test "the picture changes often enough to notice a hold of half a second" {
  var app = App(each(u64(1), 2, 7)), last = "", changed_on = 0
  app.play()
  while app.phase is :playing and app.game.now < 400 {
    var frame = tui.Frame.new((74, 21))
    scene.draw(app.game).show(edit frame)
    if frame.text() != last { (last, changed_on) = (frame.text(), app.game.now) }
    app.tick()
    expect 500ms - tick_time * (app.game.now - changed_on) > held_up_time
  }
}
