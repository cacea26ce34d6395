// The pauses that are watched for on every screen: a window that's too small, and Ctrl-Z. Those by
// p and q are in keys.stet.
part of view

// This takes the place of the whole screen, so the only key that works is q.
fn ask_for_room(edit app: App) {
  if ui.after("too small", 0s) { app.pause() }
  ui.text(
    "The table needs a window of {canvas.columns} by {needed_rows}. Enlarge it, or press q to quit."
  )

  if is_pressed(:char('q')) { ui.quit() }
}

const ctrl_z_byte = 0x1a

// The key is passed on, so that it still suspends the program.
fn pause_at_ctrl_z(edit app: App) {
  ui.intercept_keys(event => {
    if event is :key(:char('z'), :ctrl) { app.pause() }
    false
  })
}

// A tick that's due comes before the view is given a key that has been read, in the order that
// hold_up.stet sets out. So `keep_time` asks here, and skips that tick.
shared port LatestKeys = KeysRead { has_ctrl_z, record }

data KeysRead { had_ctrl_z: Bool = false }

fn KeysRead.has_ctrl_z(self) -> Bool { @had_ctrl_z }

fn KeysRead.record(edit self, keys: [u8]) { @had_ctrl_z = keys.has(ctrl_z_byte) }

data KeyWatcher {}

KeyWatcher is ScreenIo {
  forward size, palette, is_full_screen, hold, release, draw, write, wait_for_resize, suspend

  fn read(self, max_bytes: Size) -> ScreenIo.read {
    input = ScreenIo.read(max_bytes)
    if input is :bytes(keys) { LatestKeys.record(keys) }
    input
  }
}
