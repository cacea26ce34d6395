// Watches what passes between term_ui and the terminal, for what term_ui doesn't tell a view.
import screen_io { ScreenIo }

const ctrl_z = 0x1a

pub data Traffic {
  // How many frames have been sent. The keys that waited through a hold come before the next.
  frames: Int = 0,
  // Whether the latest keys have a Ctrl-Z. The view only gets them after any timers that are due.
  has_ctrl_z: Bool = false,
}

pub shared port Watch = Traffic { latest, note_frame, note_keys }

pub fn Traffic.latest(self) -> Traffic { self }

pub fn Traffic.note_frame(edit self) { @frames += 1 }

pub fn Traffic.note_keys(edit self, keys: [u8]) { @has_ctrl_z = keys.has(ctrl_z) }

pub data WatchedScreen {}

pub WatchedScreen is ScreenIo {
  forward size, palette, is_full_screen, hold, release, write, wait_for_resize, suspend

  fn draw(self, text: Str) -> ScreenIo.draw {
    Watch.note_frame()
    ScreenIo.draw(text)
  }

  fn read(self, max_bytes: Size) -> ScreenIo.read {
    input = ScreenIo.read(max_bytes)
    if input is :bytes(keys) { Watch.note_keys(keys) }
    input
  }
}
