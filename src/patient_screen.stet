// A screen that waits for a terminal that takes no output, and doesn't block on it. A write that
// blocks can hold up a save, even one on another core.
import screen_io { ScreenIo }
import ./desk { Desk }

pub data PatientScreen {}

pub PatientScreen is ScreenIo {
  forward size, palette, is_full_screen, hold, release, read, wait_for_resize

  // A later frame could show a change that came too late to be kept.
  fn draw(self, text: Str) -> ScreenIo.draw {
    if Desk.is_closed() { :done } else { ScreenIo.draw(text) }
  }

  // This is for tidying up as the screen is left, and leaving it puts all the modes back anyway.
  fn write(self, _text: Str) {}

  fn suspend(self) -> ScreenIo.suspend {
    if wait_for_terminal() { ScreenIo.suspend() } else { :canceled }
  }
}

// Waits until the terminal takes output, as it must before the screen is left, since that blocks.
// Returns false if it was canceled first.
pub fn wait_for_terminal() -> Bool {
  match ScreenIo.draw("\x1b[0m") {  // This changes nothing that's shown.
    :done => true
    :timed_out | :canceled | :malformed => false
  }
}
