// The terminal, for a program that has no mouse.
import screen_io { ScreenIo }

// Esc and `[` followed by `M` or `<` are read as a report from the mouse, and the view isn't told
// of one that's off the screen. The mouse is off, so that Esc was typed. Doubling it makes it a
// key.
pub data Keyboard {}

pub Keyboard is ScreenIo {
  fn read(self, max_bytes: Size) -> ScreenIo.read {
    // Reading half leaves room for what's added.
    match ScreenIo.read(max_bytes.ceil_div(2)) {
      :bytes(typed) => :bytes(typed.replace("\x1b[M", "\x1b\x1b[M").replace("\x1b[<", "\x1b\x1b[<"))
      other => other
    }
  }

  forward size, palette, is_full_screen, hold, release, draw, write, wait_for_resize, suspend
}
