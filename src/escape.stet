// Esc cancels, whatever arrives with it, unless together they spell another key or a paste.
//
// A terminal sends most keys and reports as Esc and a few more bytes, so keys that are typed during
// a wait can be read as one sequence. Each of the ways that could hide an Esc is dealt with here.
import screen_io { ScreenIo }
import extra/term_ui as ui
import extra/tui
import ./app { App }
import ./keys

// With Alt off, Esc and the next key are read as two keys. With the mouse off, any report from it
// must have been typed.
pub fn ui_options() -> ui.Options { ui.Options { uses_mouse: false, uses_alt: false } }

// These can begin a longer sequence, such as an arrow's. So even with Alt off, Esc and one of them
// are read as that key with Alt.
const sequence_openers = ['[', 'O']

pub fn handle(edit app: App) {
  if ui.is_pressed(:escape) { back_out(edit app) }
  for key in sequence_openers {
    if ui.is_pressed(:char(key), mods: :alt) {
      back_out(edit app)
      keys.perform_key(edit app, key)
    }
  }

  ui.on_event(event => {
    if not hides_escape(event) { return false }
    back_out(edit app)
    true
  })
}

fn back_out(edit app: App) {
  match app.mode {
    :browsing => {}
    :dragging(_, _) | :asking(_) => app.cancel()
    :reading_help => app.mode = :browsing
  }
}

// Whether the input began with Esc, and is neither a key nor a paste.
fn hides_escape(event: tui.Event) -> Bool {
  match event {
    :key(_, _) | :paste(_) => false
    :unknown(bytes) => bytes.starts_with("\x1b")
    :mouse(_) | :focus_gained | :focus_lost | :answer(_, _) => true
  }
}

// Esc and `[` followed by `M` or `<` are read as a report from the mouse, and `handle` isn't told
// of one that's off the screen. This doubles that Esc as it's read, which makes it a key.
pub data EscapeDoubler {}

pub EscapeDoubler is ScreenIo {
  fn read(self, max_bytes: Size) -> ScreenIo.read {
    // Reading half leaves room for what's added.
    match ScreenIo.read(max_bytes.ceil_div(2)) {
      :bytes(typed) => :bytes(typed.replace("\x1b[M", "\x1b\x1b[M").replace("\x1b[<", "\x1b\x1b[<"))
      other => other
    }
  }

  forward size, palette, is_full_screen, hold, release, draw, write, wait_for_resize, suspend
}
