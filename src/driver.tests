// Runs the editor with no terminal, for the tests of the screen and the keys.
import extra/term_ui as ui
import extra/tui { Frame }
import ./app { App }
import ./doses { Sheet }
import ./grid { Square }
import ./plan { Plan }
import ./survey { Survey }
import ./view

pub data Driver { app: App, session: ui.Session }

pub fn Driver.new(plan: Plan, size: (Int, Int) = (80, 24)) -> Driver {
  Driver { app: App.new(Survey.of(plan)), session: ui.Session.new(size) }
}

pub fn Driver.sheet_of(self, person: Size) -> read Sheet {
  @app.figures.survey.tally.sheets[person]
}

pub fn Driver.frame(edit self) -> Frame {
  @session.render((edit provider) => with ui.View = edit provider {
    view.show(edit @app, :ansi256)
    view.catch_up(edit @app)
  })
}

// Returns the screen with each run of spaces as one, so that a test needn't know the columns.
pub fn Driver.words_after(edit self, keys: Str) -> Text { @press(keys).words().list().join(" ") }

// Moves the cursor with the arrows, and returns the text on the screen.
pub fn Driver.go_to(edit self, square: Square) -> Text {
  (right, down) = (square.x - @app.cursor.x, square.y - @app.cursor.y)
  across = (if right > 0 { "→" } else { "←" }).repeat(right.abs())
  @press(across + (if down > 0 { "↓" } else { "↑" }).repeat(down.abs()))
}

// Types the keys, with ←, →, ↑ and ↓ for the arrows, and returns the very next screen.
pub fn Driver.first_screen_after(edit self, keys: Str) -> Text {
  across = keys.replace("←", "\x1b[D").replace("→", "\x1b[C")
  @session.send_keys(across.replace("↑", "\x1b[A").replace("↓", "\x1b[B"), uses_alt: false)
  @frame().text()
}

// Types the keys, and returns the text on the screen once the figures have caught up.
pub fn Driver.press(edit self, keys: Str) -> Text {
  _ = @first_screen_after(keys)
  @session.advance(1ms)
  @frame().text()
}

// Types the keys, after which each of these has to be a whole row of some list.
pub fn Driver.expect_rows(edit self, keys: Str, rows: [Str]) {
  screen = @words_after(keys)
  for row in rows { expect screen.contains("│{row}│") }
}

// Returns the rows of the right-hand panel with this title. The last is its total.
pub fn panel_rows(screen: Str, title: Str) -> List<Text> {
  rows = screen.lines()
  top = rows.find_where(row => row.contains(title)) else panic("{title} isn't shown")
  height = rows[top + 1..].find_where(row => not row.ends_with("│")) else panic("there's no end")
  cells = rows[top + 1..][..height].map(row => {
    cell = row.trim_suffix("│").split_text("│").last() else panic("there's no border")
    cell.words().list().join(" ")
  })

  cells.filter(cell => not cell.is_empty())
}

// Returns the number at the end of a row of the right-hand panels, in tenths.
pub fn last_number(row: Str) -> Int {
  word = row.trim_suffix("│").words().last() else panic("the row is blank")
  word.replace(",", "").replace(".", "").to_int() else panic("{word} isn't a dose")
}
