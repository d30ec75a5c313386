// The layout of the screen.
import extra/term_ui as ui
import ./app { App }
import ./grid { meters }
import ./keys
import ./panels
import ./room_view
import ./wording

const side_columns = 34

// This runs several times for each key, so the state changes only in a handler.
pub fn show(edit app: App) {
  ui.with_size((_, rows) => ui.row(height: :fill, () => {
    ui.column(width: :fill, () => {
      room_panel(app)
      panels.shields(app, max(rows / 7, 1))
    })

    ui.column(width: :fixed(side_columns), () => {
      panels.crew(app, max(rows / 4, 1))
      panels.steps(app)
    })
  }))

  ui.label(wording.cursor_line(app))
  keys.handle(edit app)
}

fn room_panel(app: App) {
  room = app.plan().room
  note = if app.shades_without_shields { ", shaded with no shields" } else { "" }
  ui.panel("Room {meters(room.width)} × {meters(room.height)} m{note}", height: :fill, () => {
    ui.canvas((edit frame) => room_view.draw(edit frame, app))
  })

  ui.styled_text(room_view.legend(), wraps: false)
}
