// The layout of the screen.
import extra/term_ui as ui
import ./app { App }
import ./grid { meters }
import ./keys
import ./room_view

// This runs several times for each key, so the state changes only in a handler.
pub fn show(edit app: App) {
  room = app.plan.room
  ui.panel("Room {meters(room.width)} × {meters(room.height)} m", height: :fill, () => {
    ui.canvas((edit frame) => room_view.draw(edit frame, app))
  })

  ui.label("{meters(app.cursor.x)}, {meters(app.cursor.y)} m")
  keys.handle(edit app)
}
