// Draws the room from above.
import extra/tui { Frame, Style }
import ./app { App }
import ./grid { Square }

// Two columns of a terminal are about as wide as one row is high.
const columns_per_square = 2

pub fn draw(edit frame: Frame, app: App) {
  room = app.plan.room
  across = frame.columns / columns_per_square
  left = first_visible(app.cursor.x, across, room.width)
  top = first_visible(app.cursor.y, frame.rows, room.height)
  for y in top..min(top + frame.rows, room.height) {
    for x in left..min(left + across, room.width) {
      square = Square { x, y }
      glyph = if square == app.plan.door { "Dr" } else { "· " }
      style = Style { reverse: square == app.cursor }
      frame.put((x - left) * columns_per_square, y - top, glyph, style)
    }
  }
}

// Scrolls a room that doesn't fit, so that the cursor stays near the middle.
fn first_visible(cursor: Size, visible: Size, total: Size) -> Size {
  claim if visible > 0 and cursor < total { result <= cursor < result + visible }

  (cursor - visible / 2).clamp(0, max(total - visible, 0))
}
