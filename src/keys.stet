// What each key does.
import extra/term_ui as ui
import extra/tui { Key }
import ./app { App }

const arrows: [(Key, Int, Int); 4] = [(:left, -1, 0), (:right, 1, 0), (:up, 0, -1), (:down, 0, 1)]
const long_stride = 5

pub fn handle(edit app: App) {
  for (key, right, down) in arrows {
    if ui.is_pressed(key) { app.move_cursor(right, down) }
    if ui.is_pressed(key, mods: :shift) { app.move_cursor(right * long_stride, down * long_stride) }
  }

  if ui.is_pressed(:tab) { app.cycle_person(1) }
  if ui.is_pressed(:tab, mods: :shift) { app.cycle_person(-1) }
  if ui.is_pressed(:char(']')) { app.cycle_step(1) }
  if ui.is_pressed(:char('[')) { app.cycle_step(-1) }
  if ui.is_pressed(:char('g')) { app.go_to_next_shield() }
  if ui.is_pressed(:char('v')) { app.toggle_shielded_shading() }
  if ui.is_pressed(:char('q')) { ui.quit() }
}
