// What each key does, apart from Esc, which is in escape.stet.
import extra/term_ui as ui
import extra/tui { Key }
import ./app { App }
import ./escape

const arrows: [(Key, Int, Int); 4] = [(:left, -1, 0), (:right, 1, 0), (:up, 0, -1), (:down, 0, 1)]
const long_stride = 5
const suggested_minutes = 10

pub table Command  | key: Char | help: Str {
  draw_wall        | 'b'       | "build a wall"
  draw_pipe        | 'p'       | "hot pipe"
  draw_shield      | 's'       | "shield"
  add_worker       | 'n'       | "new worker"
  add_work_spot    | 'w'       | "work spot"
  add_waiting_area | 'a'       | "waiting area"
  add_turn         | 't'       | "turn in a route"
  rename_worker    | 'N'       | "rename the worker"
  remove_worker    | 'X'       | "delete the worker"
  edit_allowance   | 'l'       | "the person's allowance"
  choose_fitters   | 'f'       | "who fits the shield"
  move             | 'm'       | "move"
  delete           | 'x'       | "delete"
  edit_values      | 'e'       | "edit values"
  resize_room      | 'r'       | "room size"
  undo             | 'u'       | "undo"
  redo             | 'U'       | "redo"
  earlier_step     | '['       | "earlier step"
  later_step       | ']'       | "later step"
  toggle_largest   | 'o'       | "largest steps, or all"
  next_shield      | 'g'       | "go to the next shield"
  toggle_shading   | 'v'       | "shade with no shields"
  show_help        | '?'       | "this help"
  quit             | 'q'       | "quit"
}

claim every a: Command, b: Command { a == b or a.key != b.key }

pub fn handle(edit app: App) {
  match app.mode {
    :browsing => browse(edit app)
    :dragging(_, _) => {
      steer(edit app)
      if ui.is_pressed(:enter) { app.finish_drag() }
    }
    :reading_help | :asking(_) => {}
  }

  // This is last, because each key that's offered to `on_event` costs a pass of the view.
  escape.handle(edit app)
}

// While a dialog is open, only the keys that are handled inside it count.
pub fn handle_in_help(edit app: App) {
  for key in [Key.enter, :char('?'), :char('q')] {
    if ui.is_pressed(key) { app.mode = :browsing }
  }

  escape.handle(edit app)
}

fn browse(edit app: App) {
  steer(edit app)
  if is_pressed(edit app, :tab) { app.cycle_person(1) }
  if is_pressed(edit app, :tab, :shift) { app.cycle_person(-1) }
  if is_pressed(edit app, :enter) { perform(edit app, :edit_values) }
  for command in Command.all {
    if is_pressed(edit app, :char(command.key)) { perform(edit app, command) }
  }
}

// Does what this character does when no change is half made, if anything.
pub fn perform_key(edit app: App, key: Char) {
  command = Command.all.first_where(command => command.key == key) else return
  app.notice.clear()
  perform(edit app, command)
}

fn perform(edit app: App, command: Command) {
  // Switching the list leaves the plan, its doses, the advice and the selection alone.
  claim if command is :toggle_largest {
    app.plan() == old app.plan()
      and identical(app.figures, old app.figures)
      and identical(app.finished, old app.finished)
      and identical(app.past, old app.past)
      and app.selection == old app.selection
  }

  app.remember_selection()
  match command {
    :draw_wall => app.start_drawing(:wall)
    :draw_pipe => app.start_drawing(:pipe)
    :draw_shield => app.start_drawing(:shield)
    :add_worker => app.add_worker()
    :add_work_spot => app.add_stop(:work(suggested_minutes))
    :add_waiting_area => app.add_stop(:wait(suggested_minutes))
    :add_turn => app.add_stop(:turn)
    :rename_worker => app.rename_worker()
    :remove_worker => app.remove_worker()
    :edit_allowance => app.edit_allowance()
    :choose_fitters => app.choose_fitters()
    :move => app.start_moving()
    :delete => app.delete()
    :edit_values => app.edit_values()
    :resize_room => app.resize_room()
    :undo => app.undo()
    :redo => app.redo()
    :earlier_step => app.cycle_step(-1)
    :later_step => app.cycle_step(1)
    :toggle_largest => app.toggle_largest_steps()
    :next_shield => app.go_to_next_shield()
    :toggle_shading => app.toggle_shielded_shading()
    :show_help => app.mode = :reading_help
    :quit => ui.quit()
  }
}

fn steer(edit app: App) {
  for (key, right, down) in arrows {
    if is_pressed(edit app, key) { app.move_cursor(right, down) }
    if is_pressed(edit app, key, :shift) {
      app.move_cursor(right * long_stride, down * long_stride)
    }
  }
}

// A notice lasts until the next key that does something.
fn is_pressed(edit app: App, key: Key, mods: tui.Mods = :plain) -> Bool {
  if not ui.is_pressed(key, mods: mods) { return false }
  app.notice.clear()
  true
}
