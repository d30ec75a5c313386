// The layout of the screen.
import colors { ColorSupport }
import cores
import extra/term_ui as ui
import extra/tui { Style }
import ./app { App, Form }
import ./doses { Tally }
import ./drags { Motion }
import ./grid { meters }
import ./help
import ./job { Job }
import ./keys
import ./panels
import ./room_view
import ./scene { Scene }
import ./shading { Shading }
import ./wording

const side_columns = 34

// This runs several times for each key, so the state changes only in a handler.
pub fn show(edit app: App, palette: ColorSupport, is_practice: Bool = false) {
  // No key works out walks, doses or rates, so what it did can be saved and drawn before any wait.
  claim Tally.of never called, Job.of never called, Shading.of never called

  scene = Scene.of(app)
  ui.with_size((columns, rows) => ui.row(height: :fill, () => {
    ui.column(width: :fill, () => {
      room_panel(scene, palette, is_practice)
      panels.shields(scene, columns - side_columns, max(rows / 7, 1))
    })

    ui.column(width: :fixed(side_columns), () => {
      panels.crew(scene, side_columns, max(rows / 4, 1))
      if app.lists_largest_steps {
        panels.steps_by_dose(scene, side_columns)
      } else {
        panels.steps_in_order(scene, side_columns)
      }
    })
  }))

  status_line(app, scene)
  match app.mode {
    :browsing => hints(
      "b wall  p pipe  s shield  n new worker  w work spot  a waiting area  t turn",
      "m move  x delete  e edit  u undo  Tab person  [ ] step  ? help  q quit",
    )
    :dragging(drag, _) => hints(drag_hint(drag.motion), "Enter places it. Esc cancels.")
    :asking(_) => question(edit app)
    :reading_help => ui.dialog(
      "help",
      "Low Dose Work Plan (Esc closes this)",
      width: :fixed(80),
      () => {
        help.page()
        keys.handle_in_help(edit app)
      },
    )
  }

  keys.handle(edit app)
}

// A timer comes after the frame that says "Working…", and after all the keys that are waiting, so
// the plans that they pass through are skipped. The work is on another thread so that a signal can
// stop it.
pub fn catch_up(edit app: App) {
  if not (app.is_working() and ui.every("work", 1ms)) { return }
  app = cores.compute(() => {
    var worked_out = copy app
    worked_out.work_out_figures()
    worked_out
  }) else return
}

fn status_line(app: App, scene: Scene) {
  if app.is_working() { return ui.label("Working…", style: Style { bold: true }) }
  if app.notice.is_empty() { return ui.label(wording.cursor_line(scene)) }
  ui.label(app.notice, style: Style { color: :red, bold: true })
}

fn hints(first: Str, second: Str) {
  for line in [first, second] { ui.label(line, style: Style { dim: true }) }
}

fn drag_hint(motion: Motion) -> Text {
  match motion {
    :draw(material) => "Move to the other end of the {material.name}."
    :move(_) | :move_stops => "Move it with the arrows, and watch the doses."
  }
}

fn question(edit app: App) {
  :asking(form) = copy app.mode else return
  field = form.fields[0]
  var typed = form.typed, is_answered = false
  ui.row(gap: 1, () => {
    ui.label("{field.question(app.plan())} [{field.value(app.plan())}]:", style: Style {
      bold: true,
    })

    is_answered = ui.text_input("answer", edit typed)
  })

  ui.label("Enter accepts, or keeps the value in brackets. Esc cancels.", style: Style {
    dim: true,
  })

  app.mode = :asking(Form { ..form, typed })
  if is_answered { app.answer() }
}

fn room_panel(scene: Scene, palette: ColorSupport, is_practice: Bool) {
  room = scene.plan().room
  note = if scene.figures.has_unshielded_shading {
    ", shaded with no shields"
  } else if is_practice {
    ", example, not saved"
  } else {
    ""
  }

  ui.panel("Room {meters(room.width)} × {meters(room.height)} m{note}", height: :fill, () => {
    ui.canvas((edit frame) => room_view.draw(edit frame, scene, palette))
  })

  ui.styled_text(room_view.legend(palette), wraps: false)
}
