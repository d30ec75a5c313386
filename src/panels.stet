// The lists beside the room: the crew's totals, one person's steps, and the advice on shields.
import extra/term_ui as ui
import extra/tui { Frame, Style }
import ./advice { Verdict }
import ./app { App }
import ./plan { Plan, shield_label }
import ./room_view { first_visible }
import ./wording { dose_text }

// If there isn't room for both sides, the left is cut short.
data Line { left: Text, right: Text = "", style: Style = Style {} }

pub fn crew(app: App, max_lines: Size) {
  lines = List.filled_by(app.person_count(), person => Line {
    left: app.name_of(person),
    right: dose_text(app.sheet_of(person).total),
  })

  total = Line { left: "Whole crew", right: dose_text(app.survey.tally.total) }
  listing("Crew, µSv", height_for(lines, max_lines), lines, app.person, total)
}

pub fn steps(app: App) {
  sheet = app.sheet_of(app.person)
  lines = sheet.steps.map(step => Line {
    left: wording.task_text(app, step.activity.task).pad_end(11)
      + wording.time_text(step.activity).pad_start(8),
    right: dose_text(step.dose),
  })

  total = Line { left: "Total", right: dose_text(sheet.total) }
  listing("{app.name_of(app.person)}'s steps, µSv", :fill, lines, app.step, total)
}

pub fn shields(app: App, max_lines: Size) {
  verdicts = app.survey.verdicts
  lines = List.filled_by(verdicts.size, i => verdict_line(app.plan(), i, verdicts[i]))
  total = Line { left: "Whole crew with no shields", right: dose_text(app.survey.unshielded_total) }
  listing("Shields, µSv", height_for(lines, max_lines), lines, app.shield_at_cursor(), total)
}

fn verdict_line(plan: Plan, shield: Size, verdict: Verdict) -> Line {
  (saves, costs) = (dose_text(verdict.saves), dose_text(verdict.costs))
  left = "{shield_label(shield)} saves {saves.pad_start(7)} costs {costs.pad_start(7)}"
  match verdict.outcome {
    :recommended => Line { left, right: "recommended", style: Style { color: :green } }
    :no_net_gain => Line { left, right: "no net gain", style: Style { color: :red } }
    :not_worth_it => Line { left, right: "not worth it", style: Style { color: :red } }
    :in_the_way(worker) => Line {
      left,
      right: "in {tui.truncate(plan.workers[worker].name, 10)}'s way",
      style: Style { color: :yellow },
    }
  }
}

// The border and the total take three rows.
fn height_for(lines: [Line], max_lines: Size) -> ui.Length {
  :fixed(min(lines.size, max_lines) + 3)
}

// The total says so when some lines are scrolled out of sight, since it still includes them.
fn listing(title: Str, height: ui.Length, lines: [Line], selected: Size?, total: Line) {
  ui.panel(title, height: height, () => ui.canvas((edit frame) => {
    shown = min(lines.size, max(frame.rows - 1, 0))
    first = first_visible(selected else 0, shown, lines.size)
    for row, line in lines[first..first + shown] {
      put_line(edit frame, row, line, Style {
        ..line.style,
        reverse: selected == some(first + row),
      })
    }

    more = if shown < lines.size { " ({lines.size - shown} more)" } else { "" }
    put_line(edit frame, shown, Line { ..total, left: total.left + more }, Style { bold: true })
  }))
}

fn put_line(edit frame: Frame, row: Size, line: Line, style: Style) {
  right = tui.truncate(line.right, frame.columns)
  right_column = frame.columns - tui.display_width(right)
  frame.put(0, row, " ".repeat(frame.columns), style)
  frame.put(0, row, tui.truncate(line.left, max(right_column - 1, 0)), style)
  frame.put(right_column, row, right, style)
}
