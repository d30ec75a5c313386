// How the screen words numbers and the things in a plan.
import unicode
import extra/tui
import ./agenda { Task }
import ./doses { Dose }
import ./floor { Fixture }
import ./grid { meters }
import ./job { Activity }
import ./plan { Plan, Purpose, shield_label, stop_label }
import ./radiation { Rate, nano_per_micro }
import ./scene { Scene }

pub fn dose_text(dose: Dose) -> Text { dose.text().with_commas() }

// Names that begin alike often differ at the end, as "Technician 1" and "Technician 2" do.
const kept_at_end = 3

// Puts a name between two texts. If that's wider than `columns`, the name loses its middle.
pub fn with_name(before: Str, name: Str, after: Str, columns: Int) -> Text {
  room = max(columns - tui.display_width(before) - tui.display_width(after), 0)
  end = unicode.graphemes(name).list().last_items(kept_at_end).join("")
  room_for_start = room - tui.display_width(end)
  if tui.display_width(name) <= room or room_for_start < 1 {
    return "{before}{tui.truncate(name, room)}{after}"
  }

  "{before}{tui.truncate(name, room_for_start)}{end}{after}"
}

expect with_name("", "Technician 2", "", 5) == "T…n 2"
expect with_name("", "Technician 2", "", 4) == "…n 2"
expect with_name("", "Technician 2", "", 3) == "Te…"

pub fn time_text(activity: Activity) -> Text {
  match activity.task {
    :work(_) | :wait(_) | :install(_) | :remove(_) => "{activity.seconds / 60} min"
    :walk_to(_) | :walk_to_shield(_) | :walk_out => "{activity.seconds} s  "
  }
}

// Words one of the selected person's tasks.
pub fn task_text(scene: Scene, task: Task) -> Text {
  match task {
    :walk_to(i) => "Walk to {stop_label(scene.stops(), i)}"
    :work(i) => "Work at {stop_label(scene.stops(), i)}"
    :wait(i) => "Wait at {stop_label(scene.stops(), i)}"
    :walk_to_shield(i) => "Walk to {shield_label(i)}"
    :install(i) => "Install {shield_label(i)}"
    :remove(i) => "Remove {shield_label(i)}"
    :walk_out => "Walk out"
  }
}

// This rounds up to a tenth, as doses are.
fn rate_text(rate: Rate) -> Text {
  tenths = rate.ceil_div(nano_per_micro / 10)
  "{(tenths / 10).with_commas()}.{tenths % 10} µSv/h"
}

expect rate_text(1_234_401) == "1,234.5 µSv/h" and rate_text(0) == "0.0 µSv/h"

// Says where the cursor is, and what's there.
pub fn cursor_line(scene: Scene) -> Text {
  cursor = scene.cursor
  var parts: List<Text> = [
    "{meters(cursor.x)}, {meters(cursor.y)} m",
    rate_text(scene.figures.shading.at(cursor)),
  ]
  if scene.survey().layout.floor.at(cursor) is some(fixture) {
    parts.push(fixture_text(scene.plan(), fixture))
  }

  for worker in scene.plan().workers {
    for stop in worker.stops {
      if stop.square == cursor { parts.push("{worker.name} {purpose_text(stop.purpose)}") }
    }
  }

  parts.join(" · ")
}

fn purpose_text(purpose: Purpose) -> Text {
  match purpose {
    :work(minutes) => "works {minutes} min"
    :wait(minutes) => "waits {minutes} min"
    :turn => "turns"
  }
}

fn fixture_text(plan: Plan, fixture: Fixture) -> Text {
  match fixture {
    :door => "Door"
    :wall(_) => "Wall"
    :pipe(i) => "Pipe, each square {plan.pipes[i].strength.with_commas()} µSv/h at 1 m"
    :shield(i) => {
      shield = plan.shields[i]
      times = "{shield.install_minutes} min to install, {shield.removal_minutes} to remove"
      "{shield_label(i)} passes {shield.passes_percent}%, {times}"
    }
  }
}
