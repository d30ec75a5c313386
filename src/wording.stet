// How the screen words numbers and the things in a plan.
import ./app { App }
import ./floor { Fixture }
import ./grid { meters }
import ./plan { Plan, shield_label }
import ./radiation { Rate, nano_per_micro }

// This rounds up to a tenth, as doses are.
fn rate_text(rate: Rate) -> Text {
  tenths = rate.ceil_div(nano_per_micro / 10)
  "{(tenths / 10).with_commas()}.{tenths % 10} µSv/h"
}

expect rate_text(1_234_401) == "1,234.5 µSv/h" and rate_text(0) == "0.0 µSv/h"

// Says where the cursor is, and what's there.
pub fn cursor_line(app: App) -> Text {
  cursor = app.cursor
  var parts: List<Text> = [
    "{meters(cursor.x)}, {meters(cursor.y)} m",
    rate_text(app.shading.at(cursor)),
  ]
  if app.survey.floor.at(cursor) is some(fixture) { parts.push(fixture_text(app.plan(), fixture)) }
  parts.join(" · ")
}

fn fixture_text(plan: Plan, fixture: Fixture) -> Text {
  match fixture {
    :door => "Door"
    :wall(_) => "Wall"
    :pipe(i) => "Pipe, each square {plan.pipes[i].strength.with_commas()} µSv/h at 1 m"
    :shield(i) => {
      shield = plan.shields[i]
      times = "{shield.install_minutes} min to install, {shield.removal_minutes} to remove"
      "{shield_label(i)} passes {shield.passes_percent}%, {times}"
    }
  }
}
