import ./builders { at, point, shield, worker }
import ./corridor { corridor }
import ./driver { Driver, last_number, panel_rows }
import ./example
import ./plan { Plan, Stop }
import ./rooms { valve_room }
import ./survey { Survey }

fn first_sheet(plan: Plan) -> Sheet { Survey.of(plan).tally.sheets[0] }

test "the largest step is first, and of two equal ones, the earlier" {
  expect largest_steps(first_sheet(example.pump_room()))
    == Largest { listed: [1, 3, 0, 2, 4], rest: 0 }
}

test "someone with no steps has none listed" {
  expect largest_steps(first_sheet(Plan.empty())) == Largest { listed: [], rest: 0 }
}

// Five times over, takes the first step that no other is larger than.
fn model_largest(sheet: Sheet) -> Largest {
  var left: List<Size> = List.filled_by(sheet.steps.size, i => i), listed = List<Size>()
  for _ in 0..5 {
    next =
      left.find_where(i => left.all(j => sheet.steps[j].dose <= sheet.steps[i].dose)) else break
    listed.push(left[next])
    left.remove(next)
  }

  Largest { listed, rest: left.sum(i => sheet.steps[i].dose) }
}

// There are few places and times, so that many steps tie.
type Place = Int where 3 <= it <= 6
type Stay = Int where 0 <= it <= 3

test "the largest steps of any route are those of a slow model" (visits: List<(Place, Stay)>) {
  var plan = corridor(1, [])
  plan.workers[0].stops =
    visits.map(((x, minutes)) => Stop { square: at(x, 0), purpose: :work(minutes) })
  sheet = first_sheet(plan)
  expect largest_steps(sheet) == model_largest(sheet)
}

// Types the keys, and returns the rows of this person's largest steps.
fn Driver.largest_after(edit self, keys: Str, name: Str) -> List<Text> {
  panel_rows(@press(keys), "╭ {name}'s largest steps, µSv ")
}

// Returns the highlighted rows of the right-hand lists. The first is the selected person's.
fn Driver.highlighted(edit self) -> List<Text> {
  runs = @frame().runs().flat_map(row => row)
  rows = runs.filter(run => run.style.reverse and run.text.char_count() == 32)
  rows.map(run => run.text.words().list().join(" "))
}

test "o lists Ana's largest steps, and o again goes back" {
  var driver = Driver.new(example.pump_room())
  before = driver.press("")
  expect before.contains("Ana's steps, µSv")
  expect driver.largest_after("o", "Ana") == [
    "Work at W1 75 min 92.5",
    "Work at W2 15 min 24.6",
    "Walk to W1 21 s 0.3",
    "Walk to W2 6 s 0.2",
    "Walk out 17 s 0.2",
    "Total 117.8",
  ]

  expect driver.press("o") == before
  expect driver.highlighted() == ["Ana 117.8", "Walk out 17 s 0.2"]
}

test "the list stays on for another person, and follows an allowance, an edit and an undo" {
  var driver = Driver.new(example.pump_room())
  var rows: List<Text> = [
    "Wait at A1 40 min 246.0",
    "Work at W2 35 min 43.2",
    "Walk to A1 24 s 0.6",
    "Walk to W2 7 s 0.5",
    "Walk out 21 s 0.3",
    "Total 290.6",
  ]
  expect driver.largest_after("o\t", "Ben") == rows
  rows[3] = "Walk to W2 7 s ! 0.5"
  expect driver.largest_after("l247\r", "Ben") == rows

  _ = driver.go_to(at(16, 9))
  shorter = driver.largest_after("e5\r", "Ben")
  expect shorter[..2] == ["Work at W2 35 min 43.2", "Wait at A1 5 min 30.8"]
  expect shorter[5] == "Total 75.4" and not driver.press("").contains("!")
  expect driver.largest_after("u", "Ben") == rows
}

test "the list follows a shield while it's being moved" {
  var driver = Driver.new(example.pump_room())
  before = driver.largest_after("o\t\tg", "Fitter")
  moved = driver.largest_after("m←←", "Fitter")
  var fresh = Driver.new(driver.app.plan())
  expect moved != before and moved == fresh.largest_after("o\t\t", "Fitter")
  expect driver.largest_after("\x1b", "Fitter") == before
}

test "no step is highlighted and there's no stay time, until ] goes back" {
  var driver = Driver.new(example.pump_room())
  driver.expect_rows("\tl247\r]]", ["Stay time 32 min "])
  expect not driver.press("o").lower_ascii().contains("stay time")
  expect driver.highlighted() == ["Ben 290.6 of 247 over"]
  expect driver.press("]").contains("Ben's steps, µSv")
  expect driver.highlighted() == ["Ben 290.6 of 247 over", "Walk to W2 7 s ! 0.5"]
}

fn ana_alone() -> Plan {
  var plan = valve_room()
  plan.workers.truncate(1)
  plan
}

// Ana works 240 minutes, waits 20 and works 60, all on one square.
fn three_visits() -> Plan {
  var plan = ana_alone()
  plan.workers[0].stops.push(Stop { square: at(11, 6), purpose: :wait(20) })
  plan.workers[0].stops.push(Stop { square: at(11, 6), purpose: :work(60) })
  plan
}

test "x reaches the selected step's visit, or else the last, and the largest steps stay listed" {
  (selecting, deleted) = each(("", 2), ("]]", 0))
  var plan = Plan { ..three_visits(), shields: [] }
  var driver = Driver.new(plan)
  _ = driver.press("{selecting}o")
  _ = driver.go_to(at(11, 6))
  expect driver.press("x").contains("Ana's largest steps")
  plan.workers[0].stops.remove(deleted)
  expect driver.app.plan() == plan
}

test "of seven steps, the two walks of no time are left out" {
  var driver = Driver.new(three_visits())
  expect driver.largest_after("o", "Ana") == [
    "Work at W1 240 min 43.9",
    "Work at W3 60 min 11.0",
    "Wait at A2 20 min 3.7",
    "Walk to W1 16 s 0.1",
    "Walk out 16 s 0.1",
    "Total 58.8",
  ]
}

test "three steps are all listed, and a new stop goes in at the step that was selected" {
  var driver = Driver.new(ana_alone())
  expect driver.largest_after("]o", "Ana")
    == ["Work at W1 240 min 43.9", "Walk to W1 16 s 0.1", "Walk out 16 s 0.1", "Total 44.1"]

  _ = driver.go_to(at(5, 5))
  rows = panel_rows(driver.press("w60\r"), "Ana's steps, µSv")
  expect driver.app.stops().map(stop => stop.square) == [at(5, 5), at(11, 6)]
  expect rows.map(row => last_number(row)) == [1, 40, 1, 439, 1, 482]
}

test "an empty room has no largest steps, and o is nothing to undo" {
  var driver = Driver.new(Plan.empty())
  expect driver.largest_after("o", "Fitter") == ["Total 0.0"]
  expect driver.press("u").contains("There's nothing to undo.")
}

test "the steps that are left out share a row, so that the list adds up to its total" {
  var driver = Driver.new(example.pump_room())
  rows = driver.largest_after("o\t\t", "Fitter")
  expect rows[5..] == ["7 other steps 6.6", "Total 540.2"]
  expect rows[..6].sum(row => last_number(row)) == 5402

  // The first walk to S1 takes the fitter over, and is listed. The walk out after it isn't.
  expect driver.largest_after("l1\r", "Fitter")[4] == "Walk to S1 24 s ! 1.8"
  expect driver.press("l195\r").contains("540.2 of 195 over")
  expect driver.largest_after("", "Fitter") == rows[..5] + ["7 other steps ! 6.6", "Total 540.2"]
}

test "at 80 by 24, all five are in sight below the longest crew, and a long name gives way" {
  var plan = valve_room()
  plan.workers[0].name = "Bartholomew Okonkwo"
  plan.workers[0].stops =
    List.filled_by(20, i => Stop { square: at(11, 6), purpose: :work(60 + i) })
  plan.workers.append(List.filled_by(9, i => worker("Worker {i + 1}", at(11, 6), 1)))
  var driver = Driver.new(plan)
  rows = driver.largest_after("o", "Barth…kwo")
  for i in 0..5 {
    expect rows[i].starts_with("Work at W{20 - i} {79 - i} min ")
  }

  expect rows[5].starts_with("36 other steps ")
  expect rows[6] == "Total {driver.sheet_of(0).total}"
}

test "the row for the other steps has the ! if one of them does, and otherwise not" {
  var driver = Driver.new(example.pump_room())
  _ = driver.press("o\t\t")
  for (allowance, marked) in [
    (540, "7 other steps ! 6.6"),
    (500, "Remove S1 5 min ! 120.4"),
    (541, ""),
  ] {
    rows = driver.largest_after("l{allowance}\r", "Fitter")
    expect rows.filter(row => row.contains("!")).join("\n") == marked
  }
}

test "someone who's over has exactly one ! in either list, and anyone else has none" (
  visits: List<(Place, Stay)>,
  fits_shield: Bool,
) {
  var plan = corridor(1, [shield(point(2, 0), 10)])
  plan.workers[0].stops =
    visits.first_items(8).map(((x, minutes)) => Stop { square: at(x, 0), purpose: :work(minutes) })
  if fits_shield {
    (plan.shields[0].installer, plan.shields[0].remover) = (0, 0)
  }

  // There's an allowance just below the running total at each step, and one that isn't exceeded.
  sheet = first_sheet(plan)
  var allowances = Set.of([sheet.total.units / 10 + 1]), running = 0
  for step in sheet.steps {
    running += step.dose.units
    _ = allowances.add(max((running - 1) / 10, 1))
  }

  for allowance in allowances {
    plan.workers[0].allowance = allowance
    var driver = Driver.new(plan, (80, 40))
    marks = if sheet.total.units > allowance * 10 { 1 } else { 0 }
    expect driver.press("").count("!") == marks and driver.press("o").count("!") == marks
  }
}
