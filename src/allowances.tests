import random
import ./builders { at, worker }
import ./driver { Driver }
import ./example
import ./plan { Name, Plan, Stop }
import ./rooms { by_the_pipe, valve_room }
import ./survey { Survey }

test "nobody has an allowance at first" {
  var driver = Driver.new(valve_room())
  driver.expect_rows("", [
    "Ana 44.1",
    "Ben 4.2",
    "Fitter 96.4",
    "Whole crew 144.7",
    "S1 saves 430.8 costs 96.4 recommended",
  ])

  expect not driver.press("").contains("over")
  expect driver.press("l").contains("Allowance in µSv, or none [none]:")
}

test "a total that equals the allowance isn't over, and one that's more is" {
  var driver = Driver.new(valve_room())
  driver.expect_rows("l45\r", ["Ana 44.1 of 45", "Ben 4.2"])
  driver.expect_rows("[e245\r", ["Ana 45.0 of 45"])
  expect not driver.press("").contains("over")
  driver.expect_rows("e246\r", ["Ana 45.2 of 45 over"])
  expect driver.press("").contains("Crew, µSv · 1 over ")
}

test "an allowance goes to the selected person alone, and none removes it" {
  person = each(0..3)
  var driver = Driver.new(valve_room())
  expect driver.press("\t".repeat(person) + "l1,000\r").contains(" of 1,000│")
  for other in 0..3 {
    expect driver.app.plan().allowance_of(other) == if other == person { some(1000) } else { none }
  }

  expect driver.press("l").contains("[1000]:")
  expect driver.press("\r").contains(" of 1,000│")
  _ = driver.press("l none \r")
  expect driver.app.finished.plan == valve_room()
}

test "an allowance that's out of range is asked for again" {
  var driver = Driver.new(valve_room())
  screen = driver.press("l{each("0", "100,001", "4.5", "-1", "no")}\r")
  expect screen.contains("a whole number from 1 to 100,000. Type none for no allowance.")
  expect driver.app.plan() == valve_room()
  driver.expect_rows("100,000\r", ["Ana 44.1 of 100,000"])
}

test "Esc, undo and redo cover an allowance" {
  var driver = Driver.new(valve_room())
  before = driver.press("")
  expect driver.press("l44\x1b") == before
  after = driver.press("l44\r")
  expect after != before and driver.press("u") == before and driver.press("U") == after
}

test "the title counts everyone who's over, however the list is scrolled" {
  var plan = valve_room()
  plan.fitter_allowance = 96
  plan.workers = List.filled_by(9, i => worker("Worker {i + 1}", at(11, 6), 240))
  for (i, allowance) in [(0, 44), (4, 45), (7, 1)] { plan.workers[i].allowance = allowance }
  var driver = Driver.new(plan)
  for _ in 0..10 { expect driver.press("\t").contains("Crew, µSv · 3 over ") }
}

const long_names: List<Name> = ["Ana", "Bartholomew Okonkwo-Featherstonehaugh", "放射線管理担当者"]

test "a total below a million, its allowance and over are whole, whatever the name" {
  var plan = by_the_pipe([], worker(long_names[each(0..3)], at(14, 4), 1280))
  plan.pipes[0].strength = 100_000
  var driver = Driver.new(plan)
  total = driver.sheet_of(0).total
  expect 990_000 < total < 1_000_000
  expect driver.press("l100000\r").contains(" {total.text().with_commas()} of 100,000 over│")
}

test "the stay time shows at a step that has minutes, for someone who has an allowance" {
  var driver = Driver.new(valve_room())
  expect not driver.press("[").lower_ascii().contains("stay time")
  driver.expect_rows("l45\r", ["Stay time 245 min "])
  for keys in ["[", "]]"] {
    expect not driver.press(keys).lower_ascii().contains("stay time")
  }

  driver.expect_rows("\t[l1,000\r", ["Stay time 1,440 min "])
}

test "the step at which the running total first exceeds the allowance is marked, and no other" {
  var driver = Driver.new(valve_room())
  expect not driver.press("[l45\re245\r").contains("!")
  driver.expect_rows("e246\r", ["Work at W1 246 min ! 45.0", "Stay time 245 min "])
  expect driver.press("").count("!") == 1
  driver.expect_rows("e240\rl44\r", ["Walk out 16 s ! 0.1", "Stay time 239 min "])
  expect driver.press("").count("!") == 1
}

test "the fitter has stay times for installing and for removing" {
  var driver = Driver.new(valve_room())
  rows = driver.words_after("\t\tl96\r")
  expect rows.contains("│Walk out 22 s ! 0.6│ ") and rows.count("!") == 1
  expect first_step_over(driver.sheet_of(2), 96) == 5
  driver.expect_rows("[", ["Stay time 3 min "])
  driver.expect_rows("[[[", ["Stay time 9 min "])
  driver.expect_rows("l28\r", ["No stay time "])
}

test "in the example, the fitter passes 400 while removing S2" {
  var driver = Driver.new(example.pump_room())
  driver.expect_rows("\t\tl400\r", ["Fitter 540.2 of 400 over"])
  expect driver.words_after("").contains("│Remove S2 8 min ! ")
}

test "the stay time is whole, however long the lists are and wherever they're scrolled" {
  var plan = valve_room()
  plan.workers[1].stops = List.filled(20, Stop { square: at(5, 5), purpose: :wait(1) })
  plan.workers[1].allowance = 1000
  plan.workers.append(List.filled_by(9, i => worker("Worker {i + 1}", at(11, 6), 1)))
  var driver = Driver.new(plan)
  _ = driver.press("\t")
  for _ in 0..20 { driver.expect_rows("]]", ["Stay time 1,440 min "]) }
}

// The example, with any times and allowances. One shield may stop all that reaches Ana's first
// stop.
fn random_job(edit rng: random.Rng) -> Plan {
  var plan = example.pump_room()
  if rng.below(2) == 0 { plan.pipes.truncate(1) }
  for edit shield in plan.shields {
    shield.passes_percent = rng.below(3) * rng.below(50)
    (shield.install_minutes, shield.removal_minutes) = (rng.below(30), rng.below(30))
  }

  for edit one in plan.workers {
    for edit stop in one.stops { stop.purpose = :wait(rng.below(200)) }
  }

  for person in 0..3 { plan.set_allowance(person, 1 + rng.below(2000)) }
  plan
}

// Really changes the step's minutes in the plan.
fn is_over_after(survey: Survey, person: Size, step: Size, minutes: Minutes) -> Bool {
  var plan = copy survey.plan()
  match survey.tally.sheets[person].steps[step].activity.task {
    :work(i) | :wait(i) => plan.workers[person].stops[i].purpose = :wait(minutes)
    :install(i) => plan.shields[i].install_minutes = minutes
    :remove(i) => plan.shields[i].removal_minutes = minutes
    else => panic("a walk has no minutes")
  }

  Survey.of(plan).is_over(person)
}

test "staying for the stay time is never over, and a minute more always is" (seed: u64) {
  var rng = random.new(seed)
  survey = Survey.of(random_job(edit rng))
  for person, sheet in survey.tally.sheets {
    allowance = survey.plan().allowance_of(person) else panic("everyone has one")
    for i, step in sheet.steps {
      if not step.activity.task.is_stay() { continue }
      minutes = stay_time(sheet, i, allowance) else {
        expect is_over_after(survey, person, i, 0)
        continue
      }

      expect not is_over_after(survey, person, i, minutes)
      expect minutes == 1440 or is_over_after(survey, person, i, minutes + 1)
    }
  }
}
