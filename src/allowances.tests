import ./driver { Driver }
import ./layered { by_the_pipe, valve_room, worker }
import ./plan { Name }
import ./shapes { at }

fn Driver.expect_rows(edit self, keys: Str, rows: [Str]) {
  screen = @words_after(keys)
  for row in rows { expect screen.contains("│{row}│") }
}

test "nobody has an allowance at first" {
  var driver = Driver.new(valve_room())
  driver.expect_rows("", [
    "Ana 44.1",
    "Ben 4.2",
    "Fitter 96.4",
    "Whole crew 144.7",
    "S1 saves 430.8 costs 96.4 recommended",
  ])

  expect not driver.press("").contains("over")
  expect driver.press("l").contains("Allowance in µSv, or none [none]:")
}

test "a total that equals the allowance isn't over, and one that's more is" {
  var driver = Driver.new(valve_room())
  driver.expect_rows("l45\r", ["Ana 44.1 of 45", "Ben 4.2"])
  driver.expect_rows("[e245\r", ["Ana 45.0 of 45"])
  expect not driver.press("").contains("over")
  driver.expect_rows("e246\r", ["Ana 45.2 of 45 over"])
  expect driver.press("").contains("Crew, µSv · 1 over ")
}

test "an allowance goes to the selected person alone, and none removes it" {
  person = each(0..3)
  var driver = Driver.new(valve_room())
  expect driver.press("\t".repeat(person) + "l1,000\r").contains(" of 1,000│")
  for other in 0..3 {
    expect driver.app.plan().allowance_of(other) == if other == person { some(1000) } else { none }
  }

  expect driver.press("l").contains("[1000]:")
  expect driver.press("\r").contains(" of 1,000│")
  _ = driver.press("l none \r")
  expect driver.app.settled.plan == valve_room()
}

test "an allowance that's out of range is asked for again" {
  var driver = Driver.new(valve_room())
  screen = driver.press("l{each("0", "100,001", "4.5", "-1", "no")}\r")
  expect screen.contains("a whole number from 1 to 100,000. Type none for no allowance.")
  expect driver.app.plan() == valve_room()
  driver.expect_rows("100,000\r", ["Ana 44.1 of 100,000"])
}

test "Esc, undo and redo cover an allowance" {
  var driver = Driver.new(valve_room())
  before = driver.press("")
  expect driver.press("l44\x1b") == before
  after = driver.press("l44\r")
  expect after != before and driver.press("u") == before and driver.press("U") == after
}

test "the title counts everyone who's over, however the list is scrolled" {
  var plan = valve_room()
  plan.fitter_allowance = 96
  plan.workers = List.filled_by(9, i => worker("Worker {i + 1}", at(11, 6), 240))
  for (i, allowance) in [(0, 44), (4, 45), (7, 1)] { plan.workers[i].allowance = allowance }
  var driver = Driver.new(plan)
  for _ in 0..10 { expect driver.press("\t").contains("Crew, µSv · 3 over ") }
}

const long_names: List<Name> = ["Ana", "Bartholomew Okonkwo-Featherstonehaugh", "放射線管理担当者"]

test "a total below a million, its allowance and over are whole, whatever the name" {
  var plan = by_the_pipe([], worker(long_names[each(0..3)], at(14, 4), 1280))
  plan.pipes[0].strength = 100_000
  var driver = Driver.new(plan)
  total = driver.app.sheet_of(0).total
  expect 990_000 < total < 1_000_000
  expect driver.press("l100000\r").contains(" {total.text().with_commas()} of 100,000 over│")
}
