import ./corridor { corridor, shield_at }
import ./driver { Driver }
import ./example
import ./plan { Stop }
import ./shapes { at }

test "the crew's totals and a worker's steps are listed" {
  var driver = Driver.new(corridor(10, [shield_at(2, 10)]))
  screen = driver.words_after("")
  for line in [
    "Ana 15.2",
    "Fitter 185.8",
    "Whole crew 201.0",
    "Walk to W1 2 s 0.1",
    "Work at W1 10 min 15.0",
    "Walk out 2 s 0.1",
    "Total 15.2",
  ] {
    expect screen.contains("│{line}│")
  }
}

test "Tab shows the fitter's steps, and Shift-Tab goes back" {
  var driver = Driver.new(corridor(10, [shield_at(2, 10)]))
  screen = driver.words_after("\t")
  expect screen.contains("Install S1 2 min 120.0") and screen.contains("Remove S1 1 min 60.0")
  expect driver.press("\x1b[Z").contains("Ana's steps")
}

test "each shield has its advice" {
  (minutes, x, advice) = each(
    (10, 2, "S1 saves 135.6 costs 185.8 not worth it"),
    (20, 2, "S1 saves 270.6 costs 185.8 recommended"),
    (20, 5, "in Ana's way"),
  )
  var driver = Driver.new(corridor(minutes, [shield_at(x, 10)]))
  expect driver.words_after("").contains(advice)
}

test "the cursor follows the selected step, and g visits each shield" {
  var driver = Driver.new(corridor(10, [shield_at(1, 50), shield_at(2, 10)]))
  expect driver.press("[").contains("Ana works 10 min")
  expect driver.press("]").contains("· Door")
  expect driver.press("g").contains("S1 passes 50%")
  expect driver.press("g").contains("S2 passes 10%")
  expect driver.press("g").contains("S1 passes 50%")
}

test "a long list scrolls, and its total says that there's more" {
  var plan = corridor(1, [])
  plan.workers[0].stops = List.filled(20, Stop { square: at(4, 0), purpose: :work(1) })
  var driver = Driver.new(plan)
  expect driver.words_after("").contains("Total (28 more) 300.8")
  expect not driver.press("").contains("Work at W1 ")
  expect driver.press("]").contains("Work at W1 ")
}

// Returns the number at the end of a row of the right-hand panels, in tenths.
fn last_number(row: Str) -> Int {
  word = row.trim_suffix("│").words().last() else panic("the row is blank")
  word.replace(",", "").replace(".", "").to_int() else panic("{word} isn't a dose")
}

test "the doses on the screen add up to the total on the screen" {
  var driver = Driver.new(example.pump_room(), (100, 40))
  rows = driver.press("\t".repeat(each(0..3))).lines()
  title = rows.find_where(row => row.contains("'s steps")) else panic("there's no title")
  total = rows.find_where(row => row.contains("│Total")) else panic("there's no total")
  expect total - title > 5
  expect rows[title + 1..total].sum(row => last_number(row)) == last_number(rows[total])
}

test "a tiny terminal is no trouble" {
  var driver = Driver.new(example.pump_room(), (each(0, 1, 3, 20, 37), each(0, 1, 4, 9)))
  _ = driver.press("→]g\t")
  driver.session.resize((80, 24))
  expect driver.press("").contains("Ben's steps")
}
