// Choosing who fits a shield, with the f key.
import ./agenda { Task }
import ./builders { at }
import ./driver { Driver }
import ./example
import ./grid { Square }
import ./plan { Name, Plan, Worker }
import ./rooms { valve_room }

fn Driver.listed_doses(self) -> Text {
  @sheet_of(@app.selection.person).steps.map(step => "{step.dose}").join(" ")
}

fn Driver.selected_task(self) -> Task {
  @sheet_of(@app.selection.person).steps[@app.selection.step].activity.task
}

test "a worker takes over a removal, and the crew's dose, the saving and the cost stay" {
  var driver = Driver.new(valve_room())
  expect driver.press("gf").contains("Who installs S1 [Fitter]:")
  expect driver.press("\r").contains("Who removes S1 [Fitter]:")
  driver.expect_rows("Ben\r\t", [
    "Ben 32.3",
    "Fitter 68.3",
    "Whole crew 144.7",
    "S1 saves 430.8 costs 96.4 recommended",
    "Remove S1 4 min 26.8",
  ])

  expect driver.listed_doses() == "0.1 4.0 0.1 0.7 26.8 0.6"
  expect driver.press("f\r").contains("Who removes S1 [Ben]:")
  _ = driver.press("Fitter\r")
  expect driver.app.finished.plan == valve_room()
}

test "a worker who fits a shield has a stay time for each job" {
  var driver = Driver.new(valve_room())
  driver.expect_rows("gfAna\rAna\rl100\r", [
    "Ana 140.5 of 100 over",
    "Fitter 0.0",
    "Work at W1 240 min ! 43.9",
    "S1 saves 430.8 costs 96.4 recommended",
  ])

  expect driver.listed_doses() == "0.7 67.0 0.6 0.1 43.9 0.1 0.7 26.8 0.6"
  driver.expect_rows("[", ["Stay time 18 min "])
  driver.expect_rows("[[[", ["Stay time 3 min "])
  driver.expect_rows("[[[", ["No stay time "])
}

test "a stop that's added from a trip to a shield goes at the nearer end of the route" {
  step = each(0, 1, 2, 6, 7, 8)
  var driver = Driver.new(valve_room())
  _ = driver.press("gfAna\rAna\r")
  while driver.app.selection.step != step { _ = driver.press("]") }
  _ = driver.go_to(at(2, 2))
  _ = driver.press("t→t")
  added: List<Square> = [at(2, 2), at(3, 2)]
  expect driver.app.stops().map(stop => stop.square)
    == if step < 3 { added + [at(11, 6)] } else { [at(11, 6)] + added }
}

test "a worker who only fits shields gets a route between their trips" {
  var driver = Driver.new(valve_room())
  _ = driver.press("nCy\rgfCy\rCy\r" + "]".repeat(each(0..6)))
  _ = driver.go_to(at(2, 2))
  _ = driver.press("t→t")
  expect driver.app.stops().map(stop => stop.square) == [at(2, 2), at(3, 2)]
  expect driver.app.selection.step == 5 and driver.sheet_of(2).steps.size == 9
}

test "a step of a route stays selected as an installation comes and goes" {
  var driver = Driver.new(valve_room())
  _ = driver.press("[g")
  for keys in ["fAna\r", "\x1b", "fAna\rAna\r", "u", "U", "x"] {
    _ = driver.press(keys)
    expect driver.selected_task() == :work(0)
  }
}

test "in the example, Ben's trips are in the order that the shields go up and come down" {
  var driver = Driver.new(example.pump_room())
  driver.expect_rows("gfBen\rAna\rgfBen\rBen\r", ["Ana 241.4", "Ben 707.2", "Fitter 0.0"])
  tasks = driver.sheet_of(1).steps.map(step => step.activity.task)
  expect tasks.filter(task => task.is_stay())
    == [:install(0), :install(1), :wait(0), :work(1), :remove(1)]
}

test "only someone's exact name is taken, and Esc takes back both answers" {
  var driver = Driver.new(valve_room())
  before = driver.press("g")
  wrong = each("ben", "Cy", "Whole crew", "fitter")
  screen = driver.press("f{wrong}\r")
  expect screen.contains("Nobody has that name.") and screen.contains("Who installs S1 [Fitter]:")
  expect driver.app.plan() == valve_room()
  driver.expect_rows(" Ben \r", ["Ben 72.5"])
  screen_after = driver.press("{wrong}\r")
  expect screen_after.contains("Nobody has that name.") and screen_after.contains("Who removes S1")
  expect driver.press("\x1b") == before and driver.app.plan() == valve_room()
}

test "f needs a shield" {
  var driver = Driver.new(valve_room())
  expect driver.press(each("f", "[f", "↑f")).contains("Put the cursor on a shield.")
  expect driver.app.mode is :browsing and driver.app.plan() == valve_room()
}

test "a shared name means the first who has it, but Fitter is always the fitter" {
  names: List<Name> = ["Fitter", "Ana", "Ana"]
  var driver = Driver.new(Plan { ..valve_room(), workers: names.map(name => Worker { name }) })
  _ = driver.press("gfAna\rFitter\r")
  expect driver.app.plan().installer_of(0) == 1 and driver.app.plan().remover_of(0) == 3
}

test "a worker keeps their shield and allowance through a change to the crew, or its undoing" {
  var driver = Driver.new(valve_room())
  driver.expect_rows("\tl80\rgfBen\rBen\rNBo\r", ["Bo 100.6 of 80 over", "Fitter 0.0"])
  driver.expect_rows("nCy\r", ["Bo 100.6 of 80 over", "Cy 0.0", "Fitter 0.0"])
  driver.expect_rows("\t\tX", ["Bo 100.6 of 80 over", "Fitter 0.0", "Whole crew 100.6"])
  driver.expect_rows("X", ["Cy 0.0", "Fitter 96.4"])
  driver.expect_rows("u", ["Bo 100.6 of 80 over", "Fitter 0.0"])
}
