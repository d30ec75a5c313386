// With several of a kind in the room, a change has to reach the one at the cursor and no other.
import ./builders { at, line, shield }
import ./driver { Driver }
import ./grid { Square }
import ./plan { Stop, Worker }
import ./radiation { Pipe }

// The item at position i of each list is in row i, or a worker's stops are.
fn three_of_each() -> Plan {
  rows = [0, 1, 2]
  Plan {
    ..Plan.empty(),
    walls: rows.map(y => line(2, y, 3, y)),
    pipes: rows.map(y => Pipe { run: line(6, y, 7, y), strength: 100 + y }),
    shields: rows.map(y => shield(line(10, y, 11, y), 10 + y, 20 + y, 30 + y)),
    workers: rows.map(y => Worker {
      name: "Worker {y + 1}",
      stops: rows.map(i => Stop { square: at(15 + i, y), purpose: :work(40 + 3 * y + i) }),
    }),
  }
}

fn plan_after(square: Square, keys: Str) -> Plan {
  var driver = Driver.new(three_of_each())
  _ = driver.go_to(square)
  _ = driver.press(keys)
  driver.app.finished.plan
}

test "only the values at the cursor are changed" {
  i = each(0..3)
  var pipe = three_of_each(), screen = three_of_each(), stop = three_of_each()
  pipe.pipes[i].strength = 7
  expect plan_after(at(7, i), "e7\r") == pipe
  screen.shields[i] = shield(line(10, i, 11, i), 7, 8, 9)
  expect plan_after(at(11, i), "e7\r8\r9\r") == screen
  stop.workers[i].stops[2 - i].purpose = :work(7)
  expect plan_after(at(17 - i, i), "e7\r") == stop
}

test "each question offers the value that it would replace" {
  i = each(0..3)
  var driver = Driver.new(three_of_each())
  expect driver.go_to(at(7, i)).contains("Pipe, each square {100 + i} µSv/h")
  expect driver.press("e").contains("of the pipe [{100 + i}]")
  _ = driver.press("\r")
  expect driver.go_to(at(11, i))
    .contains("S{i + 1} passes {10 + i}%, {20 + i} min to install, {30 + i} to remove")
  expect driver.press("e").contains("S{i + 1} lets through [{10 + i}]")
  expect driver.press("\r").contains("to install S{i + 1} [{20 + i}]")
  expect driver.press("\r").contains("to remove S{i + 1} [{30 + i}]")
  _ = driver.press("\r")
  _ = driver.go_to(at(16, i))
  expect driver.press("e").contains("Minutes at W2 [{41 + 3 * i}]")
}

test "the answers for a new pipe or shield go to that one" {
  var pipe = three_of_each(), screen = three_of_each()
  pipe.pipes.push(Pipe { run: line(6, 3, 6, 3), strength: 7 })
  expect plan_after(at(6, 3), "p\r7\r") == pipe
  screen.shields.push(shield(line(10, 3, 10, 3), 7, 8, 9))
  expect plan_after(at(10, 3), "s\r7\r8\r9\r") == screen
}

test "only what's at the cursor is moved" {
  i = each(0..3)
  var wall = three_of_each(), pipe = three_of_each(), screen = three_of_each()
  wall.walls[i] = line(3, i, 4, i)
  expect plan_after(at(3, i), "m→\r") == wall
  pipe.pipes[i].run = line(7, i, 8, i)
  expect plan_after(at(7, i), "m→\r") == pipe
  screen.shields[i].run = line(11, i, 12, i)
  expect plan_after(at(11, i), "m→\r") == screen
}

test "only what's at the cursor is deleted, and the rest keep their order" {
  i = each(0..3)
  var wall = three_of_each(), pipe = three_of_each(), screen = three_of_each()
  var stop = three_of_each()
  wall.walls.remove(i)
  expect plan_after(at(3, i), "x") == wall
  pipe.pipes.remove(i)
  expect plan_after(at(7, i), "x") == pipe
  screen.shields.remove(i)
  expect plan_after(at(11, i), "x") == screen
  stop.workers[i].stops.remove(2 - i)
  expect plan_after(at(17 - i, i), "x") == stop
}

test "only the selected worker is renamed or deleted" {
  i = each(0..3)
  var renamed = three_of_each(), deleted = three_of_each()
  renamed.workers[i].name = "Cy"
  expect plan_after(at(0, 11), "\t".repeat(i) + "NCy\r") == renamed
  deleted.workers.remove(i)
  expect plan_after(at(0, 11), "\t".repeat(i) + "X") == deleted
}

test "a deleted worker's shields go back to the fitter, and nobody else's change hands" {
  var plan = three_of_each()
  for i, edit screen in plan.shields { (screen.installer, screen.remover) = (i, (i + 1) % 3) }
  var driver = Driver.new(plan)
  deleted = each(0..3)
  _ = driver.press("\t".repeat(deleted) + "X")
  app = driver.app
  names = [0, 1, 2].map(i => if i == deleted { "Fitter" } else { "Worker {i + 1}" })
  for i in 0..3 {
    expect app.plan().name_of(app.plan().installer_of(i)) == names[i]
    expect app.plan().name_of(app.plan().remover_of(i)) == names[(i + 1) % 3]
  }
}

test "a whole number can be typed with its commas" {
  expect plan_after(at(7, 0), "e1,200\r").pipes[0].strength == 1200
  expect plan_after(at(7, 0), "e100,000\r").pipes[0].strength == 100_000
  expect plan_after(at(15, 0), "e1,440\r").workers[0].stops[0].purpose == :work(1440)
  expect plan_after(at(11, 0), "e\r1,440\r1,000\r").shields[0]
    == shield(line(10, 0, 11, 0), 10, 1440, 1000)
}

test "any other comma is refused, and so is a number that's too large" {
  var driver = Driver.new(three_of_each())
  _ = driver.go_to(at(7, 0))
  answer = each("1,2", "12,00", ",200", "0,200", "100,001", "1,200,", "1,,200", "01,200", ",")
  expect driver.press("e{answer}\r").contains("That has to be a whole number from 1 to 100,000.")
  expect driver.app.plan() == three_of_each()
}
