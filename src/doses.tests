import ./agenda { Task }
import ./builders { at, line, point, shield, worker }
import ./corridor { corridor }
import ./grid { Square }
import ./layout { Layout }
import ./plan { Plan, Shield }
import ./radiation { Pipe }
import ./rooms { by_the_valve, lower, upper }

fn tally_of(plan: Plan) -> Tally { Tally.of(Job.of(Layout.of(plan))) }

fn Sheet.listed(self) -> Text { @steps.map(step => "{step.dose}").join(" ") }

test "a worker's walks and stops are each rounded up, and then added" {
  // The walk in is 4/25 + 4/16 = 0.41, and the walk out is 4/25 + 4/36 = 0.27.
  tally = tally_of(corridor(10, []))
  expect tally.sheets[0].listed() == "0.5 150.0 0.3"
  expect tally.sheets[0].total == 150.8 and tally.total == 150.8
  expect tally.sheets[1].steps.is_empty()
}

test "a shield protects the worker, but not the fitter who handles it" {
  tally = tally_of(corridor(10, [shield(point(2, 0), 10)]))
  expect tally.sheets[0].listed() == "0.1 15.0 0.1"
  expect tally.sheets[1].listed() == "1.9 120.0 1.0 1.9 60.0 1.0"
  expect tally.total == 201.0
}

fn handling(shields: [Shield]) -> List<(Task, Dose)> {
  steps = tally_of(corridor(10, shields)).sheets[1].steps
  steps
    .filter(step => step.activity.task is :install(_) | :remove(_))
    .map(step => (step.activity.task, step.dose))
}

test "the fitter is protected by earlier shields, and not by later ones" {
  (near, far) = (shield(point(1, 0), 50), shield(point(2, 0), 10))
  expect handling([near, far])
    == [(:install(0), 480), (:install(1), 60), (:remove(1), 30), (:remove(0), 240)]
  expect handling([far, near])
    == [(:install(0), 120), (:install(1), 480), (:remove(1), 240), (:remove(0), 60)]
}

test "a stop at the door needs no walk" {
  var plan = corridor(9, [])
  plan.workers[0].stops[0].square = plan.door
  expect tally_of(plan).sheets[0].listed() == "0.0 60.0 0.0"
}

test "an empty plan has no dose" { expect tally_of(Plan.empty()).total == 0 }

fn stay_of(plan: Plan) -> Dose { tally_of(plan).sheets[0].steps[1].dose }

fn stay_behind(shields: [Shield]) -> Dose { stay_of(by_the_valve(shields)) }

test "a screen that's drawn as two shields protects as much as one" {
  expect stay_behind([shield(line(15, 2, 15, 7), 10, 5, 2)]) == 43.9
  expect stay_behind([upper(), lower()]) == 43.9
}

test "at a joint, the shield that passes least is the one that counts" {
  expect stay_behind([upper(50), lower()]) == 43.9
  expect stay_behind([upper(), lower(50)]) == 43.9
}

test "a shield of one square joins the layer that faces the line" {
  expect stay_behind([upper(), shield(point(15, 5), 10, 5, 2)]) == 43.9
  expect stay_behind([shield(point(15, 4), 10, 5, 2), shield(point(15, 5), 10, 5, 2)]) == 43.9
}

test "shields in one row are a layer, even if they don't touch" {
  var plan =
    by_the_valve([shield(line(11, 4, 13, 4), 10, 5, 2), shield(line(15, 4, 17, 4), 10, 5, 2)])
  plan.workers[0].stops[0].square = at(9, 5)
  expect stay_of(plan) == 30.8
}

test "different layers multiply, the arms of a corner included" {
  expect stay_behind([upper(), shield(line(14, 2, 14, 7), 50, 5, 2), lower()]) == 22.0
  expect stay_behind([shield(point(15, 4), 10, 5, 2), shield(point(16, 4), 10, 5, 2)]) == 4.4
  expect stay_behind([upper(), shield(line(16, 4, 18, 4), 10, 5, 2)]) == 4.4
}

// The dose of an hour's work on this square, with a pipe of one square at (10, 2).
fn hour_at(square: Square, shields: [Shield]) -> Dose {
  pipe = Pipe { run: point(10, 2), strength: 2000 }
  stay_of(Plan { ..Plan.empty(), pipes: [pipe], shields, workers: [worker("Ana", square, 60)] })
}

test "pieces of one square can count three times" {
  expect hour_at(at(8, 10), []) == 117.7
  expect hour_at(at(8, 10), [shield(line(9, 4, 9, 6), 10)]) == 11.8
  expect hour_at(at(8, 10), [4, 5, 6].map(y => shield(point(9, y), 10))) == 0.2
}

test "shields that meet only at their corners leak" {
  expect hour_at(at(4, 8), []) == 111.2
  expect hour_at(at(4, 8), [shield(line(7, 1, 7, 4), 10), shield(line(8, 5, 12, 5), 10)]) == 111.2
}
