import ./corridor { corridor, shield_at }
import ./floor { Floor }
import ./job { Task }
import ./plan { Plan, Shield }

fn tally_of(plan: Plan) -> Tally { Tally.of(Job.of(plan, Floor.of(plan))) }

fn Sheet.listed(self) -> Text { @steps.map(step => "{step.dose}").join(" ") }

test "a worker's walks and stops are each rounded up, and then added" {
  // The walk in is 4/25 + 4/16 = 0.41, and the walk out is 4/25 + 4/36 = 0.27.
  tally = tally_of(corridor(10, []))
  expect tally.sheets[0].listed() == "0.5 150.0 0.3"
  expect tally.sheets[0].total == 150.8 and tally.total == 150.8
  expect tally.sheets[1].steps.is_empty()
}

test "a shield protects the worker, but not the fitter who handles it" {
  tally = tally_of(corridor(10, [shield_at(2, 10)]))
  expect tally.sheets[0].listed() == "0.1 15.0 0.1"
  expect tally.sheets[1].listed() == "1.9 120.0 1.0 1.9 60.0 1.0"
  expect tally.total == 201.0
}

fn handling(shields: [Shield]) -> List<(Task, Dose)> {
  steps = tally_of(corridor(10, shields)).sheets[1].steps
  steps
    .filter(step => step.activity.task is :install(_) | :remove(_))
    .map(step => (step.activity.task, step.dose))
}

test "the fitter is protected by earlier shields, and not by later ones" {
  (near, far) = (shield_at(1, 50), shield_at(2, 10))
  expect handling([near, far])
    == [(:install(0), 480), (:install(1), 60), (:remove(1), 30), (:remove(0), 240)]
  expect handling([far, near])
    == [(:install(0), 120), (:install(1), 480), (:remove(1), 240), (:remove(0), 60)]
}

test "a stop at the door needs no walk" {
  var plan = corridor(9, [])
  plan.workers[0].stops[0].square = plan.door
  expect tally_of(plan).sheets[0].listed() == "0.0 60.0 0.0"
}

test "an empty plan has no dose" { expect tally_of(Plan.empty()).total == 0 }
