import ./builders { at, line, shield }
import ./layout { Impossible }
import ./plan { Shield, Stop }

fn job_of(plan: Plan) -> Job { Job.of(Layout.of(plan)) }

fn timings(activities: [Activity]) -> List<(Task, Int)> {
  activities.map(activity => (activity.task, Int(activity.seconds)))
}

fn ana_plan() -> Plan {
  stops: List<Stop> = [
    Stop { square: at(4, 11), purpose: :work(10) },
    Stop { square: at(4, 8), purpose: :turn },
    Stop { square: at(0, 8), purpose: :wait(2) },
  ]
  Plan { ..Plan.empty(), workers: [Worker { name: "Ana", stops }, Worker { name: "Ben" }] }
}

const screen = shield(line(6, 9, 6, 11), 50, 4, 3)

test "a route goes from the door, by each stop, and back to the door" {
  job = job_of(ana_plan())
  expect timings(job.routes[0]) == [
    (:walk_to(0), 4),
    (:work(0), 600),
    (:walk_to(1), 3),
    (:walk_to(2), 4),
    (:wait(2), 120),
    (:walk_out, 3),
  ]
  expect job.routes[0][1].squares == [at(4, 11)]
  expect job.routes[1].is_empty()
}

test "a shield takes one trip to install and another to remove" {
  route = job_of(Plan { ..Plan.empty(), shields: [screen] }).duties_of(0)
  expect timings(route[..3]) == [(:walk_to_shield(0), 7), (:install(0), 240), (:walk_out, 7)]
  expect timings(route[3..]) == [(:walk_to_shield(0), 7), (:remove(0), 180), (:walk_out, 7)]
  expect route[4].squares == [at(6, 9), at(6, 10), at(6, 11)]
  expect route.all(activity => activity.for_shield == 0 and activity.shields_up == 0)
}

test "a stop or a shield that's walled off is named" {
  expect job_of(Plan { ..ana_plan(), walls: [line(0, 9, 21, 9)] }) fails Impossible {
    reason: "there's no way to walk to Ana's stop 2",
  }

  walled = Plan { ..ana_plan(), walls: [line(5, 0, 5, 11)], shields: [screen] }
  expect job_of(walled) fails Impossible { reason: "there's no way to walk to shield S1" }
}

test "it finds whose route goes through a run" {
  job = job_of(ana_plan())
  expect job.worker_crossing(line(2, 0, 2, 8)) == 0
  expect job.worker_crossing(line(2, 0, 2, 7)) is none
}

test "a worker's installations come before their route, and their removals after it" {
  shields = [
    Shield { ..screen, installer: 0, remover: 0 },
    Shield { ..screen, run: line(8, 9, 8, 11), installer: 1 },
    Shield { ..screen, run: line(10, 9, 10, 11), installer: 0, remover: 0 },
  ]
  job = job_of(Plan { ..ana_plan(), shields })
  stays = [0, 1, 2].map(
    person => job.duties_of(person).map(activity => activity.task).filter(task => task.is_stay())
  )
  expect stays[0] == [:install(0), :install(2), :work(0), :wait(2), :remove(2), :remove(0)]
  expect stays[1] == [:install(1)] and stays[2] == [:remove(1)]
}

test "a trip to fit a shield doesn't put it in anyone's way" {
  job = job_of(Plan { ..ana_plan(), shields: [Shield { ..screen, installer: 0, remover: 1 }] })
  expect job.worker_crossing(screen.run) is none
}
