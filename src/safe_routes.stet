// What must never happen on anyone's route. The claims are worded without the itinerary, so that a
// slip in both it and the code would still be found.
import ./agenda { Task }
import ./floor { is_clear, stand_clear }
import ./grid { Square }
import ./itinerary {
  Leg, follows, installations, own_route, removals, share_of, stated_duties, trip_legs, visits,
  worker_legs,
}
import ./job { Activity }
import ./plan { Minutes, Plan, Worker }
import ./survey { Survey }
import ./walks { leads }

// Everyone gets from the door to each stay and back, a square at a time, and is never in a wall or
// a pipe.
pub proof fn every_route_can_be_walked(survey: Survey, person: Size) {
  spec plan = survey.plan()
  claim every route in survey.job.routes { goes(route, plan.door, plan.door, plan) }
  claim goes(stated_duties(survey.job, person), plan.door, plan.door, plan)

  prove every w, route in survey.job.routes { goes(route, plan.door, plan.door, plan) } by {
    worker_comes_back(route, plan.workers[w], plan)
  }

  job = survey.job
  installer_comes_back(job.installations, plan, plan.shields.size, person)
  remover_comes_back(job.removals, plan, plan.shields.size, person)

  // Each of the three parts of their list starts and ends at the door.
  (up, route) = (share_of(job.installations, person), own_route(job, person))
  one_after_another(up, route, plan)
  one_after_another(up + route, share_of(job.removals, person), plan)
}

// No route has a task twice. There are three steps for each installation and removal, and neither
// is done twice.
pub proof fn nothing_is_counted_twice(survey: Survey, task: Task) {
  spec plan = survey.plan()
  claim every route in survey.job.routes { times(route, task) <= 1 }
  spec trips = survey.job.installations + survey.job.removals
  claim trips.size == 6 * plan.shields.size
  claim if task is :install(_) | :remove(_) { times(trips, task) <= 1 }

  prove every w, route in survey.job.routes { times(route, task) <= 1 } by {
    same_tasks(route, worker_legs(plan.workers[w], plan.door), plan, task)
    visits_once(plan.workers[w], plan.door, plan.workers[w].stops.size, task)
  }

  same_tasks(survey.job.installations, installations(plan, plan.shields.size), plan, task)
  same_tasks(survey.job.removals, removals(plan, plan.shields.size), plan, task)
  fits_once(plan, plan.shields.size, task)
}

spec fn times(route: [Activity], task: Task) -> Int {
  route.count(activity => activity.task == task)
}

spec fn goes(route: [Activity], from: Square, to: Square, plan: Plan) -> Bool {
  place_after(route, from) == some(to) and every activity in route {
    every square in activity.squares { is_clear(plan, square) }
  }
}

// Where someone is after these steps, or none if a step doesn't begin where they were.
spec fn place_after(route: [Activity], start: Square) -> Square? {
  last = route.last() else return start
  here = try place_after(route[..route.size - 1], start)
  if last.task is :walk_to(_) | :walk_to_shield(_) | :walk_out {
    end = last.squares.last() else here
    if leads(last.squares, here, end) { end } else { none }
  } else {
    if last.squares.has(here) { here } else { none }
  }
}

proof fn join(route: [Activity], at: Int, from: Square, by_way_of: Square, to: Square, plan: Plan) {
  require 0 <= at <= route.size
  require goes(route[..at], from, by_way_of, plan), goes(route[at..], by_way_of, to, plan)

  claim goes(route, from, to, plan)

  carries_on(route, at, from, by_way_of)
}

proof fn one_after_another(a: [Activity], b: [Activity], plan: Plan) {
  require goes(a, plan.door, plan.door, plan), goes(b, plan.door, plan.door, plan)

  claim goes(a + b, plan.door, plan.door, plan)

  join(a + b, a.size, plan.door, plan.door, plan.door, plan)
}

proof fn carries_on(route: [Activity], at: Int, from: Square, by_way_of: Square) {
  require 0 <= at <= route.size, place_after(route[..at], from) == some(by_way_of)

  claim place_after(route, from) == place_after(route[at..], by_way_of)

  if at < route.size { carries_on(route[..route.size - 1], at, from, by_way_of) }
}

proof fn worker_comes_back(route: [Activity], worker: Worker, plan: Plan) {
  require follows(route, worker_legs(worker, plan.door), plan)

  claim goes(route, plan.door, plan.door, plan)

  if not worker.stops.is_empty() {
    worker_arrives(route[..route.size - 1], worker, plan, worker.stops.size)
  }
}

proof fn worker_arrives(route: [Activity], worker: Worker, plan: Plan, count: Size) {
  require count <= worker.stops.size, follows(route, visits(worker, plan.door, count), plan)

  claim goes(
    route,
    plan.door,
    if count == 0 { plan.door } else { worker.stops[count - 1].square },
    plan,
  )

  if count > 0 {
    earlier = visits(worker, plan.door, count - 1).size
    worker_arrives(route[..earlier], worker, plan, count - 1)
  }
}

proof fn trip_comes_back(
  route: [Activity],
  plan: Plan,
  shield: Size,
  task: Task,
  minutes: Minutes,
  person: Size,
) {
  require shield < plan.shields.size,
    stand_clear(plan.shields, plan),
    task is :install(_) | :remove(_)
  require follows(route, trip_legs(plan, shield, task, minutes), plan)

  claim goes(share_of(route, person), plan.door, plan.door, plan)

  run = plan.shields[shield].run
  prove goes(route[..1], plan.door, run.middle(), plan)
  prove goes(route, plan.door, plan.door, plan)

  // One person makes the whole trip.
  prove share_of(route, person) == if route[0].fitted_by == some(person) { route } else { [] }
}

proof fn installer_comes_back(route: [Activity], plan: Plan, count: Size, person: Size) {
  require count <= plan.shields.size, stand_clear(plan.shields, plan)
  require follows(route, installations(plan, count), plan)

  claim goes(share_of(route, person), plan.door, plan.door, plan)

  if count > 0 {
    i = count - 1
    (earlier, minutes) = (installations(plan, i), plan.shields[i].install_minutes)
    installer_comes_back(route[..earlier.size], plan, i, person)
    trip_comes_back(route[earlier.size..], plan, i, :install(i), minutes, person)
    join_shares(route, earlier.size, person, plan)
  }
}

proof fn remover_comes_back(route: [Activity], plan: Plan, count: Size, person: Size) {
  require count <= plan.shields.size, stand_clear(plan.shields, plan)
  require follows(route, removals(plan, count), plan)

  claim goes(share_of(route, person), plan.door, plan.door, plan)

  if count > 0 {
    i = count - 1

    // The last shield comes down first.
    trip_comes_back(route[..3], plan, i, :remove(i), plan.shields[i].removal_minutes, person)
    remover_comes_back(route[3..], plan, i, person)
    join_shares(route, 3, person, plan)
  }
}

proof fn join_shares(route: [Activity], at: Int, person: Size, plan: Plan) {
  require 0 <= at <= route.size

  spec (first, rest) = (share_of(route[..at], person), share_of(route[at..], person))
  claim if goes(first, plan.door, plan.door, plan) and goes(rest, plan.door, plan.door, plan) {
    goes(share_of(route, person), plan.door, plan.door, plan)
  }

  if goes(first, plan.door, plan.door, plan) and goes(rest, plan.door, plan.door, plan) {
    one_after_another(first, rest, plan)
  }
}

spec fn legs_with(legs: [Leg], task: Task) -> Int { legs.count(leg => leg.task == task) }

proof fn same_tasks(route: [Activity], legs: [Leg], plan: Plan, task: Task) {
  require follows(route, legs, plan)

  claim times(route, task) == legs_with(legs, task)

  if route.size > 0 {
    same_tasks(route[..route.size - 1], legs[..legs.size - 1], plan, task)
  }
}

proof fn visits_once(worker: Worker, door: Square, count: Size, task: Task) {
  require count <= worker.stops.size

  claim legs_with(visits(worker, door, count), task)
    <= if task is :walk_to(i) | :work(i) | :wait(i) and i < count { 1 } else { 0 }

  if count > 0 { visits_once(worker, door, count - 1, task) }
}

proof fn fits_once(plan: Plan, count: Size, task: Task) {
  require count <= plan.shields.size

  spec (up, down) = (installations(plan, count), removals(plan, count))
  claim up.size == 3 * count and down.size == 3 * count
  claim if task is :install(i) | :remove(i) {
    legs_with(up, task) + legs_with(down, task) == if i < count { 1 } else { 0 }
  }

  if count > 0 { fits_once(plan, count - 1, task) }
}
