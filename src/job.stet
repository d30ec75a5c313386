// Turns a plan into where each person is, and for how long.
import ./floor { Floor }
import ./grid { Square }
import ./itinerary {
  Leg, follows, installations, removals, stated_duties, trip_legs, visits, worker_legs,
}
import ./layout { Layout }
import ./plan { Minutes, Plan, Stop, Worker, stated_barriers }
import ./radiation { Barrier, Source, sources_of, stated_sources }
import ./runs { Run }

// Half a meter a second, as in protective clothing.
const seconds_per_square = 1

// A trip to a shield is a walk in, the work and a walk out.
pub const steps_per_trip = 3

// A stop or a shield is named by its position in its list.
pub type Task =
  | walk_to(stop: Size)
  | work(stop: Size)
  | wait(stop: Size)
  | walk_to_shield(Size)
  | install(shield: Size)
  | remove(shield: Size)
  | walk_out

// Whether the task lasts for minutes that the planner states.
pub fn Task.is_stay(self) -> Bool { self is :work(_) | :wait(_) | :install(_) | :remove(_) }

// The time is spread evenly over the squares.
pub data Activity {
  task: Task,
  squares: List<Square>,
  seconds: Size,
  // How many of the shields, from the first, are standing meanwhile.
  shields_up: Size = 0,
  // The shield that this is only done for, if it's part of an installation or a removal.
  for_shield: Size? = none,
  // The person who makes that trip.
  fitted_by: Size? = none,
} where for_shield is none or for_shield == some(shields_up)

// There's a barrier for each of the plan's shields, and a route for each of its workers. The
// trips to fit the shields are kept apart from the routes, whoever makes them.
pub data Job {
  sources: List<Source>,
  barriers: List<Barrier>,
  routes: List<List<Activity>>,
  installations: List<Activity>,
  removals: List<Activity>,
}

pub fn Job.of(layout: Layout) -> Job {
  // Every worker has a route, with all of their work and waits.
  claim result.routes.size == layout.plan.workers.size and every w, worker in layout.plan.workers {
    every i, stop in worker.stops { has_stop(result.routes[w], i, stop) }
  }

  claim result.is_of(layout.plan)

  // Every shield's installation and removal is in the job, for the minutes that were stated.
  claim every i, shield in layout.plan.shields {
    has_stay(result.installations, :install(i), shield.install_minutes, some(i))
      and has_stay(result.removals, :remove(i), shield.removal_minutes, some(i))
  }

  (plan, floor) = (layout.plan, layout.floor)
  var routes = List<List<Activity>>()
  for w, worker in plan.workers {
    invariant routes.size == w
    invariant every done, route in routes { is_route_of(route, plan.workers[done], plan) }
    invariant every done, route in routes {
      every i, stop in plan.workers[done].stops { has_stop(route, i, stop) }
    }

    route = route_of(worker, plan, floor)
    routes.push(route.map(activity => Activity { ..activity, shields_up: plan.shields.size }))
  }

  Job {
    sources: sources_of(plan.pipes),
    barriers: plan.shields.map(shield => shield.barrier()),
    routes,
    installations: installations_of(plan, floor),
    removals: removals_of(plan, floor),
  }
}

// The fitter comes after the workers, and has no route.
pub fn Job.route_of(self, person: Size) -> [Activity] {
  if person < @routes.size { @routes[person] } else { [] }
}

// All that one person does, in order.
pub fn Job.duties_of(self, person: Size) -> List<Activity> {
  claim result == stated_duties(self, person)

  var duties = @installations.filter(activity => activity.fitted_by == some(person))
  duties.extend(@route_of(person))
  duties + @removals.filter(activity => activity.fitted_by == some(person))
}

// The tasks of those duties. They're known at once, with no walk worked out.
pub fn tasks_of(plan: Plan, person: Size) -> List<Task> {
  var tasks = List<Task>()
  for i in 0..plan.shields.size {
    if plan.installer_of(i) == person { tasks.append([:walk_to_shield(i), :install(i), :walk_out]) }
  }

  if plan.workers.get(person) is some(worker) and not worker.stops.is_empty() {
    for i, stop in worker.stops {
      tasks.push(:walk_to(i))
      if stop.purpose is :work(_) { tasks.push(:work(i)) }
      if stop.purpose is :wait(_) { tasks.push(:wait(i)) }
    }

    tasks.push(:walk_out)
  }

  for i in reverse 0..plan.shields.size {
    if plan.remover_of(i) == person { tasks.append([:walk_to_shield(i), :remove(i), :walk_out]) }
  }

  tasks
}

pub spec fn Job.is_of(self, plan: Plan) -> Bool {
  @sources == stated_sources(plan.pipes)
    and @barriers == stated_barriers(plan.shields)
    and @routes.size == plan.workers.size
    and every w, route in @routes { is_route_of(route, plan.workers[w], plan) }
    and follows(@installations, installations(plan, plan.shields.size), plan)
    and follows(@removals, removals(plan, plan.shields.size), plan)
}

// Every shield stands during each of a worker's steps.
pub spec fn is_route_of(route: [Activity], worker: Worker, plan: Plan) -> Bool {
  follows(route, worker_legs(worker, plan.door), plan)
    and every activity in route { activity.shields_up == plan.shields.size }
}

spec fn has_stay(route: [Activity], task: Task, minutes: Int, for_shield: Size?) -> Bool {
  any activity in route {
    activity.task == task
      and activity.seconds == minutes * 60
      and activity.for_shield == for_shield
      and activity.squares.size > 0
  }
}

spec fn has_stop(route: [Activity], index: Size, stop: Stop) -> Bool {
  match stop.purpose {
    :work(minutes) => has_stay(route, :work(index), minutes, none)
    :wait(minutes) => has_stay(route, :wait(index), minutes, none)
    :turn => true
  }
}

fn route_of(worker: Worker, plan: Plan, floor: Floor) -> List<Activity> {
  proved require floor.is_of(plan)

  claim follows(result, worker_legs(worker, plan.door), plan)

  // No work or wait is left out.
  claim every i, stop in worker.stops { has_stop(result, i, stop) }

  var route = List<Activity>(), here = plan.door
  for i, stop in worker.stops {
    invariant follows(route, visits(worker, plan.door, i), plan)
    invariant here == if i == 0 { plan.door } else { worker.stops[i - 1].square }

    path = floor.walk(here, stop.square) else panic("a layout has a way to every stop")
    route.push(walking(:walk_to(i), path))
    match stop.purpose {
      :work(minutes) => route.push(staying(:work(i), [stop.square], minutes))
      :wait(minutes) => route.push(staying(:wait(i), [stop.square], minutes))
      :turn => {}
    }

    here = stop.square
  }

  if not worker.stops.is_empty() { route.push(walk_out(here, plan.door, floor)) }
  route
}

// The shields go up in order, before the work.
fn installations_of(plan: Plan, floor: Floor) -> List<Activity> {
  proved require floor.is_of(plan)

  claim follows(result, installations(plan, plan.shields.size), plan)

  claim every i, shield in plan.shields {
    has_stay(result, :install(i), shield.install_minutes, some(i))
  }

  var route = List<Activity>()
  for i, shield in plan.shields {
    invariant follows(route, installations(plan, i), plan)
    invariant every up in 0..i {
      has_stay(route, :install(up), plan.shields[up].install_minutes, some(up))
    }

    route.append(fitting_trip(plan, floor, i, :install(i), shield.install_minutes))
  }

  route
}

// They come down in reverse order, after it.
fn removals_of(plan: Plan, floor: Floor) -> List<Activity> {
  proved require floor.is_of(plan)

  claim follows(result, removals(plan, plan.shields.size), plan)
  claim every i, shield in plan.shields {
    has_stay(result, :remove(i), shield.removal_minutes, some(i))
  }

  var route = List<Activity>()
  spec var done: [Leg] = []
  for i, shield in reverse plan.shields {
    invariant follows(route, done, plan)
      and done + removals(plan, i) == removals(plan, plan.shields.size)
    invariant every down in i..plan.shields.size {
      has_stay(route, :remove(down), plan.shields[down].removal_minutes, some(down))
    }

    route.append(fitting_trip(plan, floor, i, :remove(i), shield.removal_minutes))
    spec done = done + trip_legs(plan, i, :remove(i), shield.removal_minutes)
  }

  route
}

// Whoever fits the shield walks to its middle, works along its whole length and walks out. Only the
// earlier shields protect them.
fn fitting_trip(
  plan: Plan,
  floor: Floor,
  shield: Size,
  task: Task,
  minutes: Minutes,
) -> List<Activity> {
  require shield < plan.shields.size
  proved require floor.is_of(plan)

  claim follows(result, trip_legs(plan, shield, task, minutes), plan)

  claim has_stay(result, task, minutes, some(shield))

  run = plan.shields[shield].run
  path = floor.walk(plan.door, run.middle()) else panic("a layout has a way to every shield")
  trip = [
    walking(:walk_to_shield(shield), path),
    staying(task, run.squares(), minutes),
    walk_out(run.middle(), plan.door, floor),
  ]
  person = if task is :install(_) { plan.installer_of(shield) } else { plan.remover_of(shield) }
  trip.map(activity => Activity {
    ..activity,
    shields_up: shield,
    for_shield: shield,
    fitted_by: person,
  })
}

fn walk_out(here: Square, door: Square, floor: Floor) -> Activity {
  walking(:walk_out, floor.walk(here, door) else panic("whoever got in can get out"))
}

fn walking(task: Task, path: [Square]) -> Activity {
  Activity { task, squares: path, seconds: path.size * seconds_per_square }
}

fn staying(task: Task, squares: [Square], minutes: Minutes) -> Activity {
  Activity { task, squares, seconds: minutes * 60 }
}

// Returns the first worker whose route goes through this run. Their trips to shields don't count.
pub fn Job.worker_crossing(self, run: Run) -> Size? {
  @routes.find_where(
    route => route.any(activity => activity.squares.any(square => run.has(square)))
  )
}
