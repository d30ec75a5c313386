// The steps that a plan gives each person, in order. No walk is worked out here, so the keys can
// select among these at once, and job.stet turns the same ones into the steps that are listed.
import ./grid { Square }
import ./itinerary { Course, Leg, installations, removals, trip_legs, visits, worker_legs }
import ./plan { Minutes, Plan, Stop, Worker }
import ./runs { Run }

// A stop or a shield is named by its position in its list.
pub type Task =
  | walk_to(stop: Size)
  | work(stop: Size)
  | wait(stop: Size)
  | walk_to_shield(Size)
  | install(shield: Size)
  | remove(shield: Size)
  | walk_out

// Whether the task lasts for minutes that the planner states.
pub fn Task.is_stay(self) -> Bool { self is :work(_) | :wait(_) | :install(_) | :remove(_) }

// The stop that the task leads to or is done at.
pub fn Task.stop(self) -> Size? {
  if self is :walk_to(i) | :work(i) | :wait(i) { i } else { none }
}

pub type Action = walk(from: Square, to: Square) | stay(Square, Minutes) | work_along(Run, Minutes)

pub fn Action.end(self) -> Square {
  match self {
    :walk(_, square) | :stay(square, _) => square
    :work_along(run, _) => run.middle()
  }
}

// One step, as the plan gives it.
pub data Errand {
  task: Task,
  action: Action,
  // The shield that this is only done for, if it's part of an installation or a removal.
  for_shield: Size? = none,
  // The person who makes that trip.
  fitted_by: Size? = none,
}

// One person's errands.
pub type Agenda {
  pub readonly errands: List<Errand>,
  // How many of them come before the route. It's 0 for the fitter, who has none.
  pub readonly route_start: Size,
}

// A person's installations come before their route, and their removals after it.
pub fn Agenda.of(plan: Plan, person: Size) -> Agenda {
  before = installation_errands(plan).filter(errand => errand.fitted_by == some(person))
  after = removal_errands(plan).filter(errand => errand.fitted_by == some(person))
  worker = plan.as_worker(person) else return Agenda { errands: before + after, route_start: 0 }
  route = route_errands(plan.workers[worker], plan.door)
  Agenda { route_start: before.size, errands: before + route + after }
}

pub fn Agenda.last_step(self) -> Size { max(@errands.size - 1, 0) }

// How many stops the person has reached when this step begins.
pub fn Agenda.stops_before(self, step: Size) -> Size {
  @errands[..step].count(errand => errand.task is :walk_to(_))
}

// The step that's the walk away from this stop.
pub fn Agenda.step_leaving(self, stop: Size) -> Size {
  last_there = @errands.find_last_where(errand => errand.task.stop() == some(stop))
    else panic("there's a walk to every stop")
  last_there + 1
}

// From the door to each stop in turn, and back. A worker with no stops doesn't come in.
pub fn route_errands(worker: Worker, door: Square) -> List<Errand> {
  claim are_legs(result, worker_legs(worker, door))
  claim every errand in result { errand.for_shield is none }

  // No work or wait is left out.
  claim every i, stop in worker.stops { has_stay_at(result, i, stop) }

  var errands = List<Errand>(), here = door
  for i, stop in worker.stops {
    invariant are_legs(errands, visits(worker, door, i))
    invariant here == if i == 0 { door } else { worker.stops[i - 1].square }

    errands.push(Errand { task: :walk_to(i), action: :walk(here, stop.square) })
    here = stop.square
    match stop.purpose {
      :work(minutes) => errands.push(Errand { task: :work(i), action: :stay(here, minutes) })
      :wait(minutes) => errands.push(Errand { task: :wait(i), action: :stay(here, minutes) })
      :turn => {}
    }
  }

  if not worker.stops.is_empty() {
    errands.push(Errand { task: :walk_out, action: :walk(here, door) })
  }

  errands
}

// The shields go up in order, before the work.
pub fn installation_errands(plan: Plan) -> List<Errand> {
  claim are_legs(result, installations(plan, plan.shields.size))
  claim every i, shield in plan.shields {
    has_fitting(result, :install(i), i, shield.install_minutes)
  }

  var errands = List<Errand>()
  for i, shield in plan.shields {
    errands.append(trip(plan, i, :install(i), shield.install_minutes))
  }

  errands
}

// They come down in reverse order, after it.
pub fn removal_errands(plan: Plan) -> List<Errand> {
  claim are_legs(result, removals(plan, plan.shields.size))
  claim every i, shield in plan.shields {
    has_fitting(result, :remove(i), i, shield.removal_minutes)
  }

  var errands = List<Errand>()
  spec var done: [Leg] = []
  for i, shield in reverse plan.shields {
    invariant are_legs(errands, done)
      and done + removals(plan, i) == removals(plan, plan.shields.size)

    errands.append(trip(plan, i, :remove(i), shield.removal_minutes))
    spec done = done + trip_legs(plan, i, :remove(i), shield.removal_minutes)
  }

  errands
}

// Whoever fits the shield walks to its middle, works along its whole length and walks out.
fn trip(plan: Plan, shield: Size, task: Task, minutes: Minutes) -> List<Errand> {
  require shield < plan.shields.size

  claim are_legs(result, trip_legs(plan, shield, task, minutes))
  claim has_fitting(result, task, shield, minutes)

  run = plan.shields[shield].run
  person = if task is :install(_) { plan.installer_of(shield) } else { plan.remover_of(shield) }
  errands = [
    Errand { task: :walk_to_shield(shield), action: :walk(plan.door, run.middle()) },
    Errand { task, action: :work_along(run, minutes) },
    Errand { task: :walk_out, action: :walk(run.middle(), plan.door) },
  ]
  errands.map(errand => Errand { ..errand, for_shield: shield, fitted_by: person })
}

// The errand in the itinerary's terms.
pub spec fn Errand.leg(self) -> Leg {
  course: Course = match @action {
    :walk(from, to) => :walk(from, to)
    :stay(square, minutes) => :stay([square], minutes)
    :work_along(run, minutes) => :stay(run.squares(), minutes)
  }

  Leg { task: @task, course, for_shield: @for_shield, fitted_by: @fitted_by }
}

pub spec fn are_legs(errands: [Errand], legs: [Leg]) -> Bool {
  errands.size == legs.size and every i, errand in errands { errand.leg() == legs[i] }
}

pub spec fn has_stay_at(errands: [Errand], index: Size, stop: Stop) -> Bool {
  match stop.purpose {
    :work(minutes) =>
      errands.has(Errand { task: :work(index), action: :stay(stop.square, minutes) })
    :wait(minutes) =>
      errands.has(Errand { task: :wait(index), action: :stay(stop.square, minutes) })
    :turn => true
  }
}

pub spec fn has_fitting(errands: [Errand], task: Task, shield: Size, minutes: Minutes) -> Bool {
  any errand in errands {
    errand.task == task
      and errand.for_shield == some(shield)
      and errand.action is :work_along(_, stated)
      and stated == minutes
  }
}
