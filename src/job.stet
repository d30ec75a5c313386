// Turns the errands of a plan into where each person is, and for how long.
import ./agenda { Agenda, Errand, Task, installation_errands, removal_errands, route_errands }
import ./grid { Square }
import ./itinerary {
  carries_out, follows, installations, removals, share_of, stated_duties, worker_legs,
}
import ./layout { Layout }
import ./plan { Plan, Stop, Worker, stated_barriers }
import ./radiation { Barrier, Source, sources_of, stated_sources }
import ./runs { Run }

// Half a meter a second, as in protective clothing.
const seconds_per_square = 1

// The time is spread evenly over the squares.
pub data Activity {
  task: Task,
  squares: List<Square>,
  seconds: Size,
  // How many of the shields, from the first, are standing meanwhile.
  shields_up: Size = 0,
  // The shield that this is only done for, if it's part of an installation or a removal.
  for_shield: Size? = none,
  // The person who makes that trip.
  fitted_by: Size? = none,
} where for_shield is none or for_shield == some(shields_up)

// There's a barrier for each of the plan's shields, and a route for each of its workers. The
// trips to fit the shields are kept apart from the routes, whoever makes them.
pub data Job {
  sources: List<Source>,
  barriers: List<Barrier>,
  routes: List<List<Activity>>,
  installations: List<Activity>,
  removals: List<Activity>,
}

pub fn Job.of(layout: Layout) -> Job {
  // Every worker has a route, with all of their work and waits.
  claim result.routes.size == layout.plan.workers.size and every w, worker in layout.plan.workers {
    every i, stop in worker.stops { has_stop(result.routes[w], i, stop) }
  }

  claim result.is_of(layout.plan)

  // Every shield's installation and removal is in the job, for the minutes that were stated.
  claim every i, shield in layout.plan.shields {
    has_stay(result.installations, :install(i), shield.install_minutes, some(i))
      and has_stay(result.removals, :remove(i), shield.removal_minutes, some(i))
  }

  plan = layout.plan
  var routes = List<List<Activity>>()
  for w, worker in plan.workers {
    invariant routes.size == w
    invariant every done, route in routes { is_route_of(route, plan.workers[done], plan) }
    invariant every done, route in routes {
      every i, stop in plan.workers[done].stops { has_stop(route, i, stop) }
    }

    routes.push(worker_route(worker, layout))
  }

  Job {
    sources: sources_of(plan.pipes),
    barriers: plan.shields.map(shield => shield.barrier()),
    routes,
    installations: carry_out_all(installation_errands(plan), layout),
    removals: carry_out_all(removal_errands(plan), layout),
  }
}

// The fitter comes after the workers, and has no route.
pub fn Job.route_of(self, person: Size) -> [Activity] {
  if person < @routes.size { @routes[person] } else { [] }
}

// All that one person does, in order.
pub fn Job.duties_of(self, person: Size) -> List<Activity> {
  claim result == stated_duties(self, person)

  var duties = @installations.filter(activity => activity.fitted_by == some(person))
  duties.extend(@route_of(person))
  duties + @removals.filter(activity => activity.fitted_by == some(person))
}

pub spec fn Job.is_of(self, plan: Plan) -> Bool {
  @sources == stated_sources(plan.pipes)
    and @barriers == stated_barriers(plan.shields)
    and @routes.size == plan.workers.size
    and every w, route in @routes { is_route_of(route, plan.workers[w], plan) }
    and follows(@installations, installations(plan, plan.shields.size), plan)
    and follows(@removals, removals(plan, plan.shields.size), plan)
}

// Every shield stands during each of a worker's steps.
pub spec fn is_route_of(route: [Activity], worker: Worker, plan: Plan) -> Bool {
  follows(route, worker_legs(worker, plan.door), plan)
    and every activity in route { activity.shields_up == plan.shields.size }
}

spec fn has_stay(route: [Activity], task: Task, minutes: Int, for_shield: Size?) -> Bool {
  any activity in route {
    activity.task == task
      and activity.seconds == minutes * 60
      and activity.for_shield == for_shield
      and activity.squares.size > 0
  }
}

spec fn has_stop(route: [Activity], index: Size, stop: Stop) -> Bool {
  match stop.purpose {
    :work(minutes) => has_stay(route, :work(index), minutes, none)
    :wait(minutes) => has_stay(route, :wait(index), minutes, none)
    :turn => true
  }
}

fn worker_route(worker: Worker, layout: Layout) -> List<Activity> {
  claim is_route_of(result, worker, layout.plan)

  // No work or wait is left out.
  claim every i, stop in worker.stops { has_stop(result, i, stop) }

  carry_out_all(route_errands(worker, layout.plan.door), layout)
}

fn carry_out_all(errands: [Errand], layout: Layout) -> List<Activity> {
  claim result.size == errands.size
  claim every i, errand in errands { result[i].is_of(errand, layout.plan) }

  errands.map(errand => carry_out(errand, layout))
}

// Only the earlier shields protect whoever fits one.
fn carry_out(errand: Errand, layout: Layout) -> Activity {
  claim result.is_of(errand, layout.plan)

  Errand { task, action, for_shield, fitted_by } = errand
  (squares, seconds): (List<Square>, Size) = match action {
    :walk(from, to) => {
      path = layout.floor.walk(from, to) else panic("a layout has a way to every stop and shield")
      (path, path.size * seconds_per_square)
    }
    :stay(square, minutes) => ([square], minutes * 60)
    :work_along(run, minutes) => (run.squares(), minutes * 60)
  }

  shields_up = for_shield else layout.plan.shields.size
  Activity { task, squares, seconds, shields_up, for_shield, fitted_by }
}

spec fn Activity.is_of(self, errand: Errand, plan: Plan) -> Bool {
  carries_out(self, errand.leg(), plan)
    and @shields_up == (errand.for_shield else plan.shields.size)
}

// Returns the first worker whose route goes through this run. Their trips to shields don't count.
pub fn Job.worker_crossing(self, run: Run) -> Size? {
  @routes.find_where(
    route => route.any(activity => activity.squares.any(square => run.has(square)))
  )
}

// The steps that the keys select among are the person's duties, in the same order.
pub proof fn agenda_has_the_duties(job: Job, plan: Plan, person: Size) {
  require job.is_of(plan), person <= plan.workers.size

  claim if Agenda.of(plan, person) returns agenda {
    have_same_tasks(agenda.errands, stated_duties(job, person))
  }

  same_share(installation_errands(plan), job.installations, person)
  same_share(removal_errands(plan), job.removals, person)
}

spec fn have_same_tasks(errands: [Errand], route: [Activity]) -> Bool {
  errands.size == route.size and every i, errand in errands { errand.task == route[i].task }
}

proof fn same_share(errands: [Errand], trips: [Activity], person: Size) {
  require have_same_tasks(errands, trips)
  require every i, errand in errands { errand.fitted_by == trips[i].fitted_by }

  claim have_same_tasks(
    errands.filter(errand => errand.fitted_by == some(person)),
    share_of(trips, person),
  )

  if trips.size > 0 {
    same_share(errands[..trips.size - 1], trips[..trips.size - 1], person)
  }
}
