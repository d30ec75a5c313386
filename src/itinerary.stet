// What a plan asks of each person, step by step. This is the rule that a job is proved against, so
// none of it runs.
import ./agenda { Task }
import ./floor { is_way, stated_walk }
import ./grid { Square }
import ./job { Activity, Job }
import ./plan { Minutes, Plan, Shield, Worker }

pub spec type Course = walk(from: Square, to: Square) | stay(squares: List<Square>, Minutes)

pub spec data Leg { task: Task, course: Course, for_shield: Size? = none, fitted_by: Size? = none }

// Whether the route has one activity for each leg, in order, and no other.
pub spec fn follows(route: [Activity], legs: [Leg], plan: Plan) -> Bool {
  route.size == legs.size and every i, activity in route { carries_out(activity, legs[i], plan) }
}

// A walk takes a second for each square that's entered.
pub spec fn carries_out(activity: Activity, leg: Leg, plan: Plan) -> Bool {
  activity.task == leg.task
    and activity.for_shield == leg.for_shield
    and activity.fitted_by == leg.fitted_by
    and match leg.course {
      :walk(from, to) => is_way(plan, activity.squares, from, to)
        and stated_walk(plan, from, to) == some(activity.squares)
        and activity.seconds == activity.squares.size
      :stay(squares, minutes) => activity.squares == squares and activity.seconds == minutes * 60
    }
}

// A worker goes from the door to each stop in turn, and back. One with no stops doesn't come in.
pub spec fn worker_legs(worker: Worker, door: Square) -> [Leg] {
  last = worker.stops.last() else return []
  visits(worker, door, worker.stops.size)
    + [Leg { task: :walk_out, course: :walk(last.square, door) }]
}

// The legs as far as the first `count` stops.
pub spec fn visits(worker: Worker, door: Square, count: Size) -> [Leg] {
  if count == 0 or count > worker.stops.size { return [] }
  i = count - 1
  stop = worker.stops[i]
  from = if i == 0 { door } else { worker.stops[i - 1].square }
  arrived = visits(worker, door, i) + [Leg { task: :walk_to(i), course: :walk(from, stop.square) }]
  match stop.purpose {
    :work(minutes) => arrived + [Leg { task: :work(i), course: :stay([stop.square], minutes) }]
    :wait(minutes) => arrived + [Leg { task: :wait(i), course: :stay([stop.square], minutes) }]
    :turn => arrived
  }
}

// A person's installations come before their route, and their removals after it.
pub spec fn stated_duties(job: Job, person: Int) -> [Activity] {
  share_of(job.installations, person) + own_route(job, person) + share_of(job.removals, person)
}

pub spec fn share_of(trips: [Activity], person: Int) -> [Activity] {
  trips.filter(activity => activity.fitted_by is some(fitter) and fitter == person)
}

// The fitter has none.
pub spec fn own_route(job: Job, person: Int) -> [Activity] {
  if 0 <= person < job.routes.size { job.routes[person] } else { [] }
}

// The legs for the first `count` shields, which go up in order and come down in reverse.
pub spec fn installations(plan: Plan, count: Size) -> [Leg] {
  claim every leg in result {
    leg.for_shield is some(i)
      and i < plan.shields.size
      and leg.fitted_by == some(plan.installer_of(i))
  }

  if count == 0 or count > plan.shields.size { return [] }
  i = count - 1
  installations(plan, i) + trip_legs(plan, i, :install(i), plan.shields[i].install_minutes)
}

pub spec fn removals(plan: Plan, count: Size) -> [Leg] {
  claim every leg in result {
    leg.for_shield is some(i)
      and i < plan.shields.size
      and leg.fitted_by == some(plan.remover_of(i))
  }

  if count == 0 or count > plan.shields.size { return [] }
  i = count - 1
  trip_legs(plan, i, :remove(i), plan.shields[i].removal_minutes) + removals(plan, i)
}

// An activity that's for a shield has just the earlier ones standing, as its type says.
pub spec fn trip_legs(plan: Plan, shield: Size, task: Task, minutes: Minutes) -> [Leg] {
  require shield < plan.shields.size

  Shield { run, installer, remover, .. } = plan.shields[shield]
  fitted_by = (if task is :install(_) { installer } else { remover }) else plan.workers.size
  [
    Leg {
      task: :walk_to_shield(shield),
      course: :walk(plan.door, run.middle()),
      for_shield: shield,
      fitted_by,
    },
    Leg { task, course: :stay(run.squares(), minutes), for_shield: shield, fitted_by },
    Leg { task: :walk_out, course: :walk(run.middle(), plan.door), for_shield: shield, fitted_by },
  ]
}
