// A survey works out what the crew's dose would be with fewer shields, without changing the plan.
// This proves that those figures are what the planner gets by really deleting the shields.
import ./agenda { Task }
import ./doses { Sheet, own_work_dose, standing_without, stated_dose, work_dose }
import ./floor { ground_of }
import ./itinerary {
  Leg, follows, installations, own_route, removals, share_of, stated_duties, trip_legs,
}
import ./job { Activity, Job }
import ./plan { Minutes, Plan, Shield }
import ./radiation { Barrier, Source, never_above_unshielded, stated_rate }
import ./survey { Survey }
import ./verdicts { dose_without, fitting_dose, fitting_steps, total_without }

// The total that's shown for no shields is the crew's dose once they're all deleted.
pub proof fn deleting_every_shield(drawn: Survey, bare: Survey) {
  require bare.plan() == Plan { ..drawn.plan(), shields: [] }

  claim bare.tally.total == drawn.unshielded_total

  total_by_role(bare)
  same_work(drawn, bare, [])
}

// So is each person's.
pub proof fn deleting_every_shield_for(drawn: Survey, bare: Survey, person: Size) {
  require bare.plan() == Plan { ..drawn.plan(), shields: [] }, person < drawn.tally.sheets.size

  claim bare.tally.sheets[person].total.units == own_work_dose(drawn.job, person)

  route = own_route(bare.job, person)
  prove stated_duties(bare.job, person) == route
  sheet_total(bare.tally.sheets[person], route, bare.job)
  prove ground_of(drawn.plan()) == ground_of(bare.plan())
  prove every i, activity in own_route(drawn.job, person) {
    activity.squares == route[i].squares and activity.seconds == route[i].seconds
  }

  prove route_dose(route, bare.job) == own_work_dose(bare.job, person)
  prove own_work_dose(bare.job, person) == own_work_dose(drawn.job, person)
}

// Deleting a shield raises the crew's dose by just what it saves less what it costs, so by
// something if it's recommended.
pub proof fn deleting_one_shield(drawn: Survey, shield: Size, rest: Survey) {
  require is_without(rest, drawn, shield)

  spec verdict = drawn.verdicts[shield]
  claim rest.tally.total.units - drawn.tally.total.units
    == verdict.saves.units - verdict.costs.units
  claim if verdict.outcome is :recommended { drawn.tally.total < rest.tally.total }

  total_by_role(rest)
  total_without_by_role(drawn, shield)
  same_work(drawn, rest, rest.job.barriers)
  same_fitting(drawn, shield, rest)
}

spec fn is_without(rest: Survey, drawn: Survey, shield: Size) -> Bool {
  shield < drawn.plan().shields.size
    and rest.plan() == Plan { ..drawn.plan(), shields: drawn.plan().shields.without(shield) }
}

spec fn differ_only_in_shields(a: Plan, b: Plan) -> Bool { b == Plan { ..a, shields: b.shields } }

// The dose of a step, behind whichever of the job's barriers are standing then.
spec fn listed_dose(activity: Activity, job: Job) -> Int {
  stated_dose(activity, job.sources, job.barriers.first_items(activity.shields_up))
}

spec fn route_dose(route: [Activity], job: Job) -> Int {
  route.sum(activity => listed_dose(activity, job))
}

// Someone who fits no shield takes no more than they would with none.
pub proof fn only_fitting_adds_dose(survey: Survey, person: Size) {
  require person < survey.tally.sheets.size
  require every i in 0..survey.plan().shields.size {
    survey.plan().installer_of(i) != person and survey.plan().remover_of(i) != person
  }

  spec (job, route) = (survey.job, own_route(survey.job, person))
  claim survey.tally.sheets[person].total.units <= own_work_dose(job, person)

  filter_none(
    job.installations,
    activity => activity.fitted_by is some(fitter) and fitter == person,
  )
  filter_none(job.removals, activity => activity.fitted_by is some(fitter) and fitter == person)
  prove every activity in route {
    stated_dose(activity, job.sources, job.barriers.first_items(activity.shields_up))
      <= stated_dose(activity, job.sources, [])
  } by {
    no_dose_above_unshielded(activity, job.sources, job.barriers.first_items(activity.shields_up))
  }
}

proof fn no_dose_above_unshielded(activity: Activity, sources: [Source], standing: [Barrier]) {
  claim stated_dose(activity, sources, standing) <= stated_dose(activity, sources, [])

  prove every square in activity.squares {
    stated_rate(square, sources, standing) <= stated_rate(square, sources, [])
  } by {
    never_above_unshielded(square, sources, standing)
  }
}

// Each trip is on just one sheet, whoever makes it. So the sheets list the whole job, once.
proof fn whole_job_is_listed(survey: Survey, weight: fn(Activity) -> Int) {
  spec job = survey.job
  claim survey.tally.sheets.sum(sheet => sheet.steps.sum(step => weight(step.activity)))
    == job.routes.sum(route => route.sum(weight))
      + job.installations.sum(weight)
      + job.removals.sum(weight)

  count = survey.tally.sheets.size
  listed_so_far(job, survey.tally.sheets, count, weight)
  prove every activity in job.installations { is_among(activity, count) }
  prove every activity in job.removals { is_among(activity, count) }
}

// Whether one of the first `count` people makes the trip.
spec fn is_among(trip: Activity, count: Int) -> Bool {
  trip.fitted_by is some(person) and person < count
}

proof fn listed_so_far(job: Job, sheets: [Sheet], count: Size, weight: fn(Activity) -> Int) {
  require count <= sheets.size, sheets.size == job.routes.size + 1
  require every person, sheet in sheets {
    sheet.lists(stated_duties(job, person), job.sources, job.barriers)
  }

  claim sheets[..count].sum(sheet => sheet.steps.sum(step => weight(step.activity)))
    == job.routes.first_items(count).sum(route => route.sum(weight))
      + job.installations.filter(activity => is_among(activity, count)).sum(weight)
      + job.removals.filter(activity => is_among(activity, count)).sum(weight)

  if count == 0 { return }
  person = count - 1
  listed_so_far(job, sheets, person, weight)
  one_more_share(job.installations, person, weight)
  one_more_share(job.removals, person, weight)
  prove sheets[person].steps.sum(step => weight(step.activity))
    == stated_duties(job, person).sum(weight)
  prove job.routes.first_items(count).sum(route => route.sum(weight))
    == job.routes.first_items(person).sum(route => route.sum(weight))
      + own_route(job, person).sum(weight)
}

proof fn one_more_share(trips: [Activity], person: Size, weight: fn(Activity) -> Int) {
  claim trips.filter(activity => is_among(activity, person + 1)).sum(weight)
    == trips.filter(activity => is_among(activity, person)).sum(weight)
      + share_of(trips, person).sum(weight)

  if trips.size > 0 { one_more_share(trips[..trips.size - 1], person, weight) }
}

proof fn total_by_role(survey: Survey) {
  spec job = survey.job
  claim survey.tally.total.units
    == work_dose(job, job.barriers)
      + route_dose(job.installations, job)
      + route_dose(job.removals, job)

  prove every sheet in survey.tally.sheets {
    sheet.total.units == sheet.steps.sum(step => listed_dose(step.activity, job))
  }

  prove every route in job.routes {
    route_dose(route, job)
      == route.sum(activity => stated_dose(activity, job.sources, job.barriers))
  }

  whole_job_is_listed(survey, activity => listed_dose(activity, job))
}

proof fn sheet_total(sheet: Sheet, route: [Activity], job: Job) {
  require sheet.lists(route, job.sources, job.barriers)

  claim sheet.total.units == route_dose(route, job)
}

// Shields don't change where the workers go, or for how long.
proof fn same_work(a: Survey, b: Survey, standing: [Barrier]) {
  require differ_only_in_shields(a.plan(), b.plan())

  claim work_dose(a.job, standing) == work_dose(b.job, standing)

  // A walk depends only on the ground.
  prove ground_of(a.plan()) == ground_of(b.plan())

  sources = a.job.sources
  prove every w, route in a.job.routes {
    route.sum(activity => stated_dose(activity, sources, standing))
      == b.job.routes[w].sum(activity => stated_dose(activity, sources, standing))
  } by {
    prove every i, activity in route {
      activity.squares == b.job.routes[w][i].squares
        and activity.seconds == b.job.routes[w][i].seconds
    }
  }
}

spec fn route_dose_without(route: [Activity], job: Job, shield: Size) -> Int {
  route.sum(activity => dose_without(job, activity, shield))
}

proof fn total_without_by_role(survey: Survey, shield: Size) {
  require shield < survey.plan().shields.size

  spec job = survey.job
  claim total_without(job, survey.tally.sheets, shield)
    == work_dose(job, job.barriers.without(shield))
      + route_dose_without(job.installations, job, shield)
      + route_dose_without(job.removals, job, shield)

  others = job.barriers.without(shield)
  prove every route in job.routes {
    route_dose_without(route, job, shield)
      == route.sum(activity => stated_dose(activity, job.sources, others))
  } by {
    prove every activity in route {
      dose_without(job, activity, shield) == stated_dose(activity, job.sources, others)
    }
  }

  whole_job_is_listed(survey, activity => dose_without(job, activity, shield))
}

// The same trips are made for the other shields, behind the same ones but the deleted one.
proof fn same_fitting(drawn: Survey, shield: Size, rest: Survey) {
  require is_without(rest, drawn, shield)

  spec (a, b) = (drawn.job, rest.job)
  claim route_dose_without(a.installations, a, shield) == route_dose(b.installations, b)
  claim route_dose_without(a.removals, a, shield) == route_dose(b.removals, b)

  count = drawn.plan().shields.size
  same_installations(drawn, shield, rest, count, a.installations, b.installations)
  same_removals(drawn, shield, rest, count, a.removals, b.removals)
}

// How many of the first `count` shields are left once one is deleted.
spec fn left_of(count: Size, deleted: Size) -> Size {
  if deleted < count { count - 1 } else { count }
}

proof fn same_installations(
  drawn: Survey,
  shield: Size,
  rest: Survey,
  count: Size,
  a: [Activity],
  b: [Activity],
) {
  require is_without(rest, drawn, shield), count <= drawn.plan().shields.size
  require follows(a, installations(drawn.plan(), count), drawn.plan())
  require follows(b, installations(rest.plan(), left_of(count, shield)), rest.plan())

  claim route_dose_without(a, drawn.job, shield) == route_dose(b, rest.job)

  if count == 0 { return }
  (i, j) = (count - 1, left_of(count - 1, shield))
  minutes = drawn.plan().shields[i].install_minutes
  (a_done, b_done) = (installations(drawn.plan(), i), installations(rest.plan(), j))
  if i == shield {
    same_installations(drawn, shield, rest, i, a[..a_done.size], b)
    trip_is_left_out(drawn, shield, :install(i), minutes, a[a_done.size..])
  } else {
    same_installations(drawn, shield, rest, i, a[..a_done.size], b[..b_done.size])
    same_trip(
      drawn,
      shield,
      rest,
      i,
      (:install(i), :install(j)),
      minutes,
      a[a_done.size..],
      b[b_done.size..],
    )
  }
}

proof fn same_removals(
  drawn: Survey,
  shield: Size,
  rest: Survey,
  count: Size,
  a: [Activity],
  b: [Activity],
) {
  require is_without(rest, drawn, shield), count <= drawn.plan().shields.size
  require follows(a, removals(drawn.plan(), count), drawn.plan())
  require follows(b, removals(rest.plan(), left_of(count, shield)), rest.plan())

  claim route_dose_without(a, drawn.job, shield) == route_dose(b, rest.job)

  if count == 0 { return }
  (i, j) = (count - 1, left_of(count - 1, shield))
  minutes = drawn.plan().shields[i].removal_minutes
  if i == shield {
    same_removals(drawn, shield, rest, i, a[3..], b)
    trip_is_left_out(drawn, shield, :remove(i), minutes, a[..3])
  } else {
    same_removals(drawn, shield, rest, i, a[3..], b[3..])
    same_trip(drawn, shield, rest, i, (:remove(i), :remove(j)), minutes, a[..3], b[..3])
  }
}

proof fn trip_is_left_out(
  drawn: Survey,
  shield: Size,
  task: Task,
  minutes: Minutes,
  a: [Activity],
) {
  require shield < drawn.plan().shields.size
  require follows(a, trip_legs(drawn.plan(), shield, task, minutes), drawn.plan())

  claim route_dose_without(a, drawn.job, shield) == 0
}

proof fn same_trip(
  drawn: Survey,
  shield: Size,
  rest: Survey,
  other: Size,
  tasks: (Task, Task),
  minutes: Minutes,
  a: [Activity],
  b: [Activity],
) {
  require is_without(rest, drawn, shield), other < drawn.plan().shields.size, other != shield
  require follows(a, trip_legs(drawn.plan(), other, tasks.0, minutes), drawn.plan())
  require follows(b, trip_legs(rest.plan(), left_of(other, shield), tasks.1, minutes), rest.plan())

  claim route_dose_without(a, drawn.job, shield) == route_dose(b, rest.job)

  standing = rest.job.barriers.first_items(left_of(other, shield))
  prove ground_of(drawn.plan()) == ground_of(rest.plan())
  prove rest.job.barriers == drawn.job.barriers.without(shield)

  prove every activity in a {
    standing_without(activity, drawn.job.barriers, shield) == standing
  }

  prove every i, activity in a {
    dose_without(drawn.job, activity, shield) == stated_dose(b[i], rest.job.sources, standing)
  }
}

// Who fits a shield changes no step's dose, no saving or cost, and not the crew's dose.
pub proof fn who_fits_changes_no_dose(a: Survey, b: Survey) {
  require differ_only_in_fitters(a.plan(), b.plan())

  claim a.job.routes.size == b.job.routes.size
    and every w, route in a.job.routes { have_same_doses(route, a.job, b.job.routes[w], b.job) }

  claim have_same_doses(a.job.installations, a.job, b.job.installations, b.job)
  claim have_same_doses(a.job.removals, a.job, b.job.removals, b.job)
  claim a.tally.total == b.tally.total
  claim every i, verdict in a.verdicts {
    verdict.saves == b.verdicts[i].saves and verdict.costs == b.verdicts[i].costs
  }

  same_activities(a, b)
  total_by_role(a)
  total_by_role(b)
  same_work(a, b, a.job.barriers)
  prove route_dose(a.job.installations, a.job) == route_dose(b.job.installations, b.job)
  prove route_dose(a.job.removals, a.job) == route_dose(b.job.removals, b.job)
  prove every i, verdict in a.verdicts {
    verdict.saves == b.verdicts[i].saves and verdict.costs == b.verdicts[i].costs
  } by {
    same_cost(a, b, i)
    same_total_without(a, b, i)
  }
}

spec fn differ_only_in_fitters(a: Plan, b: Plan) -> Bool {
  differ_only_in_shields(a, b)
    and a.shields.size == b.shields.size
    and every i, shield in b.shields {
      shield == Shield { ..a.shields[i], installer: shield.installer, remover: shield.remover }
    }
}

spec fn have_same_doses(a: [Activity], a_job: Job, b: [Activity], b_job: Job) -> Bool {
  a.size == b.size and every i, activity in a {
    activity.task == b[i].task and listed_dose(activity, a_job) == listed_dose(b[i], b_job)
  }
}

// The same steps, whoever takes them.
spec fn are_alike(a: [Activity], b: [Activity]) -> Bool {
  a.size == b.size
    and every i, activity in a { b[i] == Activity { ..activity, fitted_by: b[i].fitted_by } }
}

spec fn are_alike_legs(a: [Leg], b: [Leg]) -> Bool {
  a.size == b.size and every i, leg in a { b[i] == Leg { ..leg, fitted_by: b[i].fitted_by } }
}

proof fn same_activities(a: Survey, b: Survey) {
  require differ_only_in_fitters(a.plan(), b.plan())

  claim a.job.sources == b.job.sources and a.job.barriers == b.job.barriers
  claim every w, route in a.job.routes { are_alike(route, b.job.routes[w]) }
  claim are_alike(a.job.installations, b.job.installations)
  claim are_alike(a.job.removals, b.job.removals)

  prove ground_of(a.plan()) == ground_of(b.plan())

  same_legs(a.plan(), b.plan(), a.plan().shields.size)
}

proof fn same_legs(a: Plan, b: Plan, count: Size) {
  require differ_only_in_fitters(a, b), count <= a.shields.size

  claim are_alike_legs(installations(a, count), installations(b, count))
  claim are_alike_legs(removals(a, count), removals(b, count))

  if count > 0 { same_legs(a, b, count - 1) }
}

proof fn same_total_without(a: Survey, b: Survey, shield: Size) {
  require differ_only_in_fitters(a.plan(), b.plan()), shield < a.plan().shields.size

  claim total_without(a.job, a.tally.sheets, shield) == total_without(b.job, b.tally.sheets, shield)

  same_activities(a, b)
  total_without_by_role(a, shield)
  total_without_by_role(b, shield)
  same_work(a, b, a.job.barriers.without(shield))
  prove route_dose_without(a.job.installations, a.job, shield)
    == route_dose_without(b.job.installations, b.job, shield)
  prove route_dose_without(a.job.removals, a.job, shield)
    == route_dose_without(b.job.removals, b.job, shield)
}

spec fn cost_of(activity: Activity, job: Job, shield: Size) -> Int {
  if activity.for_shield == some(shield) { listed_dose(activity, job) } else { 0 }
}

proof fn same_cost(a: Survey, b: Survey, shield: Size) {
  require differ_only_in_fitters(a.plan(), b.plan())

  claim fitting_dose(a.tally.sheets, shield) == fitting_dose(b.tally.sheets, shield)

  same_activities(a, b)
  cost_by_role(a, shield)
  cost_by_role(b, shield)
  prove every w, route in a.job.routes {
    route_cost(route, a.job, shield) == route_cost(b.job.routes[w], b.job, shield)
  }

  prove route_cost(a.job.installations, a.job, shield)
    == route_cost(b.job.installations, b.job, shield)
  prove route_cost(a.job.removals, a.job, shield) == route_cost(b.job.removals, b.job, shield)
}

spec fn route_cost(route: [Activity], job: Job, shield: Size) -> Int {
  route.sum(activity => cost_of(activity, job, shield))
}

proof fn cost_by_role(survey: Survey, shield: Size) {
  spec job = survey.job
  claim fitting_dose(survey.tally.sheets, shield)
    == job.routes.sum(route => route_cost(route, job, shield))
      + route_cost(job.installations, job, shield)
      + route_cost(job.removals, job, shield)

  prove every sheet in survey.tally.sheets {
    fitting_steps(sheet.steps, shield)
      == sheet.steps.sum(step => cost_of(step.activity, job, shield))
  }

  whole_job_is_listed(survey, activity => cost_of(activity, job, shield))
}
