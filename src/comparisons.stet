// A survey works out what the crew's dose would be with fewer shields, without changing the plan.
// This proves that those figures are what the planner gets by really deleting the shields.
import ./advice { dose_without, steps_without, total_without }
import ./doses { Sheet, standing_without, stated_dose, work_dose }
import ./floor { ground_of }
import ./itinerary { follows, installations, removals, stated_duties, trip_legs }
import ./job { Activity, Job, Task }
import ./plan { Minutes, Plan }
import ./radiation { Barrier }
import ./survey { Survey }

// The total that's shown for no shields is the crew's dose once they're all deleted.
pub proof fn deleting_every_shield(drawn: Survey, bare: Survey) {
  require bare.plan == Plan { ..drawn.plan, shields: [] }

  claim bare.tally.total == drawn.unshielded_total

  total_by_role(bare)
  same_work(drawn, bare, [])
}

// Deleting a shield raises the crew's dose by just what it saves less what it costs, so by
// something if it's recommended.
pub proof fn deleting_one_shield(drawn: Survey, shield: Size, rest: Survey) {
  require is_without(rest, drawn, shield)

  spec verdict = drawn.verdicts[shield]
  claim rest.tally.total.units - drawn.tally.total.units
    == verdict.saves.units - verdict.costs.units
  claim if verdict.outcome is :recommended { drawn.tally.total < rest.tally.total }

  total_by_role(rest)
  total_without_by_role(drawn, shield)
  same_work(drawn, rest, rest.job.barriers)
  same_fitting(drawn, shield, rest)
}

spec fn is_without(rest: Survey, drawn: Survey, shield: Size) -> Bool {
  shield < drawn.plan.shields.size
    and rest.plan == Plan { ..drawn.plan, shields: drawn.plan.shields.without(shield) }
}

spec fn differ_only_in_shields(a: Plan, b: Plan) -> Bool { b == Plan { ..a, shields: b.shields } }

// The dose of a route, behind whichever of the job's barriers are standing at each step.
spec fn route_dose(route: [Activity], job: Job) -> Int {
  route.sum(
    activity => stated_dose(activity, job.sources, job.barriers.first_items(activity.shields_up))
  )
}

// Each trip is among just one person's duties. So together they make up the whole job, once.
proof fn duties_add_up(survey: Survey, weight: fn(Activity) -> Int) {
  spec job = survey.job
  claim range_list(0, job.routes.size + 1).sum(person => stated_duties(job, person).sum(weight))
    == job.routes.sum(route => route.sum(weight))
      + job.installations.sum(weight)
      + job.removals.sum(weight)
}

proof fn total_by_role(survey: Survey) {
  spec job = survey.job
  claim survey.tally.total.units
    == work_dose(job, job.barriers)
      + route_dose(job.installations, job)
      + route_dose(job.removals, job)

  prove every person, sheet in survey.tally.sheets {
    sheet.total.units == route_dose(stated_duties(job, person), job)
  } by {
    sheet_total(sheet, stated_duties(job, person), job)
  }

  duties_add_up(
    survey,
    activity => stated_dose(activity, job.sources, job.barriers.first_items(activity.shields_up)),
  )
}

proof fn sheet_total(sheet: Sheet, route: [Activity], job: Job) {
  require sheet.lists(route, job.sources, job.barriers)

  claim sheet.total.units == route_dose(route, job)
}

// Shields don't change where the workers go, or for how long.
proof fn same_work(a: Survey, b: Survey, standing: [Barrier]) {
  require differ_only_in_shields(a.plan, b.plan)

  claim work_dose(a.job, standing) == work_dose(b.job, standing)

  // A walk depends only on the ground.
  prove ground_of(a.plan) == ground_of(b.plan)

  sources = a.job.sources
  prove every w, route in a.job.routes {
    route.sum(activity => stated_dose(activity, sources, standing))
      == b.job.routes[w].sum(activity => stated_dose(activity, sources, standing))
  } by {
    prove every i, activity in route {
      activity.squares == b.job.routes[w][i].squares
        and activity.seconds == b.job.routes[w][i].seconds
    }
  }
}

spec fn route_dose_without(route: [Activity], job: Job, shield: Size) -> Int {
  route.sum(activity => dose_without(job, activity, shield))
}

proof fn total_without_by_role(survey: Survey, shield: Size) {
  require shield < survey.plan.shields.size

  spec job = survey.job
  claim total_without(job, survey.tally.sheets, shield)
    == work_dose(job, job.barriers.without(shield))
      + route_dose_without(job.installations, job, shield)
      + route_dose_without(job.removals, job, shield)

  prove every person, sheet in survey.tally.sheets {
    steps_without(job, sheet.steps, shield)
      == route_dose_without(stated_duties(job, person), job, shield)
  } by {
    sheet_total_without(sheet, stated_duties(job, person), job, shield)
  }

  duties_add_up(survey, activity => dose_without(job, activity, shield))
}

proof fn sheet_total_without(sheet: Sheet, route: [Activity], job: Job, shield: Size) {
  require sheet.lists(route, job.sources, job.barriers)

  claim steps_without(job, sheet.steps, shield) == route_dose_without(route, job, shield)
}

// The same trips are made for the other shields, behind the same ones but the deleted one.
proof fn same_fitting(drawn: Survey, shield: Size, rest: Survey) {
  require is_without(rest, drawn, shield)

  spec (a, b) = (drawn.job, rest.job)
  claim route_dose_without(a.installations, a, shield) == route_dose(b.installations, b)
  claim route_dose_without(a.removals, a, shield) == route_dose(b.removals, b)

  count = drawn.plan.shields.size
  same_installations(drawn, shield, rest, count, a.installations, b.installations)
  same_removals(drawn, shield, rest, count, a.removals, b.removals)
}

// How many of the first `count` shields are left once one is deleted.
spec fn left_of(count: Size, deleted: Size) -> Size {
  if deleted < count { count - 1 } else { count }
}

proof fn same_installations(
  drawn: Survey,
  shield: Size,
  rest: Survey,
  count: Size,
  a: [Activity],
  b: [Activity],
) {
  require is_without(rest, drawn, shield), count <= drawn.plan.shields.size
  require follows(a, installations(drawn.plan, count), drawn.plan)
  require follows(b, installations(rest.plan, left_of(count, shield)), rest.plan)

  claim route_dose_without(a, drawn.job, shield) == route_dose(b, rest.job)

  if count == 0 { return }
  (i, j) = (count - 1, left_of(count - 1, shield))
  minutes = drawn.plan.shields[i].install_minutes
  (a_done, b_done) = (installations(drawn.plan, i), installations(rest.plan, j))
  if i == shield {
    same_installations(drawn, shield, rest, i, a[..a_done.size], b)
    trip_is_left_out(drawn, shield, :install(i), minutes, a[a_done.size..])
  } else {
    same_installations(drawn, shield, rest, i, a[..a_done.size], b[..b_done.size])
    same_trip(
      drawn,
      shield,
      rest,
      i,
      (:install(i), :install(j)),
      minutes,
      a[a_done.size..],
      b[b_done.size..],
    )
  }
}

proof fn same_removals(
  drawn: Survey,
  shield: Size,
  rest: Survey,
  count: Size,
  a: [Activity],
  b: [Activity],
) {
  require is_without(rest, drawn, shield), count <= drawn.plan.shields.size
  require follows(a, removals(drawn.plan, count), drawn.plan)
  require follows(b, removals(rest.plan, left_of(count, shield)), rest.plan)

  claim route_dose_without(a, drawn.job, shield) == route_dose(b, rest.job)

  if count == 0 { return }
  (i, j) = (count - 1, left_of(count - 1, shield))
  minutes = drawn.plan.shields[i].removal_minutes
  if i == shield {
    same_removals(drawn, shield, rest, i, a[3..], b)
    trip_is_left_out(drawn, shield, :remove(i), minutes, a[..3])
  } else {
    same_removals(drawn, shield, rest, i, a[3..], b[3..])
    same_trip(drawn, shield, rest, i, (:remove(i), :remove(j)), minutes, a[..3], b[..3])
  }
}

proof fn trip_is_left_out(
  drawn: Survey,
  shield: Size,
  task: Task,
  minutes: Minutes,
  a: [Activity],
) {
  require shield < drawn.plan.shields.size
  require follows(a, trip_legs(drawn.plan, shield, task, minutes), drawn.plan)

  claim route_dose_without(a, drawn.job, shield) == 0
}

proof fn same_trip(
  drawn: Survey,
  shield: Size,
  rest: Survey,
  other: Size,
  tasks: (Task, Task),
  minutes: Minutes,
  a: [Activity],
  b: [Activity],
) {
  require is_without(rest, drawn, shield), other < drawn.plan.shields.size, other != shield
  require follows(a, trip_legs(drawn.plan, other, tasks.0, minutes), drawn.plan)
  require follows(b, trip_legs(rest.plan, left_of(other, shield), tasks.1, minutes), rest.plan)

  claim route_dose_without(a, drawn.job, shield) == route_dose(b, rest.job)

  standing = rest.job.barriers.first_items(left_of(other, shield))
  prove ground_of(drawn.plan) == ground_of(rest.plan)
  prove rest.job.barriers == drawn.job.barriers.without(shield)

  prove every activity in a {
    standing_without(activity, drawn.job.barriers, shield) == standing
  }

  prove every i, activity in a {
    dose_without(drawn.job, activity, shield) == stated_dose(b[i], rest.job.sources, standing)
  }
}
