// A survey works out what the crew's dose would be with fewer shields, without changing the plan.
// This proves that those figures are what the planner gets by really deleting the shields.
part of comparisons

// The total that's shown for no shields is the crew's dose once they're all deleted.
pub proof fn deleting_every_shield(drawn: Survey, bare: Survey) {
  require bare.plan() == Plan { ..drawn.plan(), shields: [] }

  claim bare.tally.total == drawn.unshielded_total

  total_by_role(bare)
  same_work(drawn, bare, [])
}

// So is each person's.
pub proof fn deleting_every_shield_for(drawn: Survey, bare: Survey, person: Size) {
  require bare.plan() == Plan { ..drawn.plan(), shields: [] }, person < drawn.tally.sheets.size

  claim bare.tally.sheets[person].total.units == own_work_dose(drawn.job, person)

  route = own_route(bare.job, person)
  prove stated_duties(bare.job, person) == route
  sheet_total(bare.tally.sheets[person], route, bare.job)
  prove ground_of(drawn.plan()) == ground_of(bare.plan())
  prove every i, activity in own_route(drawn.job, person) {
    activity.squares == route[i].squares and activity.seconds == route[i].seconds
  }

  prove route_dose(route, bare.job) == own_work_dose(bare.job, person)
  prove own_work_dose(bare.job, person) == own_work_dose(drawn.job, person)
}

// Deleting a shield raises the crew's dose by just what it saves less what it costs, so by
// something if it's recommended.
pub proof fn deleting_one_shield(drawn: Survey, shield: Size, rest: Survey) {
  require is_without(rest, drawn, shield)

  spec verdict = drawn.verdicts[shield]
  claim rest.tally.total.units - drawn.tally.total.units
    == verdict.saves.units - verdict.costs.units
  claim if verdict.outcome is :recommended { drawn.tally.total < rest.tally.total }

  total_by_role(rest)
  total_without_by_role(drawn, shield)
  same_work(drawn, rest, rest.job.barriers)
  same_fitting(drawn, shield, rest)
}

spec fn is_without(rest: Survey, drawn: Survey, shield: Size) -> Bool {
  shield < drawn.plan().shields.size
    and rest.plan() == Plan { ..drawn.plan(), shields: drawn.plan().shields.without(shield) }
}

// Someone who fits no shield takes no more than they would with none.
pub proof fn only_fitting_adds_dose(survey: Survey, person: Size) {
  require person < survey.tally.sheets.size
  require every i in 0..survey.plan().shields.size {
    survey.plan().installer_of(i) != person and survey.plan().remover_of(i) != person
  }

  spec (job, route) = (survey.job, own_route(survey.job, person))
  claim survey.tally.sheets[person].total.units <= own_work_dose(job, person)

  filter_none(
    job.installations,
    activity => activity.fitted_by is some(fitter) and fitter == person,
  )
  filter_none(job.removals, activity => activity.fitted_by is some(fitter) and fitter == person)
  prove every activity in route {
    stated_dose(activity, job.sources, job.barriers.first_items(activity.shields_up))
      <= stated_dose(activity, job.sources, [])
  } by {
    no_dose_above_unshielded(activity, job.sources, job.barriers.first_items(activity.shields_up))
  }
}

proof fn no_dose_above_unshielded(activity: Activity, sources: [Source], standing: [Barrier]) {
  claim stated_dose(activity, sources, standing) <= stated_dose(activity, sources, [])

  prove every square in activity.squares {
    stated_rate(square, sources, standing) <= stated_rate(square, sources, [])
  } by {
    never_above_unshielded(square, sources, standing)
  }
}

// The same trips are made for the other shields, behind the same ones but the deleted one.
proof fn same_fitting(drawn: Survey, shield: Size, rest: Survey) {
  require is_without(rest, drawn, shield)

  spec (a, b) = (drawn.job, rest.job)
  claim route_dose_without(a.installations, a, shield) == route_dose(b.installations, b)
  claim route_dose_without(a.removals, a, shield) == route_dose(b.removals, b)

  count = drawn.plan().shields.size
  same_installations(drawn, shield, rest, count, a.installations, b.installations)
  same_removals(drawn, shield, rest, count, a.removals, b.removals)
}

// How many of the first `count` shields are left once one is deleted.
spec fn left_of(count: Size, deleted: Size) -> Size {
  if deleted < count { count - 1 } else { count }
}

proof fn same_installations(
  drawn: Survey,
  shield: Size,
  rest: Survey,
  count: Size,
  a: [Activity],
  b: [Activity],
) {
  require is_without(rest, drawn, shield), count <= drawn.plan().shields.size
  require follows(a, installations(drawn.plan(), count), drawn.plan())
  require follows(b, installations(rest.plan(), left_of(count, shield)), rest.plan())

  claim route_dose_without(a, drawn.job, shield) == route_dose(b, rest.job)

  if count == 0 { return }
  (i, j) = (count - 1, left_of(count - 1, shield))
  minutes = drawn.plan().shields[i].install_minutes
  (a_done, b_done) = (installations(drawn.plan(), i), installations(rest.plan(), j))
  if i == shield {
    same_installations(drawn, shield, rest, i, a[..a_done.size], b)
    trip_is_left_out(drawn, shield, :install(i), minutes, a[a_done.size..])
  } else {
    same_installations(drawn, shield, rest, i, a[..a_done.size], b[..b_done.size])
    same_trip(
      drawn,
      shield,
      rest,
      i,
      (:install(i), :install(j)),
      minutes,
      a[a_done.size..],
      b[b_done.size..],
    )
  }
}

proof fn same_removals(
  drawn: Survey,
  shield: Size,
  rest: Survey,
  count: Size,
  a: [Activity],
  b: [Activity],
) {
  require is_without(rest, drawn, shield), count <= drawn.plan().shields.size
  require follows(a, removals(drawn.plan(), count), drawn.plan())
  require follows(b, removals(rest.plan(), left_of(count, shield)), rest.plan())

  claim route_dose_without(a, drawn.job, shield) == route_dose(b, rest.job)

  if count == 0 { return }
  (i, j) = (count - 1, left_of(count - 1, shield))
  minutes = drawn.plan().shields[i].removal_minutes
  if i == shield {
    same_removals(drawn, shield, rest, i, a[3..], b)

    // The deleted shield's own trip isn't counted.
    trip_is_left_out(drawn, shield, :remove(i), minutes, a[..3])
  } else {
    same_removals(drawn, shield, rest, i, a[3..], b[3..])
    same_trip(drawn, shield, rest, i, (:remove(i), :remove(j)), minutes, a[..3], b[..3])
  }
}

proof fn trip_is_left_out(
  drawn: Survey,
  shield: Size,
  task: Task,
  minutes: Minutes,
  a: [Activity],
) {
  require shield < drawn.plan().shields.size
  require follows(a, trip_legs(drawn.plan(), shield, task, minutes), drawn.plan())

  claim route_dose_without(a, drawn.job, shield) == 0
}

proof fn same_trip(
  drawn: Survey,
  shield: Size,
  rest: Survey,
  other: Size,
  tasks: (Task, Task),
  minutes: Minutes,
  a: [Activity],
  b: [Activity],
) {
  require is_without(rest, drawn, shield), other < drawn.plan().shields.size, other != shield
  require follows(a, trip_legs(drawn.plan(), other, tasks.0, minutes), drawn.plan())
  require follows(b, trip_legs(rest.plan(), left_of(other, shield), tasks.1, minutes), rest.plan())

  claim route_dose_without(a, drawn.job, shield) == route_dose(b, rest.job)

  standing = rest.job.barriers.first_items(left_of(other, shield))
  prove ground_of(drawn.plan()) == ground_of(rest.plan())
  prove rest.job.barriers == drawn.job.barriers.without(shield)

  prove every activity in a {
    standing_without(activity, drawn.job.barriers, shield) == standing
  }

  prove every i, activity in a {
    dose_without(drawn.job, activity, shield) == stated_dose(b[i], rest.job.sources, standing)
  }
}
