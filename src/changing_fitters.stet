// This proves that handing a shield to someone else leaves the job's doses as they were.
part of comparisons

// Who fits a shield changes no step's dose, no saving or cost, and not the crew's dose.
pub proof fn who_fits_changes_no_dose(a: Survey, b: Survey) {
  require differ_only_in_fitters(a.plan(), b.plan())

  claim a.job.routes.size == b.job.routes.size
    and every w, route in a.job.routes { have_same_doses(route, a.job, b.job.routes[w], b.job) }

  claim have_same_doses(a.job.installations, a.job, b.job.installations, b.job)
  claim have_same_doses(a.job.removals, a.job, b.job.removals, b.job)
  claim a.tally.total == b.tally.total
  claim every i, verdict in a.verdicts {
    verdict.saves == b.verdicts[i].saves and verdict.costs == b.verdicts[i].costs
  }

  same_activities(a, b)
  total_by_role(a)
  total_by_role(b)
  same_work(a, b, a.job.barriers)
  prove route_dose(a.job.installations, a.job) == route_dose(b.job.installations, b.job)
  prove route_dose(a.job.removals, a.job) == route_dose(b.job.removals, b.job)
  prove every i, verdict in a.verdicts {
    verdict.saves == b.verdicts[i].saves and verdict.costs == b.verdicts[i].costs
  } by {
    same_cost(a, b, i)
    same_total_without(a, b, i)
  }
}

spec fn differ_only_in_fitters(a: Plan, b: Plan) -> Bool {
  differ_only_in_shields(a, b)
    and a.shields.size == b.shields.size
    and every i, shield in b.shields {
      shield == Shield { ..a.shields[i], installer: shield.installer, remover: shield.remover }
    }
}

spec fn have_same_doses(a: [Activity], a_job: Job, b: [Activity], b_job: Job) -> Bool {
  a.size == b.size and every i, activity in a {
    activity.task == b[i].task and listed_dose(activity, a_job) == listed_dose(b[i], b_job)
  }
}

// The same steps, whoever takes them.
spec fn are_alike(a: [Activity], b: [Activity]) -> Bool {
  a.size == b.size
    and every i, activity in a { b[i] == Activity { ..activity, fitted_by: b[i].fitted_by } }
}

spec fn are_alike_legs(a: [Leg], b: [Leg]) -> Bool {
  a.size == b.size and every i, leg in a { b[i] == Leg { ..leg, fitted_by: b[i].fitted_by } }
}

proof fn same_activities(a: Survey, b: Survey) {
  require differ_only_in_fitters(a.plan(), b.plan())

  claim a.job.sources == b.job.sources and a.job.barriers == b.job.barriers
  claim every w, route in a.job.routes { are_alike(route, b.job.routes[w]) }
  claim are_alike(a.job.installations, b.job.installations)
  claim are_alike(a.job.removals, b.job.removals)

  prove ground_of(a.plan()) == ground_of(b.plan())

  same_legs(a.plan(), b.plan(), a.plan().shields.size)
}

proof fn same_legs(a: Plan, b: Plan, count: Size) {
  require differ_only_in_fitters(a, b), count <= a.shields.size

  claim are_alike_legs(installations(a, count), installations(b, count))
  claim are_alike_legs(removals(a, count), removals(b, count))

  if count > 0 { same_legs(a, b, count - 1) }
}

proof fn same_total_without(a: Survey, b: Survey, shield: Size) {
  require differ_only_in_fitters(a.plan(), b.plan()), shield < a.plan().shields.size

  claim total_without(a.job, a.tally.sheets, shield) == total_without(b.job, b.tally.sheets, shield)

  same_activities(a, b)
  total_without_by_role(a, shield)
  total_without_by_role(b, shield)
  same_work(a, b, a.job.barriers.without(shield))
  prove route_dose_without(a.job.installations, a.job, shield)
    == route_dose_without(b.job.installations, b.job, shield)
  prove route_dose_without(a.job.removals, a.job, shield)
    == route_dose_without(b.job.removals, b.job, shield)
}

spec fn cost_of(activity: Activity, job: Job, shield: Size) -> Int {
  if activity.for_shield == some(shield) { listed_dose(activity, job) } else { 0 }
}

proof fn same_cost(a: Survey, b: Survey, shield: Size) {
  require differ_only_in_fitters(a.plan(), b.plan())

  claim fitting_dose(a.tally.sheets, shield) == fitting_dose(b.tally.sheets, shield)

  same_activities(a, b)
  cost_by_role(a, shield)
  cost_by_role(b, shield)
  prove every w, route in a.job.routes {
    route_cost(route, a.job, shield) == route_cost(b.job.routes[w], b.job, shield)
  }

  prove route_cost(a.job.installations, a.job, shield)
    == route_cost(b.job.installations, b.job, shield)
  prove route_cost(a.job.removals, a.job, shield) == route_cost(b.job.removals, b.job, shield)
}

spec fn route_cost(route: [Activity], job: Job, shield: Size) -> Int {
  route.sum(activity => cost_of(activity, job, shield))
}

proof fn cost_by_role(survey: Survey, shield: Size) {
  spec job = survey.job
  claim fitting_dose(survey.tally.sheets, shield)
    == job.routes.sum(route => route_cost(route, job, shield))
      + route_cost(job.installations, job, shield)
      + route_cost(job.removals, job, shield)

  prove every sheet in survey.tally.sheets {
    fitting_steps(sheet.steps, shield)
      == sheet.steps.sum(step => cost_of(step.activity, job, shield))
  }

  whole_job_is_listed(survey, activity => cost_of(activity, job, shield))
}
