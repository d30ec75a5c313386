// Proofs that compare the doses of two plans which differ only in their shields. This file has what
// both parts use: that a total is the routes plus the trips, and that shields don't change a route.
part deleting_shields, changing_fitters

import ./agenda { Task }
import ./doses { Sheet, own_work_dose, standing_without, stated_dose, work_dose }
import ./floor { ground_of }
import ./itinerary {
  Leg, follows, installations, own_route, removals, share_of, stated_duties, trip_legs,
}
import ./job { Activity, Job }
import ./plan { Minutes, Plan, Shield }
import ./radiation { Barrier, Source, never_above_unshielded, stated_rate }
import ./survey { Survey }
import ./verdicts { dose_without, fitting_dose, fitting_steps, total_without }

spec fn differ_only_in_shields(a: Plan, b: Plan) -> Bool { b == Plan { ..a, shields: b.shields } }

// The dose of a step, behind whichever of the job's barriers are standing then.
spec fn listed_dose(activity: Activity, job: Job) -> Int {
  stated_dose(activity, job.sources, job.barriers.first_items(activity.shields_up))
}

spec fn route_dose(route: [Activity], job: Job) -> Int {
  route.sum(activity => listed_dose(activity, job))
}

// Each trip is on just one sheet, whoever makes it. So the sheets list the whole job, once.
proof fn whole_job_is_listed(survey: Survey, weight: fn(Activity) -> Int) {
  spec job = survey.job
  claim survey.tally.sheets.sum(sheet => sheet.steps.sum(step => weight(step.activity)))
    == job.routes.sum(route => route.sum(weight))
      + job.installations.sum(weight)
      + job.removals.sum(weight)

  count = survey.tally.sheets.size
  listed_so_far(job, survey.tally.sheets, count, weight)
  prove every activity in job.installations { is_among(activity, count) }
  prove every activity in job.removals { is_among(activity, count) }
}

// Whether one of the first `count` people makes the trip.
spec fn is_among(trip: Activity, count: Int) -> Bool {
  trip.fitted_by is some(person) and person < count
}

proof fn listed_so_far(job: Job, sheets: [Sheet], count: Size, weight: fn(Activity) -> Int) {
  require count <= sheets.size, sheets.size == job.routes.size + 1
  require every person, sheet in sheets {
    sheet.lists(stated_duties(job, person), job.sources, job.barriers)
  }

  claim sheets[..count].sum(sheet => sheet.steps.sum(step => weight(step.activity)))
    == job.routes.first_items(count).sum(route => route.sum(weight))
      + job.installations.filter(activity => is_among(activity, count)).sum(weight)
      + job.removals.filter(activity => is_among(activity, count)).sum(weight)

  if count == 0 { return }
  person = count - 1
  listed_so_far(job, sheets, person, weight)
  one_more_share(job.installations, person, weight)
  one_more_share(job.removals, person, weight)
  prove sheets[person].steps.sum(step => weight(step.activity))
    == stated_duties(job, person).sum(weight)
  prove job.routes.first_items(count).sum(route => route.sum(weight))
    == job.routes.first_items(person).sum(route => route.sum(weight))
      + own_route(job, person).sum(weight)
}

proof fn one_more_share(trips: [Activity], person: Size, weight: fn(Activity) -> Int) {
  claim trips.filter(activity => is_among(activity, person + 1)).sum(weight)
    == trips.filter(activity => is_among(activity, person)).sum(weight)
      + share_of(trips, person).sum(weight)

  if trips.size > 0 { one_more_share(trips[..trips.size - 1], person, weight) }
}

proof fn total_by_role(survey: Survey) {
  spec job = survey.job
  claim survey.tally.total.units
    == work_dose(job, job.barriers)
      + route_dose(job.installations, job)
      + route_dose(job.removals, job)

  prove every sheet in survey.tally.sheets {
    sheet.total.units == sheet.steps.sum(step => listed_dose(step.activity, job))
  }

  prove every route in job.routes {
    route_dose(route, job)
      == route.sum(activity => stated_dose(activity, job.sources, job.barriers))
  }

  whole_job_is_listed(survey, activity => listed_dose(activity, job))
}

proof fn sheet_total(sheet: Sheet, route: [Activity], job: Job) {
  require sheet.lists(route, job.sources, job.barriers)

  claim sheet.total.units == route_dose(route, job)
}

// Shields don't change where the workers go, or for how long.
proof fn same_work(a: Survey, b: Survey, standing: [Barrier]) {
  require differ_only_in_shields(a.plan(), b.plan())

  claim work_dose(a.job, standing) == work_dose(b.job, standing)

  // A walk depends only on the ground.
  prove ground_of(a.plan()) == ground_of(b.plan())

  sources = a.job.sources
  prove every w, route in a.job.routes {
    route.sum(activity => stated_dose(activity, sources, standing))
      == b.job.routes[w].sum(activity => stated_dose(activity, sources, standing))
  } by {
    prove every i, activity in route {
      activity.squares == b.job.routes[w][i].squares
        and activity.seconds == b.job.routes[w][i].seconds
    }
  }
}

spec fn route_dose_without(route: [Activity], job: Job, shield: Size) -> Int {
  route.sum(activity => dose_without(job, activity, shield))
}

proof fn total_without_by_role(survey: Survey, shield: Size) {
  require shield < survey.plan().shields.size

  spec job = survey.job
  claim total_without(job, survey.tally.sheets, shield)
    == work_dose(job, job.barriers.without(shield))
      + route_dose_without(job.installations, job, shield)
      + route_dose_without(job.removals, job, shield)

  others = job.barriers.without(shield)
  prove every route in job.routes {
    route_dose_without(route, job, shield)
      == route.sum(activity => stated_dose(activity, job.sources, others))
  } by {
    prove every activity in route {
      dose_without(job, activity, shield) == stated_dose(activity, job.sources, others)
    }
  }

  whole_job_is_listed(survey, activity => dose_without(job, activity, shield))
}
