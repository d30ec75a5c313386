// A survey works out what the crew's dose would be with fewer shields, without changing the plan.
// This proves that those figures are what the planner gets by really deleting the shields.
import ./doses { Sheet, stated_dose, work_dose }
import ./floor { ground_of }
import ./job { Activity, Job }
import ./plan { Plan }
import ./radiation { Barrier }
import ./survey { Survey }

// The total that's shown for no shields is the crew's dose once they're all deleted.
pub proof fn deleting_every_shield(drawn: Survey, bare: Survey) {
  require bare.plan == Plan { ..drawn.plan, shields: [] }

  claim bare.tally.total == drawn.unshielded_total

  total_by_role(bare)
  same_work(drawn, bare, [])
}

spec fn differ_only_in_shields(a: Plan, b: Plan) -> Bool { b == Plan { ..a, shields: b.shields } }

// The dose of a route, behind whichever of the job's barriers are standing at each step.
spec fn route_dose(route: [Activity], job: Job) -> Int {
  route.sum(
    activity => stated_dose(activity, job.sources, job.barriers.first_items(activity.shields_up))
  )
}

proof fn total_by_role(survey: Survey) {
  spec job = survey.job
  claim survey.tally.total.units == work_dose(job, job.barriers) + route_dose(job.fitter_route, job)

  sheets = survey.tally.sheets
  count = job.routes.size
  prove every w, route in job.routes {
    sheets[w].total.units == route.sum(activity => stated_dose(activity, job.sources, job.barriers))
  } by {
    sheet_total(sheets[w], route, job)
  }

  sheet_total(sheets[count], job.fitter_route, job)
  prove sheets[..count].sum(sheet => sheet.total).units == work_dose(job, job.barriers)
}

proof fn sheet_total(sheet: Sheet, route: [Activity], job: Job) {
  require sheet.lists(route, job.sources, job.barriers)

  claim sheet.total.units == route_dose(route, job)
}

// Shields don't change where the workers go, or for how long.
proof fn same_work(a: Survey, b: Survey, standing: [Barrier]) {
  require differ_only_in_shields(a.plan, b.plan)

  claim work_dose(a.job, standing) == work_dose(b.job, standing)

  prove ground_of(a.plan) == ground_of(b.plan)

  sources = a.job.sources
  prove every w, route in a.job.routes {
    route.sum(activity => stated_dose(activity, sources, standing))
      == b.job.routes[w].sum(activity => stated_dose(activity, sources, standing))
  } by {
    prove every i, activity in route {
      activity.squares == b.job.routes[w][i].squares
        and activity.seconds == b.job.routes[w][i].seconds
    }
  }
}
