// What one shield saves and costs, with the others in place. advice.stet goes on from there.
import ./doses { Dose, Sheet, Step, Tally, standing_without, stated_dose }
import ./job { Activity, Job }
import ./runs { Run }

// `no_net_gain` is for a shield that saves more than it costs in the plan as drawn, but isn't
// recommended once the shields are considered together. So is `too_much_for`, if that's because it
// overloads someone who fits it.
pub type Outcome =
  | recommended
  | no_net_gain
  | too_much_for(person: Size)
  | not_worth_it
  | in_the_way(worker: Size)

pub spec fn Outcome.is_withdrawn(self) -> Bool { self is :no_net_gain | :too_much_for(_) }

// `costs` is the dose of the shield's own installation and removal, walks included. `saves` is how
// much it takes off every other step.
pub data Verdict { saves: Dose, costs: Dose, outcome: Outcome }

// Compares the job with the same job less this one shield. That takes every other shield for
// granted, so settling the advice may still withdraw a recommendation.
pub fn judge(job: Job, tally: Tally, shield: Size) -> Verdict {
  require shield < job.barriers.size
  proved require tally.is_of(job)

  claim result.is_sound(job, tally, shield)
  claim not result.outcome.is_withdrawn()
  claim result.costs.units == fitting_dose(tally.sheets, shield)
  claim result.says_whose_way(job.routes, job.barriers[shield].run)

  var saves: Dose = 0, costs: Dose = 0
  for i, sheet in tally.sheets {
    invariant saves.units - costs.units
      == total_without(job, tally.sheets[..i], shield)
        - tally.sheets[..i].sum(done => done.total).units

    (saved, cost) = weigh(job, sheet, shield)
    saves += saved
    costs += cost
  }

  outcome: Outcome = if job.worker_crossing(job.barriers[shield].run) is some(worker) {
    :in_the_way(worker)
  } else if saves > costs {
    :recommended
  } else {
    :not_worth_it
  }

  Verdict { saves, costs, outcome }
}

// Returns what the shield saves one person, and what it costs them.
fn weigh(job: Job, sheet: Sheet, shield: Size) -> (Dose, Dose) {
  proved require every step in sheet.steps { step.is_right(job.sources, job.barriers) }

  claim result.0.units - result.1.units
    == steps_without(job, sheet.steps, shield) - sheet.total.units
  claim result.1.units == fitting_steps(sheet.steps, shield)

  var saves: Dose = 0, costs: Dose = 0
  for i, step in sheet.steps {
    invariant saves.units - costs.units
      == steps_without(job, sheet.steps[..i], shield)
        - sheet.steps[..i].sum(done => done.dose).units

    saves += step.saved_by(shield, job.sources, job.barriers)
    if step.activity.for_shield == some(shield) { costs += step.dose }
  }

  (saves, costs)
}

// The saving less the cost is exactly how far the shield lowers the crew's dose, and the advice
// follows from whether it does.
pub spec fn Verdict.is_sound(self, job: Job, tally: Tally, shield: Size) -> Bool {
  fall = total_without(job, tally.sheets, shield) - tally.total.units
  @saves.units - @costs.units == fall
    and (@outcome is not (:recommended | :no_net_gain | :too_much_for(_)) or fall > 0)
    and (@outcome is not :not_worth_it or fall <= 0)
}

// The dose of the listed steps that are only taken to install or remove the shield.
pub spec fn fitting_dose(sheets: [Sheet], shield: Size) -> Int {
  sheets.sum(sheet => fitting_steps(sheet.steps, shield))
}

pub spec fn fitting_steps(steps: [Step], shield: Size) -> Int {
  steps.sum(step => if step.activity.for_shield == some(shield) { step.dose.units } else { 0 })
}

// A shield is in the way exactly when a route crosses it, and the first such worker is named.
pub spec fn Verdict.says_whose_way(self, routes: [List<Activity>], run: Run) -> Bool {
  :in_the_way(worker) = @outcome else return every route in routes { not crosses(route, run) }
  worker < routes.size
    and crosses(routes[worker], run)
    and every earlier in 0..worker { not crosses(routes[earlier], run) }
}

spec fn crosses(route: [Activity], run: Run) -> Bool {
  any activity in route {
    any square in activity.squares { run.has(square) }
  }
}

// The crew's dose if the shield were never there, and nobody had to install or remove it.
pub spec fn total_without(job: Job, sheets: [Sheet], shield: Size) -> Int {
  sheets.sum(sheet => steps_without(job, sheet.steps, shield))
}

pub spec fn steps_without(job: Job, steps: [Step], shield: Size) -> Int {
  steps.sum(step => dose_without(job, step.activity, shield))
}

pub spec fn dose_without(job: Job, activity: Activity, shield: Size) -> Int {
  if activity.for_shield == some(shield) { return 0 }
  stated_dose(activity, job.sources, standing_without(activity, job.barriers, shield))
}
