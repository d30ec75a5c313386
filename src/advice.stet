// Whether each shield is worth installing.
import ./doses { Dose, Step, Tally }
import ./job { Job }

pub type Outcome = recommended | not_worth_it | in_the_way(worker: Size)

// `costs` is the dose of the shield's own installation and removal, walks included. `saves` is how
// much it takes off every other step.
pub data Verdict { saves: Dose, costs: Dose, outcome: Outcome }

// Compares the job with the same job less this one shield.
pub fn judge(job: Job, tally: Tally, shield: Size) -> Verdict {
  require shield < job.barriers.size

  saves = tally.sheets.sum(
    sheet => sheet.steps.sum(step => step.saved_by(shield, job.sources, job.barriers))
  )
  costs = tally.sheets.sum(sheet => sheet.steps.sum(step => cost_of(step, shield)))
  outcome: Outcome = if job.worker_crossing(job.barriers[shield].run) is some(worker) {
    :in_the_way(worker)
  } else if saves > costs {
    :recommended
  } else {
    :not_worth_it
  }

  Verdict { saves, costs, outcome }
}

fn cost_of(step: Step, shield: Size) -> Dose {
  if step.activity.for_shield == some(shield) { step.dose } else { 0 }
}
