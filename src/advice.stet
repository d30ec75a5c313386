// Whether each shield is worth installing.
import ./doses { Dose, Tally }
import ./job { Job }

pub type Outcome = recommended | not_worth_it | in_the_way(worker: Size)

// `costs` is the dose of the shield's own installation and removal, walks included. `saves` is how
// much it takes off every other step.
pub data Verdict { saves: Dose, costs: Dose, outcome: Outcome }

// Compares the job with the same job less this one shield.
pub fn judge(job: Job, shield: Size) -> Verdict {
  require shield < job.fittings.size

  fall = Tally.of(job.without_shield(shield)).total - Tally.of(job).total
  costs = fitting_dose(job, shield)
  outcome: Outcome = if job.worker_crossing(job.fittings[shield].barrier.run) is some(worker) {
    :in_the_way(worker)
  } else if fall > 0 {
    :recommended
  } else {
    :not_worth_it
  }

  Verdict { saves: fall + costs, costs, outcome }
}

fn fitting_dose(job: Job, shield: Size) -> Dose {
  fitting = job.fittings[shield]
  barriers = job.barriers()
  (fitting.installation + fitting.removal).sum(
    activity => doses.dose_of(activity, job.sources, barriers[..shield])
  )
}
