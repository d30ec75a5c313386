// The dose of each step of a job, and the totals.
import ./job { Activity, Job, Task }
import ./radiation { Barrier, Source, nano_per_micro, rate_at }

// In µSv. A step is rounded once, to what the screen shows, so the listed steps add up exactly.
pub type Dose = Decimal(1)

const seconds_per_hour = 3600
const nano_per_dose_unit = nano_per_micro / 10

pub data Step { task: Task, seconds: Size, dose: Dose }

// One person's steps.
pub type Sheet { pub readonly steps: List<Step> = [], pub readonly total: Dose = 0 }
  // A person's total is exactly the sum of their listed steps.
  claim @total == @steps.sum(step => step.dose)

fn Sheet.add(edit self, activities: [Activity], sources: [Source], barriers: [Barrier]) {
  for activity in activities {
    dose = dose_of(activity, sources, barriers)
    @steps.push(Step { task: activity.task, seconds: activity.seconds, dose })
    @total += dose
  }
}

// This rounds up, so that a dose is never understated.
pub fn dose_of(activity: Activity, sources: [Source], barriers: [Barrier]) -> Dose {
  // A walk to where one already stands has no squares.
  if activity.squares.is_empty() { return 0 }

  rates: Int = activity.squares.sum(square => rate_at(square, sources, barriers))
  divisor = activity.squares.size * seconds_per_hour * nano_per_dose_unit
  Dose.units((rates * activity.seconds).ceil_div(divisor))
}

// The whole crew's doses.
pub type Tally {
  pub readonly workers: List<Sheet>,
  pub readonly fitter: Sheet,
  pub readonly total: Dose,
}
  // The crew's total is exactly the sum of everyone's, and that includes the fitter's.
  claim @total == @workers.sum(sheet => sheet.total) + @fitter.total

// The shields go up in order before the work, and come down in reverse order after it. So on each
// trip the fitter has only the earlier shields.
pub fn Tally.of(job: Job) -> Tally {
  barriers = job.barriers()
  workers = job.routes.map(route => {
    var sheet = Sheet {}
    sheet.add(route, job.sources, barriers)
    sheet
  })

  var fitter = Sheet {}
  for i, fitting in job.fittings { fitter.add(fitting.installation, job.sources, barriers[..i]) }
  for i, fitting in reverse job.fittings { fitter.add(fitting.removal, job.sources, barriers[..i]) }

  Tally { workers, fitter, total: workers.sum(sheet => sheet.total) + fitter.total }
}
