// The dose of each step of a job, and the totals.
import ./itinerary { own_route, stated_duties }
import ./job { Activity, Job }
import ./plan { Minutes, max_minutes }
import ./radiation { Barrier, Source, nano_per_micro, rates_at, rates_stopped, stated_rate }

// In µSv. A step is rounded once, to what the screen shows, so the listed steps add up exactly.
pub type Dose = Decimal(1)

const seconds_per_hour = 3600
const nano_per_dose_unit = nano_per_micro / 10

// `rates` is the sum of the dose rates on the activity's squares.
pub data Step { activity: Activity, rates: Int, dose: Dose }

fn Step.of(activity: Activity, sources: [Source], barriers: [Barrier]) -> Step {
  claim result.activity == activity and result.is_right(sources, barriers)

  standing = barriers[..activity.shields_up]
  rates = rates_at(activity.squares, sources, standing).sum()
  Step { activity, rates, dose: dose_of(activity, rates) }
}

// The rule for a dose, in tenths of a µSv: the mean rate times the time, rounded up.
pub spec fn stated_dose(activity: Activity, sources: [Source], standing: [Barrier]) -> Int {
  rates = activity.squares.sum(square => stated_rate(square, sources, standing))
  if activity.squares.size == 0 {
    0
  } else {
    (rates * activity.seconds).ceil_div(activity.squares.size * 360_000)
  }
}

pub spec fn Step.is_right(self, sources: [Source], barriers: [Barrier]) -> Bool {
  standing = barriers.first_items(@activity.shields_up)
  @activity.shields_up <= barriers.size
    and @rates == @activity.squares.sum(square => stated_rate(square, sources, standing))
    and @dose.units == stated_dose(@activity, sources, standing)
}

// This rounds up, so that a dose is never understated.
fn dose_of(activity: Activity, rates: Int) -> Dose {
  // A walk to where one already stands has no squares.
  if activity.squares.is_empty() { return 0 }

  divisor = activity.squares.size * seconds_per_hour * nano_per_dose_unit
  Dose.units((rates * activity.seconds).ceil_div(divisor))
}

// This is so of every step that's right.
pub spec fn Step.has_mean_rate(self) -> Bool {
  @rates == 0 or (@rates > 0 and @activity.squares.size > 0)
}

// The step's dose if it lasted this long instead.
pub spec fn Step.dose_after(self, minutes: Int) -> Int {
  if @activity.squares.size == 0 { return 0 }
  (@rates * (minutes * 60)).ceil_div(@activity.squares.size * 360_000)
}

// The most whole minutes that this step could last, for no more than this dose.
pub fn Step.minutes_within(self, dose: Dose) -> Minutes {
  require dose >= 0

  claim if @has_mean_rate() {
    every minutes in 0..=1440 { (@dose_after(minutes) <= dose.units) == (minutes <= result) }
  }

  if @rates == 0 { return max_minutes }
  divisor = @activity.squares.size * seconds_per_hour * nano_per_dose_unit
  min(dose.units * divisor / (@rates * 60), max_minutes)
}

// Returns how much higher this step's dose would be without one shield. Starting from `rates` is
// much quicker than working the step out again for each shield.
pub fn Step.saved_by(self, shield: Size, sources: [Source], barriers: [Barrier]) -> Dose {
  claim if @is_right(sources, barriers) {
    @dose.units + result.units
      == stated_dose(@activity, sources, standing_without(@activity, barriers, shield))
  }

  if shield >= @activity.shields_up { return 0 }
  standing = barriers[..@activity.shields_up]
  stopped = rates_stopped(@activity.squares, sources, standing, shield)
  dose_of(@activity, @rates + stopped) - @dose
}

pub spec fn standing_without(activity: Activity, barriers: [Barrier], shield: Size) -> [Barrier] {
  standing = barriers.first_items(activity.shields_up)
  if shield < standing.size { standing.without(shield) } else { standing }
}

// One person's steps.
pub type Sheet { pub readonly steps: List<Step>, pub readonly total: Dose }
  // A person's total is exactly the sum of their listed steps.
  claim @total == @steps.sum(step => step.dose)

fn Sheet.of(route: [Activity], sources: [Source], barriers: [Barrier]) -> Sheet {
  claim result.lists(route, sources, barriers)

  steps = route.map(activity => Step.of(activity, sources, barriers))
  Sheet { steps, total: steps.sum(step => step.dose) }
}

// Whether there's one step for each activity, in order and with the right dose.
pub spec fn Sheet.lists(self, route: [Activity], sources: [Source], barriers: [Barrier]) -> Bool {
  @steps.size == route.size and every i, step in @steps {
    step.activity == route[i] and step.is_right(sources, barriers)
  }
}

// The whole crew's doses, with a sheet for each worker and then one for the fitter.
pub type Tally { pub readonly sheets: List<Sheet>, pub readonly total: Dose }
  // The crew's total is exactly the sum of everyone's.
  claim @total == @sheets.sum(sheet => sheet.total)

pub spec fn Tally.is_of(self, job: Job) -> Bool {
  @sheets.size == job.routes.size + 1 and every person, sheet in @sheets {
    sheet.lists(stated_duties(job, person), job.sources, job.barriers)
  }
}

pub fn Tally.of(job: Job) -> Tally {
  claim result.is_of(job)

  sheets = List.filled_by(
    job.routes.size + 1,
    person => Sheet.of(job.duties_of(person), job.sources, job.barriers),
  )
  Tally { sheets, total: sheets.sum(sheet => sheet.total) }
}

// The crew's dose if there were no shields, and so none to fit.
pub fn unshielded_total(job: Job) -> Dose {
  claim result.units == work_dose(job, [])

  job.routes.sum(route => unshielded_route(route, job.sources))
}

// The same for one person. The fitter would have nothing to do.
pub fn unshielded_dose(job: Job, person: Size) -> Dose {
  claim result.units == own_work_dose(job, person)

  unshielded_route(job.route_of(person), job.sources)
}

fn unshielded_route(route: [Activity], sources: [Source]) -> Dose {
  claim result.units == route.sum(activity => stated_dose(activity, sources, []))

  route.sum(activity => Step.of(Activity { ..activity, shields_up: 0 }, sources, []).dose)
}

// The workers' dose, if these were the barriers.
pub spec fn work_dose(job: Job, standing: [Barrier]) -> Int {
  job.routes.sum(route => route.sum(activity => stated_dose(activity, job.sources, standing)))
}

// The dose of one person's route, with no barriers.
pub spec fn own_work_dose(job: Job, person: Size) -> Int {
  own_route(job, person).sum(activity => stated_dose(activity, job.sources, []))
}
