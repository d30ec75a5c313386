// How one person's dose compares with their allowance.
import ./doses { Dose, Sheet, Step, stated_dose }
import ./job { Activity }
import ./plan { Allowance, Minutes }
import ./survey { Survey }

fn as_dose(allowance: Allowance) -> Dose { Dose.units(allowance * 10) }

// Equal isn't over, and nor is anyone who has no allowance.
pub fn is_over(sheet: Sheet, allowance: Allowance?) -> Bool {
  claim result == (allowance is some(micro) and sheet.total.units > micro * 10)

  allowance is some(limit) and sheet.total > as_dose(limit)
}

// The step at which the running total first exceeds the allowance.
pub fn first_step_over(sheet: Sheet, allowance: Allowance?) -> Size? {
  claim if is_over(sheet, allowance) { result is not none }
  claim if result is some(first) {
    first < sheet.steps.size
      and allowance is some(micro)
      and running_total(sheet, first + 1) > micro * 10
      and every count in 0..=first { running_total(sheet, count) <= micro * 10 }
  }

  limit = as_dose(try allowance)
  var total: Dose = 0
  for i, step in sheet.steps {
    invariant total.units == running_total(sheet, i)

    total += step.dose
    if total > limit { return i }
  }

  none
}

spec fn running_total(sheet: Sheet, count: Int) -> Int {
  sheet.steps.first_items(count).sum(step => step.dose.units)
}

// The most whole minutes that one step could last, all else unchanged. It's none if the other steps
// are over by themselves.
pub fn stay_time(sheet: Sheet, step: Size, allowance: Allowance) -> Minutes? {
  require step < sheet.steps.size

  // Every stay of up to that time is within the allowance, and every longer one is over.
  spec chosen = sheet.steps[step]
  claim if chosen.has_mean_rate() {
    every minutes in 0..=1440 {
      (total_after_staying(sheet, chosen, minutes) <= allowance * 10)
        == (result is some(most) and minutes <= most)
    }
  }

  stay = sheet.steps[step]
  spare = as_dose(allowance) - (sheet.total - stay.dose)
  if spare < 0 { none } else { stay.minutes_within(spare) }
}

spec fn total_after_staying(sheet: Sheet, step: Step, minutes: Int) -> Int {
  sheet.total.units - step.dose.units + step.dose_after(minutes)
}

// With the step's dose worked out afresh, staying for the stay time never leaves anyone over, and a
// minute more always does. If there's no stay time, any stay does.
pub proof fn stay_time_is_safe(
  survey: Survey,
  person: Size,
  step: Size,
  allowance: Allowance,
  minutes: Minutes,
) {
  require person < survey.tally.sheets.size, step < survey.tally.sheets[person].steps.size

  spec (job, sheet) = (survey.job, survey.tally.sheets[person])
  spec activity = Activity { ..sheet.steps[step].activity, seconds: minutes * 60 }
  spec total = sheet.steps.without(step).sum(other => other.dose.units)
    + stated_dose(activity, job.sources, job.barriers.first_items(activity.shields_up))
  claim if stay_time(sheet, step, allowance) returns time {
    (total <= allowance * 10) == (time is some(most) and minutes <= most)
  }

  prove sheet.steps[step].has_mean_rate()
  prove total == total_after_staying(sheet, sheet.steps[step], minutes)
}
