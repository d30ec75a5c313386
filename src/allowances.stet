// How one person's dose compares with their allowance.
import ./doses { Dose, Sheet }
import ./plan { Allowance, Minutes }

fn as_dose(allowance: Allowance) -> Dose { Dose.units(allowance * 10) }

// Equal isn't over, and nor is anyone who has no allowance.
pub fn is_over(sheet: Sheet, allowance: Allowance?) -> Bool {
  allowance is some(limit) and sheet.total > as_dose(limit)
}

// The step at which the running total first exceeds the allowance.
pub fn first_step_over(sheet: Sheet, allowance: Allowance?) -> Size? {
  limit = as_dose(try allowance)
  var total: Dose = 0
  for i, step in sheet.steps {
    total += step.dose
    if total > limit { return i }
  }

  none
}

// The most whole minutes that one step could last, all else unchanged. It's none if the other steps
// are over by themselves.
pub fn stay_time(sheet: Sheet, step: Size, allowance: Allowance) -> Minutes? {
  require step < sheet.steps.size

  stay = sheet.steps[step]
  spare = as_dose(allowance) - (sheet.total - stay.dose)
  if spare < 0 { none } else { stay.minutes_within(spare) }
}
