// How one person's dose compares with their allowance.
import ./doses { Dose, Sheet }
import ./plan { Allowance }

fn as_dose(allowance: Allowance) -> Dose { Dose.units(allowance * 10) }

// Equal isn't over, and nor is anyone who has no allowance.
pub fn is_over(sheet: Sheet, allowance: Allowance?) -> Bool {
  allowance is some(limit) and sheet.total > as_dose(limit)
}
