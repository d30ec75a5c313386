// The steps that cost one person most.
import ./doses { Dose, Sheet }

const max_listed = 5

pub data Largest {
  // Positions in the sheet's steps, with the largest dose first.
  listed: List<Size>,
  // The dose of all the steps that are left out.
  rest: Dose,
}

// Of steps with equal doses, the earlier comes first.
pub fn largest_steps(sheet: Sheet) -> Largest {
  steps = sheet.steps
  positions: List<Size> = List.filled_by(steps.size, i => i)
  listed = positions.sorted_by(i => (-steps[i].dose.units, i)).first_items(max_listed)
  Largest { listed, rest: sheet.total - listed.sum(i => steps[i].dose) }
}
