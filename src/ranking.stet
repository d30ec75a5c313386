// The steps that cost one person most.
import ./doses { Dose, Sheet }

const max_listed = 5

pub data Largest {
  // Positions in the sheet's steps, with the largest dose first.
  listed: List<Size>,
  // The dose of all the steps that are left out.
  rest: Dose,
}

// Of steps with equal doses, the earlier comes first.
pub fn largest_steps(sheet: Sheet) -> Largest {
  claim result.listed.size == min(sheet.steps.size, 5)
  claim every i in result.listed { i < sheet.steps.size }
  claim every later in 0..result.listed.size, earlier in 0..later {
    outranks(sheet, result.listed[earlier], result.listed[later])
  }

  // No step that's left out is larger than one that's listed, or as large and earlier.
  claim every other in 0..sheet.steps.size, i in result.listed {
    result.listed.has(other) or outranks(sheet, i, other)
  }

  // The list adds up to the person's total.
  claim result.listed.sum(i => sheet.steps[i].dose.units) + result.rest.units == sheet.total.units

  steps = sheet.steps
  positions: List<Size> = List.filled_by(steps.size, i => i)
  listed = positions.sorted_by(i => (-steps[i].dose.units, i)).first_items(max_listed)
  Largest { listed, rest: sheet.total - listed.sum(i => steps[i].dose) }
}

spec fn outranks(sheet: Sheet, a: Size, b: Size) -> Bool {
  (first, second) = (sheet.steps[a].dose, sheet.steps[b].dose)
  first > second or (first == second and a < b)
}
