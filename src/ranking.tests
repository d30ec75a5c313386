import ./corridor { corridor }
import ./example
import ./plan { Plan, Stop }
import ./shapes { at }
import ./survey { Survey }

fn first_sheet(plan: Plan) -> Sheet { Survey.of(plan).tally.sheets[0] }

test "the largest step is first, and of two equal ones, the earlier" {
  expect largest_steps(first_sheet(example.pump_room()))
    == Largest { listed: [1, 3, 0, 2, 4], rest: 0 }
}

test "someone with no steps has none listed" {
  expect largest_steps(first_sheet(Plan.empty())) == Largest { listed: [], rest: 0 }
}

// Five times over, takes the first step that no other is larger than.
fn model_largest(sheet: Sheet) -> Largest {
  var left: List<Size> = List.filled_by(sheet.steps.size, i => i), listed = List<Size>()
  for _ in 0..5 {
    next =
      left.find_where(i => left.all(j => sheet.steps[j].dose <= sheet.steps[i].dose)) else break
    listed.push(left[next])
    left.remove(next)
  }

  Largest { listed, rest: left.sum(i => sheet.steps[i].dose) }
}

// There are few places and times, so that many steps tie.
type Place = Int where 3 <= it <= 6
type Stay = Int where 0 <= it <= 3

test "the largest steps of any route are those of a slow model" (visits: List<(Place, Stay)>) {
  var plan = corridor(1, [])
  plan.workers[0].stops =
    visits.map(((x, minutes)) => Stop { square: at(x, 0), purpose: :work(minutes) })
  sheet = first_sheet(plan)
  expect largest_steps(sheet) == model_largest(sheet)
}
