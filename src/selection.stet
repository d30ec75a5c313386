// The selected person, and one of their steps.
import ./agenda { Agenda }
import ./plan { Plan }

// These are rows of the crew's list and of that person's steps. The step is 0 if they have none.
pub data Selection { person: Size, step: Size }

// Selects the person's last step.
pub fn Selection.of(plan: Plan, person: Size) -> Selection {
  Selection { person, step: Agenda.of(plan, person).last_step() }
}

// The nearest thing to this selection in another version of the plan. A step of a route stays
// selected as installations come and go before it.
pub fn Selection.carried(self, from: Plan, to: Plan) -> Selection {
  person = min(@person, to.person_count() - 1)
  agenda = Agenda.of(to, person)
  place_in_route = @step - Agenda.of(from, @person).route_start
  step = if place_in_route >= 0 { agenda.route_start + place_in_route } else { @step }
  Selection { person, step: min(step, agenda.last_step()) }
}
