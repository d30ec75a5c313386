// A plan that can be carried out. Checking that is quick in any room, since no walk is worked out.
import ./floor { Floor, LayoutProblem, stand_clear }
import ./plan { Plan, shield_label }

pub type Layout { pub readonly plan: Plan, pub readonly floor: Floor }
  claim @floor.is_of(@plan) and stand_clear(@plan.shields, @plan)
  claim @plan.is_fitted_by_its_crew()

pub data Impossible { reason: Text }

pub fn Layout.of(plan: Plan) -> Layout {
  claim if succeeds { result.plan == plan }

  if not plan.is_fitted_by_its_crew() {
    fail Impossible { reason: "a shield is fitted by someone who isn't in the crew" }
  }

  floor = Floor.of(plan) catch e { fail Impossible { reason: e.message } }
  if first_cut_off(plan, floor) is some(place) {
    fail Impossible { reason: "there's no way to walk to {place}" }
  }

  Layout { plan, floor }
}

// Names the first stop, or else the first shield, that can't be reached from the door.
fn first_cut_off(plan: Plan, floor: Floor) -> Text? {
  reached = floor.ground().reached_from(plan.door)
  for worker in plan.workers {
    if worker.stops.find_where(stop => not reached.admits(stop.square)) is some(i) {
      return "{worker.name}'s stop {i + 1}"
    }
  }

  shield = try plan.shields.find_where(shield => not reached.admits(shield.run.middle()))
  "shield {shield_label(shield)}"
}
