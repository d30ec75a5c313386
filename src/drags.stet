// Changes that follow the cursor, such as drawing a run.
import ./grid { Square }
import ./plan { Plan, Shield }
import ./radiation { Pipe }
import ./runs { Run }

pub type Material = wall | pipe | shield
pub data Drag { start: Square, material: Material }

// Returns the plan as it would be if the drag ended at the cursor. The values of a new pipe or
// shield are only suggestions, which the user is asked about next.
pub fn Drag.applied(self, take plan: Plan, cursor: Square) -> Plan {
  run = Run.toward(@start, cursor)
  match @material {
    :wall => plan.walls.push(run)
    :pipe => plan.pipes.push(Pipe { run, strength: 200 })
    :shield =>
      plan.shields.push(Shield { run, passes_percent: 25, install_minutes: 10, removal_minutes: 5 })
  }

  plan
}

// The squares that the drag is trying to use.
pub fn Drag.outline(self, cursor: Square) -> List<Square> { Run.toward(@start, cursor).squares() }
