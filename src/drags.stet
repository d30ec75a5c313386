// Changes that follow the cursor: drawing a run, and moving something.
import ./floor { Fixture }
import ./grid { Coordinate, Square }
import ./plan { Plan, Shield }
import ./radiation { Pipe }
import ./runs { Run }

pub type Material = wall | pipe | shield

// All the stops on a square move together, since they're one work spot or waiting area.
pub type Motion = draw(Material) | move(Fixture) | move_stops

pub data Drag { start: Square, motion: Motion }

// Returns the plan as it would be if the drag ended at the cursor, or none if something would go
// off the grid. The values of a new pipe or shield are suggestions, which the user is asked about.
pub fn Drag.applied(self, take plan: Plan, cursor: Square) -> Plan? {
  run = Run.toward(@start, cursor)
  match @motion {
    :draw(:wall) => plan.walls.push(run)
    :draw(:pipe) => plan.pipes.push(Pipe { run, strength: 200 })
    :draw(:shield) =>
      plan.shields.push(Shield { run, passes_percent: 25, install_minutes: 10, removal_minutes: 5 })
    :move(:door) => plan.door = cursor
    :move(:wall(i)) => plan.walls[i] = try @shifted_run(plan.walls[i], cursor)
    :move(:pipe(i)) => plan.pipes[i].run = try @shifted_run(plan.pipes[i].run, cursor)
    :move(:shield(i)) => plan.shields[i].run = try @shifted_run(plan.shields[i].run, cursor)
    :move_stops => for edit worker in plan.workers {
      for edit stop in worker.stops {
        if stop.square == @start { stop.square = cursor }
      }
    }
  }

  plan
}

// The squares that the drag is trying to use.
pub fn Drag.outline(self, plan: Plan, cursor: Square) -> List<Square> {
  moved = match @motion {
    :draw(_) => return Run.toward(@start, cursor).squares()
    :move(:door) | :move_stops => return [cursor]
    :move(:wall(i)) => plan.walls[i]
    :move(:pipe(i)) => plan.pipes[i].run
    :move(:shield(i)) => plan.shields[i].run
  }

  moved.squares().filter_map(square => @shifted(square, cursor))
}

fn Drag.shifted_run(self, run: Run, cursor: Square) -> Run? {
  Run { first: try @shifted(run.first, cursor), last: try @shifted(run.last, cursor) }
}

fn Drag.shifted(self, square: Square, cursor: Square) -> Square? {
  Square {
    x: try Coordinate.of(square.x + cursor.x - @start.x),
    y: try Coordinate.of(square.y + cursor.y - @start.y),
  }
}
