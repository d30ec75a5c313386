// Turns a plan into where each person is, and for how long.
import ./floor { Floor }
import ./grid { Square }
import ./plan { Minutes, Plan, Shield, Worker, shield_label }
import ./radiation { Barrier, Source, sources_of }
import ./runs { Run }

// Half a meter a second, as in protective clothing.
const seconds_per_square = 1

// A stop or a shield is named by its position in its list.
pub type Task =
  | walk_to(stop: Size)
  | work(stop: Size)
  | wait(stop: Size)
  | walk_to_shield(Size)
  | install(shield: Size)
  | remove(shield: Size)
  | walk_out

// The time is spread evenly over the squares.
pub data Activity { task: Task, squares: List<Square>, seconds: Size }

// A shield, and the fitter's two trips for it.
pub data Fitting { barrier: Barrier, installation: List<Activity>, removal: List<Activity> }

// There's a route for each of the plan's workers, and a fitting for each of its shields.
pub data Job { sources: List<Source>, routes: List<List<Activity>>, fittings: List<Fitting> }

pub data Unreachable { place: Text }

pub fn Job.of(plan: Plan, floor: Floor) -> Job {
  var job = Job { sources: sources_of(plan.pipes), routes: [], fittings: [] }
  for worker in plan.workers { job.routes.push(route_of(worker, plan.door, floor)) }
  for i, shield in plan.shields { job.fittings.push(fitting_of(shield, i, plan.door, floor)) }
  job
}

fn route_of(worker: Worker, door: Square, floor: Floor) -> List<Activity> {
  var route = List<Activity>(), here = door
  for i, stop in worker.stops {
    path = floor.walk(here, stop.square)
      else fail Unreachable { place: "{worker.name}'s stop {i + 1}" }
    route.push(walking(:walk_to(i), path))
    match stop.purpose {
      :work(minutes) => route.push(staying(:work(i), [stop.square], minutes))
      :wait(minutes) => route.push(staying(:wait(i), [stop.square], minutes))
      :turn => {}
    }

    here = stop.square
  }

  if not worker.stops.is_empty() { route.push(walk_out(here, door, floor)) }
  route
}

// The fitter walks to the middle of the shield, and works along its whole length.
fn fitting_of(shield: Shield, index: Size, door: Square, floor: Floor) -> Fitting {
  middle = shield.run.middle()
  path = floor.walk(door, middle) else fail Unreachable { place: "shield {shield_label(index)}" }
  (way_in, way_out) = (walking(:walk_to_shield(index), path), walk_out(middle, door, floor))
  squares = shield.run.squares()
  Fitting {
    barrier: shield.barrier(),
    installation: [way_in, staying(:install(index), squares, shield.install_minutes), way_out],
    removal: [way_in, staying(:remove(index), squares, shield.removal_minutes), way_out],
  }
}

fn walk_out(here: Square, door: Square, floor: Floor) -> Activity {
  walking(:walk_out, floor.walk(here, door) else panic("whoever got in can get out"))
}

fn walking(task: Task, path: [Square]) -> Activity {
  Activity { task, squares: path, seconds: path.size * seconds_per_square }
}

fn staying(task: Task, squares: [Square], minutes: Minutes) -> Activity {
  Activity { task, squares, seconds: minutes * 60 }
}

pub fn Job.barriers(self) -> List<Barrier> { @fittings.map(fitting => fitting.barrier) }

pub fn Job.without_shield(self, shield: Size) -> Job {
  require shield < @fittings.size

  var fittings = @fittings
  fittings.remove(shield)
  Job { sources: @sources, routes: @routes, fittings }
}

// Returns the first worker whose route goes through this run.
pub fn Job.worker_crossing(self, run: Run) -> Size? {
  @routes.find_where(
    route => route.any(activity => activity.squares.any(square => run.has(square)))
  )
}
