// Short ways to write the parts of a plan in tests.
import ./grid { Coordinate, Square }
import ./plan { Minutes, Name, Shield, Stop, Worker }
import ./radiation { Percent }
import ./runs { Run }

pub fn at(x: Coordinate, y: Coordinate) -> Square { Square { x, y } }

pub fn line(x: Coordinate, y: Coordinate, end_x: Coordinate, end_y: Coordinate) -> Run {
  Run.toward(at(x, y), at(end_x, end_y))
}

// A run of one square.
pub fn point(x: Coordinate, y: Coordinate) -> Run { line(x, y, x, y) }

pub fn shield(
  run: Run,
  passes_percent: Percent,
  install_minutes: Minutes = 2,
  removal_minutes: Minutes = 1,
) -> Shield {
  Shield { run, passes_percent, install_minutes, removal_minutes }
}

pub fn worker(name: Name, square: Square, minutes: Minutes) -> Worker {
  Worker { name, stops: [Stop { square, purpose: :work(minutes) }] }
}
