// Short ways to write squares and runs in tests.
import ./grid { Coordinate, Square }
import ./runs { Run }

pub fn at(x: Coordinate, y: Coordinate) -> Square { Square { x, y } }

pub fn line(x: Coordinate, y: Coordinate, end_x: Coordinate, end_y: Coordinate) -> Run {
  Run.toward(at(x, y), at(end_x, end_y))
}
