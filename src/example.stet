// A room to practice in. One of its shields is worth installing, and the other isn't.
import ./grid { Coordinate, Square }
import ./plan { Plan, Purpose, Shield, Stop, Worker }
import ./radiation { Pipe }
import ./runs { Run }

pub fn pump_room() -> Plan {
  Plan {
    ..Plan.empty(),
    walls: [run(4, 7, 4, 11), run(9, 5, 11, 5), run(9, 6, 11, 6)],
    pipes: [
      Pipe { run: run(20, 3, 20, 5), strength: 1200 },
      Pipe { run: run(5, 0, 12, 0), strength: 60 },
    ],
    shields: [
      Shield { run: run(17, 3, 17, 5), passes_percent: 15, install_minutes: 8, removal_minutes: 5 },
      Shield { run: run(7, 1, 10, 1), passes_percent: 50, install_minutes: 12, removal_minutes: 8 },
    ],
    workers: [
      Worker { name: "Ana", stops: [stop(13, 5, :work(75)), stop(9, 3, :work(15))] },
      Worker { name: "Ben", stops: [stop(16, 9, :wait(40)), stop(13, 5, :work(35))] },
    ],
  }
}

fn run(x: Coordinate, y: Coordinate, end_x: Coordinate, end_y: Coordinate) -> Run {
  Run { first: Square { x, y }, last: Square { x: end_x, y: end_y } }
}

fn stop(x: Coordinate, y: Coordinate, purpose: Purpose) -> Stop {
  Stop { square: Square { x, y }, purpose }
}
