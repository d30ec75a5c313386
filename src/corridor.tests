// A plan whose doses can be worked out by hand. It's one square wide:
//
//     x  0     1  2  3  4    5  6
//        pipe           Ana     door
//
// The pipe gives 3,600 µSv/h at 1 m, so square x gets 4 / x² µSv each second.
import ./grid { Coordinate, Room }
import ./plan { Minutes, Plan, Shield, Stop, Worker }
import ./radiation { Percent, Pipe }
import ./shapes { at, line }

pub fn corridor(work_minutes: Minutes, shields: [Shield]) -> Plan {
  Plan {
    room: Room { width: 10, height: 1 },
    door: at(6, 0),
    pipes: [Pipe { run: line(0, 0, 0, 0), strength: 3600 }],
    shields,
    workers: [
      Worker { name: "Ana", stops: [Stop { square: at(4, 0), purpose: :work(work_minutes) }] },
    ],
  }
}

pub fn shield_at(
  x: Coordinate,
  passes_percent: Percent,
  install_minutes: Minutes = 2,
  removal_minutes: Minutes = 1,
) -> Shield {
  Shield { run: line(x, 0, x, 0), passes_percent, install_minutes, removal_minutes }
}
