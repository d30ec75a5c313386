// A plan whose doses can be worked out by hand. It's one square wide:
//
//     x  0     1  2  3  4    5  6
//        pipe           Ana     door
//
// The pipe gives 3,600 µSv/h at 1 m, so square x gets 4 / x² µSv each second.
import ./builders { at, point, worker }
import ./grid { Room }
import ./plan { Minutes, Plan, Shield }
import ./radiation { Pipe }

pub fn corridor(work_minutes: Minutes, shields: [Shield]) -> Plan {
  Plan {
    room: Room { width: 10, height: 1 },
    door: at(6, 0),
    pipes: [Pipe { run: point(0, 0), strength: 3600 }],
    shields,
    workers: [worker("Ana", at(4, 0), work_minutes)],
  }
}
