// What the planner has drawn.
part crew

import json { Json }
import ./grid { Room, Square }
import ./radiation { Barrier, Percent, Pipe }
import ./runs { Run }

pub const max_minutes = 24 * 60
pub const max_allowance = 100_000

pub type Minutes = Int where 0 <= it <= max_minutes
pub type Name = Text where not it.is_empty(), "can't be empty"

// The µSv that one person may take in the job.
pub type Allowance = Int where 1 <= it <= max_allowance

pub data Shield {
  run: Run,
  passes_percent: Percent,
  install_minutes: Minutes,
  removal_minutes: Minutes,
  // The positions of the workers who do these, or none for the fitter, as the file has them. Other
  // code goes through crew.stet, which deals in people.
  installer: Size? = none,
  remover: Size? = none,
}

pub fn Shield.barrier(self) -> Barrier { Barrier { run: @run, passes_percent: @passes_percent } }

pub spec fn stated_barriers(shields: [Shield]) -> [Barrier] {
  shields.map(shield => Barrier { run: shield.run, passes_percent: shield.passes_percent })
}

// A turn is only there to steer the route.
pub type Purpose = work(Minutes) | wait(Minutes) | turn

// These are also the keys that add them. A is for a waiting area.
pub table Purpose.letter(self) -> Str {
  :work(_) => "W"
  :wait(_) => "A"
  :turn    => "T"
}

pub data Stop { square: Square, purpose: Purpose }
pub data Worker { name: Name, stops: List<Stop> = [], allowance: Allowance? = none }

pub data Plan {
  room: Room,
  // Everyone comes in and leaves by the door.
  door: Square,
  walls: List<Run> = [],
  pipes: List<Pipe> = [],
  // In the order that they're installed.
  shields: List<Shield> = [],
  workers: List<Worker> = [],
  fitter_allowance: Allowance? = none,
}

pub Plan is Json { is_saved = true }

// This room fits a terminal of 80 by 24.
pub fn Plan.empty() -> Plan {
  Plan { room: Room { width: 22, height: 12 }, door: Square { x: 0, y: 11 } }
}

// Keeps just the shields at these positions.
pub fn Plan.with_only(self, shields: [Size]) -> Plan {
  claim result == Plan { ..self, shields: result.shields } and result.shields.size == shields.size
  claim every i, kept in shields { result.shields[i] == @shields[kept] }

  Plan { ..self, shields: shields.map(i => @shields[i]) }
}

// Stops are numbered from 1 along their route, after a letter for their purpose.
pub fn stop_label(stops: [Stop], index: Size) -> Text {
  "{stops[index].purpose.letter()}{index + 1}"
}

// Shields are numbered from 1 on the screen.
pub fn shield_label(index: Size) -> Text { "S{index + 1}" }
