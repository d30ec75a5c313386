// What the planner has drawn.
import json { Json }
import ./grid { Room, Square }
import ./radiation { Barrier, Percent, Pipe }
import ./runs { Run }

pub const max_minutes = 24 * 60
pub const max_allowance = 100_000

pub type Minutes = Int where 0 <= it <= max_minutes
pub type Name = Text where not it.is_empty(), "can't be empty"

// The µSv that one person may take in the job.
pub type Allowance = Int where 1 <= it <= max_allowance

pub data Shield {
  run: Run,
  passes_percent: Percent,
  install_minutes: Minutes,
  removal_minutes: Minutes,
  // The positions of the workers who do these, or none for the fitter.
  installer: Size? = none,
  remover: Size? = none,
}

pub fn Shield.barrier(self) -> Barrier { Barrier { run: @run, passes_percent: @passes_percent } }

pub spec fn stated_barriers(shields: [Shield]) -> [Barrier] {
  shields.map(shield => Barrier { run: shield.run, passes_percent: shield.passes_percent })
}

// A turn is only there to steer the route.
pub type Purpose = work(Minutes) | wait(Minutes) | turn

// These are also the keys that add them. A is for a waiting area.
pub table Purpose.letter(self) -> Str {
  :work(_) => "W"
  :wait(_) => "A"
  :turn    => "T"
}

pub data Stop { square: Square, purpose: Purpose }
pub data Worker { name: Name, stops: List<Stop> = [], allowance: Allowance? = none }

pub data Plan {
  room: Room,
  // Everyone comes in and leaves by the door.
  door: Square,
  walls: List<Run> = [],
  pipes: List<Pipe> = [],
  // In the order that they're installed.
  shields: List<Shield> = [],
  workers: List<Worker> = [],
  fitter_allowance: Allowance? = none,
}

pub Plan is Json { is_saved = true }

// This room fits a terminal of 80 by 24.
pub fn Plan.empty() -> Plan {
  Plan { room: Room { width: 22, height: 12 }, door: Square { x: 0, y: 11 } }
}

// Keeps just the shields at these positions.
pub fn Plan.with_only(self, shields: [Size]) -> Plan {
  claim result == Plan { ..self, shields: result.shields } and result.shields.size == shields.size
  claim every i, kept in shields { result.shields[i] == @shields[kept] }

  Plan { ..self, shields: shields.map(i => @shields[i]) }
}

// The crew's list has a row for each of these, below the workers.
pub const fitter_name = "Fitter"
pub const crew_name = "Whole crew"

// A person is a row of that list: one of the workers, or after them the fitter.
pub fn Plan.name_of(self, person: Size) -> Text {
  if person == @workers.size { fitter_name } else { @workers[person].name }
}

pub fn Plan.allowance_of(self, person: Size) -> Allowance? {
  if person == @workers.size { @fitter_allowance } else { @workers[person].allowance }
}

pub fn Plan.installer_of(self, shield: Size) -> Size {
  @shields[shield].installer else @workers.size
}

pub fn Plan.remover_of(self, shield: Size) -> Size { @shields[shield].remover else @workers.size }

// Only a damaged file could give a shield to anyone else.
pub fn Plan.is_fitted_by_its_crew(self) -> Bool {
  @shields.all(
    shield => (shield.installer is not some(worker) or worker < @workers.size)
      and (shield.remover is not some(other) or other < @workers.size)
  )
}

pub fn Plan.set_allowance(edit self, person: Size, allowance: Allowance?) {
  if person == @workers.size {
    @fitter_allowance = allowance
  } else {
    @workers[person].allowance = allowance
  }
}

// The worker's shields go back to the fitter, and the others stay with whoever has them.
pub fn Plan.remove_worker(edit self, worker: Size) {
  require worker < @workers.size

  claim @workers == (old @workers).without(worker) and @shields.size == old @shields.size
  claim every i, before in old @shields {
    is_handed_on(before.installer, @shields[i].installer, worker)
      and is_handed_on(before.remover, @shields[i].remover, worker)
  }

  @workers.remove(worker)
  for edit shield in @shields {
    shield.installer = position_without(worker, shield.installer)
    shield.remover = position_without(worker, shield.remover)
  }
}

// Whether a job stays with the same worker as the others move up, or else goes to the fitter.
spec fn is_handed_on(before: Size?, after: Size?, removed: Size) -> Bool {
  position = after else return before is none or before == some(removed)
  before is some(earlier) and earlier == if position < removed { position } else { position + 1 }
}

fn position_without(removed: Size, worker: Size?) -> Size? {
  position = try worker
  if position < removed { position } else if position > removed { position - 1 } else { none }
}

// This isn't a rule of the plan itself, since a saved one may have a name twice.
pub fn Plan.uses_name(self, name: Str) -> Bool {
  name == fitter_name or name == crew_name or @workers.any(worker => worker.name == name)
}

pub fn Plan.suggested_name(self) -> Name {
  var number = @workers.size + 1
  while @uses_name("Worker {number}") { number += 1 }
  "Worker {number}"
}

// Stops are numbered from 1 along their route, after a letter for their purpose.
pub fn stop_label(stops: [Stop], index: Size) -> Text {
  "{stops[index].purpose.letter()}{index + 1}"
}

// Shields are numbered from 1 on the screen.
pub fn shield_label(index: Size) -> Text { "S{index + 1}" }
