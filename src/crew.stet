// The people in a plan. A person is a row of the crew's list: one of the workers, or after them the
// fitter. This is the only code that knows how a plan stores the fitter.
part of plan

// The crew's list has a row for each of these, below the workers.
pub const fitter_name = "Fitter"
pub const crew_name = "Whole crew"

pub fn Plan.fitter(self) -> Size { @workers.size }

pub fn Plan.is_fitter(self, person: Size) -> Bool { person == @fitter() }

pub fn Plan.person_count(self) -> Size { @fitter() + 1 }

pub fn Plan.name_of(self, person: Size) -> Text {
  if @is_fitter(person) { fitter_name } else { @workers[person].name }
}

// "Fitter" is the fitter, even if a saved plan gave that name to a worker.
pub fn Plan.person_named(self, name: Str) -> Size? {
  if name == fitter_name { @fitter() } else { @workers.find_where(worker => worker.name == name) }
}

pub fn Plan.stops_of(self, person: Size) -> [Stop] {
  if @is_fitter(person) { [] } else { @workers[person].stops }
}

pub fn Plan.allowance_of(self, person: Size) -> Allowance? {
  if @is_fitter(person) { @fitter_allowance } else { @workers[person].allowance }
}

pub fn Plan.set_allowance(edit self, person: Size, allowance: Allowance?) {
  if @is_fitter(person) {
    @fitter_allowance = allowance
  } else {
    @workers[person].allowance = allowance
  }
}

pub fn Plan.installer_of(self, shield: Size) -> Size { @shields[shield].installer else @fitter() }

pub fn Plan.remover_of(self, shield: Size) -> Size { @shields[shield].remover else @fitter() }

pub fn Plan.set_installer(edit self, shield: Size, person: Size) {
  @shields[shield].installer = @as_worker(person)
}

pub fn Plan.set_remover(edit self, shield: Size, person: Size) {
  @shields[shield].remover = @as_worker(person)
}

// Returns none for the fitter.
pub fn Plan.as_worker(self, person: Size) -> Size? {
  if @is_fitter(person) { none } else { person }
}

// Only a damaged file could give a shield to anyone else.
pub fn Plan.is_fitted_by_its_crew(self) -> Bool {
  @shields.all(
    shield => (shield.installer is not some(worker) or worker < @workers.size)
      and (shield.remover is not some(other) or other < @workers.size)
  )
}

// The worker's shields go back to the fitter, and the others stay with whoever has them.
pub fn Plan.remove_worker(edit self, worker: Size) {
  require worker < @workers.size

  claim @workers == (old @workers).without(worker) and @shields.size == old @shields.size
  claim every i, before in old @shields {
    is_handed_on(before.installer, @shields[i].installer, worker)
      and is_handed_on(before.remover, @shields[i].remover, worker)
  }

  @workers.remove(worker)
  for edit shield in @shields {
    shield.installer = position_without(worker, shield.installer)
    shield.remover = position_without(worker, shield.remover)
  }
}

// Whether a job stays with the same worker as the others move up, or else goes to the fitter.
spec fn is_handed_on(before: Size?, after: Size?, removed: Size) -> Bool {
  position = after else return before is none or before == some(removed)
  before is some(earlier) and earlier == if position < removed { position } else { position + 1 }
}

fn position_without(removed: Size, worker: Size?) -> Size? {
  position = try worker
  if position < removed { position } else if position > removed { position - 1 } else { none }
}

// This isn't a rule of the plan itself, since a saved one may have a name twice.
pub fn Plan.uses_name(self, name: Str) -> Bool {
  name == crew_name or @person_named(name) is not none
}

pub fn Plan.suggested_name(self) -> Name {
  var number = @workers.size + 1
  while @uses_name("Worker {number}") { number += 1 }
  "Worker {number}"
}
