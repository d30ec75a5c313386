// Plans in the empty room with a pipe at its right, and shields that affect each other.
import ./plan { Minutes, Name, Plan, Shield, Stop, Worker }
import ./grid { Square }
import ./radiation { Percent, Pipe }
import ./runs { Run }
import ./shapes { at, line }

pub fn shield(
  run: Run,
  passes_percent: Percent,
  install_minutes: Minutes,
  removal_minutes: Minutes,
) -> Shield {
  Shield { run, passes_percent, install_minutes, removal_minutes }
}

pub fn near() -> Shield { shield(line(17, 2, 17, 6), 10, 5, 5) }
pub fn far() -> Shield { shield(line(16, 3, 16, 5), 25, 20, 5) }

pub fn worker(name: Name, square: Square, minutes: Minutes) -> Worker {
  Worker { name, stops: [Stop { square, purpose: :work(minutes) }] }
}

pub fn by_the_pipe(shields: [Shield], only_worker: Worker) -> Plan {
  pipe = Pipe { run: line(19, 3, 19, 5), strength: 500 }
  Plan { ..Plan.empty(), pipes: [pipe], shields, workers: [only_worker] }
}

// Each shield pays beside the other, but the two only pay together if the work is long enough.
pub fn two_pipes(work_minutes: Minutes) -> Plan {
  shields = [shield(line(14, 6, 16, 6), 25, 5, 2), shield(line(14, 2, 14, 5), 10, 20, 15)]
  var plan = by_the_pipe(shields, worker("Ana", at(11, 6), work_minutes))
  plan.pipes.push(Pipe { run: line(16, 9, 17, 9), strength: 1200 })
  plan
}

// Much of what the near shield saves is the dose of fitting the far one.
pub fn two_layers(work_minutes: Minutes) -> Plan {
  by_the_pipe([near(), far()], worker("Ana", at(11, 4), work_minutes))
}
