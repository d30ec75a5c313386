// Plans that several files of tests share. Each is the empty room with a pipe at its right.
import ./builders { at, line, point, shield, worker }
import ./plan { Minutes, Plan, Shield, Worker }
import ./radiation { Percent, Pipe }

pub fn near() -> Shield { shield(line(17, 2, 17, 6), 10, 5, 5) }
pub fn far() -> Shield { shield(line(16, 3, 16, 5), 25, 20, 5) }

pub fn by_the_pipe(shields: [Shield], only_worker: Worker) -> Plan {
  pipe = Pipe { run: line(19, 3, 19, 5), strength: 500 }
  Plan { ..Plan.empty(), pipes: [pipe], shields, workers: [only_worker] }
}

// Each shield pays beside the other, but the two only pay together if the work is long enough.
pub fn two_pipes(work_minutes: Minutes) -> Plan {
  shields = [shield(line(14, 6, 16, 6), 25, 5, 2), shield(line(14, 2, 14, 5), 10, 20, 15)]
  var plan = by_the_pipe(shields, worker("Ana", at(11, 6), work_minutes))
  plan.pipes.push(Pipe { run: line(16, 9, 17, 9), strength: 1200 })
  plan
}

// Much of what the near shield saves is the dose of fitting the far one.
pub fn two_layers(work_minutes: Minutes) -> Plan {
  by_the_pipe([near(), far()], worker("Ana", at(11, 4), work_minutes))
}

// The pipe is one square at (19, 3), and Ana works at (11, 6).
pub fn by_the_valve(shields: [Shield], work_minutes: Minutes = 240) -> Plan {
  pipe = Pipe { run: point(19, 3), strength: 2000 }
  Plan { ..by_the_pipe(shields, worker("Ana", at(11, 6), work_minutes)), pipes: [pipe] }
}

// The screen is slow to fit, and Ben works further from the valve than Ana.
pub fn valve_room() -> Plan {
  var plan = by_the_valve([shield(line(15, 2, 15, 7), 10, 10, 4)])
  plan.workers.push(worker("Ben", at(5, 5), 60))
  plan
}

// These meet end to end, and the line from the valve to Ana goes through the joint.
pub fn upper(passes_percent: Percent = 10) -> Shield {
  shield(line(15, 2, 15, 4), passes_percent, 5, 2)
}

pub fn lower(passes_percent: Percent = 10) -> Shield {
  shield(line(15, 5, 15, 7), passes_percent, 5, 2)
}
