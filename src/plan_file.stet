// Keeps a plan in a JSON file.
import io
import json
import ./plan { Plan }
import ./survey { Survey }

pub type PlanFile {
  path: Path,
  // What the file held when it was last read or saved, and any later tries. A save that fails may
  // still have been written.
  own_versions: List<List<u8>>,
  // The plan that the file is known to hold.
  saved: Plan?,
}

pub data FileProblem { message: LogLine }

// A file that's missing gives an empty room, and is created by the first change.
pub fn open(path: Path) -> (PlanFile, Survey) {
  contents: List<u8>? = io.read(path) catch e {
    if e.reason is not :missing { fail FileProblem { message: "can't read the plan: {e}" } }
    none
  }

  plan = if contents is some(bytes) { decode(bytes) } else { Plan.empty() }
  survey = Survey.of(plan) catch e {
    fail FileProblem { message: "that plan isn't possible: {e.reason}" }
  }

  own_versions: List<List<u8>> = if contents is some(bytes) { [bytes] } else { [] }
  (PlanFile { path, own_versions, saved: plan }, survey)
}

fn decode(bytes: [u8]) -> Plan {
  json.decode_saved<Plan>(bytes) catch e {
    fail FileProblem { message: "that file doesn't hold a plan: {e}" }
  }
}

pub fn encode(plan: Plan) -> Text { json.pretty(json.encode(plan)) + "\n" }

pub fn PlanFile.holds(self, plan: Plan) -> Bool { @saved is some(saved) and saved == plan }

// Something else may have deleted or replaced the file since it was saved. Unless it's seen to be
// as it was, the next save isn't skipped, and that reports whatever is wrong.
pub fn PlanFile.look_again(edit self) {
  is_intact = @own_versions.has(io.read(@path)) catch _ { false }
  if not is_intact { @saved = none }
}

// This won't replace what someone else has saved since the file was opened.
pub fn PlanFile.save(edit self, plan: Plan) {
  // An update never leaves the file half written.
  claim never uses files except [io.update]
  claim if succeeds { @holds(plan) }

  if @holds(plan) { return }
  bytes = encode(plan).into_bytes()
  @saved = none
  @own_versions.push_unique(bytes)
  io.update(@path, wait: 2s, current => {
    if current is some(found) and not @own_versions.any(version => version == found) {
      fail FileProblem { message: "something else has changed the file" }
    }

    bytes
  }) catch io.Error(e) {
    fail FileProblem { message: "{e}" }
  }

  @own_versions = [bytes]
  @saved = plan
}
