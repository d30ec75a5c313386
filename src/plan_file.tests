import sim
import system { FakeDisk }
import ./plan { Name, Worker }

with Fs, Disk, FileInfo, FileControl = FakeDisk.new()

fn saved_plan() -> Plan { decode(io.read("plan.json")) }

// This is small, so that a simulation has time for every fault.
fn plan_for(name: Name) -> Plan { Plan { ..Plan.empty(), workers: [Worker { name }] } }

fn opened_with(plan: Plan) -> PlanFile {
  io.save("plan.json", encode(plan))
  open("plan.json").0
}

test "any plan reads back as it was written" (plan: Plan) {
  expect decode(encode(plan).bytes) == plan
}

test "whatever fails in a save, and then a power cut, the file holds the old plan or the new" {
  (before, after) = (plan_for("Old"), plan_for("New"))
  var file = opened_with(before)
  simulate(() => file.save(after) catch _ {})
  Disk.restart(Sim.below(9))
  expect saved_plan() == after or (saved_plan() == before and not file.holds(after))
}

test "after a save that may have failed, the next one works, even if it's of the first plan" {
  var file = opened_with(plan_for("First"))
  simulate(
    () => for name in ["Second", "Third"] {
      file.save(plan_for(name)) catch _ {}
    }
  )

  last = plan_for(each("First", "Second", "Third"))
  file.save(last)
  Disk.restart(Sim.below(9))
  expect saved_plan() == last
}

test "a save doesn't replace what something else has written, however often it's tried" {
  var file = opened_with(plan_for("First"))
  file.save(plan_for("Second"))

  // Someone may also put back a version that this program wrote earlier.
  theirs = each("notes", "", encode(plan_for("First")))
  io.save("plan.json", theirs)
  for name in ["Third", "Third", "Second"] {
    expect file.save(plan_for(name)) fails FileProblem { .. }
    expect io.read_text("plan.json") == theirs
  }
}
