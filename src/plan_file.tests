import sim
import system { FakeDisk }
import ./example
import ./plan { Name }

with Fs, Disk, FileInfo, FileControl = FakeDisk.new()

fn saved_plan() -> Plan { open("plan.json").1.plan }

fn renamed(name: Name) -> Plan {
  var plan = example.pump_room()
  plan.workers[0].name = name
  plan
}

fn opened_with(plan: Plan) -> PlanFile {
  io.save("plan.json", encode(plan))
  open("plan.json").0
}

test "any plan reads back as it was written" (plan: Plan) {
  expect decode(encode(plan).bytes) == plan
}

test "whatever fails in a save, and then a power cut, the file holds the old plan or the new" {
  (before, after) = (renamed("Old"), renamed("New"))
  var file = opened_with(before)
  simulate(() => file.save(after) catch _ {})
  Disk.restart(Sim.below(9))
  expect saved_plan() == after or (saved_plan() == before and not file.holds(after))
}

test "after a save that may have failed, the next one works, even if it's of the first plan" {
  var file = opened_with(renamed("First"))
  simulate(
    () => for name in ["Second", "Third"] {
      file.save(renamed(name)) catch _ {}
    }
  )

  last = renamed(each("First", "Second", "Third"))
  file.save(last)
  Disk.restart(Sim.below(9))
  expect saved_plan() == last
}

test "a save doesn't replace what something else has written, however often it's tried" {
  var file = opened_with(renamed("First"))
  file.save(renamed("Second"))

  // Someone may also put back a version that this program wrote earlier.
  theirs = each("notes", "", encode(renamed("First")))
  io.save("plan.json", theirs)
  for name in ["Third", "Third", "Second"] {
    expect file.save(renamed(name)) fails FileProblem { .. }
    expect io.read_text("plan.json") == theirs
  }
}
