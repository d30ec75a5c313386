// What the real main saves, when, and what it does if it can't.
import json
import tasks
import ./example
import ./main { run_editor, saved_names, saved_plan, terminal_text, write_plan }
import ./plan { Plan, Worker }
import ./plan_file
import ./rooms { valve_room }

with main

test "a plan is saved, and the next run carries on with it" {
  run_as_written()
  write_plan(plan_file.encode(example.pump_room()))
  expect saved_plan() == example.pump_room()
  Stdin.after(1s, "nCy\rq")
  expect run_editor() == 0
  Stdin.after(1s, "nDi\rq")
  expect run_editor() == 0 and saved_names() == ["Ana", "Ben", "Cy", "Di"]
}

test "an allowance and who fits a shield are there when the plan is opened again" {
  run_as_written()
  write_plan(plan_file.encode(valve_room()))
  Stdin.after(1s, "\tl80\rgfBen\rBen\rNBo\r\tl7\rq")
  expect run_editor() == 0
  survey = plan_file.open("plan.json").1
  expect saved_names() == ["Ana", "Bo"] and survey.tally.sheets[1].total == 100.6
  expect survey.is_over(1) and [1, 2].map(i => survey.plan().allowance_of(i)) == [80, 7]
  expect survey.plan().installer_of(0) == 1 and survey.plan().remover_of(0) == 1
}

test "after SIGTERM, what was finished is saved, and what was half done isn't" {
  run_as_written()
  Stdin.after(1s, "nCy\rnD")
  Signals.after(1100ms, :term)
  _ = run_editor()
  expect saved_names() == ["Cy"]
}

test "a change is saved, however soon after its last key the terminal is closed" {
  run_as_written()
  write_plan(plan_file.encode(example.pump_room()))
  (begun, last, names) =
    each(("nCy", "\r", "Ana Ben Cy"), ("", "X", "Ben"), ("X", "u", "Ana Ben"), ("Xu", "U", "Ben"))
  Stdin.after(1s, begun)
  Stdin.after(2s, last)
  Signals.after(2s + each(1ms, 2ms, 1s), :hup)
  _ = run_editor()
  expect saved_names().join(" ") == names
}

test "each change is in the file within a second, and one that's half made isn't" {
  run_as_written()
  turns: List<(Text, List<Text>)> = [
    ("nCy\r", ["Cy"]),
    ("nDi\r", ["Cy", "Di"]),
    ("nEd", ["Cy", "Di"]),
    ("\r", ["Cy", "Di", "Ed"]),
    ("uu", ["Cy"]),
  ]
  for i, (keys, _) in turns { Stdin.after(1s * i + 10ms, keys) }
  Stdin.after(10s, "q")
  (exit_code, _) = tasks.all(
    () => run_editor(),
    () => for (_, names) in turns {
      _ = tasks.sleep(1s)
      expect saved_names() == names
    },
  )

  expect exit_code == 0
}

test "a change is saved before any key that was typed behind it" {
  run_as_written()
  Stdin.after(1s, "nCy\rnDi\ruuq")
  expect run_editor() == 0
  written = Disk.write_at.calls.map(call => json.decode_saved<Plan>(call.args.data))
  expect written.map(plan => Int(plan.workers.size)) == [1, 2, 1, 0]
}

test "a save that failed is tried again, and the warning then goes" {
  run_as_written()
  Fs.free_bytes = 0
  Stdin.after(10ms, "nCy\r")
  Stdin.after(10s, "q")
  (exit_code, _) = tasks.all(
    () => run_editor(),
    () => {
      _ = tasks.sleep(1s)
      expect terminal_text().contains("Not saved")
      Fs.free_bytes = 1_000_000
      _ = tasks.sleep(1s)
      expect saved_names() == ["Cy"] and terminal_text().contains("Cy's steps")
      expect not terminal_text().contains("Not saved")
    },
  )

  expect exit_code == 0
}

test "a plan that can't be saved is printed at the end" {
  run_as_written()
  Fs.free_bytes = 0
  Stdin.after(1s, "nCy\r")
  Stdin.after(2s, "q")
  expect run_editor() == 1
  expect Stdout.out.contains("Not saved") and Stdout.out.contains(`"name": "Cy"`)
}

test "a missing file is only created by a change" {
  run_as_written()
  Stdin.after(1s, "nCy\x1b")
  Stdin.after(2s, "q")
  expect run_editor() == 0 and Fs.files.is_empty()
}

test "o writes nothing, and the next run starts in the order of the job" {
  run_as_written()

  // A save would lay this text out differently.
  if each(false, true) { write_plan(json.encode(example.pump_room())) }
  before = copy Fs.files
  Stdin.after(1s, "o")
  Stdin.after(2s, "uq")
  expect run_editor() == 0 and Stdout.out.contains("largest") and Fs.files == before

  Stdout.out.clear()
  Stdin.after(1s, "q")
  expect run_editor() == 0
    and Stdout.out.contains("'s steps")
    and not Stdout.out.contains("largest")
}

test "of two editors that save at once, one is refused, and the other's plan is whole" {
  run_as_written()
  files = [plan_file.open("plan.json").0, plan_file.open("plan.json").0]
  plans = [example.pump_room(), Plan { ..example.pump_room(), shields: [] }]
  were_saved = tasks.map([0, 1], i => {
    var file = copy files[i]
    file.save(plans[i]) catch _ { return false }
    true
  })

  expect were_saved[0] != were_saved[1]
  expect saved_plan() == plans[if were_saved[0] { 0 } else { 1 }]
}

// Opens the example from a file and types the keys. Then something else puts `theirs` in the file,
// or deletes it, and the last key is pressed. Returns the exit code.
fn quit_after_interference(keys: Str, theirs: Str?, last_key: Str = "q") -> u8 {
  write_plan(plan_file.encode(example.pump_room()))
  Stdin.after(1s, keys)
  Stdin.after(3s, last_key)
  (exit_code, _) = tasks.all(
    () => run_editor(),
    () => {
      _ = tasks.sleep(2s)
      interfere(theirs)
    },
  )

  exit_code
}

fn interfere(theirs: Str?) {
  if theirs is some(text) { write_plan(text) } else { _ = Fs.files.swap_remove("plan.json") }
}

test "a file that was deleted after my change is written again at the end" {
  run_as_written()
  (last_key, exit_code) = each(("q", u8(0)), ("\x03", u8(130)))
  expect quit_after_interference("n\r", none, last_key) == exit_code
  expect not Stdout.out.contains(`"name"`)
  expect saved_names() == ["Ana", "Ben", "Worker 3"] and Fs.files.keys() == ["plan.json"]
}

test "a file that was replaced after my change is left alone, and my plan is printed" {
  run_as_written()
  expect quit_after_interference("n\r", "other", each("q", "\x03")) == 1
  expect Fs.files["plan.json"] == "other" and Fs.files.size == 1
  expect Stdout.out.contains(`"name": "Worker 3"`)
  expect Log.lines.any(line => line.contains("something else has changed the file"))
}

test "a run that changed nothing writes and prints nothing, whatever became of the file" {
  run_as_written()
  theirs = each(none, some("other"))
  expect quit_after_interference(each("o", "n\x1b", "l\r", "u"), theirs) == 0
  expect Disk.write_at.calls.is_empty() and not Stdout.out.contains(`"name"`)
  expect Fs.files.values() == if theirs is some(text) { [copy text.bytes] } else { [] }
}

type Happening = add_worker | undo | redo | file_deleted | file_replaced

test "whatever happens to the file, a plan that I changed ends up in it, or else is printed" (
  drawn: List<Happening>,
) {
  run_as_written()
  write_plan(plan_file.encode(example.pump_room()))
  happenings = drawn.first_items(8)
  var added = 0, undone = 0, is_theirs = false
  for i, happening in happenings {
    match happening {
      :add_worker => {
        Stdin.after(1s * i + 500ms, "n\r")
        (added, undone) = (added + 1, 0)
      }
      :undo => {
        Stdin.after(1s * i + 500ms, "u")
        if added > 0 { (added, undone) = (added - 1, undone + 1) }
      }
      :redo => {
        Stdin.after(1s * i + 500ms, "U")
        if undone > 0 { (added, undone) = (added + 1, undone - 1) }
      }
      :file_deleted => is_theirs = false
      :file_replaced => is_theirs = true
    }
  }

  Stdin.after(10s, "q")
  (exit_code, _) = tasks.all(
    () => run_editor(),
    () => for happening in happenings {
      _ = tasks.sleep(1s)
      if happening is :file_deleted { interfere(none) }
      if happening is :file_replaced { interfere(plan_file.encode(valve_room())) }
    },
  )

  var mine = example.pump_room()
  mine.workers.append(List.filled_by(added, i => Worker { name: "Worker {i + 3}" }))
  is_changed = happenings.has(:add_worker)
  is_refused = is_changed and is_theirs
  expect exit_code == if is_refused { 1 } else { 0 }
  expect Stdout.out.contains(plan_file.encode(mine)) == is_refused and Fs.files.size <= 1
  if is_theirs { expect saved_plan() == valve_room() }
  if is_changed and not is_theirs { expect saved_plan() == mine }
  if not is_changed { expect Disk.write_at.calls.is_empty() }
}

test "a plan that's safely in its file isn't printed, even if nothing more can be written" {
  run_as_written()
  Stdin.after(1s, "nCy\r")
  Stdin.after(3s, "q")
  (exit_code, _) = tasks.all(
    () => run_editor(),
    () => {
      _ = tasks.sleep(2s)
      Fs.free_bytes = 0
    },
  )

  expect exit_code == 0 and saved_names() == ["Cy"]
}
