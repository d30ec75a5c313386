// Starting, opening a plan and stopping.
import json
import ./plan { Plan, Worker }
import ./rooms { valve_room }

with main

test "q quits, and the terminal is put back" {
  // If the q were lost, the program would rightly keep running.
  run_as_written()
  Stdin.after(2s, "q")
  expect main() == 0 and Terminal.mode is :normal
  expect Stdout.out.contains("Room")
}

test "Ctrl-C isn't a success" {
  run_as_written()
  Stdin.after(1s, "\x03")
  expect main() == 130
}

test "the terminal is put back after SIGTERM" {
  run_as_written()  // If the signal were lost, the program would rightly keep running.
  Signals.after(1s, :term)
  _ = main()
  expect Terminal.mode is :normal and Signals.exit_signal == :term
}

test "it says so if there's no terminal" {
  Terminal.attached = false
  expect main() == 1 and Log.lines.any(line => line.contains("can't use the terminal"))
}

test "with no file, the example opens and nothing is written" {
  run_as_written()
  Env.arguments = []
  Stdin.after(1s, "nCy\rq")
  expect main() == 0 and Stdout.out.contains("example, not saved") and Fs.files.is_empty()
}

test "a file that's damaged or impossible is refused, and left alone" {
  run_as_written()
  good = json.encode(example.pump_room())
  (part, damaged, reason) = each(
    (`{"room"`, `shopping`, "doesn't hold a plan"),
    (`"walls"`, `"doors"`, "isn't known to this version"),
    (`"passes_percent":15`, `"passes_percent":101`, "passes_percent"),
    (`{"work":75}`, `{"work":-1}`, "purpose"),
    (`"last":{"x":20,"y":5}`, `"last":{"x":21,"y":5}`, "must go straight"),
    (`"width":22`, `"width":20`, "outside the room"),
    (`{"x":16,"y":9}`, `{"x":22,"y":9}`, "outside the room"),
    (`{"x":16,"y":9}`, `{"x":4,"y":9}`, "Ben's stop 1"),
    (`"removal_minutes":5`, `"removal_minutes":5,"installer":2`, "isn't in the crew"),
    (`"removal_minutes":8`, `"removal_minutes":8,"remover":3`, "isn't in the crew"),
    (`"name":"Ben"`, `"name":"Ben","allowance":0`, "allowance"),
  )
  text = good.replace(part, damaged)
  write_plan(text)
  expect main() == 1 and Log.lines.any(line => line.contains(reason))
  expect Fs.files["plan.json"] == text
}

test "an empty file or a folder is refused, and nothing is written" {
  run_as_written()
  is_folder = each(false, true)
  if is_folder { Fs.folders["plan.json"] = true } else { write_plan("") }
  before = copy Fs.files
  reason = if is_folder { "can't read the plan" } else { "that file doesn't hold a plan" }
  expect main() == 1 and Log.lines.any(line => line.contains(reason))
  expect Fs.files == before and Disk.write_at.calls.is_empty()
}

test "a file that can't be read isn't taken for a missing one" {
  run_as_written()
  write_plan("private")
  Fs.denied = ["plan.json"]
  Stdin.after(1s, "nCy\rq")
  expect main() == 1 and Log.lines.any(line => line.contains("can't read the plan"))
  expect Fs.files["plan.json"] == "private" and Stdout.out.is_empty()
}

test "a plan from before there were allowances opens with none, and the fitter fits its shield" {
  write_plan("""
    \{"room":\{"width":22,"height":12},"door":\{"x":0,"y":11},"walls":[],
    "pipes":[\{"run":\{"first":\{"x":19,"y":3},"last":\{"x":19,"y":3}},"strength":2000}],
    "shields":[\{"run":\{"first":\{"x":15,"y":2},"last":\{"x":15,"y":7}},
    "passes_percent":10,"install_minutes":10,"removal_minutes":4}],
    "workers":[\{"name":"Ana","stops":[\{"square":\{"x":11,"y":6},"purpose":\{"work":240}}]},
    \{"name":"Ben","stops":[\{"square":\{"x":5,"y":5},"purpose":\{"work":60}}]}]}
    """)
  run_as_written()
  expect saved_plan() == valve_room()
}

test "a file with two workers of one name opens, and can be changed" {
  run_as_written()
  workers = List.filled(2, Worker { name: "Ana" })
  write_plan(plan_file.encode(Plan { ..Plan.empty(), workers }))
  Stdin.after(1s, "\x1b[Cs\r\r\r\rq")
  expect main() == 0 and saved_names() == ["Ana", "Ana"] and saved_plan().shields.size == 1
}
