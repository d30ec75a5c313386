// These tests run the real main on a fake terminal. Time is simulated, so waiting takes no time.
import json
import sockets { FakeSignals }
import system { FakeDisk, FakeEnv, FakeLog, FakeStdin, FakeStdout }
import tasks
import unix { FakeTerminal }
import extra/tui
import ./plan { Plan, Worker }
import ./rooms { valve_room }

with Env = FakeEnv { vars: Map(), arguments: ["plan.json"] },
  Fs, Disk, FileInfo, FileControl = FakeDisk.new(),
  Log = FakeLog.new(),
  Signals = FakeSignals.new(),
  Stdin = FakeStdin { input: [], stays_open: true },
  Stdout, Console = FakeStdout.new(),
  Terminal = FakeTerminal.new()

test "q quits, and the terminal is put back" {
  // If the q were lost, the program would rightly keep running.
  run_as_written()
  Stdin.after(2s, "q")
  expect main() == 0 and Terminal.mode is :normal
  expect Stdout.out.contains("Room")
}

test "Ctrl-C isn't a success" {
  run_as_written()
  Stdin.after(1s, "\x03")
  expect main() == 130
}

test "the terminal is put back after SIGTERM" {
  run_as_written()  // If the signal were lost, the program would rightly keep running.
  Signals.after(1s, :term)
  _ = main()
  expect Terminal.mode is :normal and Signals.exit_signal == :term
}

test "it says so if there's no terminal" {
  Terminal.attached = false
  expect main() == 1 and Log.lines.any(line => line.contains("can't use the terminal"))
}

fn saved_plan() -> Plan { plan_file.open("plan.json").1.plan }

fn saved_names() -> List<Text> { saved_plan().workers.map(worker => "{worker.name}") }

fn write_plan(text: Str) { Fs.files["plan.json"] = copy text.bytes }

test "with no file, the example opens and nothing is written" {
  run_as_written()
  Env.arguments = []
  Stdin.after(1s, "nCy\rq")
  expect main() == 0 and Stdout.out.contains("example, not saved") and Fs.files.is_empty()
}

test "a plan is saved, and the next run carries on with it" {
  run_as_written()
  write_plan(plan_file.encode(example.pump_room()))
  expect saved_plan() == example.pump_room()
  Stdin.after(1s, "nCy\rq")
  expect main() == 0
  Stdin.after(1s, "nDi\rq")
  expect main() == 0 and saved_names() == ["Ana", "Ben", "Cy", "Di"]
}

test "an allowance and who fits a shield are there when the plan is opened again" {
  run_as_written()
  write_plan(plan_file.encode(valve_room()))
  Stdin.after(1s, "\tl80\rgfBen\rBen\rNBo\r\tl7\rq")
  expect main() == 0
  survey = plan_file.open("plan.json").1
  expect saved_names() == ["Ana", "Bo"] and survey.tally.sheets[1].total == 100.6
  expect survey.is_over(1) and [1, 2].map(i => survey.plan.allowance_of(i)) == [80, 7]
  expect survey.plan.installer_of(0) == 1 and survey.plan.remover_of(0) == 1
}

test "a plan from before there were allowances opens with none, and the fitter fits its shield" {
  write_plan("""
    \{"room":\{"width":22,"height":12},"door":\{"x":0,"y":11},"walls":[],
    "pipes":[\{"run":\{"first":\{"x":19,"y":3},"last":\{"x":19,"y":3}},"strength":2000}],
    "shields":[\{"run":\{"first":\{"x":15,"y":2},"last":\{"x":15,"y":7}},
    "passes_percent":10,"install_minutes":10,"removal_minutes":4}],
    "workers":[\{"name":"Ana","stops":[\{"square":\{"x":11,"y":6},"purpose":\{"work":240}}]},
    \{"name":"Ben","stops":[\{"square":\{"x":5,"y":5},"purpose":\{"work":60}}]}]}
    """)
  run_as_written()
  expect saved_plan() == valve_room()
}

test "a file with two workers of one name opens, and can be changed" {
  run_as_written()
  workers = List.filled(2, Worker { name: "Ana" })
  write_plan(plan_file.encode(Plan { ..Plan.empty(), workers }))
  Stdin.after(1s, "\x1b[Cs\r\r\r\rq")
  expect main() == 0 and saved_names() == ["Ana", "Ana"] and saved_plan().shields.size == 1
}

test "after SIGTERM, what was settled is saved, and what was half done isn't" {
  run_as_written()
  Stdin.after(1s, "nCy\rnD")
  Signals.after(1100ms, :term)
  _ = main()
  expect saved_names() == ["Cy"]
}

test "a change is saved, however soon after its last key the terminal is closed" {
  run_as_written()
  write_plan(plan_file.encode(example.pump_room()))
  (begun, last, names) =
    each(("nCy", "\r", "Ana Ben Cy"), ("", "X", "Ben"), ("X", "u", "Ana Ben"), ("Xu", "U", "Ben"))
  Stdin.after(1s, begun)
  Stdin.after(2s, last)
  Signals.after(2s + each(1ms, 2ms, 1s), :hup)
  _ = main()
  expect saved_names().join(" ") == names
}

fn frame() -> tui.Frame {
  var pane = tui.Pane.new(80, 24, 0)
  _ = pane.push(Stdout.out)
  pane.frame(0)
}

fn screen() -> Text { frame().text() }

// What the eye can tell of one column.
data Look { char: Char, background: tui.Color }

fn looks_of(row: [tui.Run]) -> List<Look> {
  row.flat_map(run => run.text.char_list().map(char => {
    (color, background) = (run.style.color, run.style.background)
    Look { char: if color == background and color is not :usual { ' ' } else { char }, background }
  }))
}

test "on any terminal, no two bands look alike, and the room is shaded as the legend says" {
  run_as_written()
  (name, value) = each(
    ("TERM", "xterm"),
    ("TERM", "screen"),
    ("TERM", "linux"),
    ("TERM", "dumb"),
    ("TERM", "xterm-256color"),
    ("COLORTERM", "truecolor"),
    ("NO_COLOR", "1"),
  )
  Env.vars["TERM"] = "xterm"
  Env.vars[name] = value
  Env.arguments = []
  Stdin.after(2s, "q")
  (_, rows) = tasks.all(
    () => main(),
    () => {
      _ = tasks.sleep(1s)
      frame().runs().map(looks_of)
    },
  )

  // A band's swatch is in the two columns before its label.
  legend = rows.first_where(row => row[1].char == 'µ') else panic("there's no legend")
  swatches = [7, 11, 16, 21, 27, 33, 38].map(column => copy legend[column..column + 2])
  for swatch in swatches { expect swatches.count(other => other == swatch) == 1 }

  // The example has a bare square of each band but the lowest.
  for band, (x, y) in [(1, 6), (0, 0), (3, 0), (4, 0), (20, 0), (19, 2)] {
    expect rows[1 + y][1 + 2 * x..][..2] == swatches[band + 1]
  }
}

test "each change is in the file within a second, and one that's half made isn't" {
  run_as_written()
  turns: List<(Text, List<Text>)> = [
    ("nCy\r", ["Cy"]),
    ("nDi\r", ["Cy", "Di"]),
    ("nEd", ["Cy", "Di"]),
    ("\r", ["Cy", "Di", "Ed"]),
    ("uu", ["Cy"]),
  ]
  for i, (keys, _) in turns { Stdin.after(1s * i + 10ms, keys) }
  Stdin.after(10s, "q")
  (exit_code, _) = tasks.all(
    () => main(),
    () => for (_, names) in turns {
      _ = tasks.sleep(1s)
      expect saved_names() == names
    },
  )

  expect exit_code == 0
}

test "a change is saved before any key that was typed behind it" {
  run_as_written()
  Stdin.after(1s, "nCy\rnDi\ruuq")
  expect main() == 0
  written = Disk.write_at.calls.map(call => json.decode_saved<Plan>(call.args.data))
  expect written.map(plan => Int(plan.workers.size)) == [1, 2, 1, 0]
}

test "a save that failed is tried again, and the warning then goes" {
  run_as_written()
  Fs.free_bytes = 0
  Stdin.after(10ms, "nCy\r")
  Stdin.after(10s, "q")
  (exit_code, _) = tasks.all(
    () => main(),
    () => {
      _ = tasks.sleep(1s)
      expect screen().contains("Not saved")
      Fs.free_bytes = 1_000_000
      _ = tasks.sleep(1s)
      expect saved_names() == ["Cy"] and screen().contains("Cy's steps")
      expect not screen().contains("Not saved")
    },
  )

  expect exit_code == 0
}

test "a plan that can't be saved is printed at the end" {
  run_as_written()
  Fs.free_bytes = 0
  Stdin.after(1s, "nCy\r")
  Stdin.after(2s, "q")
  expect main() == 1
  expect Stdout.out.contains("Not saved") and Stdout.out.contains(`"name": "Cy"`)
}

test "a file that's damaged or impossible is refused, and left alone" {
  run_as_written()
  good = json.encode(example.pump_room())
  (part, damaged, reason) = each(
    (`{"room"`, `shopping`, "doesn't hold a plan"),
    (`"walls"`, `"doors"`, "isn't known to this version"),
    (`"passes_percent":15`, `"passes_percent":101`, "passes_percent"),
    (`{"work":75}`, `{"work":-1}`, "purpose"),
    (`"last":{"x":20,"y":5}`, `"last":{"x":21,"y":5}`, "must go straight"),
    (`"width":22`, `"width":20`, "outside the room"),
    (`{"x":16,"y":9}`, `{"x":22,"y":9}`, "outside the room"),
    (`{"x":16,"y":9}`, `{"x":4,"y":9}`, "Ben's stop 1"),
    (`"removal_minutes":5`, `"removal_minutes":5,"installer":2`, "isn't in the crew"),
    (`"removal_minutes":8`, `"removal_minutes":8,"remover":3`, "isn't in the crew"),
    (`"name":"Ben"`, `"name":"Ben","allowance":0`, "allowance"),
  )
  text = good.replace(part, damaged)
  write_plan(text)
  expect main() == 1 and Log.lines.any(line => line.contains(reason))
  expect Fs.files["plan.json"] == text
}

test "a file that can't be read isn't taken for a missing one" {
  run_as_written()
  write_plan("private")
  Fs.denied = ["plan.json"]
  Stdin.after(1s, "nCy\rq")
  expect main() == 1 and Log.lines.any(line => line.contains("can't read the plan"))
  expect Fs.files["plan.json"] == "private" and Stdout.out.is_empty()
}

test "a missing file is only created by a change" {
  run_as_written()
  Stdin.after(1s, "nCy\x1b")
  Stdin.after(2s, "q")
  expect main() == 0 and Fs.files.is_empty()
}

test "o writes nothing, and the next run starts in the order of the job" {
  run_as_written()

  // A save would lay this text out differently.
  if each(false, true) { write_plan(json.encode(example.pump_room())) }
  before = copy Fs.files
  Stdin.after(1s, "o")
  Stdin.after(2s, "uq")
  expect main() == 0 and Stdout.out.contains("largest") and Fs.files == before

  Stdout.out.clear()
  Stdin.after(1s, "q")
  expect main() == 0 and Stdout.out.contains("'s steps") and not Stdout.out.contains("largest")
}

test "of two editors that save at once, one is refused, and the other's plan is whole" {
  run_as_written()
  files = [plan_file.open("plan.json").0, plan_file.open("plan.json").0]
  plans = [example.pump_room(), Plan { ..example.pump_room(), shields: [] }]
  were_saved = tasks.map([0, 1], i => {
    var file = copy files[i]
    file.save(plans[i]) catch _ { return false }
    true
  })

  expect were_saved[0] != were_saved[1]
  expect saved_plan() == plans[if were_saved[0] { 0 } else { 1 }]
}

// Opens the example from a file, types each of these a second after the last, and presses Ctrl-C.
// Returns the last screen, with each run of spaces as one.
fn screen_after(bursts: [Str]) -> Text {
  write_plan(plan_file.encode(example.pump_room()))
  for i, keys in bursts { Stdin.after(1s * (i + 1), keys) }
  Stdin.after(1s * (bursts.size + 3), "\x03")
  (_, last) = tasks.all(
    () => main(),
    () => {
      _ = tasks.sleep(1s * (bursts.size + 2) + 500ms)
      screen()
    },
  )

  last.words().list().join(" ")
}

const move_s1 = "gm\x1b[D\x1b[D"

test "Esc, [ and Enter together cancel the change, and edit the earlier step" {
  run_as_written()
  last = screen_after([each(move_s1, "ge9\r", "?", ""), "\x1b[\r"])
  expect last.contains("Minutes at W2 [15]:") and last.contains("Whole crew 948.6")
  expect Disk.write_at.calls.is_empty()
}

test "an answer that was canceled isn't saved by the Enters that come with the Esc" {
  run_as_written()
  _ = screen_after(["ge9\r", "\x1b[\r\r"])
  expect Disk.write_at.calls.is_empty()
}

test "Esc cancels a move, even if the keys after it are swallowed" {
  run_as_written()
  together = each("\x1b[x", "\x1bO\r", "\x1b[I", "\x1b]1", "\x1b[Mabc", "\x1b[<0;200;200M")
  expect screen_after([move_s1, together, "\r"]).contains("Whole crew 948.6")
  expect Disk.write_at.calls.is_empty()
}

test "an arrow, another key or a paste doesn't cancel a move" {
  run_as_written()
  other = each("", "\x1b[1;3D", "\x1b[H", "\x1bOP", "\x1b[200~a\x1b[201~")
  expect screen_after(["gm", "\x1b[D{other}\x1b[D\r"]).contains("Whole crew 768.5")
  expect saved_plan().shields[0].run.first.x == 15
}

// These keys leave a change to the example half made.
table HalfMade | keys: Str {
  moving       | move_s1
  drawing      | "\x1b[Ab\x1b[C"
  editing      | "ge77\r"
  naming       | "nZed"
  adding_stop  | "w77"
}

fn HalfMade.is_in(self, plan: Plan) -> Bool {
  match self {
    :moving => plan.shields.any(shield => shield.run.first.x == 15)
    :drawing => plan.walls.size > 3
    :editing => plan.shields.any(shield => shield.passes_percent == 77)
    :naming => plan.workers.size > 2
    :adding_stop => plan.workers.any(worker => worker.stops.size > 2)
  }
}

// These are what a terminal's sequences are made of. None of them can make such a change again.
const sequence_starts = ["", "[", "O", "]", "P", "_", "[[", "[<", "[M", "\x1b["]

const sequence_parts = [
  "[", "O", "]", "\x1b", "\r", "\t", "1", "5;", "200;", "?", "~", "M", "I", "R", "A", "x", "c", "é",
]

// A terminal sends Alt-[ and Alt-O just as it does Esc and that key, so they aren't another key.
fn spells_another_key(bytes: Str) -> Bool {
  var parser = tui.InputParser.new(bytes.size + 1)
  parser.push(bytes)
  parser.flush()
  match parser.next_without_alt() {
    some(:key(:escape, :plain) | :key(:char('[' | 'O'), :alt)) => false
    some(:key(_, _) | :paste(_)) | none => true
    else => false
  }
}

test "a canceled change never reaches the file, unless Esc and what follows spell another key" (
  change: HalfMade,
  start: u8,
  parts: List<u8>,
) {
  run_as_written()
  together = "\x1b{sequence_starts[start % sequence_starts.size]}"
    + parts.first_items(5).map(part => sequence_parts[part % sequence_parts.size]).join("")
  if spells_another_key(together) { return }
  _ = screen_after([change.keys, together, "\r\r\r"])
  for call in Disk.write_at.calls {
    expect not change.is_in(json.decode_saved<Plan>(call.args.data))
  }
}

test "without the Esc, each of those changes is saved" {
  run_as_written()
  change = each(HalfMade.all)
  _ = screen_after([change.keys, "\r\r\r"])
  expect change.is_in(saved_plan())
}

// Opens the example from a file and types the keys. Then something else puts `theirs` in the file,
// or deletes it, and q is pressed. Returns the exit code.
fn quit_after_interference(keys: Str, theirs: Str?) -> u8 {
  write_plan(plan_file.encode(example.pump_room()))
  Stdin.after(1s, keys)
  Stdin.after(3s, "q")
  (exit_code, _) = tasks.all(
    () => main(),
    () => {
      _ = tasks.sleep(2s)
      interfere(theirs)
    },
  )

  exit_code
}

fn interfere(theirs: Str?) {
  if theirs is some(text) { write_plan(text) } else { _ = Fs.files.swap_remove("plan.json") }
}

test "a file that was deleted after my change is written again at the end" {
  run_as_written()
  expect quit_after_interference("n\r", none) == 0
  expect saved_names() == ["Ana", "Ben", "Worker 3"] and Fs.files.keys() == ["plan.json"]
}

test "a file that was replaced after my change is left alone, and my plan is printed" {
  run_as_written()
  expect quit_after_interference("n\r", "other") == 1
  expect Fs.files["plan.json"] == "other" and Fs.files.size == 1
  expect Stdout.out.contains(`"name": "Worker 3"`)
  expect Log.lines.any(line => line.contains("something else has changed the file"))
}

test "a run that changed nothing writes and prints nothing, whatever became of the file" {
  run_as_written()
  theirs = each(none, some("other"))
  expect quit_after_interference(each("o", "n\x1b", "l\r", "u"), theirs) == 0
  expect Disk.write_at.calls.is_empty() and not Stdout.out.contains(`"name"`)
  expect Fs.files.values() == if theirs is some(text) { [copy text.bytes] } else { [] }
}

type Happening = add_worker | undo | redo | file_deleted | file_replaced

test "whatever happens to the file, a plan that I changed ends up in it, or else is printed" (
  drawn: List<Happening>,
) {
  run_as_written()
  write_plan(plan_file.encode(example.pump_room()))
  happenings = drawn.first_items(8)
  var added = 0, undone = 0, is_theirs = false
  for i, happening in happenings {
    match happening {
      :add_worker => {
        Stdin.after(1s * i + 500ms, "n\r")
        (added, undone) = (added + 1, 0)
      }
      :undo => {
        Stdin.after(1s * i + 500ms, "u")
        if added > 0 { (added, undone) = (added - 1, undone + 1) }
      }
      :redo => {
        Stdin.after(1s * i + 500ms, "U")
        if undone > 0 { (added, undone) = (added + 1, undone - 1) }
      }
      :file_deleted => is_theirs = false
      :file_replaced => is_theirs = true
    }
  }

  Stdin.after(10s, "q")
  (exit_code, _) = tasks.all(
    () => main(),
    () => for happening in happenings {
      _ = tasks.sleep(1s)
      if happening is :file_deleted { interfere(none) }
      if happening is :file_replaced { interfere(plan_file.encode(valve_room())) }
    },
  )

  var mine = example.pump_room()
  mine.workers.append(List.filled_by(added, i => Worker { name: "Worker {i + 3}" }))
  is_changed = happenings.has(:add_worker)
  is_refused = is_changed and is_theirs
  expect exit_code == if is_refused { 1 } else { 0 }
  expect Stdout.out.contains(plan_file.encode(mine)) == is_refused and Fs.files.size <= 1
  if is_theirs { expect saved_plan() == valve_room() }
  if is_changed and not is_theirs { expect saved_plan() == mine }
  if not is_changed { expect Disk.write_at.calls.is_empty() }
}

test "a plan that's safely in its file isn't printed, even if nothing more can be written" {
  run_as_written()
  Stdin.after(1s, "nCy\r")
  Stdin.after(3s, "q")
  (exit_code, _) = tasks.all(
    () => main(),
    () => {
      _ = tasks.sleep(2s)
      Fs.free_bytes = 0
    },
  )

  expect exit_code == 0 and saved_names() == ["Cy"]
}
