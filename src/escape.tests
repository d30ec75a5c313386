// Esc, and the keys that arrive together with it, typed into the real main.
import json
import tasks
import ./example
import ./main { run_editor, saved_plan, terminal_text, write_plan }
import ./plan { Plan }
import ./plan_file

with main

// Opens the example from a file, types each of these a second after the last, and presses Ctrl-C.
// Returns the last screen, with each run of spaces as one.
fn screen_after(bursts: [Str]) -> Text {
  write_plan(plan_file.encode(example.pump_room()))
  for i, keys in bursts { Stdin.after(1s * (i + 1), keys) }
  Stdin.after(1s * (bursts.size + 3), "\x03")
  (_, last) = tasks.all(
    () => run_editor(),
    () => {
      _ = tasks.sleep(1s * (bursts.size + 2) + 500ms)
      terminal_text()
    },
  )

  last.words().list().join(" ")
}

const move_s1 = "gm\x1b[D\x1b[D"

test "Esc, [ and Enter together cancel the change, and edit the earlier step" {
  run_as_written()
  last = screen_after([each(move_s1, "ge9\r", "?", ""), "\x1b[\r"])
  expect last.contains("Minutes at W2 [15]:") and last.contains("Whole crew 948.6")
  expect Disk.write_at.calls.is_empty()
}

test "an answer that was canceled isn't saved by the Enters that come with the Esc" {
  run_as_written()
  _ = screen_after(["ge9\r", "\x1b[\r\r"])
  expect Disk.write_at.calls.is_empty()
}

test "Esc cancels a move, even if the keys after it are swallowed" {
  run_as_written()
  together = each("\x1b[x", "\x1bO\r", "\x1b[I", "\x1b]1", "\x1b[Mabc", "\x1b[<0;200;200M")
  expect screen_after([move_s1, together, "\r"]).contains("Whole crew 948.6")
  expect Disk.write_at.calls.is_empty()
}

test "an arrow, another key or a paste doesn't cancel a move" {
  run_as_written()
  other = each("", "\x1b[1;3D", "\x1b[H", "\x1bOP", "\x1b[200~a\x1b[201~")
  expect screen_after(["gm", "\x1b[D{other}\x1b[D\r"]).contains("Whole crew 768.5")
  expect saved_plan().shields[0].run.first.x == 15
}

// These keys leave a change to the example half made.
table HalfMade | keys: Str {
  moving       | move_s1
  drawing      | "\x1b[Ab\x1b[C"
  editing      | "ge77\r"
  naming       | "nZed"
  adding_stop  | "w77"
}

fn HalfMade.is_in(self, plan: Plan) -> Bool {
  match self {
    :moving => plan.shields.any(shield => shield.run.first.x == 15)
    :drawing => plan.walls.size > 3
    :editing => plan.shields.any(shield => shield.passes_percent == 77)
    :naming => plan.workers.size > 2
    :adding_stop => plan.workers.any(worker => worker.stops.size > 2)
  }
}

// These are what a terminal's sequences are made of. None of them can make such a change again.
const sequence_starts = ["", "[", "O", "]", "P", "_", "[[", "[<", "[M", "\x1b["]

const sequence_parts = [
  "[", "O", "]", "\x1b", "\r", "\t", "1", "5;", "200;", "?", "~", "M", "I", "R", "A", "x", "c", "é",
]

// A terminal sends Alt-[ and Alt-O just as it does Esc and that key, so they aren't another key.
fn spells_another_key(bytes: Str) -> Bool {
  var parser = tui.InputParser.new(bytes.size + 1)
  parser.push(bytes)
  parser.flush()
  match parser.next_without_alt() {
    some(:key(:escape, :plain) | :key(:char('[' | 'O'), :alt)) => false
    some(:key(_, _) | :paste(_)) | none => true
    else => false
  }
}

test "a canceled change never reaches the file, unless Esc and what follows spell another key" (
  change: HalfMade,
  start: u8,
  parts: List<u8>,
) {
  run_as_written()
  together = "\x1b{sequence_starts[start % sequence_starts.size]}"
    + parts.first_items(5).map(part => sequence_parts[part % sequence_parts.size]).join("")
  if spells_another_key(together) { return }
  _ = screen_after([change.keys, together, "\r\r\r"])
  for call in Disk.write_at.calls {
    expect not change.is_in(json.decode_saved<Plan>(call.args.data))
  }
}

test "without the Esc, each of those changes is saved" {
  run_as_written()
  change = each(HalfMade.all)
  _ = screen_after([change.keys, "\r\r\r"])
  expect change.is_in(saved_plan())
}
