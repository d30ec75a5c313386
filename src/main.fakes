// A fake terminal and disk, on which the tests in a file that says `with main` run the real main.
// Time is simulated, so waiting takes no time.
import sockets { FakeSignals }
import system { FakeDisk, FakeEnv, FakeLog, FakeStdin, FakeStdout }
import unix { FakeTerminal }
import extra/tui
import ./plan { Plan }

with Env = FakeEnv { vars: Map(), arguments: ["plan.json"] },
  Fs, Disk, FileInfo, FileControl = FakeDisk.new(),
  Log = FakeLog.new(),
  Signals = FakeSignals.new(),
  Stdin = FakeStdin { input: [], stays_open: true },
  Stdout, Console = FakeStdout.new(),
  Terminal = FakeTerminal.new()

pub fn run_editor() -> u8 { main() }

pub fn saved_plan() -> Plan { plan_file.open("plan.json").1.plan() }

pub fn saved_names() -> List<Text> { saved_plan().workers.map(worker => "{worker.name}") }

pub fn write_plan(text: Str) { Fs.files["plan.json"] = copy text.bytes }

pub fn terminal_frame() -> tui.Frame {
  var pane = tui.Pane.new(80, 24, 0)
  _ = pane.push(Stdout.out)
  pane.frame(0)
}

pub fn terminal_text() -> Text { terminal_frame().text() }
