// lowdose [FILE]
//
// Runs the editor on the terminal, and keeps the plan in FILE as it changes.
import cli
import io
import screen_io { ScreenIo }
import terminal
import extra/term_ui as ui
import extra/tui { Style }
import ./app { App }
import ./escape { EscapeDoubler }
import ./example
import ./plan_file { PlanFile }
import ./survey { Survey }
import ./view

// Plans a maintenance job to keep the crew's radiation dose low. Each change is saved in FILE. With
// no FILE, it opens an example to practice on, which isn't saved.
data Options { file: cli.File? }

Options is cli.Cli { file as "FILE" }

// How long the program has to finish after a signal such as SIGTERM.
const time_to_stop = 5s
const retry_interval = 250ms

// Only a save writes, and that needs a PlanFile, which comes from opening the file as a plan.
claim never uses files except [files.read, plan_file.PlanFile.save]

data State { app: App, file: PlanFile?, save_problem: Text? = none }

fn open(options: Options) -> State {
  if options.file is some(named) {
    (file, survey) = plan_file.open(named.path())
    return State { app: App.new(survey), file }
  }

  survey = Survey.of(example.pump_room()) catch _ { panic("the example is possible") }
  State { app: App.new(survey), file: none }
}

// This saves at once, before the figures are worked out, since the program may be stopped
// meanwhile. After a failure, editing goes on and the save is tried again.
fn autosave(edit state: State) {
  // No finished change is left out of the file without a warning.
  claim if state.file is some(kept) {
    kept.holds(state.app.finished.plan) or state.save_problem is not none
  }

  edit file = state.file else return
  if state.save_problem is none or ui.every("retry", retry_interval) {
    state.save_problem = none
    file.save(state.app.finished.plan) catch e { state.save_problem = "Not saved: {e.message}" }
  }

  if state.save_problem is some(problem) {
    ui.label(problem, style: Style { color: :red, bold: true })
  }
}

// Takes over the terminal, runs the view until it ends, and then puts the terminal back.
fn run_on_screen(edit state: State) -> ui.Ending {
  options = escape.ui_options()
  (ending, received) = terminal.full_screen(time_to_stop, screen => with ScreenIo = screen.io() {
    palette = ScreenIo.palette()
    with ScreenIo = EscapeDoubler {} {
      ui.run(edit state, options, (edit draft, edit provider) => with ui.View = edit provider {
        view.show(edit draft.app, palette, is_practice: draft.file is none)
        autosave(edit draft)
        view.catch_up(edit draft.app)
      })
    }
  })

  // If a signal stopped the program, it exits by that signal once main has returned.
  if received is some(signal) { Signals.exit_with_signal(signal) }
  ending
}

table exit_code_of(ending: ui.Ending) -> u8 {
  :quit        => 0
  :interrupted => 130  // as a shell reports Ctrl-C
}

fn main() -> u8 {
  options = cli.read<Options>("lowdose") catch e { return cli.report(e) }
  var state = open(options) catch e { return io.report(1, "lowdose: {e.message}") }
  exit_code = exit_code_of(run_on_screen(edit state)) catch e {
    io.report(1, "lowdose: can't use the terminal: {e}")
  }

  // The work is kept however the editor ended.
  if state.app.has_changed_plan() and edit state.file is some(file) {
    file.look_again()
    file.save(state.app.finished.plan) catch e {
      Console.print(plan_file.encode(state.app.finished.plan))
      return io.report(1, "lowdose: can't save the plan, so it's printed above: {e.message}")
    }
  }

  exit_code
}
