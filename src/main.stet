// firebreak PLAN [--map FILE] [--report]
//
// Draws a plan on the terminal, and saves it in PLAN as it changes.
import cli
import io
import printf
import screen_io { ScreenIo }
import system
import terminal
import extra/term_ui as ui
import ./app { App }
import ./debrief
import ./plan_file { PlanFile }
import ./view

// Draw containment lines on a training map, and see whether the crews could finish them in time.
data Options {
  plan: cli.File,  // where the plan is saved, and opened from if it's already there
  map: cli.File?,  // the instructor's map for a new plan, in place of the practice map
  report: Bool,    // print the debriefing of a saved plan, and exit
}

Options is cli.Cli { plan as "PLAN", map as "--map FILE" }

// How long the program has to finish after a signal such as SIGTERM.
const time_to_stop = 5s
pub const save_interval = 250ms

type State { app: App, file: PlanFile }

fn complain(message: Str) -> u8 { io.report(1, "firebreak: {system.unquoted_line(message)}") }

// Drawing goes on after a failure, and the save is tried again.
fn autosave(path: Path, edit state: State) {
  if not state.file.holds(state.app.board.stretches) and ui.every("save", save_interval) {
    state.app.save_failure = none
    state.file.save(path, state.app.board.stretches) catch e { state.app.save_failure = "{e}" }
  }
}

// Takes over the terminal, runs the view until it ends, and then puts the terminal back.
fn run_on_screen(path: Path, edit state: State) -> u8 {
  (ending, received) = terminal.full_screen(time_to_stop, screen => with ScreenIo = screen.io() {
    options = ui.Options { uses_mouse: false, uses_alt: false }
    ui.run(edit state, options, (edit draft, edit provider) => with ui.View = edit provider {
      view.show(edit draft.app)
      autosave(path, edit draft)
    })
  }) catch e {
    return complain("can't use the terminal: {e}")
  }

  // If a signal stopped the program, it exits by that signal once main has returned.
  if received is some(signal) { Signals.exit_with_signal(signal) }
  match ending {
    :quit => 0
    :interrupted => 130  // as a shell reports Ctrl-C
  }
}

// The plan is saved however the screen ends.
fn draw_and_save(path: Path, take opened: State) -> u8 {
  var state = opened
  exit_code = run_on_screen(path, edit state)
  state.file.save(path, state.app.board.stretches) catch e {
    Console.print(state.file.contents_for(state.app.board.stretches))
    return complain("can't save the plan, so it's printed above, to paste into a file: {e}")
  }

  exit_code
}

pub fn main() -> u8 {
  options = cli.read<Options>("firebreak") catch e { return cli.report(e) }
  var map: Text? = none
  if options.map is some(given) {
    map = io.read_text(given.path()) catch e { return complain("can't read the map: {e}") }
  }

  path = options.plan.path()
  (file, opened) = plan_file.open(path, map) catch e { return complain(e.message) }
  if not options.report {
    return draw_and_save(path, State { app: App.new(opened), file })
  }

  if file.is_new() { return complain("there's no saved plan at {path.display()}") }
  for line in debrief.report(opened).lines() { Console.print(printf.replace_control_chars(line)) }
  0
}
