// firebreak PLAN [--map FILE] [--report]
//
// Draws a plan on the terminal, and saves it in PLAN as it changes.
import cli
import io
import printf
import screen_io { ScreenIo }
import sockets
import system
import tasks
import terminal
import unix
import extra/term_ui as ui
import ./app { App }
import ./debrief
import ./plan_file { PlanFile }
import ./view

// Draw containment lines on a training map, and see whether the crews could finish them in time.
data Options {
  plan: cli.File,  // where the plan is saved, and opened from if it's already there
  map: cli.File?,  // the instructor's map for a new plan, in place of the practice map
  report: Bool,    // print the debriefing of a saved plan, and exit
}

Options is cli.Cli { plan as "PLAN", map as "--map FILE" }

// How long keys that have piled up are still handled after a signal such as SIGTERM.
const time_to_stop = 5s
pub const save_interval = 250ms

type State { app: App, file: PlanFile, stops_at: MonotonicTime? = none }

fn complain(message: Str) -> u8 { io.report(1, "firebreak: {system.unquoted_line(message)}") }

// Drawing goes on after a failure, and the save is tried again.
fn autosave(path: Path, edit state: State) {
  if state.file.needs_save(state.app.board.stretches) and ui.every("save", save_interval) {
    state.app.save_failure = none
    state.file.save(path, state.app.board.stretches) catch e { state.app.save_failure = "{e}" }
  }
}

// A countdown that's already running isn't put back.
fn start_countdown(edit state: State) {
  if state.stops_at is none { state.stops_at = Clock.monotonic() + time_to_stop }
}

fn is_out_of_time(state: State) -> Bool {
  state.stops_at is some(deadline) and Clock.monotonic() >= deadline
}

// Takes over the terminal, runs the view until it ends, and then puts the terminal back. Returns an
// exit code, and any signal that ended it.
fn run_on_screen(path: Path, edit state: State) -> (u8, unix.SignalKind?) {
  // If this had a time limit, it could kill the program before its last save.
  (ending, received) = terminal.full_screen(forever, screen => with ScreenIo = screen.io() {
    options = ui.Options { uses_mouse: false, uses_alt: false }
    ui.run(edit state, options, (edit draft, edit provider) => with ui.View = edit provider {
      // A signal cancels this task.
      if tasks.is_canceled() {
        start_countdown(edit draft)
        if is_out_of_time(draft) { return ui.quit() }
      }

      view.show(edit draft.app)
      autosave(path, edit draft)
    })
  }) catch e {
    return (complain("can't use the terminal: {e}"), none)
  }

  match ending {
    :quit => (0, received)
    :interrupted => (130, received)  // as a shell reports Ctrl-C
  }
}

// A changed plan is saved however the screen ends.
fn draw_and_save(path: Path, take opened: State) -> u8 {
  var state = opened

  // These signals still end the screen, but can't cut short the save that follows.
  sockets.ignore_signals([:int, :term, :hup, :quit], () => {
    (screen_code, received) = run_on_screen(path, edit state)
    exit_code = if save_at_end(path, edit state) is some(message) {
      complain(message)
    } else {
      screen_code
    }

    // If a signal stopped the program, it exits by that signal once main has returned. This starts
    // a time limit, so it comes after the save.
    if received is some(signal) { Signals.exit_with_signal(signal) }
    exit_code
  })
}

// Returns what to tell the member, if their changes aren't in the plan's own file.
fn save_at_end(path: Path, edit state: State) -> Text? {
  if not state.app.has_changed { return none }
  spare = state.file.save_or_spare(path, state.app.board.stretches) catch e {
    Console.print(state.file.contents_for(state.app.board.stretches))
    return "can't save the plan, so it's printed above, to paste into a file: {e}"
  }

  spare.map(written => "can't save the plan in its own file, so it's in {written.display()}")
}

pub fn main() -> u8 {
  options = cli.read<Options>("firebreak") catch e { return cli.report(e) }
  var map: Text? = none
  if options.map is some(given) {
    map = io.read_text(given.path()) catch e { return complain("can't read the map: {e}") }
  }

  path = options.plan.path()
  (file, opened) = plan_file.open(path, map) catch e { return complain(e.message) }
  if not options.report {
    return draw_and_save(path, State { app: App.new(opened), file })
  }

  if file.is_new() { return complain("there's no saved plan at {path.display()}") }
  for line in debrief.report(opened).lines() { Console.print(printf.replace_control_chars(line)) }
  0
}
