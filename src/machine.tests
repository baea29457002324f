// Runs the real main, as often as a test likes, on one simulated machine.
import extra/tui
import server/scenarios { HostProcess, becomes_true, run_command, start_command, write_file }
import ./fixtures
import ./main as program

// The machine starts with a small map in map.txt.
pub fn with_machine(scene: fn()) {
  scenarios.run(program.main, autostart: false, () => {
    write_file("map.txt", fixtures.map_text("*....@"))
    scene()
  })
}

pub fn screen_of(process: HostProcess) -> Text {
  var pane = tui.Pane.new(80, 24, 0)
  _ = pane.push(process.terminal_output().bytes)
  pane.frame(0).text()
}

pub fn press(process: HostProcess, typed: Str, expected: Str) {
  process.type_text(typed)
  expect becomes_true(2s, () => screen_of(process).contains(expected))
}

pub fn start_showing(arguments: Str, expected: Str) -> HostProcess {
  process = start_command(arguments, has_terminal: true)
  press(process, "", expected)
  process
}

// The ways to end the program that let it save first.
pub type Ending = quit | ctrl_c | sigterm | hang_up

// This doesn't wait for the program to exit.
pub fn Ending.send_to(self, process: HostProcess) {
  match self {
    :quit => process.type_text("q")
    :ctrl_c => process.type_text("\x03")
    :sigterm => process.signal(:term)
    :hang_up => process.signal(:hup)
  }
}

// Returns the exit code, or none if the program keeps running.
pub fn end(process: HostProcess, ending: Ending = :quit) -> Int? {
  ending.send_to(process)
  process.wait_for_exit(10s)
}

pub fn report_on(path: Str) -> Text { run_command("{path} --report").stdout }
