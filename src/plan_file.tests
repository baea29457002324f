// Most of these tests run the real main, several times on one simulated machine.
import random
import system { FakeDisk }
import extra/tui
import server/scenarios {
  CommandResult, HostProcess, becomes_true, read_file, run_command, start_command, write_file,
}
import ./fixtures
import ./main as program

fn with_machine(scene: fn()) {
  scenarios.run(program.main, autostart: false, () => {
    write_file("map.txt", fixtures.map_text("*....@"))
    scene()
  })
}

fn screen_of(process: HostProcess) -> Text {
  var pane = tui.Pane.new(80, 24, 0)
  _ = pane.push(process.terminal_output().bytes)
  pane.frame(0).text()
}

fn press(process: HostProcess, typed: Str, expected: Str) {
  process.type_text(typed)
  expect becomes_true(2s, () => screen_of(process).contains(expected))
}

fn start_showing(arguments: Str, expected: Str) -> HostProcess {
  process = start_command(arguments, has_terminal: true)
  press(process, "", expected)
  process
}

fn quit(process: HostProcess) -> Int? {
  process.type_text("q")
  process.wait_for_exit(10s)
}

test "a plan is saved however the program ends, and keeps its own map" with scenarios {
  ending = each("quit", "ctrl-c", "hang up", "killed later")
  with_machine(() => {
    first = start_showing("plan.json --map map.txt", "NO PLAN YET")
    press(first, "hhh  lll", "PLAN PASSES")
    match ending {
      "quit" => first.type_text("q")
      "ctrl-c" => first.type_text("\x03")
      "hang up" => first.signal(:hup)
      else => {
        scenarios.wait(1s)
        first.signal(:kill)
      }
    }

    expect first.wait_for_exit(10s) is not none
    write_file("map.txt", fixtures.map_text("*....@", wind: "W 90"))
    expect quit(start_showing("plan.json", "from minute 6 to 8, with 12 min to spare")) == 0
    expect run_command("plan.json --map map.txt").stderr.contains("drawn on another map")
  })
}

test "two members on one file don't overwrite each other" with scenarios {
  with_machine(() => {
    first = start_showing("plan.json --map map.txt", "NO PLAN YET")
    second = start_showing("plan.json --map map.txt", "NO PLAN YET")
    first.type_text("h 1")
    second.type_text("h 2")
    scenarios.wait(3s)
    is_first_saved = read_file("plan.json") is some(saved) and saved.contains(`"crew":0`)
    (winner, loser) = if is_first_saved { (first, second) } else { (second, first) }
    expect screen_of(loser).contains("NOT SAVED")
    expect quit(winner) == 0 and quit(loser) == 1
    kept = (read_file("plan.json") else "") + loser.terminal_output()
    expect kept.contains(`"crew":0`) and kept.contains(`"crew":1`)
  })
}

test "a refused save doesn't make another member's plan fair game later" with scenarios {
  with_machine(() => {
    first = start_showing("plan.json --map map.txt", "NO PLAN YET")
    second = start_showing("plan.json --map map.txt", "NO PLAN YET")
    first.type_text("h ")
    scenarios.wait(1s)
    press(second, "h 2", "NOT SAVED")
    second.type_text("h")

    // The first member ends up with a plan that the second had along the way.
    first.type_text("2")
    expect quit(first) == 0
    scenarios.wait(1s)
    expect run_command("plan.json --report").stdout.contains("from minute 2 to 12")
    expect quit(second) == 1
  })
}

// There are few of these plans, so that members often draw the same one.
fn plan_at(x: Int) -> List<Stretch> { [fixtures.drawn(0, fixtures.at(x, 0), "")] }

// `known` is the plan that a member last had in the file. A save that the disk failed may have
// landed, for all that they can tell, so that one counts as theirs too.
data Member { file: PlanFile, known: Int = 0, failed_on_disk: Int? = none }

test "a member's save replaces their own plan, and nobody else's" (seed: u64)
    with Fs, Disk, FileInfo, FileControl = FakeDisk.new() {
  var first = open("plan.json", fixtures.map_text("*....@")).0
  first.save("plan.json", plan_at(0))
  var members = List.filled_by(3, _ => Member { file: open("plan.json", none).0 })
  var rng = random.new(seed), in_file = 0
  for _ in 0..30 {
    edit member = members[rng.below(3)]
    drawn = rng.below(5)
    is_full = rng.below(3) == 0 and drawn != in_file  // What's there already needs no room.
    if member.file.holds(plan_at(drawn)) { continue }
    Fs.free_bytes = if is_full { 0 } else { 1_000_000 }
    var is_saved = true
    member.file.save("plan.json", plan_at(drawn)) catch _ { is_saved = false }

    is_own = in_file == member.known or in_file == member.failed_on_disk
    if is_own {
      if not is_full { in_file = drawn }
      member.known = in_file
      member.failed_on_disk = if is_full { drawn } else { none }
    }

    expect is_saved == (is_own and not is_full)
    expect open("plan.json", none).1.stretches == plan_at(in_file)
  }
}

test "a save that fails at any step is tried again" with scenarios {
  steps = each(0..16)
  with_machine(() => {
    process = start_showing("plan.json --map map.txt", "NO PLAN YET")
    scenarios.set_disk_fault(:error_after(steps), optional: true)
    process.type_text("h ")
    scenarios.wait(1s)
    press(process, "2", "A (Slow)")
    scenarios.set_disk_fault(:ok)
    scenarios.wait(1s)
    expect not screen_of(process).contains("NOT SAVED")
    expect read_file("plan.json") is some(saved) and saved.contains(`"crew":1`)
    expect quit(process) == 0
  })
}

test "a power cut during a save leaves the old plan or the new one" with scenarios {
  delay = 25ms * each(0..24)
  with_machine(() => {
    process = start_showing("plan.json --map map.txt", "NO PLAN YET")
    process.type_text("h  l")
    scenarios.wait(1s)
    scenarios.set_disk_fault(:slow(25ms), optional: true)
    process.type_text("2")
    scenarios.wait(program.save_interval + delay)
    scenarios.power_loss()
    scenarios.set_disk_fault(:ok)
    expect quit(start_showing("plan.json", "PLAN PASSES")) == 0
  })
}

test "a file that isn't a valid plan is refused, and left alone" with scenarios {
  map = json.quote(fixtures.map_text("*....@"))
  (stretch, reason) = each(
    ("shopping", "doesn't hold a plan"),
    (`{"crew":0,"cells":[]}`, "doesn't hold a plan"),
    (`{"crew":2,"cells":[{"x":1,"y":0}]}`, "no such crew"),
    (`{"crew":0,"cells":[{"x":1,"y":0}],"retreat":[{"x":5,"y":0}]}`, "has to be beside"),
    (`{"crew":0,"cells":[{"x":1,"y":0}],"retreat":[{"x":1,"y":1}]}`, "off the map"),
  )
  contents = `{"map":` + map + `,"stretches":[` + stretch + "]}"
  with_machine(() => {
    write_file("plan.json", contents)
    refused = run_command("plan.json")
    expect refused.exit_code == 1 and refused.stderr.contains(reason)
    expect read_file("plan.json") == contents
  })
}

test "a map that's missing or wrong is refused" with scenarios {
  with_machine(() => {
    write_file("bad.txt", fixtures.map_text("*x@"))
    expect run_command("plan.json --map bad.txt") == CommandResult {
      exit_code: 1,
      stderr: "firebreak: the map isn't valid: line 7: x isn't a map symbol\n",
    }

    expect run_command("plan.json --map none.txt").stderr.contains("can't read the map")
    expect read_file("plan.json") is none
  })
}

test "a map with a bad wind change is refused, and no plan is written" with scenarios {
  with_machine(() => {
    write_file("bad.txt", "change: 25 SW 45\nchange: 25 N 10\n" + fixtures.map_text("*.@"))
    expect run_command("plan.json --map bad.txt") == CommandResult {
      exit_code: 1,
      stderr: "firebreak: the map isn't valid: line 2: there's already a change at minute 25\n",
    }

    expect read_file("plan.json") is none
  })
}

test "a map with a bad spot fire is refused, and no plan is written" with scenarios {
  spot = each("0 4,1", "1441 4,1", "5 0,1", "5 9,1", "5 4,2", "5 4 1", "4,1")
  with_machine(() => {
    write_file("bad.txt", fixtures.long_lane_text("spot: {spot}"))
    refused = run_command("plan.json --map bad.txt")
    expect refused.exit_code == 1 and read_file("plan.json") is none
    expect refused.stderr.starts_with("firebreak: the map isn't valid: line 3: ")
  })
}

test "--report prints the debriefing of a saved plan" with scenarios {
  with_machine(() => {
    expect run_command("plan.json --report").stderr.contains("there's no saved plan")
    process = start_showing("plan.json --map map.txt", "NO PLAN YET")
    process.type_text("hhh  lll")
    expect quit(process) == 0
    expect run_command("plan.json --report").stdout.lines() == [
      "Test: PLAN PASSES",
      "Wind from N 0 km/h, margin 10 min.",
      "",
      "Burnt: 2 ha, 0 houses.",
      "The fire runs off the map.",
      "With no plan it burns 5 ha, 0 houses.",
      "",
      "A (Quick) is cleared from minute 6 to 8, with 12 min to spare. Its retreat has 12 min to spare at 3,1.",
    ]
  })
}

// The keys for README.md's two stretches.
const tractor: Text = "k 2{"k".repeat(6)} {"j".repeat(7)}"
const grader: Text = "{"k".repeat(8)} 1kkkk{"h".repeat(8)} k{"l".repeat(14)}"

test "a saved plan keeps the change that turns its flank into the head" with scenarios {
  with_machine(() => {
    write_file("map.txt", map_file.practice_map.replace("map:", "change: 25 SW 45\nmap:"))
    process = start_showing("plan.json --map map.txt", "NO PLAN YET")
    press(process, tractor + grader, "B (Grader) is never finished")
    expect not screen_of(process).contains("With no wind change")
    press(process, "d", "With no wind change it is cleared from minute 16 to 42")
    expect quit(process) == 0
    write_file("map.txt", map_file.practice_map)
    expect run_command("plan.json --report").stdout.lines() == [
      "Wombat Flat: PLAN FAILS",
      "Wind from W 20 km/h, margin 10 min.",
      "At minute 25 the wind changes to SW 45 km/h.",
      "",
      "Burnt: 396 ha, 3 houses.",
      "The fire runs off the map.",
      "With no plan it burns 403 ha, 3 houses.",
      "With no wind change the plan passes, and the fire burns 141 ha, 0 houses.",
      "",
      "A (Tractor) is cleared from minute 2 to 23, with 26 min to spare. Its retreat has 26 min to spare at 18,9.",
      "",
      "B (Grader) is never finished: it needs until minute 42, and the fire is at 15,4 by minute 38.",
      "With no wind change it is cleared from minute 16 to 42, with 4 min to spare. Its retreat has 50 min to spare at 10,4.",
    ]
  })
}

test "a saved plan keeps the spot fire behind its line" with scenarios {
  (minute, headline, retreat) = each(
    (30, "PLAN FAILS", "8 min to spare at 23,3, which lacks the margin"),
    (50, "PLAN PASSES", "28 min to spare at 23,3"),
  )
  with_machine(() => {
    write_file("map.txt", "spot: {minute} 20,8\n" + map_file.practice_map)
    process = start_showing("plan.json --map map.txt", "NO PLAN YET")
    press(process, tractor + grader + "d", "At minute {minute} embers land at 20,8.")
    expect quit(process) == 0
    write_file("map.txt", map_file.practice_map)
    expect run_command("plan.json --report").stdout.lines() == [
      "Wombat Flat: {headline}",
      "Wind from W 20 km/h, margin 10 min.",
      "At minute {minute} embers land at 20,8.",
      "",
      "Burnt: 383 ha, 3 houses.",
      "The fire runs off the map.",
      "With no plan it burns 403 ha, 3 houses.",
      "",
      "A (Tractor) is cleared from minute 2 to 23, with 26 min to spare. Its retreat has 26 min to spare at 18,9.",
      "",
      "B (Grader) is cleared from minute 16 to 42, with 4 min to spare. Its retreat has {retreat}.",
    ]
  })
}

test "a plan gives the same arrival minutes after it's saved and read back" (seed: u64) {
  (drill, stretches) = fixtures.random_plan(seed)
  file = PlanFile { map: "", stored: none, own_contents: [] }
  read_back = json.decode_saved<Saved>(file.contents_for(stretches))
  expect Board.new(drill, read_back.stretches).judged == Board.new(drill, stretches).judged
}

// The first version of the program printed this debriefing. Plans are judged again when they're
// opened, so a change that breaks this test changes the plans that brigades have already saved.
const old_plan: Str = embed "golden/back-paddock.json"
const old_debriefing: Str = embed "golden/back-paddock.txt"

test "a plan from an earlier version keeps its minutes" with scenarios {
  with_machine(() => {
    write_file("plan.json", old_plan)
    expect run_command("plan.json --report")
      == CommandResult { exit_code: 0, stdout: old_debriefing }
  })
}

type Ending = quit | ctrl_c | sigterm | hang_up

fn end(process: HostProcess, ending: Ending) {
  match ending {
    :quit => process.type_text("q")
    :ctrl_c => process.type_text("\x03")
    :sigterm => process.signal(:term)
    :hang_up => process.signal(:hup)
  }
}

// A member who has drawn README.md's plan, and left it open.
fn with_two_stretches(path: Str) -> HostProcess {
  process = start_showing(path, "NO PLAN YET")
  press(process, tractor + grader, "Burnt: 141 ha")
  scenarios.wait(1s)
  process
}

fn report_on(path: Str) -> Text { run_command("{path} --report").stdout }

fn has_two_stretches(path: Str) -> Bool {
  report = report_on(path)
  report.contains("PLAN PASSES") and report.contains("Burnt: 141 ha")
}

fn has_only_tractor(path: Str) -> Bool {
  report = report_on(path)
  report.contains("A (Tractor)") and not report.contains("B (")
}

// What's left on the terminal once the full screen has gone.
fn last_words(process: HostProcess) -> Text {
  process.terminal_output().cut_text("\x1b[?1049l").1 else panic("it's still on the screen")
}

test "a saved plan that someone replaces goes to the first spare that's free" with scenarios {
  is_taken = each(false, true)
  with_machine(() => {
    if is_taken { write_file("team.json.spare1", "last week's") }
    first = with_two_stretches("team.json")
    second = start_showing("team.json", "PLAN PASSES")
    second.type_text("xx")
    expect quit(second) == 0 and quit(first) == 1
    spare = if is_taken { "team.json.spare2" } else { "team.json.spare1" }
    expect last_words(first).contains(spare) and not last_words(first).contains("stretches")
    expect report_on("team.json").contains("NO PLAN YET") and has_two_stretches(spare)
    if is_taken { expect read_file("team.json.spare1") == "last week's" }
  })
}

test "a saved plan that's deleted is written again, with no message" with scenarios {
  with_machine(() => {
    process = with_two_stretches("team.json")
    scenarios.remove_file("team.json")
    expect quit(process) == 0 and last_words(process) == ""
    expect has_two_stretches("team.json") and read_file("team.json.spare1") is none
  })
}

test "a member who only looks leaves nothing behind" with scenarios {
  with_machine(() => {
    expect quit(with_two_stretches("team.json")) == 0
    looker = start_showing("team.json", "PLAN PASSES")
    press(looker, "kkhp]", "Minute 1")
    third = start_showing("team.json", "PLAN PASSES")
    third.type_text("\tx")
    expect quit(third) == 0 and quit(looker) == 0 and last_words(looker) == ""
    expect has_only_tractor("team.json") and read_file("team.json.spare1") is none
  })
}

test "a plan marked NOT SAVED goes to a spare, however the program ends" with scenarios {
  ending = each(Ending.all)
  with_machine(() => {
    first = start_showing("team.json", "NO PLAN YET")
    second = start_showing("team.json", "NO PLAN YET")
    first.type_text(tractor)
    scenarios.wait(1s)
    press(second, tractor + grader, "NOT SAVED")
    end(second, ending)
    expect second.wait_for_exit(10s) is not none
    expect has_only_tractor("team.json") and has_two_stretches("team.json.spare1")
  })
}

test "a plan whose folder has gone is printed" with scenarios {
  with_machine(() => {
    scenarios.main_host().run_function(() => io.make_folders("night"))
    process = with_two_stretches("night/team.json")
    scenarios.main_host().run_function(() => io.remove_tree("night"))
    expect quit(process) == 1
    [printed, message] = last_words(process).lines() else panic("expected a plan and a message")
    expect message
      == "firebreak: can't save the plan, so it's printed above, to paste into a file: "
        + `"night/team.json": no such file or folder`
    write_file("pasted.json", printed)
    expect has_two_stretches("pasted.json")
  })
}
