// Where a plan is once the program has ended: in its own file, in a spare, or printed.
import file_details
import io
import unix
import server/scenarios { HostProcess, read_file, write_file }
import ./fixtures { grader, tractor }
import ./machine { Ending, end, press, report_on, start_showing, with_machine }
import ./main as program
import ./plan_file { Drawing }

// A member who has drawn README.md's plan, and left it open.
fn with_two_stretches(path: Str) -> HostProcess {
  process = start_showing(path, "NO PLAN YET")
  press(process, tractor + grader, "Burnt: 141 ha")
  scenarios.wait(1s)
  process
}

// Someone else opens README.md's plan, removes both stretches, and quits.
fn have_another_member_empty(path: Str) {
  process = start_showing(path, "PLAN PASSES")
  process.type_text("xx")
  expect end(process) == 0
}

fn has_two_stretches(path: Str) -> Bool {
  report = report_on(path)
  report.contains("PLAN PASSES") and report.contains("Burnt: 141 ha")
}

fn has_only_tractor(path: Str) -> Bool {
  report = report_on(path)
  report.contains("A (Tractor)") and not report.contains("B (")
}

const leaves_screen = "\x1b[?1049l"

// What's left on the terminal once the full screen has gone.
fn last_words(process: HostProcess) -> Text {
  process.terminal_output().cut_text(leaves_screen).1 else panic("it's still on the screen")
}

test "a saved plan that someone replaces goes to the first spare that's free" with scenarios {
  is_taken = each(false, true)
  with_machine(() => {
    if is_taken { write_file("team.json.spare1", "last week's") }
    first = with_two_stretches("team.json")
    have_another_member_empty("team.json")
    expect end(first) == 1
    spare = if is_taken { "team.json.spare2" } else { "team.json.spare1" }
    expect last_words(first).contains(spare) and not last_words(first).contains("stretches")
    expect report_on("team.json").contains("NO PLAN YET") and has_two_stretches(spare)
    if is_taken { expect read_file("team.json.spare1") == "last week's" }
  })
}

test "a spare's name is taken by a folder, or by a link that leads nowhere" with scenarios {
  with_machine(() => {
    scenarios.main_host().run_function(() => {
      io.make_folders("team.json.spare1")
      file_details.make_symlink("nowhere", "team.json.spare2")
    })

    first = with_two_stretches("team.json")
    have_another_member_empty("team.json")
    expect end(first) == 1 and last_words(first).contains("team.json.spare3")
    expect has_two_stretches("team.json.spare3")
    scenarios.main_host().run_function(() => {
      expect io.list_names("team.json.spare1").is_empty()
      expect io.stat_no_follow("team.json.spare2")?.kind == :link
      expect not io.exists("nowhere") and io.stat("team.json.spare2") is none
    })
  })
}

test "a change that's undone is still a change" with scenarios {
  pause = each(0s, 1s)  // With a pause, the change is saved before it's undone.
  with_machine(() => {
    expect end(with_two_stretches("team.json")) == 0
    first = start_showing("team.json", "PLAN PASSES")
    for key in ["x", "u"] {
      first.type_text(key)
      scenarios.wait(pause)
    }

    scenarios.wait(1s)
    have_another_member_empty("team.json")
    expect end(first) == 1
    expect report_on("team.json").contains("NO PLAN YET") and has_two_stretches("team.json.spare1")
  })
}

test "a saved plan that's deleted is written again, with no message" with scenarios {
  with_machine(() => {
    process = with_two_stretches("team.json")
    scenarios.remove_file("team.json")
    expect end(process) == 0 and last_words(process) == ""
    expect has_two_stretches("team.json") and read_file("team.json.spare1") is none
  })
}

test "a member who only looks leaves nothing behind" with scenarios {
  with_machine(() => {
    expect end(with_two_stretches("team.json")) == 0
    looker = start_showing("team.json", "PLAN PASSES")
    press(looker, "kkhp]", "Minute 1")
    third = start_showing("team.json", "PLAN PASSES")
    third.type_text("\tx")
    expect end(third) == 0 and end(looker) == 0 and last_words(looker) == ""
    expect has_only_tractor("team.json") and read_file("team.json.spare1") is none
  })
}

test "a plan marked NOT SAVED goes to a spare, however the program ends" with scenarios {
  ending = each(Ending.all)
  with_machine(() => {
    first = start_showing("team.json", "NO PLAN YET")
    second = start_showing("team.json", "NO PLAN YET")
    first.type_text(tractor)
    scenarios.wait(1s)
    press(second, tractor + grader, "NOT SAVED")
    expect end(second, ending) is not none
    expect has_only_tractor("team.json") and has_two_stretches("team.json.spare1")
  })
}

test "a plan whose folder has gone is printed" with scenarios {
  with_machine(() => {
    scenarios.main_host().run_function(() => io.make_folders("night"))
    process = with_two_stretches("night/team.json")
    scenarios.main_host().run_function(() => io.remove_tree("night"))
    expect end(process) == 1
    [printed, message] = last_words(process).lines() else panic("expected a plan and a message")
    expect message
      == "firebreak: can't save the plan, so it's printed above, to paste into a file: "
        + `"night/team.json": no such file or folder`
    write_file("pasted.json", printed)
    expect has_two_stretches("pasted.json")
  })
}

// These lift the pen, so any of them can follow another.
type WholeDrawing = Drawing where it is :empty | :quick | :slow

// What someone else does to the file.
type Meddling =
  | save(WholeDrawing)
  | save_by_hand(WholeDrawing)
  | save_on_other_map(WholeDrawing)
  | scribble
  | delete

fn Meddling.contents(self) -> Text? {
  match self {
    :save(drawing) => drawing.contents()
    :save_by_hand(drawing) => drawing.contents() + "\n"
    :save_on_other_map(drawing) => drawing.contents(wind: "W 90")
    :scribble => "shopping"
    :delete => none
  }
}

fn meddle(meddling: Meddling) {
  if meddling.contents() is some(text) { return write_file("plan.json", text) }
  if read_file("plan.json") is not none { scenarios.remove_file("plan.json") }
}

type Step = draw(WholeDrawing) | look | pause | other(Meddling)

test "whatever is done to its file, a changed plan ends up in one, and displaces nothing" (
  opened: WholeDrawing?,
  steps: [Step; 5],
  is_taken: [Bool; 2],
  ending: Ending,
) with scenarios {
  with_machine(() => {
    var spares: List<Text?> = [none, none, none]
    for index in 0..2 {
      if not is_taken[index] { continue }
      spares[index] = "last week's"
      write_file("plan.json.spare{index + 1}", "last week's")
    }

    var drawing = opened else :empty, has_changed = false
    var last_meddling: Meddling = if opened is none { :delete } else { :save(drawing) }
    var had: List<Drawing> = if opened is none { [] } else { [drawing] }
    meddle(last_meddling)
    process = start_showing("plan.json --map map.txt", "Wind from")
    for step in steps {
      match step {
        :draw(next) => {
          process.type_text(next.keys)
          has_changed = has_changed or drawing != :empty or next != :empty
          drawing = next
          had.push(next)
        }
        :look => process.type_text("hlm\t")
        :pause => scenarios.wait(2 * program.save_interval)
        :other(meddling) => {
          meddle(meddling)
          last_meddling = meddling
        }
      }

      scenarios.wait(10ms)
    }

    exit_code = end(process, ending) else panic("it didn't end")

    // Nobody could tell someone else's save from the member's own, if it's of a plan that they had.
    may_write =
      has_changed and (last_meddling is :delete or last_meddling is :save(same) and had.has(same))
    if not may_write { expect read_file("plan.json") == last_meddling.contents() }
    if has_changed and last_meddling is :delete { expect drawing.is_in("plan.json") }

    needs_spare = has_changed and not drawing.is_in("plan.json")
    if needs_spare {
      free = spares.find(none) else panic("the last is never taken")
      spares[free] = drawing.contents()
      expect last_words(process).lines() is [line] and line.contains("plan.json.spare{free + 1}")
    } else {
      expect last_words(process) == ""
    }

    expect List.filled_by(3, index => read_file("plan.json.spare{index + 1}")) == spares
    expect exit_code == match ending {
      :quit => if needs_spare { 1 } else { 0 }
      :ctrl_c => if needs_spare { 1 } else { 130 }
      :sigterm => 143
      :hang_up => 129
    }
  })
}

test "members who all end at once each keep their plan, even on a slow disk" with scenarios {
  (ending, delay) = (each(Ending.all), each(5ms, 400ms))
  with_machine(() => {
    drawings = Drawing.all.filter(drawing => drawing != :empty)
    members = drawings.map(_ => start_showing("plan.json --map map.txt", "NO PLAN YET"))
    for index, member in members { member.type_text(drawings[index].keys) }
    scenarios.wait(10ms)
    scenarios.set_disk_fault(:slow(delay))
    for member in members { ending.send_to(member) }
    expect members.all(member => member.wait_for_exit(5m) is not none)
    scenarios.set_disk_fault(:ok)
    for drawing in drawings {
      expect ["", ".spare1", ".spare2", ".spare3"].any(name => drawing.is_in("plan.json{name}"))
    }
  })
}

test "a signal during the last save doesn't cut it short" with scenarios {
  (ending, signal) = (each(Ending.all), each(unix.SignalKind.int, :term, :hup))
  with_machine(() => {
    process = start_showing("plan.json --map map.txt", "NO PLAN YET")
    meddle(:scribble)
    press(process, Drawing.quick.keys, "NOT SAVED")
    scenarios.set_disk_fault(:slow(50ms))
    ending.send_to(process)
    scenarios.wait_for(5s, () => process.terminal_output().contains(leaves_screen))
    process.signal(signal)
    expect process.wait_for_exit(1m) is not none
    expect Drawing.quick.is_in("plan.json.spare1")
  })
}

test "a plan is in a file or printed, wherever the disk fails in the last save" with scenarios {
  (meddling, steps) = (each(Meddling.delete, :scribble), each(0..16))
  with_machine(() => {
    process = start_showing("plan.json --map map.txt", "NO PLAN YET")
    process.type_text(Drawing.quick.keys)
    scenarios.wait(1s)
    meddle(meddling)
    scenarios.set_disk_fault(:error_after(steps), optional: true)
    exit_code = end(process)
    scenarios.set_disk_fault(:ok)
    words = last_words(process)
    if Drawing.quick.is_in("plan.json") {
      expect exit_code == 0 and words == ""
    } else if words.contains("plan.json.spare1") {
      expect exit_code == 1 and Drawing.quick.is_in("plan.json.spare1")
    } else {
      expect exit_code == 1 and words.contains(Drawing.quick.contents())
    }
  })
}

test "a file that can't be written is left alone, and gets a spare" with scenarios {
  with_machine(() => {
    meddle(:save(:quick))
    process = start_showing("plan.json", "A (Quick)")
    scenarios.main_host().edit_disk((edit disk) => disk.denied = ["plan.json"])
    press(process, Drawing.slow.keys, "NOT SAVED")
    expect end(process) == 1
    scenarios.main_host().edit_disk((edit disk) => disk.denied = [])
    expect Drawing.quick.is_in("plan.json") and Drawing.slow.is_in("plan.json.spare1")
  })
}
