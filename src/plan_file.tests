// Saving a plan as it changes, and opening it again. The save at the end is in last_save.tests.
import random
import system { FakeDisk }
import server/scenarios { HostProcess, read_file, run_command, write_file }
import ./fixtures { at, drawn }
import ./machine { Ending, end, press, report_on, screen_of, start_showing, with_machine }
import ./main as program

// Draws a plan and calls `stop`. The plan has to open again, even once map.txt has changed.
fn expect_plan_outlives(stop: fn(HostProcess) -> Int?) {
  with_machine(() => {
    first = start_showing("plan.json --map map.txt", "NO PLAN YET")
    press(first, "hhh  lll", "PLAN PASSES")
    expect stop(first) is not none
    write_file("map.txt", fixtures.map_text("*....@", wind: "W 90"))
    expect end(start_showing("plan.json", "from minute 6 to 8, with 12 min to spare")) == 0
    expect run_command("plan.json --map map.txt").stderr.contains("drawn on another map")
  })
}

test "a plan is saved however the program ends, and keeps its own map" with scenarios {
  ending = each(Ending.all)
  expect_plan_outlives(process => end(process, ending))
}

test "a plan is saved as it changes, so killing the program later doesn't lose it" with scenarios {
  expect_plan_outlives(process => {
    scenarios.wait(1s)
    process.signal(:kill)
    process.wait_for_exit(10s)
  })
}

test "two members on one file don't overwrite each other" with scenarios {
  with_machine(() => {
    first = start_showing("plan.json --map map.txt", "NO PLAN YET")
    second = start_showing("plan.json --map map.txt", "NO PLAN YET")
    first.type_text("h 1")
    second.type_text("h 2")
    scenarios.wait(3s)
    is_first_saved = read_file("plan.json") is some(saved) and saved.contains(`"crew":0`)
    (winner, loser) = if is_first_saved { (first, second) } else { (second, first) }
    expect screen_of(loser).contains("NOT SAVED")
    expect end(winner) == 0 and end(loser) == 1
    kept = (read_file("plan.json") else "") + (read_file("plan.json.spare1") else "")
    expect kept.contains(`"crew":0`) and kept.contains(`"crew":1`)
  })
}

test "a refused save doesn't make another member's plan fair game later" with scenarios {
  with_machine(() => {
    first = start_showing("plan.json --map map.txt", "NO PLAN YET")
    second = start_showing("plan.json --map map.txt", "NO PLAN YET")
    first.type_text("h ")
    scenarios.wait(1s)
    press(second, "h 2", "NOT SAVED")
    second.type_text("h")

    // The first member ends up with a plan that the second had along the way.
    first.type_text("2")
    expect end(first) == 0
    scenarios.wait(1s)
    expect report_on("plan.json").contains("from minute 2 to 12")
    expect end(second) == 1
  })
}

// Small plans on the machine's map, and the keys that draw them in place of the one that's there.
// They're few, so that two members often have the very same plan. The last two leave the pen down.
pub table Drawing | stretch: Stretch?      | keys: Str {
  empty           | none                   | "x"
  quick           | drawn(0, at(5, 0), "") | "x 1 "
  slow            | drawn(1, at(5, 0), "") | "x 2 "
  quick_pen_down  | drawn(0, at(4, 0), "") | "xh 1"
  slow_pen_down   | drawn(1, at(4, 0), "") | "xh 2"
}

fn Drawing.stretches(self) -> List<Stretch> {
  if @stretch is some(only) { [only] } else { [] }
}

fn Drawing.saved(self, wind: Str = "N 0") -> Saved {
  Saved { map: fixtures.map_text("*....@", wind), stretches: @stretches() }
}

pub fn Drawing.contents(self, wind: Str = "N 0") -> Text { json.encode(@saved(wind)) }

pub fn Drawing.is_in(self, path: Str) -> Bool {
  contents = read_file(path) else return false
  (json.decode_saved<Saved>(contents) == @saved()) catch _ { false }
}

// `known` is the plan that a member last had in the file. A save that the disk failed may have
// landed, for all that they can tell, so that one counts as theirs too.
data Member { file: PlanFile, known: Drawing = :quick, failed_on_disk: Drawing? = none }

test "a member's save replaces their own plan, and nobody else's" (seed: u64)
    with Fs, Disk, FileInfo, FileControl = FakeDisk.new() {
  var first = open("plan.json", fixtures.map_text("*....@")).0
  first.save("plan.json", Drawing.quick.stretches())
  var members = List.filled_by(3, _ => Member { file: open("plan.json", none).0 })
  var rng = random.new(seed), in_file = Drawing.quick
  for _ in 0..30 {
    edit member = members[rng.below(3)]
    drawing = Drawing.all[rng.below(Drawing.all.size)]
    is_full = rng.below(3) == 0 and drawing != in_file  // What's there already needs no room.
    if not member.file.needs_save(drawing.stretches()) { continue }
    Fs.free_bytes = if is_full { 0 } else { 1_000_000 }
    var is_saved = true
    member.file.save("plan.json", drawing.stretches()) catch _ { is_saved = false }

    is_own = in_file == member.known or in_file == member.failed_on_disk
    if is_own {
      if not is_full { in_file = drawing }
      member.known = in_file
      member.failed_on_disk = if is_full { drawing } else { none }
    }

    expect is_saved == (is_own and not is_full)
    expect open("plan.json", none).1.stretches == in_file.stretches()
  }
}

test "after a failed save, even the plan from before it needs saving, in case that save landed"
    with Fs, Disk, FileInfo, FileControl = FakeDisk.new() {
  var file = open("plan.json", fixtures.map_text("*....@")).0
  file.save("plan.json", Drawing.quick.stretches())
  expect not file.needs_save(Drawing.quick.stretches())
  Fs.free_bytes = 0
  expect file.save("plan.json", Drawing.slow.stretches()) fails io.Error { reason: :full, .. }
  expect file.needs_save(Drawing.quick.stretches())
}

test "a save that fails at any step is tried again" with scenarios {
  steps = each(0..16)
  with_machine(() => {
    process = start_showing("plan.json --map map.txt", "NO PLAN YET")
    scenarios.set_disk_fault(:error_after(steps), optional: true)
    process.type_text("h ")
    scenarios.wait(1s)
    press(process, "2", "A (Slow)")
    scenarios.set_disk_fault(:ok)
    scenarios.wait(1s)
    expect not screen_of(process).contains("NOT SAVED")
    expect read_file("plan.json") is some(saved) and saved.contains(`"crew":1`)
    expect end(process) == 0
  })
}

test "a power cut during a save leaves the old plan or the new one" with scenarios {
  delay = 25ms * each(0..24)
  with_machine(() => {
    process = start_showing("plan.json --map map.txt", "NO PLAN YET")
    process.type_text("h  l")
    scenarios.wait(1s)
    scenarios.set_disk_fault(:slow(25ms), optional: true)
    process.type_text("2")
    scenarios.wait(program.save_interval + delay)
    scenarios.power_loss()
    scenarios.set_disk_fault(:ok)
    expect end(start_showing("plan.json", "PLAN PASSES")) == 0
  })
}

test "a plan gives the same arrival minutes after it's saved and read back" (seed: u64) {
  (drill, stretches) = fixtures.random_plan(seed)
  file = PlanFile { map: "", last_saved: none, own_contents: [] }
  read_back = json.decode_saved<Saved>(file.contents_for(stretches))
  expect Board.new(drill, read_back.stretches).judged == Board.new(drill, stretches).judged
}
