// The whole program on a simulated machine: what it refuses, what it prints, and README.md's
// examples.
import json
import server/scenarios { CommandResult, read_file, run_command, write_file }
import ./fixtures { grader, tractor }
import ./machine { end, press, report_on, screen_of, start_showing, with_machine }
import ./map_file

test "a file that isn't a valid plan is refused, and left alone" with scenarios {
  map = json.quote(fixtures.map_text("*....@"))
  (stretch, reason) = each(
    ("shopping", "doesn't hold a plan"),
    (`{"crew":0,"cells":[]}`, "doesn't hold a plan"),
    (`{"crew":2,"cells":[{"x":1,"y":0}]}`, "no such crew"),
    (`{"crew":0,"cells":[{"x":1,"y":0}],"retreat":[{"x":5,"y":0}]}`, "has to be beside"),
    (`{"crew":0,"cells":[{"x":1,"y":0}],"retreat":[{"x":1,"y":1}]}`, "off the map"),
  )
  contents = `{"map":` + map + `,"stretches":[` + stretch + "]}"
  with_machine(() => {
    write_file("plan.json", contents)
    refused = run_command("plan.json")
    expect refused.exit_code == 1 and refused.stderr.contains(reason)
    expect read_file("plan.json") == contents
  })
}

test "a map that's missing is refused, and no plan is written" with scenarios {
  with_machine(() => {
    expect run_command("plan.json --map none.txt").stderr.contains("can't read the map")
    expect read_file("plan.json") is none
  })
}

fn with_spot(spot: Str) -> Text { fixtures.lane_text("spot: {spot}", fixtures.long_row) }

const bad_spot =
  "line 3: expected a minute from 1 to 1440 and a column and row from 1, as in `spot: 30 20,8`"

test "a map that's wrong is refused, and no plan is written" with scenarios {
  (text, reason) = each(
    (fixtures.map_text("*x@"), "line 7: x isn't a map symbol"),
    (
      "change: 25 SW 45\nchange: 25 N 10\n" + fixtures.map_text("*.@"),
      "line 2: there's already a change at minute 25",
    ),
    (with_spot("0 4,1"), bad_spot),
    (with_spot("1441 4,1"), bad_spot),
    (with_spot("5 0,1"), bad_spot),
    (with_spot("5 4 1"), bad_spot),
    (with_spot("4,1"), bad_spot),
    (with_spot("5 9,1"), "line 3: 9,1 is off the map, which ends at 8,1"),
    (with_spot("5 4,2"), "line 3: 4,2 is off the map, which ends at 8,1"),
  )
  with_machine(() => {
    write_file("bad.txt", text)
    expect run_command("plan.json --map bad.txt")
      == CommandResult { exit_code: 1, stderr: "firebreak: the map isn't valid: {reason}\n" }
    expect read_file("plan.json") is none
  })
}

test "--report prints the debriefing of a saved plan" with scenarios {
  with_machine(() => {
    expect run_command("plan.json --report").stderr.contains("there's no saved plan")
    process = start_showing("plan.json --map map.txt", "NO PLAN YET")
    process.type_text("hhh  lll")
    expect end(process) == 0
    expect report_on("plan.json").lines() == [
      "Test: PLAN PASSES",
      "Wind from N 0 km/h, margin 10 min.",
      "",
      "Burnt: 2 ha, 0 houses.",
      "The fire runs off the map.",
      "With no plan it burns 5 ha, 0 houses.",
      "",
      "A (Quick) is cleared from minute 6 to 8, with 12 min to spare. Its retreat has 12 min to spare at 3,1.",
    ]
  })
}

test "README.md's first plan goes as it says, from the keys to the debriefing" with scenarios {
  (up, down, right, left) = ("\x1b[A", "\x1b[B", "\x1b[C", "\x1b[D")
  with_machine(() => {
    process = start_showing("team1.json", "18,16 safe ground")
    press(process, up + " 2", "18,15 ")
    press(process, up.repeat(6) + " ", "18,9 ")
    press(process, down.repeat(7), "18,16 safe ground")
    press(process, up.repeat(8) + " 1", "18,8 ")
    press(process, up.repeat(4), "18,4 ")
    press(process, left.repeat(8) + " ", "10,4 ")
    press(process, up + right.repeat(14), "24,3 safe ground")
    expect screen_of(process).contains("PLAN PASSES") and end(process) == 0
    expect report_on("team1.json").lines() == [
      "Wombat Flat: PLAN PASSES",
      "Wind from W 20 km/h, margin 10 min.",
      "",
      "Burnt: 141 ha, 0 houses.",
      "The fire is contained.",
      "With no plan it burns 403 ha, 3 houses.",
      "",
      "A (Tractor) is cleared from minute 2 to 23, with 26 min to spare. Its retreat has 26 min to spare at 18,9.",
      "",
      "B (Grader) is cleared from minute 16 to 42, with 4 min to spare. Its retreat has 50 min to spare at 10,4.",
    ]
  })
}

test "a saved plan refuses its own map if that's written differently" with scenarios {
  map = fixtures.lane_text("")
  rewritten = each(map.replace("\n", "\r\n"), "# One more comment\n" + map)
  with_machine(() => {
    write_file("map.txt", map)
    process = start_showing("plan.json --map map.txt", "NO PLAN YET")
    press(process, "hh  ll", "PLAN PASSES")
    expect end(process) == 0
    same = run_command("plan.json --report --map map.txt")
    expect same.exit_code == 0 and same.stdout.starts_with("Lane: PLAN PASSES\n")
    write_file("copy.txt", rewritten)
    expect run_command("plan.json --report --map copy.txt") == CommandResult {
      exit_code: 1,
      stderr: "firebreak: that plan was drawn on another map, so leave out --map to open it\n",
    }
  })
}

test "a saved plan keeps the change that turns its flank into the head" with scenarios {
  with_machine(() => {
    write_file("map.txt", map_file.practice_map.replace("map:", "change: 25 SW 45\nmap:"))
    process = start_showing("plan.json --map map.txt", "NO PLAN YET")
    press(process, tractor + grader, "B (Grader) is never finished")
    expect not screen_of(process).contains("With no wind change")
    press(process, "d", "With no wind change it is cleared from minute 16 to 42")
    expect end(process) == 0
    write_file("map.txt", map_file.practice_map)
    expect report_on("plan.json").lines() == [
      "Wombat Flat: PLAN FAILS",
      "Wind from W 20 km/h, margin 10 min.",
      "At minute 25 the wind changes to SW 45 km/h.",
      "",
      "Burnt: 396 ha, 3 houses.",
      "The fire runs off the map.",
      "With no plan it burns 403 ha, 3 houses.",
      "With no wind change the plan passes, and the fire burns 141 ha, 0 houses.",
      "",
      "A (Tractor) is cleared from minute 2 to 23, with 26 min to spare. Its retreat has 26 min to spare at 18,9.",
      "",
      "B (Grader) is never finished: it needs until minute 42, and the fire is at 15,4 by minute 38.",
      "With no wind change it is cleared from minute 16 to 42, with 4 min to spare. Its retreat has 50 min to spare at 10,4.",
    ]
  })
}

test "a saved plan keeps the spot fire behind its line" with scenarios {
  (minute, headline, retreat) = each(
    (30, "PLAN FAILS", "8 min to spare at 23,3, which lacks the margin"),
    (50, "PLAN PASSES", "28 min to spare at 23,3"),
  )
  with_machine(() => {
    write_file("map.txt", "spot: {minute} 20,8\n" + map_file.practice_map)
    process = start_showing("plan.json --map map.txt", "NO PLAN YET")
    press(process, tractor + grader + "d", "At minute {minute} embers land at 20,8.")
    expect end(process) == 0
    write_file("map.txt", map_file.practice_map)
    expect report_on("plan.json").lines() == [
      "Wombat Flat: {headline}",
      "Wind from W 20 km/h, margin 10 min.",
      "At minute {minute} embers land at 20,8.",
      "",
      "Burnt: 383 ha, 3 houses.",
      "The fire runs off the map.",
      "With no plan it burns 403 ha, 3 houses.",
      "",
      "A (Tractor) is cleared from minute 2 to 23, with 26 min to spare. Its retreat has 26 min to spare at 18,9.",
      "",
      "B (Grader) is cleared from minute 16 to 42, with 4 min to spare. Its retreat has {retreat}.",
    ]
  })
}

// The first version of the program printed this debriefing. Plans are judged again when they're
// opened, so a change that breaks this test changes the plans that brigades have already saved.
const old_plan: Str = embed "golden/back-paddock.json"
const old_debriefing: Str = embed "golden/back-paddock.txt"

test "a plan from an earlier version keeps its minutes" with scenarios {
  with_machine(() => {
    write_file("plan.json", old_plan)
    expect run_command("plan.json --report")
      == CommandResult { exit_code: 0, stdout: old_debriefing }
  })
}
