import ./fixtures { at, drawn, drill_on, long_lane }
import ./verdict

test "a line saves what's behind it" {
  drill = drill_on("======= =*...H@ =======")
  expect assess(drill, verdict.judge(drill, []).played) == Damage { hectares: 5, houses: 1 }
  expect assess(drill, verdict.judge(drill, [drawn(0, at(4, 1), "")]).played)
    == Damage { hectares: 3 }
  open = drill_on("*@")
  expect assess(open, verdict.judge(open, []).played) == Damage { hectares: 1, escapes: true }
}

test "a spot fire burns only where there's fuel" {
  (settings, hectares) = each(("", 4), ("spot: 40 7,1", 6), ("spot: 3 5,1", 4))
  drill = long_lane(settings)
  expect assess(drill, verdict.judge(drill, []).played).hectares == hectares
}
