import ./fixtures { at, drawn, drill_on, long_lane, random_plan }
import ./leeway

// The stretch is finished at minute 4, long before the fire arrives at 44. This retreat doubles
// back, and leaves the third cell at minute 8, which the fire reaches at 20.
fn detour(margin: Int) -> Verdict {
  judge(drill_on("*....@", margin: margin), [drawn(0, at(4, 0), "", "WWEEE")])
}

test "a retreat needs the margin in its middle, and exactly the margin will do" {
  expect detour(margin: 12).passes()
  short = detour(margin: 13)
  expect not short.passes() and short.problems == [:lacks_margin]
  expect leeway.pinch(short.played.arrivals, short.played.jobs[0].retreat)
    == leeway.Pinch { cell: at(2, 0), minutes: 12 }
}

test "a retreat needs the margin in the cell that it starts from" {
  stretch = drawn(0, at(4, 0), "", "E")
  expect judge(drill_on("*....@", margin: 40), [stretch]).passes()
  expect judge(drill_on("*....@", margin: 41), [stretch]).problems == [:lacks_margin]
}

test "drawing the way back as part of the stretch doesn't get around the margin" {
  // The crew always clears one cell and leaves it at minute 6. The fire is there at 20.
  (work, retreat) = each(("", "EEE"), ("E", "EE"), ("EE", "E"), ("EEE", ""))
  stretch = drawn(0, at(2, 0), work, retreat)
  expect judge(drill_on("*..==@", margin: 14), [stretch]).passes()
  expect judge(drill_on("*..==@", margin: 15), [stretch]).problems == [:lacks_margin]
}

test "a crew that leaves as the fire arrives is caught, even with no margin" {
  tied = judge(drill_on("*...@", margin: 0), [drawn(0, at(3, 0), "", "WWEEE")])
  expect leeway.pinch(tied.played.arrivals, tied.played.jobs[0].retreat)?.minutes == 0
  expect not tied.passes()
}

test "every stretch needs a retreat that ends on safe ground" {
  drill = drill_on("*.....@")
  stranded =
    judge(drill, [drawn(0, at(4, 0), "", each("", "E", "EEW")), drawn(0, at(5, 0), "", "E")])
  expect not stranded.passes() and stranded.problems == [:no_retreat, none]
  expect judge(drill, [drawn(0, at(5, 0), "E")]).passes()
}

test "an empty plan doesn't pass" { expect not judge(drill_on("*.@"), []).passes() }

test "the minutes that are shown agree with the verdict" (seed: u64) {
  (drill, stretches) = random_plan(seed)
  judged = judge(drill, stretches)
  for index, job in judged.played.jobs {
    work = leeway.work_pinch(job, judged.played.arrivals)
    if work is some(least) and least.minutes <= 0 { expect judged.problems[index] == :unfinished }
    retreat = leeway.retreat_pinch(drill, job, judged.played.arrivals)
    if retreat is some(least) and least.minutes < max(drill.margin, 1) {
      expect not judged.passes()
    } else {
      expect judged.problems[index] != :lacks_margin
    }
  }
}

test "embers on a retreat take its margin, but a crew on safe ground stays safe" {
  // The crew leaves 7,1 at minute 14, and is at 8,1 from then on.
  stretch = drawn(0, at(3, 0), "", "EEEE")
  expect judge(long_lane("spot: 18 7,1"), [stretch]).problems == [:lacks_margin]
  expect judge(long_lane("spot: 19 7,1"), [stretch]).passes()
  sheltered = judge(long_lane("spot: {each(1, 15, 100)} 8,1"), [stretch])
  expect sheltered.passes() and not sheltered.played.arrivals.has(at(7, 0))
}
