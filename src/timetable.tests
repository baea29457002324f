import ./fixtures { at, drawn, drill_on, random_plan }
import ./model

const paddock = "@=..%T S....*"

fn hours(stretches: [Stretch]) -> List<(Int, Int)> {
  jobs(drill_on(paddock), stretches).map(each => (each.start, each.finish))
}

test "a crew travels, clears each cell by its vegetation, and retreats" {
  only = jobs(drill_on(paddock), [drawn(0, at(3, 0), "EE", "WW")])[0]
  expect only.approach.map(visit => visit.until) == [1, 3, 5]
  expect only.work.map(visit => visit.until) == [7, 11, 19]
  expect only.retreat.map(visit => (visit.cell.x, visit.until)) == [(5, 19), (4, 22), (3, 24)]
}

test "two crews work side by side, each at its own speed" {
  expect hours([drawn(0, at(2, 0), "E"), drawn(1, at(2, 0), "E")]) == [(3, 7), (3, 23)]
}

test "one crew finishes a stretch, and then travels to its next" {
  plan = [drawn(0, at(2, 0), "E"), drawn(1, at(2, 0), ""), drawn(0, at(2, 1), "W")]
  expect hours(plan) == [(3, 7), (3, 13), (11, 15)]
}

test "a road in a stretch only has to be crossed" {
  expect hours([drawn(1, at(1, 0), "")]) == [(1, 2)]
}

test "a crew is followed from its start to the end of its last retreat" {
  drill = drill_on(paddock)
  planned = jobs(drill, [drawn(0, at(2, 0), "", "WW"), drawn(0, at(3, 0), "", "WWW")])
  expect List.filled_by(14, minute => position(drill, planned, 0, minute).x)
    == [1, 2, 2, 2, 2, 3, 3, 3, 3, 2, 2, 1, 0, 0]
  expect position(drill, planned, 1, 5) == drill.staging
}

test "every minute of a timetable matches a plain model's" (seed: u64, pace: Pace) {
  (drawn_on, stretches) = random_plan(seed)
  var drill = drawn_on

  // A crew with a pace of 1 would clear grass quicker than it can cross it.
  drill.crews[0].pace = each(1, pace)
  expect jobs(drill, stretches) == model.jobs(drill, stretches)
}

test "a crew is where the model has it at every minute, and never jumps" (seed: u64) {
  (drill, stretches) = random_plan(seed)
  planned = jobs(drill, stretches)
  crew: Size = each(0, 1)
  trail = model.trail(drill, model.jobs(drill, stretches), crew)
  var before = drill.staging
  for minute in 0..trail.size + 2 {
    cell = position(drill, planned, crew, minute)
    expect cell == trail[min(minute, trail.size - 1)]
    expect cell == before or cell.is_beside(before)
    before = cell
  }
}
