import ./exercise { Exercise }
import ./fixtures { at, drawn, drill_on, fenced_plan, lane, long_lane, random_plan }
import ./grid { Cell }
import ./model { Night }

fn last_text(rows: Str, stretches: [plan.Stretch]) -> Text {
  stretch_text(Board.new(drill_on(rows), copy stretches), stretches.size - 1)
}

test "a finished stretch has its minutes, and its retreat's" {
  cleared = "A (Quick) is cleared from minute 6 to 8, with 12 min to spare."
  (retreat, words) = each(
    ("EEE", "Its retreat has 12 min to spare at 3,1."),
    ("WEEEE", "Its retreat has -2 min to spare at 2,1, which lacks the margin."),
    ("E", "It has no retreat to safe ground."),
  )
  expect last_text("*....@", [drawn(0, at(2, 0), "", retreat)]) == "{cleared} {words}"
}

test "an unfinished stretch has its reason" {
  late = drawn(1, at(1, 0), "")
  expect last_text("*...=@", [late])
    == "A (Slow) is never finished: it needs until minute 17, and the fire is at 2,1 by minute 8."
  expect last_text("*....@", [late, drawn(1, at(4, 0), "")])
    == "B (Slow) is never finished: its crew doesn't finish A."
  expect last_text("..*@", [late])
    == "A (Slow) is never finished: the fire cuts off the way in, at 3,1."
}

fn expected_losses(night: Night) -> Text {
  "{night.burnt.size} ha, {night.houses()} house{if night.houses() == 1 { "" } else { "s" }}"
}

// The first of these cells that has just so many minutes to spare.
fn tightest(night: Night, visits: [timetable.Visit], done_at: Int? = none) -> Cell {
  least = night.spare(visits, done_at)
  visits.first_where(visit => night.spare([visit], done_at) == least)?.cell else panic("no visits")
}

fn place(cell: Cell) -> Text { "{cell.x + 1},{cell.y + 1}" }

fn expected_words(night: Night, index: Size) -> Text {
  job = night.jobs[index]
  if not night.finished[index] { return "is never finished: {expected_reason(night, index)}." }

  work = match night.spare(job.work, job.finish) {
    some(minutes) => "with {minutes} min to spare"
    none => "and the fire never reaches it"
  }

  retreat: Text = if not night.has_retreat(job) {
    "It has no retreat to safe ground"
  } else if night.spare(night.way_back(job)) is some(minutes) {
    warning = if night.has_margin(job) { "" } else { ", which lacks the margin" }
    "Its retreat has {minutes} min to spare at {place(tightest(night, night.way_back(job)))}{warning}"
  } else {
    "The fire never reaches its retreat"
  }

  "is cleared from minute {job.start} to {job.finish}, {work}. {retreat}."
}

fn expected_reason(night: Night, index: Size) -> Text {
  job = night.jobs[index]
  for earlier in reverse 0..index {
    if night.jobs[earlier].crew == job.crew and not night.finished[earlier] {
      return "its crew doesn't finish {"ABCDE"[earlier..earlier + 1]}"
    }
  }

  if night.spare(job.approach) is some(minutes) and minutes <= 0 {
    return "the fire cuts off the way in, at {place(tightest(night, job.approach))}"
  }

  first = tightest(night, job.work, job.finish)
  "it needs until minute {job.finish}, and the fire is at {place(first)} by minute {night.arrivals[first]}"
}

test "the whole debriefing matches the model's night" (seed: u64) {
  (drill, stretches) = each(random_plan(seed), fenced_plan(seed))
  night = model.night(drill, stretches)
  result: Text = if stretches.is_empty() {
    "NO PLAN YET"
  } else {
    "PLAN {night.verdict().upper_ascii()}"
  }

  var lines: List<Text> = [
    "Test: {result}",
    "Wind from {drill.wind.from.label} {drill.wind.speed} km/h, margin {drill.margin} min.",
  ]
  for change in drill.changes {
    wind = "{change.wind.from.label} {change.wind.speed} km/h"
    lines.push("At minute {change.minute} the wind changes to {wind}.")
  }

  for spot in drill.spots {
    fate = if night.arrivals.has(spot.cell) { "" } else { ", and go out on safe ground" }
    lines.push("At minute {spot.minute} embers land at {place(spot.cell)}{fate}.")
  }

  lines += [
    "",
    "Burnt: {expected_losses(night)}.",
    if night.is_contained() { "The fire is contained." } else { "The fire runs off the map." },
    "With no plan it burns {expected_losses(model.night(drill, []))}.",
  ]
  steady = model.night(Exercise { ..drill, changes: [] }, stretches)
  if drill.changes.size > 0 and stretches.size > 0 {
    ending = steady.verdict()
    lines.push(
      "With no wind change the plan {ending}, and the fire burns {expected_losses(steady)}."
    )
  }

  for index, stretch in stretches {
    (words, steady_words) = (expected_words(night, index), expected_words(steady, index))
    lines += ["", "{"ABCDE"[index..index + 1]} ({["Quick", "Slow"][stretch.crew]}) {words}"]
    if steady_words != words { lines.push("With no wind change it {steady_words}") }
  }

  expect report(Board.new(drill, stretches)) == lines.join("\n")
}

test "the fenced plans often get each thing that a debriefing can say" {
  reports = List.filled_by(200, seed => {
    (drill, stretches) = fenced_plan(u64(seed))
    report(Board.new(drill, stretches))
  })

  for words in [
    "PLAN PASSES",
    "PLAN FAILS",
    "PLAN CLEARS NOTHING",
    "is contained",
    "runs off the map",
    "0 houses",
    "1 house.",
    "2 houses",
    "never reaches it.",
    "never reaches its retreat",
    "lacks the margin",
    "no retreat",
    "doesn't finish",
    "cuts off the way in",
    "it needs until",
    "embers land",
    "go out on safe ground",
    "change the plan passes",
    "change the plan fails",
    "change the plan clears nothing",
    "change it is cleared",
    "change it is never finished",
  ] {
    expect reports.count(text => text.contains(words)) >= 5
  }
}

// The grader clears 4,1, and retreats along the road.
fn lane_report(drill: Exercise) -> Text { report(Board.new(drill, [drawn(0, at(3, 0), "", "EE")])) }

test "the debriefing shows that a change took the margin" {
  expect lane_report(lane("change: 4 W 50")).lines() == [
    "Lane: PLAN FAILS",
    "Wind from W 10 km/h, margin 5 min.",
    "At minute 4 the wind changes to W 50 km/h.",
    "",
    "Burnt: 3 ha, 0 houses.",
    "The fire runs off the map.",
    "With no plan it burns 4 ha, 0 houses.",
    "With no wind change the plan passes, and the fire burns 3 ha, 0 houses.",
    "",
    "A (Grader) is cleared from minute 3 to 5, with 3 min to spare. Its retreat has 3 min to spare at 4,1, which lacks the margin.",
    "With no wind change it is cleared from minute 3 to 5, with 11 min to spare. Its retreat has 11 min to spare at 4,1.",
  ]
}

test "the debriefing shows that a change saved the plan" {
  lines = lane_report(lane("change: 2 E 20", wind: "W 50")).lines()
  expect lines[0] == "Lane: PLAN PASSES"
  expect lines[7..] == [
    "With no wind change the plan fails, and the fire burns 3 ha, 0 houses.",
    "",
    "A (Grader) is cleared from minute 3 to 5, with 45 min to spare. Its retreat has 45 min to spare at 4,1.",
    "With no wind change it is cleared from minute 3 to 5, with 1 min to spare. Its retreat has 1 min to spare at 4,1, which lacks the margin.",
  ]
}

test "a gust can delay the fire, and so pass a plan" {
  steady = lane_report(lane("", margin: 12))
  expect steady.starts_with("Lane: PLAN FAILS\n")
  expect steady.ends_with("Its retreat has 11 min to spare at 4,1, which lacks the margin.")
  gusty = lane_report(lane("change: 5 W 15\nchange: 6 W 10", margin: 12)).lines()
  expect gusty[0] == "Lane: PLAN PASSES"
  expect gusty[8] == "With no wind change the plan fails, and the fire burns 3 ha, 0 houses."
  expect gusty[10].ends_with("Its retreat has 12 min to spare at 4,1.")
}

test "a change that does nothing gets the plan's line, and no stretch's" {
  expect lane_report(lane("change: 7 W 10")).lines().filter(line => line.contains("no wind change"))
    == ["With no wind change the plan passes, and the fire burns 3 ha, 0 houses."]
}

test "an empty plan's debriefing lists the changes in time order, and compares nothing" {
  text = report(Board.new(lane("change: 9 W 30\nchange: 7 E 20"), []))
  expect text.lines()[2..4]
    == ["At minute 7 the wind changes to E 20 km/h.", "At minute 9 the wind changes to W 30 km/h."]
  expect not text.contains("With no wind change")
}

test "spot fires are listed in time order, under the wind changes" {
  drill = long_lane("spot: 40 6,1\nspot: 5 4,1\nchange: 7 E 20")
  expect report(Board.new(drill, [])).lines() == [
    "Lane: NO PLAN YET",
    "Wind from W 10 km/h, margin 5 min.",
    "At minute 7 the wind changes to E 20 km/h.",
    "At minute 5 embers land at 4,1.",
    "At minute 40 embers land at 6,1.",
    "",
    "Burnt: 6 ha, 0 houses.",
    "The fire runs off the map.",
    "With no plan it burns 6 ha, 0 houses.",
  ]
}

test "every spot fire has its line, even a repeat or one that does nothing" {
  drill = long_lane("spot: 30 3,1\nspot: 5 8,1\nspot: 5 4,1\nspot: 5 4,1")
  expect report(Board.new(drill, [])).lines()[2..7] == [
    "At minute 5 embers land at 8,1, and go out on safe ground.",
    "At minute 5 embers land at 4,1.",
    "At minute 5 embers land at 4,1.",
    "At minute 30 embers land at 3,1.",
    "",
  ]
}

test "the plan with no wind change still has its spot fires" {
  drill = long_lane("change: 1440 E 20\nspot: 40 7,1")
  expect report(Board.new(drill, [drawn(0, at(3, 0), "", "EEEE")]))
    .contains("With no wind change the plan passes, and the fire burns 5 ha, 0 houses.")
}

// On the long lane, the grader takes the road at 5,1, and retreats east.
const road_only: plan.Stretch = drawn(0, at(4, 0), "", "EEE")

test "a plan that's all road clears nothing" {
  expect report(Board.new(long_lane(""), [road_only])).lines() == [
    "Lane: PLAN CLEARS NOTHING",
    "Wind from W 10 km/h, margin 5 min.",
    "",
    "Burnt: 4 ha, 0 houses.",
    "The fire runs off the map.",
    "With no plan it burns 4 ha, 0 houses.",
    "",
    "A (Grader) is cleared from minute 5 to 6, with 16 min to spare. Its retreat has 16 min to spare at 5,1.",
  ]
}

test "one cell that takes clearing is enough, even if it saves nothing" {
  lines = report(Board.new(long_lane(""), [road_only, drawn(0, at(6, 0), "", "E")])).lines()
  expect lines[0] == "Lane: PLAN PASSES" and lines[3] == "Burnt: 4 ha, 0 houses."
}

test "failing comes before clearing nothing, with or without the wind change" {
  (margin, change, first, steady) = each(
    (17, "", "PLAN FAILS", none),
    (17, "change: 7 E 20", "PLAN CLEARS NOTHING", some("fails")),
    (5, "change: 7 E 20", "PLAN CLEARS NOTHING", some("clears nothing")),
  )
  lines = report(Board.new(Exercise { ..long_lane(change), margin }, [road_only])).lines()
  expect lines[0] == "Lane: {first}"
  if steady is some(words) {
    expect lines[7] == "With no wind change the plan {words}, and the fire burns 4 ha, 0 houses."
  }
}

test "embers go out on safe ground, but not on a road" {
  drill = lane("spot: 9 7,1\nspot: 3 5,1\nspot: 1 8,1", row: "*...=.S@")
  expect report(Board.new(drill, [])).lines()[2..6] == [
    "At minute 1 embers land at 8,1, and go out on safe ground.",
    "At minute 3 embers land at 5,1.",
    "At minute 9 embers land at 7,1, and go out on safe ground.",
    "",
  ]
}

test "the margin starts at the last cell that's cleared" {
  drill = lane("spot: 14 7,1", row: "*...=...@")
  short = report(Board.new(drill, [drawn(0, at(5, 0), "", "EEE")])).lines()
  expect short[0] == "Lane: PLAN FAILS" and short[4] == "Burnt: 6 ha, 0 houses."
  expect short[8].ends_with("Its retreat has 4 min to spare at 7,1, which lacks the margin.")
  long = report(Board.new(drill, [drawn(0, at(5, 0), "EE", "E")])).lines()
  expect long[0] == "Lane: PLAN PASSES" and long[4] == "Burnt: 4 ha, 0 houses."
  expect long[8]
    == "A (Grader) is cleared from minute 6 to 12, with 2 min to spare. The fire never reaches its retreat."
}

test "two crews with one name are separate, and a house takes its full time whenever it's cleared" {
  drill = lane("crew: Grader, 2", row: "*....H@")
  stretches = [0, 1, 0].map(crew => drawn(crew, at(5, 0), "", "E"))
  expect report(Board.new(drill, stretches)).lines() == [
    "Lane: PLAN PASSES",
    "Wind from W 10 km/h, margin 5 min.",
    "",
    "Burnt: 5 ha, 0 houses.",
    "The fire runs off the map.",
    "With no plan it burns 6 ha, 1 house.",
    "",
    "A (Grader) is cleared from minute 2 to 8, with 20 min to spare. Its retreat has 20 min to spare at 6,1.",
    "",
    "B (Grader) is cleared from minute 2 to 8, with 20 min to spare. Its retreat has 20 min to spare at 6,1.",
    "",
    "C (Grader) is cleared from minute 8 to 14, with 14 min to spare. Its retreat has 14 min to spare at 6,1.",
  ]
}
