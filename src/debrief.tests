import ./fixtures { at, drawn, drill_on, fenced_plan, random_plan }
import ./grid { Cell }
import ./model { Night }

fn last_text(rows: Str, stretches: [plan.Stretch]) -> Text {
  stretch_text(Board.new(drill_on(rows), copy stretches), stretches.size - 1)
}

test "a finished stretch has its minutes, and its retreat's" {
  cleared = "A (Quick) is cleared from minute 6 to 8, with 12 min to spare."
  (retreat, words) = each(
    ("EEE", "Its retreat has 12 min to spare at 3,1."),
    ("WEEEE", "Its retreat has -2 min to spare at 2,1, which lacks the margin."),
    ("E", "It has no retreat to safe ground."),
  )
  expect last_text("*....@", [drawn(0, at(2, 0), "", retreat)]) == "{cleared} {words}"
}

test "an unfinished stretch has its reason" {
  late = drawn(1, at(1, 0), "")
  expect last_text("*...=@", [late])
    == "A (Slow) is never finished: it needs until minute 17, and the fire is at 2,1 by minute 8."
  expect last_text("*....@", [late, drawn(1, at(4, 0), "")])
    == "B (Slow) is never finished: its crew doesn't finish A."
  expect last_text("..*@", [late])
    == "A (Slow) is never finished: the fire cuts off the way in, at 3,1."
}

fn expected_losses(night: Night) -> Text {
  "{night.burnt.size} ha, {night.houses()} house{if night.houses() == 1 { "" } else { "s" }}"
}

// The first of these cells that has just so many minutes to spare.
fn tightest(night: Night, visits: [timetable.Visit], done_at: Int? = none) -> Cell {
  least = night.spare(visits, done_at)
  visits.first_where(visit => night.spare([visit], done_at) == least)?.cell else panic("no visits")
}

fn place(cell: Cell) -> Text { "{cell.x + 1},{cell.y + 1}" }

fn expected_paragraph(night: Night, index: Size) -> Text {
  job = night.jobs[index]
  name = "{"ABCDE"[index..index + 1]} ({["Quick", "Slow"][job.crew]})"
  if not night.finished[index] {
    return "{name} is never finished: {expected_reason(night, index)}."
  }

  work = match night.spare(job.work, job.finish) {
    some(minutes) => "with {minutes} min to spare"
    none => "and the fire never reaches it"
  }

  retreat: Text = if not night.has_retreat(job) {
    "It has no retreat to safe ground"
  } else if night.spare(night.way_back(job)) is some(minutes) {
    warning = if night.has_margin(job) { "" } else { ", which lacks the margin" }
    "Its retreat has {minutes} min to spare at {place(tightest(night, night.way_back(job)))}{warning}"
  } else {
    "The fire never reaches its retreat"
  }

  "{name} is cleared from minute {job.start} to {job.finish}, {work}. {retreat}."
}

fn expected_reason(night: Night, index: Size) -> Text {
  job = night.jobs[index]
  for earlier in reverse 0..index {
    if night.jobs[earlier].crew == job.crew and not night.finished[earlier] {
      return "its crew doesn't finish {"ABCDE"[earlier..earlier + 1]}"
    }
  }

  if night.spare(job.approach) is some(minutes) and minutes <= 0 {
    return "the fire cuts off the way in, at {place(tightest(night, job.approach))}"
  }

  first = tightest(night, job.work, job.finish)
  "it needs until minute {job.finish}, and the fire is at {place(first)} by minute {night.arrivals[first]}"
}

test "the whole debriefing matches the model's night" (seed: u64) {
  (drill, stretches) = each(random_plan(seed), fenced_plan(seed))
  night = model.night(drill, stretches)
  result = if stretches.is_empty() {
    "NO PLAN YET"
  } else if night.passes() {
    "PLAN PASSES"
  } else {
    "PLAN FAILS"
  }

  var lines: List<Text> = [
    "Test: {result}",
    "Wind from {drill.wind.from.label} {drill.wind.speed} km/h, margin {drill.margin} min.",
    "",
    "Burnt: {expected_losses(night)}.",
    if night.is_contained() { "The fire is contained." } else { "The fire runs off the map." },
    "With no plan it burns {expected_losses(model.night(drill, []))}.",
  ]
  for index in 0..stretches.size { lines += ["", expected_paragraph(night, index)] }
  expect report(Board.new(drill, stretches)) == lines.join("\n")
}

test "the fenced plans often get each thing that a debriefing can say" {
  reports = List.filled_by(200, seed => {
    (drill, stretches) = fenced_plan(u64(seed))
    report(Board.new(drill, stretches))
  })

  for words in [
    "PLAN PASSES",
    "PLAN FAILS",
    "is contained",
    "runs off the map",
    "0 houses",
    "1 house.",
    "2 houses",
    "never reaches it.",
    "never reaches its retreat",
    "lacks the margin",
    "no retreat",
    "doesn't finish",
    "cuts off the way in",
    "it needs until",
  ] {
    expect reports.count(text => text.contains(words)) >= 5
  }
}
