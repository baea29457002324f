// Puts a verdict into words.
import ./board { Board }
import ./damage { Damage }
import ./leeway
import ./outcome
import ./plan
import ./timetable
import ./verdict

// As a headline, and after "the plan".
table wording(ruling: verdict.Ruling) -> (Str, Str) {
  :no_plan        => ("NO PLAN YET", "is empty")
  :failed         => ("PLAN FAILS", "fails")
  :clears_nothing => ("PLAN CLEARS NOTHING", "clears nothing")
  :passed         => ("PLAN PASSES", "passes")
}

pub fn headline(shown: Board) -> Str { wording(shown.judged.ruling).0 }

pub fn damage_text(shown: Board) -> Text {
  burnt = damage.assess(shown.drill, shown.judged.played)
  fate = if burnt.escapes { "runs off the map" } else { "is contained" }
  "Burnt: {losses(burnt)}.\nThe fire {fate}."
}

fn losses(burnt: Damage) -> Text {
  "{burnt.hectares} ha, {burnt.houses.with_noun("house", "houses")}"
}

pub fn stretch_text(shown: Board, index: Size) -> Text {
  name = "{plan.letter(index)} ({shown.drill.crews[shown.stretches[index].crew].name})"
  "{name} {fate_text(shown, index)}"
}

// What becomes of a stretch, from "is" onward.
fn fate_text(shown: Board, index: Size) -> Text {
  if shown.judged.problems[index] == :unfinished {
    return "is never finished: {why_unfinished(shown, index)}."
  }

  "{work_text(shown, index)}. {retreat_text(shown, index)}."
}

fn why_unfinished(shown: Board, index: Size) -> Text {
  played = shown.judged.played
  job = played.jobs[index]
  if timetable.previous(shown.stretches, index) is some(earlier) and not played.holds[earlier] {
    return "its crew doesn't finish {plan.letter(earlier)}"
  }

  if leeway.pinch(played.arrivals, job.approach) is some(least) and least.minutes <= 0 {
    return "the fire cuts off the way in, at {least.cell.label()}"
  }

  least = leeway.work_pinch(job, played.arrivals) else panic("it was late")
  arrival = job.finish + least.minutes
  "it needs until minute {job.finish}, and the fire is at {least.cell.label()} by minute {arrival}"
}

fn work_text(shown: Board, index: Size) -> Text {
  played = shown.judged.played
  job = played.jobs[index]
  cleared = "is cleared from minute {job.start} to {job.finish}"
  match leeway.work_pinch(job, played.arrivals) {
    some(least) => "{cleared}, with {least.minutes} min to spare"
    none => "{cleared}, and the fire never reaches it"
  }
}

fn retreat_text(shown: Board, index: Size) -> Text {
  played = shown.judged.played
  problem = shown.judged.problems[index]
  if problem == :no_retreat { return "It has no retreat to safe ground" }
  least = leeway.retreat_pinch(shown.drill, played.jobs[index], played.arrivals)
    else return "The fire never reaches its retreat"
  shortfall = if problem == :lacks_margin { ", which lacks the margin" } else { "" }
  "Its retreat has {least.minutes} min to spare at {least.cell.label()}{shortfall}"
}

// The whole debriefing, to read on the screen or to print.
pub fn report(shown: Board) -> Text {
  var opening = "{shown.drill.name}: {headline(shown)}\n{shown.drill.conditions()}."
  for change in shown.drill.changes {
    opening.add("\nAt minute {change.minute} the wind changes to {change.wind.label()} km/h.")
  }

  for spot in shown.drill.spots {
    fate = if shown.drill.terrain(spot.cell) == :safe { ", and go out on safe ground" } else { "" }
    opening.add("\nAt minute {spot.minute} embers land at {spot.cell.label()}{fate}.")
  }

  unopposed = damage.assess(shown.drill, outcome.play(shown.drill, []))
  var burnt = "{damage_text(shown)}\nWith no plan it burns {losses(unopposed)}."
  var stretches = List.filled_by(shown.stretches.size, index => stretch_text(shown, index))
  if not shown.drill.changes.is_empty() and not shown.stretches.is_empty() {
    steady = shown.without_changes()
    burnt.add("\nWith no wind change {summary(steady)}.")
    for index, edit paragraph in stretches {
      words = fate_text(steady, index)
      if words != fate_text(shown, index) { paragraph.add("\nWith no wind change it {words}") }
    }
  }

  ([opening, burnt] + stretches).join("\n\n")
}

fn summary(shown: Board) -> Text {
  burnt = damage.assess(shown.drill, shown.judged.played)
  "the plan {wording(shown.judged.ruling).1}, and the fire burns {losses(burnt)}"
}
