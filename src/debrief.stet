// Puts a verdict into words.
import ./board { Board }
import ./damage { Damage }
import ./exercise { Exercise, Spot, WindChange }
import ./leeway
import ./outcome
import ./plan
import ./timetable
import ./verdict { Ruling }

pub table headline(ruling: Ruling) -> Str {
  :no_plan        => "NO PLAN YET"
  :failed         => "PLAN FAILS"
  :clears_nothing => "PLAN CLEARS NOTHING"
  :passed         => "PLAN PASSES"
}

pub fn damage_text(shown: Board) -> Text {
  burnt = damage.assess(shown.drill, shown.judged.played)
  reach = if burnt.escapes { "runs off the map" } else { "is contained" }
  "Burnt: {losses(burnt)}.\nThe fire {reach}."
}

fn losses(burnt: Damage) -> Text {
  "{burnt.hectares} ha, {burnt.houses.with_noun("house", "houses")}"
}

pub fn stretch_text(shown: Board, index: Size) -> Text {
  name = "{plan.letter(index)} ({shown.drill.crews[shown.stretches[index].crew].name})"
  "{name} {account_of(shown, index)}"
}

// What becomes of a stretch, from "is" onward.
fn account_of(shown: Board, index: Size) -> Text {
  if shown.judged.problems[index] == :unfinished {
    return "is never finished: {why_unfinished(shown, index)}."
  }

  "{work_text(shown, index)}. {retreat_text(shown, index)}."
}

fn why_unfinished(shown: Board, index: Size) -> Text {
  played = shown.judged.played
  job = played.jobs[index]
  if timetable.previous(shown.stretches, index) is some(earlier) and not played.holds[earlier] {
    return "its crew doesn't finish {plan.letter(earlier)}"
  }

  if leeway.pinch(played.arrivals, job.approach) is some(least) and least.minutes <= 0 {
    return "the fire cuts off the way in, at {least.cell.label()}"
  }

  least = leeway.work_pinch(job, played.arrivals) else panic("it was late")
  arrival = job.finish + least.minutes
  "it needs until minute {job.finish}, and the fire is at {least.cell.label()} by minute {arrival}"
}

fn work_text(shown: Board, index: Size) -> Text {
  played = shown.judged.played
  job = played.jobs[index]
  cleared = "is cleared from minute {job.start} to {job.finish}"
  match leeway.work_pinch(job, played.arrivals) {
    some(least) => "{cleared}, with {least.minutes} min to spare"
    none => "{cleared}, and the fire never reaches it"
  }
}

fn retreat_text(shown: Board, index: Size) -> Text {
  played = shown.judged.played
  problem = shown.judged.problems[index]
  if problem == :no_retreat { return "It has no retreat to safe ground" }
  least = leeway.retreat_pinch(shown.drill, played.jobs[index], played.arrivals)
    else return "The fire never reaches its retreat"
  shortfall = if problem == :lacks_margin { ", which lacks the margin" } else { "" }
  "Its retreat has {least.minutes} min to spare at {least.cell.label()}{shortfall}"
}

// The whole debriefing, to read on the screen or to print.
pub fn report(shown: Board) -> Text {
  steady = in_steady_wind(shown)
  stretches = List.filled_by(shown.stretches.size, index => stretch_paragraph(shown, steady, index))
  ([opening_paragraph(shown), damage_paragraph(shown, steady)] + stretches).join("\n\n")
}

// The same plan with no wind change, or none if there's no change or no plan to compare.
fn in_steady_wind(shown: Board) -> Board? {
  if shown.drill.changes.is_empty() or shown.stretches.is_empty() { return none }
  shown.without_changes()
}

fn opening_paragraph(shown: Board) -> Text {
  drill = shown.drill
  var lines: List<Text> = ["{drill.name}: {headline(shown.judged.ruling)}", "{drill.conditions()}."]
  for change in drill.changes { lines.push(change_line(change)) }
  for spot in drill.spots { lines.push(spot_line(drill, spot)) }
  lines.join("\n")
}

fn change_line(change: WindChange) -> Text {
  "At minute {change.minute} the wind changes to {change.wind.label()} km/h."
}

fn spot_line(drill: Exercise, spot: Spot) -> Text {
  going_out = if drill.terrain(spot.cell) == :safe { ", and go out on safe ground" } else { "" }
  "At minute {spot.minute} embers land at {spot.cell.label()}{going_out}."
}

fn damage_paragraph(shown: Board, steady: read Board?) -> Text {
  unopposed = damage.assess(shown.drill, outcome.play(shown.drill, []))
  text = "{damage_text(shown)}\nWith no plan it burns {losses(unopposed)}."
  compared = steady else return text
  "{text}\n{steady_wind_line(compared)}"
}

fn steady_wind_line(steady: Board) -> Text {
  verb = match steady.judged.ruling {
    :failed => "fails"
    :clears_nothing => "clears nothing"
    :passed => "passes"
    :no_plan => panic("an empty plan isn't compared")
  }

  burnt = damage.assess(steady.drill, steady.judged.played)
  "With no wind change the plan {verb}, and the fire burns {losses(burnt)}."
}

// The steady wind only gets a line if it makes a difference to this stretch.
fn stretch_paragraph(shown: Board, steady: read Board?, index: Size) -> Text {
  text = stretch_text(shown, index)
  compared = steady else return text
  steady_account = account_of(compared, index)
  if steady_account == account_of(shown, index) { return text }
  "{text}\nWith no wind change it {steady_account}"
}
