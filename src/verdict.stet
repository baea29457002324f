// Judges a plan: the minutes that it has to spare, whether it passes, and what burns.
import ./exercise { Exercise, Margin }
import ./fire
import ./flood { Arrivals }
import ./grid { Cell, Direction }
import ./outcome { Outcome }
import ./plan { Stretch }
import ./timetable { Job, Visit }

// The minutes from when a crew is done with a cell until the fire arrives, or none if it never
// does.
pub fn spare(arrivals: Arrivals, visit: Visit) -> Int? {
  claim match arrivals.get(visit.cell) {
    some(arrival) => result is some(minutes) and visit.until + minutes == arrival
    none => result is none
  }

  (try arrivals.get(visit.cell)) - visit.until
}

// No cell of a stretch is any use until the last one is cleared.
pub fn work_deadlines(job: Job) -> List<Visit> {
  claim result.size == job.work.size
  claim every i in 0..result.size {
    result[i].cell == job.work[i].cell and result[i].until == job.finish
  }

  job.work.map(visit => Visit { ..visit, until: job.finish })
}

// From worst to best.
pub type Band = too_late | tight | enough | never_reached

pub fn band(minutes_spare: Int?, margin: Margin) -> Band {
  claim match result {
    :too_late => minutes_spare is some(minutes) and minutes <= 0
    :tight => minutes_spare is some(minutes) and 0 < minutes < margin
    :enough => minutes_spare is some(minutes) and 0 < minutes and margin <= minutes
    :never_reached => minutes_spare is none
  }

  minutes = minutes_spare else return :never_reached
  if minutes <= 0 { :too_late } else if minutes < margin { :tight } else { :enough }
}

// The place with the fewest minutes to spare.
pub data Pinch { cell: Cell, minutes: Int }

pub fn pinch(arrivals: Arrivals, visits: [Visit]) -> Pinch? {
  claim every visit in visits {
    if arrivals.get(visit.cell) is some(arrival) {
      result is some(least) and least.minutes <= arrival - visit.until
    }
  }

  claim if result is some(least) {
    any visit in visits {
      visit.cell == least.cell and arrivals.get(visit.cell) == visit.until + least.minutes
    }
  }

  reached = visits.filter_map(visit => some(Pinch {
    cell: visit.cell,
    minutes: try spare(arrivals, visit),
  }))

  reached.min_by(each => each.minutes)
}

pub type Problem = unfinished | no_retreat | lacks_margin

spec fn has_margin(visit: Visit, arrivals: Arrivals, margin: Int) -> Bool {
  if arrivals.get(visit.cell) is some(arrival) {
    visit.until + margin <= arrival and visit.until < arrival
  }
}

// After this step of the work, there's nothing left to clear.
spec fn is_done_clearing(drill: Exercise, job: Job, step: Int) -> Bool {
  every later in step + 1..job.work.size {
    drill.terrain(job.work[later].cell)?.burn_minutes is none
  }
}

// A crew with nothing left to clear is retreating, even along cells that were drawn as its stretch.
spec fn keeps_margin(drill: Exercise, job: Job, arrivals: Arrivals) -> Bool {
  every visit in job.retreat { has_margin(visit, arrivals, drill.margin) }
    and every step in 0..job.work.size {
      if is_done_clearing(drill, job, step) { has_margin(job.work[step], arrivals, drill.margin) }
    }
}

fn takes_clearing(drill: Exercise, cell: Cell) -> Bool {
  drill.terrain(cell) is some(terrain) and terrain.effort > 0
}

// The steps that need the margin: from the last cell that takes any clearing, to the retreat's end.
pub fn way_back(drill: Exercise, job: Job) -> List<Visit> {
  claim every arrivals: Arrivals {
    keeps_margin(drill, job, arrivals)
      == every visit in result { has_margin(visit, arrivals, drill.margin) }
  }

  last_cleared = job.work.find_last_where(visit => takes_clearing(drill, visit.cell))
  job.work[(last_cleared else 0)..] + job.retreat
}

spec fn is_sound(drill: Exercise, stretches: [Stretch], played: Outcome, index: Int) -> Bool {
  played.holds[index]
    and drill.terrain(stretches[index].retreat_end()) == :safe
    and keeps_margin(drill, played.jobs[index], played.arrivals)
}

// The first reason, if there is one, that this stretch fails the plan.
pub fn problem(drill: Exercise, stretches: [Stretch], played: Outcome, index: Size) -> Problem? {
  claim (result is none) == is_sound(drill, stretches, played, index)
  claim (result == :unfinished) == not played.holds[index]
  claim (result == :no_retreat)
    == (played.holds[index] and drill.terrain(stretches[index].retreat_end()) != :safe)

  if not played.holds[index] { return :unfinished }
  if drill.terrain(stretches[index].retreat_end()) != :safe { return :no_retreat }
  is_short = way_back(drill, played.jobs[index]).any(visit => {
    band(spare(played.arrivals, visit), drill.margin) is :too_late | :tight
  })

  if is_short { :lacks_margin } else { none }
}

// A retreat's figure can't disagree with the verdict. It's green or cyan exactly when the retreat
// keeps the margin.
pub proof fn figure_agrees(drill: Exercise, job: Job, arrivals: Arrivals) {
  claim if pinch(arrivals, way_back(drill, job)) returns least {
    keeps_margin(drill, job, arrivals)
      == (band(least?.minutes, drill.margin) is :enough | :never_reached)
  }
}

spec fn is_all_road_or_safe(drill: Exercise, stretch: Stretch) -> Bool {
  every cell in stretch.cells { drill.terrain(cell) is some(:road | :safe) }
}

pub type Ruling = no_plan | failed | clears_nothing | passed

// `problems` has an item for each stretch.
pub data Verdict { played: Outcome, problems: List<Problem?>, ruling: Ruling }

pub fn Verdict.passes(self) -> Bool { @ruling == :passed }

pub fn judge(drill: Exercise, stretches: [Stretch]) -> Verdict uses nothing {
  proved require plan.are_workable(drill, stretches)

  claim result.played == outcome.play(drill, stretches)
  claim result.problems.size == stretches.size and every i in 0..stretches.size {
    result.problems[i] == problem(drill, stretches, result.played, i)
  }

  // **A plan fails if a retreat lacks the margin anywhere,** and only for the reasons here.
  claim (result.ruling != :failed)
    == every i in 0..stretches.size { is_sound(drill, stretches, result.played, i) }

  // Any other plan passes, unless it's empty or has nothing to clear.
  claim (result.ruling == :no_plan) == (stretches.size == 0)
  claim if result.ruling == :clears_nothing {
    every stretch in stretches { is_all_road_or_safe(drill, stretch) }
  }

  // **No plan passes unless it clears something** that could otherwise burn.
  claim if result.passes() {
    any stretch in stretches {
      any cell in stretch.cells {
        drill.terrain(cell)?.burn_minutes is not none and result.played.firebreaks.has(cell)
      }
    }
  }

  // **No plan passes that has a crew in a cell when the fire is there.**
  claim if result.passes() {
    every job in result.played.jobs {
      every visit in job.approach + job.work + job.retreat {
        outcome.is_clear_at(result.played.arrivals, visit.cell, visit.until)
      }
    }
  }

  // Those visits leave no minute out. Each crew starts and ends where the fire never comes.
  claim every job in result.played.jobs { timetable.has_no_gaps(job) }
  claim not result.played.arrivals.has(drill.staging)
  claim if result.passes() {
    every job in result.played.jobs {
      job.retreat.last() is some(last) and not result.played.arrivals.has(last.cell)
    }
  }

  played = outcome.play(drill, stretches)
  var problems = List<Problem?>()
  for index in 0..stretches.size {
    // Without this, the claim about failing takes a long search.
    invariant every i in 0..index {
      (problems[i] is none) == is_sound(drill, stretches, played, i)
    }

    problems.push(problem(drill, stretches, played, index))
  }

  ruling: Ruling = if stretches.is_empty() {
    :no_plan
  } else if problems.any(each => each is not none) {
    :failed
  } else if stretches.any(stretch => stretch.cells.any(cell => takes_clearing(drill, cell))) {
    :passed
  } else {
    :clears_nothing
  }

  // In a plan that passes, every stretch holds, so all of its cells stop the fire.
  prove if ruling == :passed {
    every i in 0..stretches.size {
      played.holds[i] and every cell in stretches[i].cells { played.firebreaks.has(cell) }
    }
  }

  // A crew that's ahead of the fire when it finishes was ahead of it in each cell that it cleared.
  prove if ruling == :passed {
    every job in played.jobs {
      outcome.is_ahead(job, played.arrivals)
        and keeps_margin(drill, job, played.arrivals)
        and every visit in job.work { visit.until <= job.finish }
    }
  }

  Verdict { played, problems, ruling }
}

// The same rule as a crew would put it: at no minute is the fire where a passing plan has it, even
// if it has nothing to do, or has long since retreated.
pub proof fn no_crew_is_caught(drill: Exercise, stretches: [Stretch], crew: Size, minute: Int) {
  require plan.are_workable(drill, stretches)

  claim if judge(drill, stretches) returns judged and judged.passes() {
    if timetable.position(drill, judged.played.jobs, crew, minute) returns cell {
      outcome.is_clear_at(judged.played.arrivals, cell, minute)
    }
  }
}

// Whether a cell catches alight if the fire arrives at it.
pub fn has_fuel(drill: Exercise, played: Outcome, cell: Cell) -> Bool {
  drill.terrain(cell)?.burn_minutes is not none and not played.firebreaks.has(cell)
}

spec fn burns(drill: Exercise, played: Outcome, cell: Cell) -> Bool {
  drill.terrain(cell) is some(:grass | :long_grass | :scrub | :forest | :house)
    and not played.firebreaks.has(cell)
}

pub data Damage { hectares: Int = 0, houses: Int = 0, escapes: Bool = false }

pub fn damage(drill: Exercise, played: Outcome) -> Damage {
  claim result.hectares == played.arrivals.keys().count(cell => burns(drill, played, cell))
  claim result.houses == played.arrivals.keys()
    .count(cell => burns(drill, played, cell) and drill.terrain(cell) == :house)
  claim result.escapes == any cell, _ in played.arrivals { drill.terrain(cell) is none }

  var total = Damage {}
  for cell, _ in played.arrivals {
    if drill.terrain(cell) is none { total.escapes = true }
    if not has_fuel(drill, played, cell) { continue }
    total.hectares += 1
    if drill.terrain(cell) == :house { total.houses += 1 }
  }

  total
}

// A fire that's called contained burns nothing at the edge of the map.
pub proof fn containment_is_real(drill: Exercise, played: Outcome, cell: Cell, way: Direction) {
  require fire.is_never_held_up(drill, played.firebreaks, played.arrivals)
  require played.arrivals.has(cell), burns(drill, played, cell)

  claim if damage(drill, played) returns total and not total.escapes {
    drill.terrain(cell.step(way)) is not none
  }

  prove flood.leads_to(cell, way, cell.step(way))
}
