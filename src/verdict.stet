// Judges a plan: whether it passes, and what's wrong with each stretch if it doesn't.
import ./exercise { Exercise }
import ./leeway
import ./outcome { Outcome }
import ./plan { Stretch }
import ./timetable

pub type Problem = unfinished | no_retreat | lacks_margin

spec fn is_sound(drill: Exercise, stretches: [Stretch], played: Outcome, index: Int) -> Bool {
  played.holds[index]
    and drill.terrain(stretches[index].retreat_end()) == :safe
    and leeway.keeps_margin(drill, played.jobs[index], played.arrivals)
}

// The first reason, if there is one, that this stretch fails the plan.
pub fn problem(drill: Exercise, stretches: [Stretch], played: Outcome, index: Size) -> Problem? {
  claim (result is none) == is_sound(drill, stretches, played, index)
  claim (result == :unfinished) == not played.holds[index]
  claim (result == :no_retreat)
    == (played.holds[index] and drill.terrain(stretches[index].retreat_end()) != :safe)

  if not played.holds[index] { return :unfinished }
  if drill.terrain(stretches[index].retreat_end()) != :safe { return :no_retreat }
  if leeway.lacks_margin(drill, played.jobs[index], played.arrivals) { return :lacks_margin }
  none
}

spec fn is_all_road_or_safe(drill: Exercise, stretch: Stretch) -> Bool {
  every cell in stretch.cells { drill.terrain(cell) is some(:road | :safe) }
}

pub type Ruling = no_plan | failed | clears_nothing | passed

// `problems` has an item for each stretch.
pub data Verdict { played: Outcome, problems: List<Problem?>, ruling: Ruling }

pub fn Verdict.passes(self) -> Bool { @ruling == :passed }

pub fn judge(drill: Exercise, stretches: [Stretch]) -> Verdict uses nothing {
  proved require plan.are_workable(drill, stretches)

  claim result.played == outcome.play(drill, stretches)
  claim result.problems.size == stretches.size and every i in 0..stretches.size {
    result.problems[i] == problem(drill, stretches, result.played, i)
  }

  // **A plan fails if a retreat lacks the margin anywhere,** and only for the reasons here.
  claim (result.ruling != :failed)
    == every i in 0..stretches.size { is_sound(drill, stretches, result.played, i) }

  // Any other plan passes, unless it's empty or has nothing to clear.
  claim (result.ruling == :no_plan) == (stretches.size == 0)
  claim if result.ruling == :clears_nothing {
    every stretch in stretches { is_all_road_or_safe(drill, stretch) }
  }

  // **No plan passes unless it clears something** that could otherwise burn.
  claim if result.passes() {
    any stretch in stretches {
      any cell in stretch.cells {
        drill.terrain(cell)?.burn_minutes is not none and result.played.firebreaks.has(cell)
      }
    }
  }

  // **No plan passes that has a crew in a cell when the fire is there.**
  claim if result.passes() {
    every job in result.played.jobs {
      every visit in job.approach + job.work + job.retreat {
        outcome.is_clear_at(result.played.arrivals, visit.cell, visit.until)
      }
    }
  }

  // Those visits leave no minute out. Each crew starts and ends where the fire never comes.
  claim every job in result.played.jobs { timetable.has_no_gaps(job) }
  claim not result.played.arrivals.has(drill.staging)
  claim if result.passes() {
    every job in result.played.jobs {
      job.retreat.last() is some(last) and not result.played.arrivals.has(last.cell)
    }
  }

  played = outcome.play(drill, stretches)
  var problems = List<Problem?>()
  for index in 0..stretches.size {
    // Without this, the claim about failing takes a long search.
    invariant every i in 0..index {
      (problems[i] is none) == is_sound(drill, stretches, played, i)
    }

    problems.push(problem(drill, stretches, played, index))
  }

  ruling: Ruling = if stretches.is_empty() {
    :no_plan
  } else if problems.any(each => each is not none) {
    :failed
  } else if stretches.any(stretch => stretch.cells.any(cell => drill.takes_clearing(cell))) {
    :passed
  } else {
    :clears_nothing
  }

  // In a plan that passes, every stretch holds, so all of its cells stop the fire.
  prove if ruling == :passed {
    every i in 0..stretches.size {
      played.holds[i] and every cell in stretches[i].cells { played.firebreaks.has(cell) }
    }
  }

  // A crew that's ahead of the fire when it finishes was ahead of it in each cell that it cleared.
  prove if ruling == :passed {
    every job in played.jobs {
      outcome.is_ahead(job, played.arrivals)
        and leeway.keeps_margin(drill, job, played.arrivals)
        and every visit in job.work { visit.until <= job.finish }
    }
  }

  Verdict { played, problems, ruling }
}

// The same rule as a crew would put it: at no minute is the fire where a passing plan has it, even
// if it has nothing to do, or has long since retreated.
pub proof fn no_crew_is_caught(drill: Exercise, stretches: [Stretch], crew: Size, minute: Int) {
  require plan.are_workable(drill, stretches)

  claim if judge(drill, stretches) returns judged and judged.passes() {
    if timetable.position(drill, judged.played.jobs, crew, minute) returns cell {
      outcome.is_clear_at(judged.played.arrivals, cell, minute)
    }
  }
}
