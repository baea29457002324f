// The minutes that a crew has to spare before the fire arrives, and whether they're enough.
import ./exercise { Exercise, Margin }
import ./flood { Arrivals }
import ./grid { Cell }
import ./timetable { Job, Visit }

// The minutes from when a crew is done with a cell until the fire arrives, or none if it never
// does.
fn spare(arrivals: Arrivals, visit: Visit) -> Int? {
  claim match arrivals.get(visit.cell) {
    some(arrival) => result is some(minutes) and visit.until + minutes == arrival
    none => result is none
  }

  (try arrivals.get(visit.cell)) - visit.until
}

// No cell of a stretch is any use until the last one is cleared.
pub fn work_deadlines(job: Job) -> List<Visit> {
  claim result.size == job.work.size
  claim every i in 0..result.size {
    result[i].cell == job.work[i].cell and result[i].until == job.finish
  }

  job.work.map(visit => Visit { ..visit, until: job.finish })
}

pub type Band = too_late | tight | enough | never_reached

pub fn band(minutes_spare: Int?, margin: Margin) -> Band {
  claim match result {
    :too_late => minutes_spare is some(minutes) and minutes <= 0
    :tight => minutes_spare is some(minutes) and 0 < minutes < margin
    :enough => minutes_spare is some(minutes) and 0 < minutes and margin <= minutes
    :never_reached => minutes_spare is none
  }

  minutes = minutes_spare else return :never_reached
  if minutes <= 0 { :too_late } else if minutes < margin { :tight } else { :enough }
}

pub fn band_at(arrivals: Arrivals, visit: Visit, margin: Margin) -> Band {
  band(spare(arrivals, visit), margin)
}

// The place with the fewest minutes to spare.
pub data Pinch { cell: Cell, minutes: Int }

pub fn pinch(arrivals: Arrivals, visits: [Visit]) -> Pinch? {
  claim every visit in visits {
    if arrivals.get(visit.cell) is some(arrival) {
      result is some(least) and least.minutes <= arrival - visit.until
    }
  }

  claim if result is some(least) {
    any visit in visits {
      visit.cell == least.cell and arrivals.get(visit.cell) == visit.until + least.minutes
    }
  }

  reached = visits.filter_map(visit => some(Pinch {
    cell: visit.cell,
    minutes: try spare(arrivals, visit),
  }))

  reached.min_by(each => each.minutes)
}

// The first of a stretch's two figures. It's none if the fire never reaches the stretch.
pub fn work_pinch(job: Job, arrivals: Arrivals) -> Pinch? { pinch(arrivals, work_deadlines(job)) }

// The second. It's none if the fire never reaches a step that needs the margin.
pub fn retreat_pinch(drill: Exercise, job: Job, arrivals: Arrivals) -> Pinch? {
  pinch(arrivals, way_back(drill, job))
}

spec fn has_margin(visit: Visit, arrivals: Arrivals, margin: Int) -> Bool {
  if arrivals.get(visit.cell) is some(arrival) {
    visit.until + margin <= arrival and visit.until < arrival
  }
}

// After this step of the work, there's nothing left to clear.
spec fn is_done_clearing(drill: Exercise, job: Job, step: Int) -> Bool {
  every later in step + 1..job.work.size {
    drill.terrain(job.work[later].cell)?.burn_minutes is none
  }
}

// A crew with nothing left to clear is retreating, even along cells that were drawn as its stretch.
pub spec fn keeps_margin(drill: Exercise, job: Job, arrivals: Arrivals) -> Bool {
  every visit in job.retreat { has_margin(visit, arrivals, drill.margin) }
    and every step in 0..job.work.size {
      if is_done_clearing(drill, job, step) { has_margin(job.work[step], arrivals, drill.margin) }
    }
}

// The steps that need the margin: from the last cell that takes any clearing, to the retreat's end.
fn way_back(drill: Exercise, job: Job) -> List<Visit> {
  claim every arrivals: Arrivals {
    keeps_margin(drill, job, arrivals)
      == every visit in result { has_margin(visit, arrivals, drill.margin) }
  }

  last_cleared = job.work.find_last_where(visit => drill.takes_clearing(visit.cell))
  job.work[(last_cleared else 0)..] + job.retreat
}

pub fn lacks_margin(drill: Exercise, job: Job, arrivals: Arrivals) -> Bool {
  claim result == not keeps_margin(drill, job, arrivals)

  way_back(drill, job).any(visit => band_at(arrivals, visit, drill.margin) is :too_late | :tight)
}

// A retreat's figure can't disagree with the verdict. It's green or cyan exactly when the retreat
// keeps the margin.
pub proof fn figure_agrees(drill: Exercise, job: Job, arrivals: Arrivals) {
  claim if retreat_pinch(drill, job, arrivals) returns least {
    keeps_margin(drill, job, arrivals)
      == (band(least?.minutes, drill.margin) is :enough | :never_reached)
  }
}
