// Plays a plan against the fire: which stretches are finished in time, and when the fire arrives.
part proofs/outcome

import ./exercise { Exercise }
import ./fire
import ./flood { Arrivals }
import ./grid { Cell }
import ./plan { Stretch }
import ./timetable { Job }

// `jobs` and `holds` have an item for each stretch. `firebreaks` has the cells of those that hold.
pub data Outcome { jobs: List<Job>, holds: List<Bool>, firebreaks: Set<Cell>, arrivals: Arrivals }

pub spec fn is_clear_at(arrivals: Arrivals, cell: Cell, minute: Int) -> Bool {
  if arrivals.get(cell) is some(arrival) { minute < arrival }
}

// The crew gets there ahead of the fire, and is done before the fire touches any of the stretch.
pub spec fn is_ahead(job: Job, arrivals: Arrivals) -> Bool {
  every visit in job.approach { is_clear_at(arrivals, visit.cell, visit.until) }
    and every visit in job.work { is_clear_at(arrivals, visit.cell, job.finish) }
}

// The crew is ahead of the fire on this job, and on all of its earlier ones.
pub spec fn is_finished(jobs: [Job], arrivals: Arrivals, index: Int) -> Bool {
  every i in 0..index + 1 {
    if jobs[i].crew == jobs[index].crew { is_ahead(jobs[i], arrivals) }
  }
}

// Which stretches hold depends on the fire, and the fire depends on which hold. So this supposes
// that they all do, and drops those that are late until none is. Dropping one can only bring the
// fire sooner, so none comes back, and there's at most one round for each stretch.
pub fn play(drill: Exercise, stretches: [Stretch]) -> Outcome uses nothing {
  proved require plan.are_workable(drill, stretches)

  claim terminates
  claim result.jobs == timetable.jobs(drill, stretches) and result.holds.size == stretches.size

  // **An unfinished stretch never stops the fire, and a finished one always does.**
  claim every i in 0..stretches.size {
    result.holds[i] == is_finished(result.jobs, result.arrivals, i)
  }

  claim every cell: Cell {
    result.firebreaks.has(cell)
      == any i in 0..stretches.size { result.holds[i] and stretches[i].cells.has(cell) }
  }

  claim fire.is_lit(drill, result.arrivals)
  claim every _, minute in result.arrivals { minute >= 0 }
  claim fire.is_never_held_up(drill, result.firebreaks, result.arrivals)
  claim fire.never_jumps(drill, result.firebreaks, result.arrivals)

  // **The fire never reaches safe ground.**
  claim fire.spares_safe_ground(drill, result.arrivals)

  jobs = timetable.jobs(drill, stretches)
  var holds = List.filled(stretches.size, true)
  spec var last_round = Map<Cell, Int>()
  loop {
    decreases holds.count(each => each)
    invariant holds.size == stretches.size
    invariant every i in 0..holds.size { holds[i] == is_finished(jobs, last_round, i) }
    invariant every cells: Set<Cell> {
      if are_held(stretches, holds, cells) { fire.could_happen(drill, cells, last_round) }
    }

    firebreaks = held_cells(stretches, holds)
    arrivals = fire.spread(drill, firebreaks)
    in_time = finished_in_time(jobs, arrivals)
    proof fire.is_soonest(drill, firebreaks, last_round, arrivals)
    prove every i in 0..holds.size {
      if in_time[i] { holds[i] }
    }

    if in_time == holds { return Outcome { jobs, holds, firebreaks, arrivals } }
    proof fewer_hold(holds, in_time)
    prove every cells: Set<Cell> {
      if are_held(stretches, in_time, cells) { fire.could_happen(drill, cells, arrivals) }
    } by {
      fire.keeps_its_paths(drill, firebreaks, cells, arrivals)
    }

    holds = in_time
    spec last_round = arrivals
  }
}

// **No plan brings the fire anywhere sooner than an empty plan would,** whatever the wind does.
pub proof fn no_plan_hastens_the_fire(drill: Exercise, stretches: [Stretch]) {
  require plan.are_workable(drill, stretches)

  claim if play(drill, stretches) returns opposed and play(drill, []) returns unopposed {
    flood.is_no_later(opposed.arrivals, unopposed.arrivals)
  }

  if play(drill, stretches) returns opposed and play(drill, []) returns unopposed {
    fire.keeps_its_paths(drill, opposed.firebreaks, unopposed.firebreaks, opposed.arrivals)
    fire.is_soonest(drill, unopposed.firebreaks, opposed.arrivals, unopposed.arrivals)
  }
}

// The fire reaches the same cells at the same minutes, up to and including this one.
pub spec fn agree_until(a: Arrivals, b: Arrivals, until: Int) -> Bool {
  every cell, minute in a { minute > until or b.get(cell) == minute }
    and every cell, minute in b { minute > until or a.get(cell) == minute }
}

// **A wind change alters nothing before it comes,** for any plan, and whatever the other changes.
pub proof fn alters_nothing_sooner(
  drill: Exercise,
  without: Exercise,
  index: Size,
  stretches: [Stretch],
) {
  require index < drill.changes.size, without.changes == drill.changes.without(index)
  require without == Exercise { ..drill, changes: without.changes }
  require plan.are_workable(drill, stretches), plan.are_workable(without, stretches)
  require timetable.jobs(drill, stretches) returns _, timetable.jobs(without, stretches) returns _

  claim if play(drill, stretches) returns changed and play(without, stretches) returns unchanged {
    agree_until(changed.arrivals, unchanged.arrivals, drill.changes[index].minute)
  }

  if play(drill, stretches) returns changed and play(without, stretches) returns unchanged {
    // The crews do the same on both nights, and so does each crossing until the change.
    timetable.ignores_the_fire(drill, without, stretches)
    fire.crossings_agree_before(drill, without, index)
    nights_agree(drill, without, stretches, changed, unchanged, drill.changes[index].minute)
  }
}

// **A spot fire alters nothing before its minute, and never makes the fire later anywhere,** for
// any plan, and whatever the wind changes and the other spot fires.
pub proof fn embers_only_hasten(
  drill: Exercise,
  without: Exercise,
  index: Size,
  stretches: [Stretch],
) {
  require index < drill.spots.size, without.spots == drill.spots.without(index)
  require without == Exercise { ..drill, spots: without.spots }
  require plan.are_workable(drill, stretches), plan.are_workable(without, stretches)
  require timetable.jobs(drill, stretches) returns _, timetable.jobs(without, stretches) returns _

  claim if play(drill, stretches) returns spotted and play(without, stretches) returns unspotted {
    agree_until(spotted.arrivals, unspotted.arrivals, drill.spots[index].minute - 1)
      and flood.is_no_later(unspotted.arrivals, spotted.arrivals)
  }

  if play(drill, stretches) returns spotted and play(without, stretches) returns unspotted {
    // The crews do the same on both nights. The embers differ only from the spot fire's minute, and
    // then the night with it still has all of the other's.
    timetable.ignores_the_fire(drill, without, stretches)
    nights_agree(drill, without, stretches, spotted, unspotted, drill.spots[index].minute - 1)
    prove every cell, minute in unspotted.arrivals {
      spotted.arrivals.get(cell) is some(sooner) and sooner <= minute
    } by {
      keeps_up(without, drill, stretches, unspotted, spotted, minute)
    }
  }
}

proof fn fewer_hold(before: [Bool], after: [Bool]) {
  require after.size == before.size,
    every i in 0..after.size {
      if after[i] { before[i] }
    }

  claim after == before or after.count(each => each) < before.count(each => each)
}

spec fn are_held(stretches: [Stretch], holds: [Bool], cells: Set<Cell>) -> Bool {
  every cell: Cell {
    cells.has(cell) == any i in 0..stretches.size { holds[i] and stretches[i].cells.has(cell) }
  }
}

fn held_cells(stretches: [Stretch], holds: [Bool]) -> Set<Cell> {
  require holds.size == stretches.size

  claim are_held(stretches, holds, result)

  var cells = Set<Cell>()
  for index, stretch in stretches {
    if holds[index] { cells.extend(stretch.cells) }
  }

  cells
}

// A crew that the fire beats to one stretch never gets to its later ones.
fn finished_in_time(jobs: [Job], arrivals: Arrivals) -> List<Bool> {
  claim result.size == jobs.size
  claim every i in 0..jobs.size { result[i] == is_finished(jobs, arrivals, i) }

  var in_time = List<Bool>(), beaten_crews = Set<Size>()
  for index, job in jobs {
    invariant in_time.size == index
      and every i in 0..index { in_time[i] == is_finished(jobs, arrivals, i) }
    invariant every crew: Size {
      beaten_crews.has(crew)
        == any i in 0..index { jobs[i].crew == crew and not is_ahead(jobs[i], arrivals) }
    }

    if not beats_fire(job, arrivals) { _ = beaten_crews.add(job.crew) }
    in_time.push(not beaten_crews.has(job.crew))
  }

  in_time
}

fn beats_fire(job: Job, arrivals: Arrivals) -> Bool {
  claim result == is_ahead(job, arrivals)

  job.approach.all(visit => not is_reached_by(arrivals, visit.cell, visit.until))
    and job.work.all(visit => not is_reached_by(arrivals, visit.cell, job.finish))
}

pub fn is_reached_by(arrivals: Arrivals, cell: Cell, minute: Int) -> Bool {
  arrivals.get(cell) is some(arrival) and arrival <= minute
}

pub fn Outcome.last_arrival(self) -> Int {
  @arrivals.values().max() else panic("the fire always arrives where it starts")
}
