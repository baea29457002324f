// Why one night's fire keeps up with another's for as long as it has the same crossings and all of
// its embers. A stretch that stops the fire was finished before the fire got there, so whether it
// holds never depends on what comes later.
part of outcome

// What `play` claims of its result.
spec fn is_played(drill: Exercise, stretches: [Stretch], played: Outcome) -> Bool {
  played.jobs.size == stretches.size
    and played.holds.size == stretches.size
    and timetable.take_turns(played.jobs)
    and every i in 0..stretches.size { timetable.carries_out(played.jobs[i], stretches[i]) }
    and every i in 0..stretches.size {
      played.holds[i] == is_finished(played.jobs, played.arrivals, i)
    }
    and are_held(stretches, played.holds, played.firebreaks)
    and fire.is_lit(drill, played.arrivals)
    and fire.could_happen(drill, played.firebreaks, played.arrivals)
    and fire.is_never_held_up(drill, played.firebreaks, played.arrivals)
}

proof fn stays_ahead(job: Job, stretch: Stretch, a: Arrivals, b: Arrivals, until: Int) {
  require timetable.carries_out(job, stretch), job.finish <= until
  require fire.keeps_up_until(a, b, until), is_ahead(job, b)

  claim is_ahead(job, a)
}

// A firebreak that the quicker fire has reached is a firebreak against the slower one too.
proof fn shares_firebreak(
  drill: Exercise,
  other: Exercise,
  stretches: [Stretch],
  a: Outcome,
  b: Outcome,
  until: Int,
  cell: Cell,
) {
  require is_played(drill, stretches, a), is_played(other, stretches, b), a.jobs == b.jobs
  require fire.keeps_up_until(a.arrivals, b.arrivals, until)
  require b.firebreaks.has(cell), b.arrivals.get(cell) is some(minute) and minute <= until

  claim a.firebreaks.has(cell)

  prove every index in 0..stretches.size {
    if b.holds[index] and stretches[index].cells.has(cell) { a.holds[index] }
  } by {
    prove is_ahead(b.jobs[index], b.arrivals)
    prove b.jobs[index].finish <= until
    prove every i in 0..index + 1 {
      if b.jobs[i].crew == b.jobs[index].crew { is_ahead(b.jobs[i], a.arrivals) }
    } by {
      stays_ahead(b.jobs[i], stretches[i], a.arrivals, b.arrivals, until)
    }
  }
}

// For as long as `other` matches `drill`, whatever its fire reaches, `other`'s has reached too.
proof fn keeps_up(
  drill: Exercise,
  other: Exercise,
  stretches: [Stretch],
  a: Outcome,
  b: Outcome,
  now: Int,
) {
  require is_played(drill, stretches, a), is_played(other, stretches, b), a.jobs == b.jobs
  require fire.is_matched(drill, other, now)

  claim fire.keeps_up_until(a.arrivals, b.arrivals, now)

  if now >= 0 {
    keeps_up(drill, other, stretches, a, b, now - 1)
    prove every cell, minute in a.arrivals {
      if minute < now and b.firebreaks.has(cell) { a.firebreaks.has(cell) }
    } by {
      shares_firebreak(drill, other, stretches, a, b, now - 1, cell)
    }

    fire.follows(drill, other, a.firebreaks, b.firebreaks, a.arrivals, b.arrivals, now)
  }
}

proof fn nights_agree(
  drill: Exercise,
  other: Exercise,
  stretches: [Stretch],
  a: Outcome,
  b: Outcome,
  until: Int,
) {
  require is_played(drill, stretches, a), is_played(other, stretches, b), a.jobs == b.jobs
  require fire.is_matched(drill, other, until), fire.is_matched(other, drill, until)

  claim agree_until(a.arrivals, b.arrivals, until)

  keeps_up(drill, other, stretches, a, b, until)
  keeps_up(other, drill, stretches, b, a, until)
}
