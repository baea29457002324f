// Where a plan puts each crew, and when. The fire has no part in this.
import ./exercise { Exercise, Pace }
import ./flood { StepMinutes }
import ./grid { Cell }
import ./plan { Stretch }
import ./travel

// A crew is in this cell from one minute until the other.
pub data Visit { cell: Cell, from: Int, until: Int }

// The times for one stretch.
pub data Job {
  crew: Size,
  approach: List<Visit>,
  start: Int,
  work: List<Visit>,
  finish: Int,
  // This begins where the crew stands as it finishes, so the margin applies there too.
  retreat: List<Visit>,
}

// The visits go through these cells one after another, within these minutes.
pub spec fn goes_through(visits: [Visit], cells: [Cell], from: Int, until: Int) -> Bool {
  visits.size == cells.size
    and from <= until
    and every i in 0..visits.size {
      visits[i].cell == cells[i] and from <= visits[i].from < visits[i].until <= until
    }
    and is_in_order(visits)
}

pub spec fn is_in_order(visits: [Visit]) -> Bool {
  every j in 0..visits.size {
    every i in 0..j { visits[i].until <= visits[j].from }
  }
}

// The job has every cell of the stretch and of its retreat, and does its parts in order.
pub spec fn carries_out(timed: Job, stretch: Stretch) -> Bool {
  timed.crew == stretch.crew
    and every visit in timed.approach { visit.until <= timed.start }
    and is_in_order(timed.approach)
    and goes_through(timed.work, stretch.cells, timed.start, timed.finish)
    and timed.retreat.size == stretch.retreat.size + 1
    and timed.retreat[0].cell == stretch.end()
    and every i in 0..stretch.retreat.size { timed.retreat[i + 1].cell == stretch.retreat[i] }
    and every visit in timed.retreat { visit.until >= timed.finish }
}

// The visit is as long as it takes to cross its cell, or to clear it at this pace if that's longer.
pub spec fn takes_its_time(drill: Exercise, visit: Visit, pace: Int) -> Bool {
  drill.terrain(visit.cell) is some(terrain)
    and terrain.travel_minutes is some(crossing)
    and visit.until - visit.from == max(crossing, pace * terrain.effort)
}

// The visits fill these minutes exactly. A pace of 0 is for a crew that's only traveling.
pub spec fn fills(drill: Exercise, visits: [Visit], from: Int, until: Int, pace: Int) -> Bool {
  until == (visits.last()?.until else from) and every i in 0..visits.size {
    takes_its_time(drill, visits[i], pace)
      and visits[i].from == if i == 0 { from } else { visits[i - 1].until }
  }
}

// The crew clears the stretch at its own pace, and then retreats at once, at traveling speed.
pub spec fn keeps_pace(drill: Exercise, timed: Job) -> Bool {
  drill.crews.get(timed.crew) is some(crew)
    and fills(drill, timed.work, timed.start, timed.finish, crew.pace)
    and timed.retreat.size > 0
    and timed.retreat[0].from == timed.finish
    and timed.retreat[0].until == timed.finish
    and fills(
      drill,
      timed.retreat[1..],
      timed.finish,
      timed.retreat[timed.retreat.size - 1].until,
      0,
    )
}

// The crew leaves this cell at this minute, and takes the quickest way to the stretch.
pub spec fn sets_out(
  drill: Exercise,
  timed: Job,
  stretch: Stretch,
  from: Cell,
  minute: Int,
) -> Bool {
  travel.is_quickest(drill, from, timed.approach.map(visit => visit.cell), stretch.cells[0])
    and fills(drill, timed.approach, minute, timed.start, 0)
}

// The crew sets out from where it finished its last stretch, and when. For its first, that's the
// staging ground at minute 0.
pub spec fn follows_on(drill: Exercise, stretches: [Stretch], all_jobs: [Job], index: Int) -> Bool {
  match stretches[..index].find_last_where(other => other.crew == stretches[index].crew) {
    some(last) => sets_out(
      drill,
      all_jobs[index],
      stretches[index],
      stretches[last].end(),
      all_jobs[last].finish,
    )
    none => sets_out(drill, all_jobs[index], stretches[index], drill.staging, 0)
  }
}

// Returns a job for each stretch.
pub fn jobs(drill: Exercise, stretches: [Stretch]) -> List<Job> {
  proved require plan.are_workable(drill, stretches)

  claim result.size == stretches.size
  claim every i in 0..result.size { carries_out(result[i], stretches[i]) }
  claim every timed in result { keeps_pace(drill, timed) and has_no_gaps(timed) }
  claim every i in 0..result.size { follows_on(drill, stretches, result, i) }

  // **No crew works in two places at once.** It finishes each stretch before it leaves for the
  // next.
  claim take_turns(result)

  var done = List<Job>()
  for index, stretch in stretches {
    prove every other in stretches { travel.can_reach(drill, other.end(), stretch.cells[0]) } by {
      plan.can_go_between(drill, other, stretch)
    }

    done.push(match previous(stretches, index) {
      some(last) => job(drill, stretch, stretches[last].end(), done[last].finish)
      none => job(drill, stretch, drill.staging, 0)
    })
  }

  done
}

// The crew neither travels nor works on this job before that minute.
pub spec fn waits_until(timed: Job, minute: Int) -> Bool {
  minute <= timed.start and every visit in timed.approach { minute <= visit.from }
}

pub spec fn take_turns(all_jobs: [Job]) -> Bool {
  every j in 0..all_jobs.size {
    every i in 0..j {
      all_jobs[i].crew != all_jobs[j].crew or waits_until(all_jobs[j], all_jobs[i].finish)
    }
  }
}

// The same rule as a crew would put it: whatever it's crossing or clearing at any one minute is
// the same cell.
pub proof fn one_place_at_a_time(drill: Exercise, stretches: [Stretch], minute: Int) {
  require plan.are_workable(drill, stretches)

  claim every a in jobs(drill, stretches) {
    every b in jobs(drill, stretches) {
      every here in a.approach + a.work {
        every there in b.approach + b.work {
          if a.crew == b.crew
              and here.from <= minute < here.until
              and there.from <= minute < there.until {
            here.cell == there.cell
          }
        }
      }
    }
  }
}

// The stretch that the same crew does just before this one.
pub fn previous(stretches: [Stretch], index: Size) -> Size? {
  stretches[..index].find_last_where(other => other.crew == stretches[index].crew)
}

fn job(drill: Exercise, stretch: Stretch, from: Cell, free_at: Int) -> Job {
  proved require plan.is_workable(drill, stretch), travel.can_reach(drill, from, stretch.cells[0])

  claim carries_out(result, stretch) and waits_until(result, free_at)
  claim keeps_pace(drill, result) and sets_out(drill, result, stretch, from, free_at)
  claim has_no_gaps(result)

  way_in = travel.route(drill, from, stretch.cells[0]) else panic("the stretch has a flaw")
  (approach, start) = pass_along(drill, way_in, free_at, pace: none)
  (work, finish) = pass_along(drill, stretch.cells, start, pace: drill.crews[stretch.crew].pace)
  (way_out, _) = pass_along(drill, stretch.retreat, finish, pace: none)
  var retreat: List<Visit> = [Visit { cell: stretch.end(), from: finish, until: finish }]
  retreat += way_out
  Job { crew: stretch.crew, approach, start, work, finish, retreat }
}

// Visits the cells in turn, clearing them if there's a `pace`. Also returns the minute when that
// ends.
fn pass_along(drill: Exercise, cells: [Cell], start: Int, pace: Pace?) -> (List<Visit>, Int) {
  proved require every cell in cells { travel.is_open(drill, cell) }

  claim goes_through(result.0, cells, start, result.1)
  claim fills(drill, result.0, start, result.1, pace else 0)

  var visits = List<Visit>(), now = start
  for cell in cells {
    until = now + minutes_in(drill, cell, pace)
    visits.push(Visit { cell, from: now, until })
    now = until
  }

  (visits, now)
}

// Clearing a cell is never quicker than just crossing it.
fn minutes_in(drill: Exercise, cell: Cell, pace: Pace?) -> StepMinutes {
  proved require travel.is_open(drill, cell)

  terrain = drill.terrain(cell) else panic("the stretch has a flaw")
  crossing = terrain.travel_minutes else panic("the stretch has a flaw")
  if pace is some(in_grass) { max(crossing, in_grass * terrain.effort) } else { crossing }
}

// The job has its crew in this cell at this minute, or left it there when its retreat ended.
pub spec fn is_at(timed: Job, cell: Cell, minute: Int) -> Bool {
  (timed.retreat.last() is some(last) and last.cell == cell and last.until <= minute)
    or any visit in timed.approach + timed.work + timed.retreat {
      visit.cell == cell and visit.from <= minute < visit.until
    }
}

// Each visit begins as the one before it ends, from the way in to the end of the retreat.
pub spec fn has_no_gaps(timed: Job) -> Bool {
  visits = timed.approach + timed.work + timed.retreat
  timed.retreat.size > 0 and every i in 1..visits.size { visits[i].from == visits[i - 1].until }
}

// Where the plan has a crew at this minute. It only takes the retreat from its last stretch.
pub fn position(drill: Exercise, all_jobs: [Job], crew: Size, minute: Int) -> Cell {
  claim if every timed in all_jobs { timed.crew != crew } {
    result == drill.staging
  } else if every timed in all_jobs { has_no_gaps(timed) } {
    any timed in all_jobs { timed.crew == crew and is_at(timed, result, minute) }
  }

  own = all_jobs.filter(each => each.crew == crew)
  current = own.first_where(each => minute < each.finish) else own.last() else return drill.staging
  visits = current.approach + current.work + current.retreat
  visits.last_where(visit => visit.from <= minute)?.cell else panic("a timetable has no gaps")
}

// Crews keep their timetables and ways in, whatever the wind changes to and wherever embers land.
pub proof fn ignores_the_fire(drill: Exercise, other: Exercise, stretches: [Stretch]) {
  require plan.are_workable(drill, stretches), plan.are_workable(other, stretches)
  require other == Exercise { ..drill, changes: other.changes, spots: other.spots }

  claim jobs(drill, stretches) == jobs(other, stretches)
}
