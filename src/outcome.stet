// Plays a plan against the fire: which stretches are finished in time, and when the fire arrives.
import ./exercise { Exercise }
import ./fire
import ./flood { Arrivals }
import ./grid { Cell }
import ./plan { Stretch }
import ./timetable { Job }

// `jobs` and `holds` have an item for each stretch. `firebreaks` has the cells of those that hold.
pub data Outcome { jobs: List<Job>, holds: List<Bool>, firebreaks: Set<Cell>, arrivals: Arrivals }

// Which stretches hold depends on the fire, and the fire depends on which hold. So this supposes
// that they all do, and drops those that are late until none is. Dropping one can only bring the
// fire sooner, so none comes back, and there's at most one round for each stretch.
pub fn play(drill: Exercise, stretches: [Stretch]) -> Outcome uses nothing {
  jobs = timetable.jobs(drill, stretches)
  var holds = List.filled(stretches.size, true)
  loop {
    firebreaks = held_cells(stretches, holds)
    arrivals = fire.spread(drill, firebreaks)
    in_time = finished_in_time(jobs, arrivals)
    if in_time == holds { return Outcome { jobs, holds, firebreaks, arrivals } }
    holds = in_time
  }
}

fn held_cells(stretches: [Stretch], holds: [Bool]) -> Set<Cell> {
  var cells = Set<Cell>()
  for index, stretch in stretches {
    if holds[index] { cells.extend(stretch.cells) }
  }

  cells
}

// A crew that the fire beats to one stretch never gets to its later ones.
fn finished_in_time(jobs: [Job], arrivals: Arrivals) -> List<Bool> {
  var in_time = List<Bool>(), beaten_crews = Set<Size>()
  for job in jobs {
    if not beats_fire(job, arrivals) { _ = beaten_crews.add(job.crew) }
    in_time.push(not beaten_crews.has(job.crew))
  }

  in_time
}

fn beats_fire(job: Job, arrivals: Arrivals) -> Bool {
  job.approach.all(visit => not is_reached_by(arrivals, visit.cell, visit.until))
    and job.work.all(visit => not is_reached_by(arrivals, visit.cell, job.finish))
}

pub fn is_reached_by(arrivals: Arrivals, cell: Cell, minute: Int) -> Bool {
  arrivals.get(cell) is some(arrival) and arrival <= minute
}

pub fn Outcome.last_arrival(self) -> Int {
  @arrivals.values().max() else panic("the fire always arrives where it starts")
}
