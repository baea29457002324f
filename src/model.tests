// A slow, plain version of the rules, for other tests to compare with. It has its own copy of every
// figure and calls none of the program's code, so that one slip can't change both.
import ./exercise { Exercise, Terrain, Wind }
import ./fixtures { at }
import ./flood { Arrivals }
import ./grid { Cell }
import ./plan { Stretch }
import ./timetable { Job, Visit }

pub fn ground(drill: Exercise, cell: Cell) -> Terrain? {
  is_on_map = 0 <= cell.y < drill.rows.size and 0 <= cell.x < drill.rows[0].size
  if is_on_map { drill.rows[cell.y][cell.x] } else { none }
}

pub table burn_minutes(terrain: Terrain?) -> Int? {
  some(:long_grass)            => 8
  some(:grass) or some(:house) => 12
  some(:scrub)                 => 18
  some(:forest)                => 30
  else                         => none
}

// The minutes to cross a cell, and the work of clearing it.
table going(terrain: Terrain?) -> (Int, Int)? {
  some(:road) or some(:safe)        => (1, 0)
  some(:grass) or some(:long_grass) => (2, 1)
  some(:house)                      => (2, 3)
  some(:scrub)                      => (3, 2)
  some(:forest)                     => (4, 4)
  else                              => none
}

// North, east, south and west.
fn neighbors(cell: Cell) -> List<Cell> {
  [at(cell.x, cell.y - 1), at(cell.x + 1, cell.y), at(cell.x, cell.y + 1), at(cell.x - 1, cell.y)]
}

// Sweeps the whole map until no cell has a quicker way.
pub fn way_in(drill: Exercise, from: Cell, to: Cell) -> List<Cell>? {
  var best = Map.of_pairs([(from, 0)])
  loop {
    before = copy best
    for cell, minute in before {
      for next in neighbors(cell) {
        (minutes, _) = going(ground(drill, next)) else continue
        best[next] = min(minute + minutes, best.get(next) else Int.max_value())
      }
    }

    if best == before { break }
  }

  if not best.has(to) { return none }
  var way = List<Cell>(), cell = to
  while cell != from {
    way.insert(0, cell)
    cell = try neighbors(cell).filter(each => best.has(each)).min_by(each => best[each])
  }

  way
}

// A pace of 0 is for a crew that's only traveling.
fn visit_each(drill: Exercise, cells: [Cell], pace: Int, edit now: Int) -> List<Visit> {
  cells.map(cell => {
    (travel, work) = going(ground(drill, cell)) else panic("a crew can't go there")
    from = now
    now += max(travel, pace * work)
    Visit { cell, from, until: now }
  })
}

// Follows each crew with its own watch.
pub fn jobs(drill: Exercise, stretches: [Stretch]) -> List<Job> {
  var crews = List.filled(drill.crews.size, (drill.staging, 0))
  stretches.map(stretch => {
    var stands = crews[stretch.crew].0, now = crews[stretch.crew].1
    way = way_in(drill, stands, stretch.cells[0]) else panic("a crew can't get there")
    approach = visit_each(drill, way, 0, edit now)
    start = now
    work = visit_each(drill, stretch.cells, drill.crews[stretch.crew].pace, edit now)
    finish = now
    stands = stretch.cells[stretch.cells.size - 1]
    crews[stretch.crew] = (stands, finish)
    var retreat: List<Visit> = [Visit { cell: stands, from: finish, until: finish }]
    retreat += visit_each(drill, stretch.retreat, 0, edit now)
    Job { crew: stretch.crew, approach, start, work, finish, retreat }
  })
}

// The crew's cell in each minute from 0. It stays in the last one.
pub fn trail(drill: Exercise, all_jobs: [Job], crew: Size) -> List<Cell> {
  own = all_jobs.filter(job => job.crew == crew)
  last = own.last() else return [drill.staging]
  visits = own.flat_map(job => job.approach + job.work) + last.retreat
  visits.flat_map(visit => List.filled(visit.until - visit.from, visit.cell))
}

pub fn crossing(wind: Wind, still_air: Int, dx: Int, dy: Int) -> Int {
  from = wind.from
  lengths = F64((dx * dx + dy * dy) * (from.dx * from.dx + from.dy * from.dy)).sqrt()
  downwind = F64(0 - dx * from.dx - dy * from.dy) / lengths
  faster = if downwind > 0.9 { 10 } else if downwind > 0.1 { 5 } else { 0 }
  slower = if downwind < -0.9 { 5 } else if downwind < -0.1 { 3 } else { 0 }
  distance = still_air * (if dx * dy == 0 { 100 } else { 141 }) * (100 + slower * wind.speed)
  var minutes = 1
  while minutes * 100 * (100 + faster * wind.speed) < distance { minutes += 1 }
  minutes
}

// The fire on its way to a neighbor, with the minutes that it has left.
data Spark { to: Cell, left: Int, still_air: Int, dx: Int, dy: Int }

fn Spark.turn(edit self, old_wind: Wind, new_wind: Wind) {
  product = @left * crossing(new_wind, @still_air, @dx, @dy)
  divisor = crossing(old_wind, @still_air, @dx, @dy)
  @left = product / divisor + if product % divisor == 0 { 0 } else { 1 }
}

// `finished` has an item for each job.
pub data Night {
  drill: Exercise,
  jobs: List<Job>,
  finished: List<Bool>,
  arrivals: Arrivals,
  burnt: List<Cell>,
}

// Lives through the night a minute at a time, and never looks ahead. The fire moves first.
pub fn night(drill: Exercise, stretches: [Stretch]) -> Night {
  all_jobs = jobs(drill, stretches)
  var arrivals = Map<Cell, Int>(), cleared = Set<Cell>(), withdrawn = Set<Size>()
  var finished = List.filled(all_jobs.size, false)
  var sparks: List<Spark> = [Spark { to: drill.ignition, left: 0, still_air: 0, dx: 0, dy: 0 }]
  var now = 0, wind = drill.wind, burnt = List<Cell>()
  while not sparks.is_empty()
      or all_jobs.any(job => job.finish >= now)
      or drill.spots.any(spot => spot.minute >= now) {
    reached = sparks.filter(spark => spark.left == 0).map(spark => spark.to)
      + drill.spots.filter(spot => spot.minute == now).map(spot => spot.cell)
    sparks.retain(spark => spark.left > 0)
    if drill.changes.first_where(each => each.minute == now) is some(change) {
      for edit spark in sparks { spark.turn(wind, change.wind) }
      wind = change.wind
    }

    for cell in reached {
      terrain = ground(drill, cell)
      if arrivals.has(cell) or terrain == :safe { continue }
      arrivals[cell] = now
      still_air = burn_minutes(terrain) else continue
      if cleared.has(cell) { continue }
      burnt.push(cell)
      for dx in -1..=1 {
        for dy in -1..=1 {
          if dx == 0 and dy == 0 { continue }
          left = crossing(wind, still_air, dx, dy)
          sparks.push(Spark { to: at(cell.x + dx, cell.y + dy), left, still_air, dx, dy })
        }
      }
    }

    for index, job in all_jobs {
      is_cut_off = job.approach.any(visit => visit.until == now and arrivals.has(visit.cell))
      is_overrun =
        job.start <= now <= job.finish and job.work.any(visit => arrivals.has(visit.cell))
      if is_cut_off or is_overrun { _ = withdrawn.add(job.crew) }
      if now == job.finish and not withdrawn.has(job.crew) {
        finished[index] = true
        cleared.extend(job.work.map(visit => visit.cell))
      }
    }

    for edit spark in sparks { spark.left -= 1 }
    now += 1
  }

  Night { drill, jobs: all_jobs, finished, arrivals, burnt }
}

pub fn Night.houses(self) -> Int { @burnt.count(cell => ground(@drill, cell) == :house) }

pub fn Night.is_contained(self) -> Bool {
  @burnt.all(cell => 0 < cell.x < @drill.rows[0].size - 1 and 0 < cell.y < @drill.rows.size - 1)
}

// The fewest minutes between the crew being done with one of these cells and the fire arriving.
pub fn Night.spare(self, visits: [Visit], done_at: Int? = none) -> Int? {
  reached = visits.filter(visit => @arrivals.has(visit.cell))
  reached.map(visit => @arrivals[visit.cell] - (done_at else visit.until)).min()
}

pub fn Night.has_retreat(self, job: Job) -> Bool {
  ground(@drill, job.retreat[job.retreat.size - 1].cell) == :safe
}

// Traces the crew's steps backward until it finds one that cleared something.
pub fn Night.way_back(self, job: Job) -> List<Visit> {
  var visits = copy job.retreat
  for visit in job.work.reversed() {
    visits.insert(0, visit)
    if burn_minutes(ground(@drill, visit.cell)) is not none { break }
  }

  visits
}

pub fn Night.has_margin(self, job: Job) -> Bool {
  least = @spare(@way_back(job)) else return true
  least >= max(@drill.margin, 1)
}

// What's said of a plan that isn't empty.
pub fn Night.verdict(self) -> Str {
  if @finished.has(false) or not @jobs.all(job => @has_retreat(job) and @has_margin(job)) {
    return "fails"
  }

  worked = @jobs.flat_map(job => job.work)
  is_bare = worked.all(visit => ground(@drill, visit.cell) is some(:road | :safe))
  if is_bare { "clears nothing" } else { "passes" }
}

// The color and the sign for so many minutes to spare: red, yellow, green or cyan.
pub fn Night.look(self, spare: Int?) -> (u8, Char) {
  minutes = spare else return (51, ' ')
  if minutes < 1 { (196, '!') } else if minutes < @drill.margin { (220, '?') } else { (46, ' ') }
}
