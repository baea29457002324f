import ./fixtures { at, drawn, drill_on, random_plan }

test "a stretch that's finished in time stops the fire" {
  played = play(drill_on("*....@"), [drawn(0, at(2, 0), "")])
  expect played.holds == [true]
  expect played.arrivals.get(at(2, 0)) == 20 and not played.arrivals.has(at(3, 0))
}

test "a stretch that's finished in the minute that the fire arrives is too late" {
  // The fire gets to the second cell at minute 8.
  just_in_time = play(drill_on("*..=@"), [drawn(0, at(1, 0), "")])
  expect just_in_time.jobs[0].finish == 7 and just_in_time.holds == [true]
  tied = play(drill_on("*...@"), [drawn(0, at(1, 0), "")])
  expect tied.jobs[0].finish == 8 and tied.holds == [false]
}

test "the cleared part of an unfinished stretch doesn't even slow the fire" {
  drill = drill_on("*....@")
  played = play(drill, [drawn(1, at(2, 0), "E")])
  expect played.jobs[0].work[0].until == 16 and played.arrivals.get(at(2, 0)) == 20
  expect played.holds == [false] and played.arrivals == play(drill, []).arrivals
}

test "a quick stretch shelters a slow one, but only if it holds itself" {
  drill = drill_on("*......@")
  slow = drawn(1, at(6, 0), "WWW")
  expect play(drill, [slow, drawn(0, at(2, 0), "")]).holds == [true, true]
  expect play(drill, [slow, drawn(0, at(1, 0), "")]).holds == [false, false]
}

test "a crew that the fire has beaten clears nothing more" {
  drill = drill_on("*......@")
  far = drawn(0, at(6, 0), "")
  expect play(drill, [far]).holds == [true]
  expect play(drill, [drawn(0, at(1, 0), ""), far]).holds == [false, false]
}

test "a crew can't clear a stretch by driving through the fire to it" {
  expect play(drill_on(".....*@"), [drawn(0, at(0, 0), "")]).holds == [false]
}

fn model_crossing(drill: Exercise, still_air: Int, dx: Int, dy: Int) -> Int {
  from = drill.wind.from
  lengths = F64((dx * dx + dy * dy) * (from.dx * from.dx + from.dy * from.dy)).sqrt()
  downwind = F64(0 - dx * from.dx - dy * from.dy) / lengths
  faster = if downwind > 0.9 { 10 } else if downwind > 0.1 { 5 } else { 0 }
  slower = if downwind < -0.9 { 5 } else if downwind < -0.1 { 3 } else { 0 }
  distance = still_air * (if dx * dy == 0 { 100 } else { 141 }) * (100 + slower * drill.wind.speed)
  var minutes = 1
  while minutes * 100 * (100 + faster * drill.wind.speed) < distance { minutes += 1 }
  minutes
}

// Lives through the night a minute at a time, and never looks ahead. The fire moves first.
fn model(drill: Exercise, jobs: [Job]) -> (List<Bool>, Arrivals) {
  var arrivals = Map<Cell, Int>(), cleared = Set<Cell>(), withdrawn = Set<Size>()
  var finished = List.filled(jobs.size, false), sparks: List<(Cell, Int)> = [(drill.ignition, 0)]
  var now = 0
  while not sparks.is_empty() or jobs.any(job => job.finish >= now) {
    for (cell, _) in sparks.filter(spark => spark.1 == now) {
      terrain = drill.terrain(cell)
      if arrivals.has(cell) or terrain == :safe { continue }
      arrivals[cell] = now
      still_air = terrain?.burn_minutes else continue
      if cleared.has(cell) { continue }
      for dx in -1..=1 {
        for dy in -1..=1 {
          if dx == 0 and dy == 0 { continue }
          sparks.push(
            (at(cell.x + dx, cell.y + dy), now + model_crossing(drill, still_air, dx, dy))
          )
        }
      }
    }

    for index, job in jobs {
      is_cut_off = job.approach.any(visit => visit.until == now and arrivals.has(visit.cell))
      is_overrun =
        job.start <= now <= job.finish and job.work.any(visit => arrivals.has(visit.cell))
      if is_cut_off or is_overrun { _ = withdrawn.add(job.crew) }
      if now == job.finish and not withdrawn.has(job.crew) {
        finished[index] = true
        cleared.extend(job.work.map(visit => visit.cell))
      }
    }

    sparks.retain(spark => spark.1 > now)
    now += 1
  }

  (finished, arrivals)
}

test "the outcome matches a minute-by-minute model" (seed: u64) {
  (drill, stretches) = random_plan(seed)
  played = play(drill, stretches)
  expect (played.holds, played.arrivals) == model(drill, played.jobs)
}

test "rubbing out the unfinished stretches changes no arrival minute" (seed: u64) {
  (drill, stretches) = random_plan(seed)
  played = play(drill, stretches)
  var finished = List<Stretch>()
  for index, stretch in stretches {
    if played.holds[index] { finished.push(stretch) }
  }

  expect play(drill, finished).arrivals == played.arrivals
}

test "it doesn't matter which crew's stretches were drawn first" (seed: u64) {
  (drill, stretches) = random_plan(seed)
  by_crew = stretches.sorted_by(stretch => stretch.crew)
  expect play(drill, by_crew).arrivals == play(drill, stretches).arrivals
}

test "the random plans often both turn the fire and lose a stretch" {
  var mixed = 0
  for seed in 0..100 {
    (drill, stretches) = random_plan(u64(seed))
    played = play(drill, stretches)
    if played.holds.has(false) and played.arrivals != play(drill, []).arrivals { mixed += 1 }
  }

  expect mixed >= 20
}
