import ./fixtures { at, drawn, drill_on, fenced_plan, long_lane, random_plan }
import ./model

test "a stretch that's finished in time stops the fire" {
  played = play(drill_on("*....@"), [drawn(0, at(2, 0), "")])
  expect played.holds == [true]
  expect played.arrivals.get(at(2, 0)) == 20 and not played.arrivals.has(at(3, 0))
}

test "a stretch that's finished in the minute that the fire arrives is too late" {
  // The fire gets to the second cell at minute 8.
  just_in_time = play(drill_on("*..=@"), [drawn(0, at(1, 0), "")])
  expect just_in_time.jobs[0].finish == 7 and just_in_time.holds == [true]
  tied = play(drill_on("*...@"), [drawn(0, at(1, 0), "")])
  expect tied.jobs[0].finish == 8 and tied.holds == [false]
}

test "the cleared part of an unfinished stretch doesn't even slow the fire" {
  drill = drill_on("*....@")
  played = play(drill, [drawn(1, at(2, 0), "E")])
  expect played.jobs[0].work[0].until == 16 and played.arrivals.get(at(2, 0)) == 20
  expect played.holds == [false] and played.arrivals == play(drill, []).arrivals
}

test "a quick stretch shelters a slow one, but only if it holds itself" {
  drill = drill_on("*......@")
  slow = drawn(1, at(6, 0), "WWW")
  expect play(drill, [slow, drawn(0, at(2, 0), "")]).holds == [true, true]
  expect play(drill, [slow, drawn(0, at(1, 0), "")]).holds == [false, false]
}

test "a crew that the fire has beaten clears nothing more" {
  drill = drill_on("*......@")
  far = drawn(0, at(6, 0), "")
  expect play(drill, [far]).holds == [true]
  expect play(drill, [drawn(0, at(1, 0), ""), far]).holds == [false, false]
}

test "a crew can't clear a stretch by driving through the fire to it" {
  expect play(drill_on(".....*@"), [drawn(0, at(0, 0), "")]).holds == [false]
}

test "the outcome matches a minute-by-minute model" (seed: u64) {
  (drill, stretches) = each(random_plan(seed), fenced_plan(seed))
  played = play(drill, stretches)
  night = model.night(drill, stretches)
  expect (played.holds, played.arrivals) == (night.finished, night.arrivals)
}

test "rubbing out the unfinished stretches changes no arrival minute" (seed: u64) {
  (drill, stretches) = random_plan(seed)
  played = play(drill, stretches)
  var finished = List<Stretch>()
  for index, stretch in stretches {
    if played.holds[index] { finished.push(stretch) }
  }

  expect play(drill, finished).arrivals == played.arrivals
}

test "it doesn't matter which crew's stretches were drawn first" (seed: u64) {
  (drill, stretches) = random_plan(seed)
  by_crew = stretches.sorted_by(stretch => stretch.crew)
  expect play(drill, by_crew).arrivals == play(drill, stretches).arrivals
}

test "the random plans often both turn the fire and lose a stretch" {
  var mixed = 0
  for seed in 0..100 {
    (drill, stretches) = random_plan(u64(seed))
    played = play(drill, stretches)
    if played.holds.has(false) and played.arrivals != play(drill, []).arrivals { mixed += 1 }
  }

  expect mixed >= 20
}

test "a wind change alters no timetable, and nothing of the fire until after its minute" (
  seed: u64,
) {
  (drill, stretches) = each(random_plan(seed), fenced_plan(seed))
  played = play(drill, stretches)
  for change in drill.changes {
    others = drill.changes.filter(other => other != change)
    without = play(Exercise { ..drill, changes: others }, stretches)
    expect without.jobs == played.jobs
    expect so_far(without.arrivals, change.minute) == so_far(played.arrivals, change.minute)
  }
}

fn so_far(take arrivals: Arrivals, until: Int) -> Arrivals {
  arrivals.retain((_, minute) => minute <= until)
  arrivals
}

test "no plan brings the fire anywhere sooner than an empty plan" (seed: u64) {
  (drill, stretches) = each(random_plan(seed), fenced_plan(seed))
  unopposed = play(drill, []).arrivals
  expect play(drill, stretches).arrivals.all((cell, minute) => unopposed[cell] <= minute)
}

test "the random wind changes often decide whether a stretch is finished" {
  var decided = 0
  for seed in 0..200 {
    (drill, stretches) = random_plan(u64(seed))
    steady = Exercise { ..drill, changes: [] }
    if play(drill, stretches).holds != play(steady, stretches).holds { decided += 1 }
  }

  expect decided >= 10
}

test "embers lose a stretch up to the minute that it's finished, and after that stop there" {
  stretch = drawn(0, at(3, 0), "W")
  early = play(long_lane("change: 1 E 20\nspot: 11 4,1"), [stretch])
  expect early.jobs[0].finish == 11 and early.holds == [false]
  expect early.arrivals.get(at(2, 0)) == 15
  late = play(long_lane("change: 1 E 20\nspot: 12 4,1"), [stretch])
  expect late.holds == [true] and late.arrivals.get(at(3, 0)) == 12
  expect not late.arrivals.has(at(4, 0))
}

test "embers can cut off a crew's way in" {
  stretch = drawn(0, at(3, 0), "")
  expect play(long_lane("spot: 2 7,1"), [stretch]).holds == [false]
  expect play(long_lane("spot: 3 7,1"), [stretch]).holds == [true]
}

test "a spot fire alters no timetable, nothing before its minute, and delays nothing" (seed: u64) {
  (drill, stretches) = each(random_plan(seed), fenced_plan(seed))
  played = play(drill, stretches)
  for spot in drill.spots {
    others = drill.spots.filter(other => other != spot)
    without = play(Exercise { ..drill, spots: others }, stretches)
    expect without.jobs == played.jobs
    expect so_far(without.arrivals, spot.minute - 1) == so_far(played.arrivals, spot.minute - 1)
    expect without.arrivals.all((cell, minute) => played.arrivals[cell] <= minute)
  }
}

test "the random spot fires often lose a stretch, or land on a finished one or on safe ground" {
  var lost = 0, on_firebreak = 0, on_safe_ground = 0
  for seed in 0..300 {
    (drill, stretches) = random_plan(u64(seed))
    played = play(drill, stretches)
    if played.holds != play(Exercise { ..drill, spots: [] }, stretches).holds { lost += 1 }
    on_firebreak += drill.spots.count(spot => played.firebreaks.has(spot.cell))
    on_safe_ground += drill.spots.count(spot => drill.terrain(spot.cell) == :safe)
  }

  expect lost >= 10 and on_firebreak >= 10 and on_safe_ground >= 10
}
