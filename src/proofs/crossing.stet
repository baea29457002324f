// Why a crossing that begins sooner never ends later, however its minutes are scaled and rounded.
part of fire

spec fn are_in_order(changes: [WindChange]) -> Bool {
  every j in 0..changes.size {
    every i in 0..j { changes[i].minute < changes[j].minute }
  }
}

// A crossing that has ended by one change is left alone by that and all the rest.
proof fn stays_ended(
  first: Wind,
  changes: [WindChange],
  index: Int,
  still_air: Pace,
  way: Direction,
  start: Int,
) {
  require 0 <= index <= changes.size
  require every i in index..changes.size {
    crossing_end(first, changes[..index], still_air, way, start) <= changes[i].minute
  }

  claim crossing_end(first, changes, still_air, way, start)
    == crossing_end(first, changes[..index], still_air, way, start)

  if index < changes.size {
    stays_ended(first, changes[..changes.size - 1], index, still_air, way, start)
  }
}

// After the last change, a crossing that has begun never has more than its whole minutes left.
proof fn is_within_whole(
  first: Wind,
  changes: [WindChange],
  still_air: Pace,
  way: Direction,
  start: Int,
  now: Int,
) {
  require are_in_order(changes), start <= now, every change in changes { change.minute <= now }

  claim crossing_end(first, changes, still_air, way, start)
    <= now + crossing_minutes(still_air, changes.last()?.wind else first, way)

  if changes.last() is some(change) and start < change.minute {
    is_within_whole(first, changes[..changes.size - 1], still_air, way, start, change.minute)
  }
}

proof fn never_overtakes(
  first: Wind,
  changes: [WindChange],
  still_air: Pace,
  way: Direction,
  early: Int,
  late: Int,
) {
  require are_in_order(changes), early <= late

  claim crossing_end(first, changes, still_air, way, early)
    <= crossing_end(first, changes, still_air, way, late)

  if changes.last() is some(change) {
    if change.minute <= late {
      is_within_whole(first, changes, still_air, way, early, late)
    } else {
      never_overtakes(first, changes[..changes.size - 1], still_air, way, early, late)
    }
  }
}

proof fn crossings_keep_order(drill: Exercise) {
  claim every still_air: Pace {
    every way: Direction {
      every early: Int {
        every late: Int {
          if early <= late {
            crossing_end(drill.wind, drill.changes, still_air, way, early)
              <= crossing_end(drill.wind, drill.changes, still_air, way, late)
          }
        }
      }
    }
  } by {
    never_overtakes(drill.wind, drill.changes, still_air, way, early, late)
  }
}

// The changes from `index` on can't decide whether or when a crossing ends by the first of them.
proof fn ignores_later(
  first: Wind,
  changes: [WindChange],
  index: Int,
  still_air: Pace,
  way: Direction,
  start: Int,
  until: Int,
) {
  require 0 <= index <= changes.size, every i in index..changes.size { until <= changes[i].minute }

  claim min(crossing_end(first, changes, still_air, way, start), until + 1)
    == min(crossing_end(first, changes[..index], still_air, way, start), until + 1)

  if index < changes.size {
    ignores_later(first, changes[..changes.size - 1], index, still_air, way, start, until)
  }
}
