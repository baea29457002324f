// The spread model. It uses only whole numbers, so every machine gives the same minutes.
part proofs/crossing, proofs/fire

import ./exercise { Exercise, Pace, Wind, WindChange }
import ./flood { Arrivals, StepMinutes }
import ./grid { Cell, Direction, Eighths }

// For each km/h of wind, the percent that's added to the fire's speed, and to its time. The angle
// is from where the wind comes from, so 4 is the head of the fire and 0 is its back.
table wind_effect(angle: Eighths) -> (u8, u8) {
  4 => (10, 0)
  3 => (5, 0)
  2 => (0, 0)
  1 => (0, 3)
  0 => (0, 5)
}

// No crossing takes this long in one wind, which shows that scaling one can't overflow.
const longest_crossing = 50_000

// The minutes for the fire to cross a cell and reach its neighbor, rounded up.
pub fn crossing_minutes(still_air: Pace, wind: Wind, direction: Direction) -> StepMinutes {
  claim result < longest_crossing

  (boost, drag) = wind_effect(direction.angle_to(wind.from))
  meters = if direction.is_diagonal() { 141 } else { 100 }
  (still_air * meters * (100 + wind.speed * drag)).ceil_div(100 * (100 + wind.speed * boost))
}

// The minute when a crossing that begins at `start` ends, given the first wind and its changes.
pub spec fn crossing_end(
  first: Wind,
  changes: [WindChange],
  still_air: Pace,
  way: Direction,
  start: Int,
) -> Int {
  claim result > start

  change = changes.last() else return start + crossing_minutes(still_air, first, way)
  whole = crossing_minutes(still_air, change.wind, way)
  if change.minute <= start { return start + whole }
  earlier = changes[..changes.size - 1]
  end = crossing_end(first, earlier, still_air, way, start)
  if end <= change.minute { return end }
  old_whole = crossing_minutes(still_air, earlier.last()?.wind else first, way)
  change.minute + ((end - change.minute) * whole).ceil_div(old_whole)
}

// The minutes for a crossing that begins at `start`. Each change on the way scales what's left.
fn minutes_from(drill: Exercise, still_air: Pace, direction: Direction, start: Int) -> StepMinutes {
  claim never panics
  claim terminates
  claim start + result == crossing_end(drill.wind, drill.changes, still_air, direction, start)

  // This is only for speed.
  if drill.changes.is_empty() { return crossing_minutes(still_air, drill.wind, direction) }

  past = drill.changes_by(start)
  var whole = crossing_minutes(still_air, drill.wind_after(past), direction)
  var now = start, left = whole
  for index in past..drill.changes.size {
    invariant whole == crossing_minutes(still_air, drill.wind_after(index), direction)
    invariant 1 <= left <= whole
    invariant now + left
      == crossing_end(drill.wind, drill.changes[..index], still_air, direction, start)
    invariant if index == past {
      now == start
    } else {
      now == drill.changes[index - 1].minute and -longest_crossing < start < now
    }

    change = drill.changes[index]
    if now <= change.minute - left {
      proof stays_ended(drill.wind, drill.changes, index, still_air, direction, start)
      break
    }

    new_whole = crossing_minutes(still_air, change.wind, direction)
    left = ((left - (change.minute - now)) * new_whole).ceil_div(whole)
    (now, whole) = (change.minute, new_whole)
  }

  now - start + left
}

// The fire arrives at the edge of a road, a creek or a firebreak, which is no place for a crew to
// be, and goes no further. It never arrives at safe ground.
fn step_minutes(
  drill: Exercise,
  firebreaks: Set<Cell>,
  from: Cell,
  direction: Direction,
  start: Int,
) -> StepMinutes? {
  claim never panics
  claim terminates
  claim match fuel(drill, firebreaks, from) {
    some(still_air) if drill.terrain(from.step(direction)) != :safe => result is some(minutes)
      and start + minutes == crossing_end(drill.wind, drill.changes, still_air, direction, start)
    else => result is none
  }

  still_air = try (try drill.terrain(from)).burn_minutes
  if firebreaks.has(from) or drill.terrain(from.step(direction)) == :safe { return none }
  minutes_from(drill, still_air, direction, start)
}

// The minutes that the fire takes to cross a cell in still air, or none if the cell doesn't burn.
spec fn fuel(drill: Exercise, firebreaks: Set<Cell>, cell: Cell) -> Pace? {
  if firebreaks.has(cell) { none } else { drill.terrain(cell)?.burn_minutes }
}

// Every cell that burns passes the fire on, without delay, to each neighbor that isn't safe ground.
pub spec fn is_never_held_up(drill: Exercise, firebreaks: Set<Cell>, arrivals: Arrivals) -> Bool {
  every cell, minute in arrivals {
    every way: Direction {
      if fuel(drill, firebreaks, cell) is some(still_air)
          and drill.terrain(cell.step(way)) != :safe {
        flood.passes_on(
          arrivals,
          cell,
          way,
          crossing_end(drill.wind, drill.changes, still_air, way, minute),
        )
      }
    }
  }
}

// Embers land in this cell at this minute.
pub spec fn has_embers(drill: Exercise, cell: Cell, minute: Int) -> Bool {
  any spot in drill.spots { spot.cell == cell and spot.minute == minute }
}

// The fire starts at minute 0, and is wherever embers land by their minute, except on safe ground.
pub spec fn is_lit(drill: Exercise, arrivals: Arrivals) -> Bool {
  arrivals.get(drill.ignition) == 0 and every spot in drill.spots {
    drill.terrain(spot.cell) == :safe
      or (arrivals.get(spot.cell) is some(minute) and minute <= spot.minute)
  }
}

// The fire only ever comes from embers, or a neighbor that burns and has had time to burn across.
pub spec fn never_jumps(drill: Exercise, firebreaks: Set<Cell>, arrivals: Arrivals) -> Bool {
  every to, minute in arrivals {
    to == drill.ignition or has_embers(drill, to, minute) or any cell, before in arrivals {
      any way: Direction {
        flood.leads_to(cell, way, to)
          and fuel(drill, firebreaks, cell) is some(still_air)
          and crossing_end(drill.wind, drill.changes, still_air, way, before) <= minute
      }
    }
  }
}

// A crew that has retreated can stay where it is for good.
pub spec fn spares_safe_ground(drill: Exercise, arrivals: Arrivals) -> Bool {
  every cell, _ in arrivals { drill.terrain(cell) != :safe }
}

// Where the fire starts and where embers land, with the first minute for each cell. Embers on safe
// ground go out, since every retreat relies on the fire never being there.
fn sources(drill: Exercise) -> Arrivals {
  claim is_lit(drill, result) and spares_safe_ground(drill, result)
  claim every cell, minute in result {
    minute >= 0 and (cell == drill.ignition or has_embers(drill, cell, minute))
  }

  var lit = Map<Cell, Int>()
  lit[drill.ignition] = 0
  for spot in drill.spots {
    if drill.terrain(spot.cell) == :safe { continue }
    lit[spot.cell] = min(spot.minute, lit.get(spot.cell) else spot.minute)
  }

  lit
}

// Returns when the fire arrives at each cell. Where it escapes, that includes the cells just off
// the map.
pub fn spread(drill: Exercise, firebreaks: Set<Cell>) -> Arrivals uses nothing {
  claim is_lit(drill, result)
  claim every _, minute in result { minute >= 0 }
  claim is_never_held_up(drill, firebreaks, result)
  claim never_jumps(drill, firebreaks, result)
  claim spares_safe_ground(drill, result)

  proof crossings_keep_order(drill)
  flood.earliest(
    sources(drill),
    goal: none,
    (from, direction, start) => step_minutes(drill, firebreaks, from, direction, start),
  )
}
