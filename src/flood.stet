// Finds the earliest minute at which something that spreads from one cell gets to each other cell.
// This is Dijkstra's algorithm.
import ./grid { Cell, Direction }

pub type StepMinutes = Int where it >= 1

// A cell that's never reached has no entry.
pub type Arrivals = Map<Cell, Int>

data Reached { cell: Cell, minute: Int }

fn is_sooner(a: Reached, b: Reached) -> Bool { a.minute < b.minute }

// `Cell.step`, for any numbers.
pub spec fn leads_to(from: Cell, direction: Direction, to: Cell) -> Bool {
  to.x == from.x + direction.dx and to.y == from.y + direction.dy
}

// The neighbor in that direction is reached by this minute.
pub spec fn passes_on(
  arrivals: Arrivals,
  from: Cell,
  direction: Direction,
  by_minute: Int,
) -> Bool {
  any to, minute in arrivals { leads_to(from, direction, to) and minute <= by_minute }
}

// `step_minutes` says how long it takes to get from a cell to its neighbor, or none if it can't.
// With a `goal`, the search stops there, and the minutes for cells beyond it may be too late.
pub fn earliest(
  start: Cell,
  goal: Cell?,
  step_minutes: fn(Cell, Direction) -> StepMinutes?,
) -> Arrivals {
  claim result.get(start) == 0

  // No step that can be taken is missed or delayed.
  claim if goal is none {
    every cell, minute in result {
      every way: Direction {
        if step_minutes(cell, way) is some(delay) { passes_on(result, cell, way, minute + delay) }
      }
    }
  }

  // Every other cell is reached by a step from a neighbor, and no sooner than that takes.
  claim every to, minute in result {
    to == start or any cell, before in result {
      any way: Direction {
        leads_to(cell, way, to)
          and step_minutes(cell, way) is some(delay)
          and before + delay <= minute
      }
    }
  }

  var arrivals = Map<Cell, Int>(), front = Heap<Reached>()
  arrivals[start] = 0
  front.push(Reached { cell: start, minute: 0 }, is_sooner)
  while front.pop(is_sooner) is some(from) {
    invariant arrivals.get(start) == 0 and every _, minute in arrivals { minute >= 0 }
    invariant every cell, minute in arrivals {
      front.items().has(Reached { cell, minute }) or every way: Direction {
        if step_minutes(cell, way) is some(delay) { passes_on(arrivals, cell, way, minute + delay) }
      }
    }

    invariant every to, minute in arrivals {
      to == start or any cell, before in arrivals {
        any way: Direction {
          leads_to(cell, way, to)
            and step_minutes(cell, way) is some(delay)
            and before + delay <= minute
        }
      }
    }

    // A quicker way to this cell has been found since it was queued.
    if arrivals.get(from.cell) != from.minute { continue }
    if goal == from.cell { break }

    for tried, direction in Direction.all {
      invariant arrivals.get(start) == 0 and every _, minute in arrivals { minute >= 0 }
      invariant every cell, minute in arrivals {
        front.items().has(Reached { cell, minute }) or every way: Direction {
          if step_minutes(cell, way) is some(delay) {
            passes_on(arrivals, cell, way, minute + delay)
              or (from == Reached { cell, minute } and Int(way) >= tried)
          }
        }
      }

      invariant arrivals.get(from.cell) == from.minute
      invariant every to, minute in arrivals {
        to == start or any cell, before in arrivals {
          any way: Direction {
            leads_to(cell, way, to)
              and step_minutes(cell, way) is some(delay)
              and before + delay <= minute
          }
        }
      }

      minutes = step_minutes(from.cell, direction) else continue
      next = Reached { cell: from.cell.step(direction), minute: from.minute + minutes }
      if arrivals.get(next.cell) is some(known) and known <= next.minute { continue }
      arrivals[next.cell] = next.minute
      front.push(next, is_sooner)
    }
  }

  arrivals
}
