// Finds the earliest minute at which something that spreads from one cell gets to each other cell.
// This is Dijkstra's algorithm.
import ./grid { Cell, Direction }

pub type StepMinutes = Int where it >= 1

// A cell that's never reached has no entry.
pub type Arrivals = Map<Cell, Int>

data Reached { cell: Cell, minute: Int }

fn is_sooner(a: Reached, b: Reached) -> Bool { a.minute < b.minute }

// `Cell.step`, for any numbers.
pub spec fn leads_to(from: Cell, direction: Direction, to: Cell) -> Bool {
  to.x == from.x + direction.dx and to.y == from.y + direction.dy
}

// The neighbor in that direction is reached by this minute.
pub spec fn passes_on(
  arrivals: Arrivals,
  from: Cell,
  direction: Direction,
  by_minute: Int,
) -> Bool {
  every to: Cell {
    if leads_to(from, direction, to) { arrivals.get(to) is some(minute) and minute <= by_minute }
  }
}

// The first `count` directions have been followed from this cell.
pub spec fn has_tried(
  arrivals: Arrivals,
  cell: Cell,
  minute: Int,
  count: Int,
  step_minutes: fn(Cell, Direction) -> StepMinutes?,
) -> Bool {
  every way: Direction {
    if Int(way) < count and step_minutes(cell, way) is some(delay) {
      passes_on(arrivals, cell, way, minute + delay)
    }
  }
}

// Each cell but the start is reached by a step from a neighbor, and no sooner than that takes.
pub spec fn comes_from(
  arrivals: Arrivals,
  start: Cell,
  step_minutes: fn(Cell, Direction) -> StepMinutes?,
) -> Bool {
  arrivals.get(start) == 0 and every to, minute in arrivals {
    to == start
      or (minute > 0 and any cell, before in arrivals {
        any way: Direction {
          leads_to(cell, way, to)
            and step_minutes(cell, way) is some(delay)
            and before + delay <= minute
        }
      })
  }
}

// The search had got to its goal by this minute.
pub spec fn is_beyond(arrivals: Arrivals, goal: Cell?, minute: Int) -> Bool {
  goal is some(cell) and arrivals.get(cell) is some(reached) and reached <= minute
}

// `step_minutes` says how long it takes to get from a cell to its neighbor, or none if it can't.
// With a `goal`, the search stops there, and the minutes for cells beyond it may be too late.
pub fn earliest(
  start: Cell,
  goal: Cell?,
  step_minutes: fn(Cell, Direction) -> StepMinutes?,
) -> Arrivals {
  claim comes_from(result, start, step_minutes)
  claim every cell, minute in result {
    is_beyond(result, goal, minute) or has_tried(result, cell, minute, 8, step_minutes)
  }

  var arrivals = Map<Cell, Int>(), front = Heap<Reached>()
  arrivals[start] = 0
  front.push(Reached { cell: start, minute: 0 }, is_sooner)
  while front.pop(is_sooner) is some(from) {
    invariant is_heap(front.items(), is_sooner)
    invariant comes_from(arrivals, start, step_minutes)
    invariant every cell, minute in arrivals {
      is_queued(front, cell, minute) or has_tried(arrivals, cell, minute, 8, step_minutes)
    }

    // A quicker way to this cell has been found since it was queued.
    if arrivals.get(from.cell) != from.minute { continue }
    if goal == from.cell { break }

    for tried, direction in Direction.all {
      invariant is_heap(front.items(), is_sooner)
      invariant comes_from(arrivals, start, step_minutes) and arrivals.get(from.cell) == from.minute
      invariant has_tried(arrivals, from.cell, from.minute, tried, step_minutes)
      invariant every cell, minute in arrivals {
        cell == from.cell
          or is_queued(front, cell, minute)
          or has_tried(arrivals, cell, minute, 8, step_minutes)
      }

      minutes = step_minutes(from.cell, direction) else continue
      next = Reached { cell: from.cell.step(direction), minute: from.minute + minutes }
      if arrivals.get(next.cell) is some(known) and known <= next.minute { continue }
      arrivals[next.cell] = next.minute
      front.push(next, is_sooner)
    }
  }

  arrivals
}

spec fn is_queued(front: Heap<Reached>, cell: Cell, minute: Int) -> Bool {
  any item in front.items() { item.cell == cell and item.minute == minute }
}
