// Finds the earliest minute at which something that spreads from some cells gets to each cell.
// This is Dijkstra's algorithm.
import ./grid { Cell, Direction }

pub type StepMinutes = Int where it >= 1

// A cell that's never reached has no entry.
pub type Arrivals = Map<Cell, Int>

data Reached { cell: Cell, minute: Int }

fn is_sooner(a: Reached, b: Reached) -> Bool { a.minute < b.minute }

// `Cell.step`, for any numbers.
pub spec fn leads_to(from: Cell, direction: Direction, to: Cell) -> Bool {
  to.x == from.x + direction.dx and to.y == from.y + direction.dy
}

// The neighbor in that direction is reached by this minute.
pub spec fn passes_on(
  arrivals: Arrivals,
  from: Cell,
  direction: Direction,
  by_minute: Int,
) -> Bool {
  every to: Cell {
    if leads_to(from, direction, to) { arrivals.get(to) is some(minute) and minute <= by_minute }
  }
}

// The first `count` directions have been followed from this cell.
pub spec fn has_tried(
  arrivals: Arrivals,
  cell: Cell,
  minute: Int,
  count: Int,
  step_minutes: fn(Cell, Direction, Int) -> StepMinutes?,
) -> Bool {
  every way: Direction {
    if Int(way) < count and step_minutes(cell, way, minute) is some(delay) {
      passes_on(arrivals, cell, way, minute + delay)
    }
  }
}

// Each start is reached by its own minute. Any other arrival is by a step from a neighbor, which
// begins once that's reached, and no sooner than the step takes.
pub spec fn comes_from(
  arrivals: Arrivals,
  starts: Arrivals,
  step_minutes: fn(Cell, Direction, Int) -> StepMinutes?,
) -> Bool {
  is_no_later(starts, arrivals) and every to, minute in arrivals {
    starts.get(to) == minute
      or (minute > 0 and any cell, before in arrivals {
        any way: Direction {
          leads_to(cell, way, to) and any began: Int {
            before <= began
              and step_minutes(cell, way, began) is some(delay)
              and began + delay <= minute
          }
        }
      })
  }
}

// The search had got to its goal by this minute.
pub spec fn is_beyond(arrivals: Arrivals, goal: Cell?, minute: Int) -> Bool {
  goal is some(cell) and arrivals.get(cell) is some(reached) and reached <= minute
}

// It begins in each of `starts` at that cell's minute, unless it has got there already.
// `step_minutes` says how long it takes to get from a cell to its neighbor, starting at a given
// minute, or none if it can't. With a `goal`, the search stops there, and the minutes for cells
// beyond it may be too late. A step is only tried from a cell's earliest minute, so one that starts
// later mustn't end sooner.
pub fn earliest(
  starts: Arrivals,
  goal: Cell?,
  step_minutes: fn(Cell, Direction, Int) -> StepMinutes?,
) -> Arrivals {
  proved require every _, minute in starts { minute >= 0 }

  claim terminates
  claim comes_from(result, starts, step_minutes)
  claim every cell, minute in result {
    is_beyond(result, goal, minute) or has_tried(result, cell, minute, 8, step_minutes)
  }

  var arrivals = copy starts, front = Heap<Reached>()
  for cell, minute in starts { front.push(Reached { cell, minute }, is_sooner) }
  while front.pop(is_sooner) is some(from) {
    // Each round reaches a new cell, or reaches one sooner, or else shortens the queue.
    decreases (max_cells - arrivals.size, arrivals.values().sum(), front.size)
    invariant is_heap(front.items(), is_sooner)
    invariant comes_from(arrivals, starts, step_minutes)
    invariant every cell, minute in arrivals {
      is_queued(front, cell, minute) or has_tried(arrivals, cell, minute, 8, step_minutes)
    }

    // Without this, showing that the search ends takes a long search of the prover's own.
    invariant every _, minute in arrivals { minute >= 0 } and arrivals.values().sum() >= 0

    // A quicker way to this cell has been found since it was queued.
    if arrivals.get(from.cell) != from.minute { continue }
    if goal == from.cell { break }

    spec before = arrivals
    spec queued = front
    prove every cell, minute in before {
      cell == from.cell
        or is_queued(queued, cell, minute)
        or has_tried(before, cell, minute, 8, step_minutes)
    }

    step_from(from, edit arrivals, edit front, step_minutes)
    proof stays_tried(before, arrivals, step_minutes)
    prove every cell, minute in before {
      if is_queued(queued, cell, minute) { is_queued(front, cell, minute) }
    }

    prove every cell, minute in before {
      is_queued(front, cell, minute) or has_tried(arrivals, cell, minute, 8, step_minutes)
    }
  }

  arrivals
}

// Queues each neighbor that this cell is a quicker way to.
fn step_from(
  from: Reached,
  edit arrivals: Arrivals,
  edit front: Heap<Reached>,
  step_minutes: fn(Cell, Direction, Int) -> StepMinutes?,
) {
  proved require arrivals.get(from.cell) == from.minute and from.minute >= 0
  proved require is_heap(front.items(), is_sooner)

  claim has_tried(arrivals, from.cell, from.minute, 8, step_minutes)
  claim is_no_later(old arrivals, arrivals) and arrivals.get(from.cell) == from.minute
  claim every starts: Arrivals {
    if comes_from(old arrivals, starts, step_minutes) { comes_from(arrivals, starts, step_minutes) }
  }

  claim is_heap(front.items(), is_sooner)
  claim every item in (old front).items() { is_queued(front, item.cell, item.minute) }
  claim every cell, minute in arrivals {
    (old arrivals).get(cell) == minute or is_queued(front, cell, minute)
  }

  claim has_gained(old arrivals, arrivals)
    or (identical(old arrivals, arrivals) and front.size == old front.size)

  for tried, direction in Direction.all {
    invariant has_tried(arrivals, from.cell, from.minute, tried, step_minutes)
    invariant arrivals.get(from.cell) == from.minute
    invariant every starts: Arrivals {
      if comes_from(old arrivals, starts, step_minutes) {
        comes_from(arrivals, starts, step_minutes)
      }
    }

    minutes = step_minutes(from.cell, direction, from.minute) else continue
    next = Reached { cell: from.cell.step(direction), minute: from.minute + minutes }
    if arrivals.get(next.cell) is some(known) and known <= next.minute { continue }
    arrivals[next.cell] = next.minute
    front.push(next, is_sooner)
  }
}

// Every cell that `before` reaches, `after` reaches at least as soon.
pub spec fn is_no_later(before: Arrivals, after: Arrivals) -> Bool {
  every cell, minute in before { after.get(cell) is some(sooner) and sooner <= minute }
}

proof fn stays_tried(
  before: Arrivals,
  after: Arrivals,
  step_minutes: fn(Cell, Direction, Int) -> StepMinutes?,
) {
  require is_no_later(before, after)

  claim every cell, minute in before {
    if has_tried(before, cell, minute, 8, step_minutes) {
      has_tried(after, cell, minute, 8, step_minutes)
    }
  }
}

// The most that a Map can hold.
const max_cells = 1 << 32

spec fn has_gained(before: Arrivals, after: Arrivals) -> Bool {
  after.size > before.size
    or (after.size == before.size and after.values().sum() < before.values().sum())
}

spec fn is_queued(front: Heap<Reached>, cell: Cell, minute: Int) -> Bool {
  any item in front.items() { item.cell == cell and item.minute == minute }
}
