// Finds the earliest minute at which something that spreads from one cell gets to each other cell.
// This is Dijkstra's algorithm.
import ./grid { Cell, Direction }

pub type StepMinutes = Int where it >= 1

// A cell that's never reached has no entry.
pub type Arrivals = Map<Cell, Int>

data Reached { cell: Cell, minute: Int }

fn is_sooner(a: Reached, b: Reached) -> Bool { a.minute < b.minute }

// `step_minutes` says how long it takes to get from a cell to its neighbor, or none if it can't.
// With a `goal`, the search stops there, and the minutes for cells beyond it may be too late.
pub fn earliest(
  start: Cell,
  goal: Cell?,
  step_minutes: fn(Cell, Direction) -> StepMinutes?,
) -> Arrivals {
  var arrivals = Map<Cell, Int>(), front = Heap<Reached>()
  arrivals[start] = 0
  front.push(Reached { cell: start, minute: 0 }, is_sooner)
  while front.pop(is_sooner) is some(from) {
    // A quicker way to this cell has been found since it was queued.
    if arrivals.get(from.cell) != from.minute { continue }
    if goal == from.cell { break }

    for direction in Direction.all {
      minutes = step_minutes(from.cell, direction) else continue
      next = Reached { cell: from.cell.step(direction), minute: from.minute + minutes }
      if arrivals.get(next.cell) is some(known) and known <= next.minute { continue }
      arrivals[next.cell] = next.minute
      front.push(next, is_sooner)
    }
  }

  arrivals
}
