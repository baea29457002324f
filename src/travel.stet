// How crews get about.
part proofs/travel

import ./exercise { Exercise, Pace }
import ./flood { Arrivals }
import ./grid { Cell, sides }

// The minutes that a crew spends crossing a cell, or none if it can't go there.
pub fn minutes(drill: Exercise, cell: Cell) -> Pace? { (try drill.terrain(cell)).travel_minutes }

// The cell is on the map, and isn't water.
pub spec fn is_open(drill: Exercise, cell: Cell) -> Bool {
  drill.terrain(cell) is some(terrain) and terrain != :water
}

// A crew at `from` can step through these cells in turn.
pub spec fn is_unbroken(drill: Exercise, from: Cell, cells: [Cell]) -> Bool {
  every i in 0..cells.size {
    is_open(drill, cells[i])
      and grid.share_a_side(cells[i], if i == 0 { from } else { cells[i - 1] })
  }
}

pub spec fn is_way(drill: Exercise, from: Cell, cells: [Cell], to: Cell) -> Bool {
  is_unbroken(drill, from, cells) and (cells.last() else from) == to
}

pub spec fn total_minutes(drill: Exercise, cells: [Cell]) -> Int {
  cells.sum(cell => drill.terrain(cell)?.travel_minutes else 0)
}

pub spec fn is_quickest(drill: Exercise, from: Cell, cells: [Cell], to: Cell) -> Bool {
  is_way(drill, from, cells, to) and every other: List<Cell> {
    if is_way(drill, from, other, to) { total_minutes(drill, cells) <= total_minutes(drill, other) }
  }
}

// Unlike a List, this can be any length, so two of them can be joined.
spec data Way { cells: List<Cell> }

pub spec fn can_reach(drill: Exercise, from: Cell, to: Cell) -> Bool {
  any way: Way { is_way(drill, from, way.cells, to) }
}

// Returns the cells of the quickest way, without `from` and with `to`, or none if water cuts it
// off.
pub fn route(drill: Exercise, from: Cell, to: Cell) -> List<Cell>? {
  claim if result is some(way) { is_quickest(drill, from, way, to) }
  claim (result is not none) == can_reach(drill, from, to)

  arrivals = flood.earliest(Map.of_pairs([(from, 0)]), goal: to, (cell, direction, _) => {
    if direction.is_diagonal() { none } else { try minutes(drill, cell.step(direction)) }
  })

  prove has_searched(drill, arrivals, to)
  prove every other: List<Cell> {
    if is_way(drill, from, other, to) {
      arrivals.get(to) is some(least) and least <= total_minutes(drill, other)
    }
  } by {
    no_way_is_quicker(drill, arrivals, from, other, to)
  }

  prove every other: Way {
    if is_way(drill, from, other.cells, to) { arrivals.has(to) }
  } by {
    no_way_is_quicker(drill, arrivals, from, other.cells, to)
  }

  var cells = List<Cell>(), cell = to, minute = try arrivals.get(to)
  while cell != from {
    decreases minute
    invariant arrivals.get(cell) == minute
    invariant cell == to or not flood.is_beyond(arrivals, to, minute)
    invariant arrivals.get(to) == minute + total_minutes(drill, cells.reversed())
    invariant is_way(drill, cell, cells.reversed(), to)

    cells.push(cell)
    prove minutes(drill, cell) is not none  // So this panic never happens.
    minute -= minutes(drill, cell) else panic("a cell that was reached can be crossed")
    back = sides.first_where(side => arrivals.get(cell.step(side)) == minute)
    prove back is not none  // Nor does this one.
    cell = cell.step(back else panic("each cell was reached from a neighbor"))
  }

  proof is_reached(drill, from, cells.reversed(), to)
  cells.reversed()
}
