// Why the search finds the quickest way, and why a crew can get between any places that it can
// reach.
part of travel

// Every step has been tried from each cell that's reached sooner than `to`.
spec fn has_searched(drill: Exercise, arrivals: Arrivals, to: Cell) -> Bool {
  every cell, minute in arrivals {
    flood.is_beyond(arrivals, to, minute) or every next: Cell {
      if grid.share_a_side(next, cell) and drill.terrain(next)?.travel_minutes is some(delay) {
        arrivals.get(next) is some(reached) and reached <= minute + delay
      }
    }
  }
}

// The search gets to the end of any way at least as soon, unless it has stopped at `to` by then.
proof fn no_way_is_quicker(drill: Exercise, arrivals: Arrivals, from: Cell, way: [Cell], to: Cell) {
  require has_searched(drill, arrivals, to), arrivals.get(from) == 0, is_unbroken(drill, from, way)

  claim flood.is_beyond(arrivals, to, total_minutes(drill, way))
    or flood.is_beyond(arrivals, way.last() else from, total_minutes(drill, way))

  if way.size > 0 {
    no_way_is_quicker(drill, arrivals, from, way[..way.size - 1], to)
  }
}

pub proof fn is_reached(drill: Exercise, from: Cell, cells: [Cell], to: Cell) {
  require is_way(drill, from, cells, to)

  claim can_reach(drill, from, to)
}

pub proof fn ways_join(drill: Exercise, from: Cell, via: Cell, to: Cell) {
  require can_reach(drill, from, via), can_reach(drill, via, to)

  claim can_reach(drill, from, to)

  prove every first: Way {
    every second: Way {
      if is_way(drill, from, first.cells, via) and is_way(drill, via, second.cells, to) {
        can_reach(drill, from, to)
      }
    }
  } by {
    is_reached(drill, from, first.cells + second.cells, to)
  }
}

pub proof fn can_return(drill: Exercise, from: Cell, to: Cell) {
  require can_reach(drill, from, to), is_open(drill, from)

  claim can_reach(drill, to, from)

  prove every way: Way {
    if is_way(drill, from, way.cells, to) { can_reach(drill, to, from) }
  } by {
    can_retrace(drill, from, way.cells, to)
  }
}

proof fn can_retrace(drill: Exercise, from: Cell, cells: [Cell], to: Cell) {
  require is_way(drill, from, cells, to), is_open(drill, from)

  claim can_reach(drill, to, from)

  if cells.size > 0 {
    rest = cells[..cells.size - 1]
    before = rest.last() else from
    can_retrace(drill, from, rest, before)
    is_reached(drill, to, [before], before)
    ways_join(drill, to, before, from)
  }
}
