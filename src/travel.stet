// How crews get about.
import ./exercise { Exercise, Pace }
import ./flood
import ./grid { Cell, sides }

// The minutes that a crew spends crossing a cell, or none if it can't go there.
pub fn minutes(drill: Exercise, cell: Cell) -> Pace? { (try drill.terrain(cell)).travel_minutes }

// Returns the cells of the quickest way, without `from` and with `to`, or none if water cuts it
// off.
pub fn route(drill: Exercise, from: Cell, to: Cell) -> List<Cell>? {
  arrivals = flood.earliest(from, goal: to, (cell, direction) => {
    if direction.is_diagonal() { none } else { try minutes(drill, cell.step(direction)) }
  })

  var cells = List<Cell>(), cell = to, minute = try arrivals.get(to)
  while cell != from {
    cells.push(cell)
    minute -= minutes(drill, cell) else panic("a cell that was reached can be crossed")
    back = sides.first_where(side => arrivals.get(cell.step(side)) == minute)
    cell = cell.step(back else panic("each cell was reached from a neighbor"))
  }

  cells.reversed()
}
