// What the members draw. A plan is a list of stretches, and each crew does its own in that order.
import ./exercise { Exercise }
import ./grid { Cell }
import ./travel

pub type Strip = List<Cell> where it.size > 0

pub data Stretch {
  // A position in the exercise's list of crews.
  crew: Size,
  // The cells to clear, in order.
  cells: Strip,
  // The steps that lead from the last of those toward safe ground.
  retreat: List<Cell> = [],
}

pub fn Stretch.end(self) -> Cell { @cells[@cells.size - 1] }

pub fn Stretch.retreat_end(self) -> Cell {
  claim (@cells + @retreat).last() == result

  @retreat.last() else @end()
}

pub table Flaw | message: Str {
  no_such_crew | "there's no such crew"
  impassable   | "crews can't go into water or off the map"
  has_gap      | "each cell has to be beside the one before it"
  no_way_in    | "water cuts that ground off from the crews"
}

// A real crew can get to the stretch, and along it and its retreat, with no gap and no step into
// water or off the map.
pub spec fn is_workable(drill: Exercise, stretch: Stretch) -> Bool {
  stretch.crew < drill.crews.size
    and travel.is_open(drill, stretch.cells[0])
    and travel.can_reach(drill, drill.staging, stretch.cells[0])
    and travel.is_unbroken(drill, stretch.cells[0], stretch.cells[1..])
    and travel.is_unbroken(drill, stretch.end(), stretch.retreat)
}

pub spec fn are_workable(drill: Exercise, stretches: [Stretch]) -> Bool {
  every stretch in stretches { is_workable(drill, stretch) }
}

// Water never comes between two stretches, since a crew could go back by the staging ground.
pub proof fn can_go_between(drill: Exercise, first: Stretch, next: Stretch) {
  require is_workable(drill, first), is_workable(drill, next)

  claim travel.can_reach(drill, first.end(), next.cells[0])

  travel.ways_join(drill, drill.staging, first.cells[0], first.end())
  travel.can_return(drill, drill.staging, first.end())
  travel.ways_join(drill, first.end(), drill.staging, next.cells[0])  // Back, and then out again.
}

// Says why a stretch can't be part of any plan for this exercise, whatever the fire does.
pub fn Stretch.flaw(self, drill: Exercise) -> Flaw? {
  claim (result is none) == is_workable(drill, self)

  path = @cells + @retreat
  if @crew >= drill.crews.size { return :no_such_crew }
  if path.any(cell => travel.minutes(drill, cell) is none) { return :impassable }
  for i in 1..path.size {
    if not path[i].is_beside(path[i - 1]) { return :has_gap }
  }

  if travel.route(drill, drill.staging, path[0]) is none { :no_way_in } else { none }
}

// Stretches are called A to Z, then AA, AB and so on.
pub fn letter(index: Size) -> Text {
  last = Char(u8(index % 26) + 'A')
  if index < 26 { "{last}" } else { "{letter(index / 26 - 1)}{last}" }
}
