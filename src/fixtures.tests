// Small exercises for the other modules' tests.
import random
import ./exercise { Exercise }
import ./grid { Cell }
import ./map_file
import ./plan { Stretch }

pub fn at(x: Int, y: Int) -> Cell { Cell { x, y } }

// `rows` are separated by spaces. Crew 0 clears grass in 2 minutes a cell, and crew 1 in 10.
pub fn map_text(rows: Str, wind: Str = "N 0", margin: Int = 10) -> Text {
  settings = "name: Test\nwind: {wind}\nmargin: {margin}\ncrew: Quick, 2\ncrew: Slow, 10"
  "{settings}\nmap:\n{rows.replace(" ", "\n")}\n"
}

pub fn drill_on(rows: Str, wind: Str = "N 0", margin: Int = 10) -> Exercise {
  map_file.parse(map_text(rows, wind, margin))
}

// The cells that steps such as "NNE" lead through.
pub fn steps(from: Cell, letters: Str) -> List<Cell> {
  var cells = List<Cell>()
  for letter in letters.chars {
    side = grid.sides.first_where(each => each.label == "{letter}") else panic("not a side")
    cells.push((cells.last() else from).step(side))
  }

  cells
}

pub fn drawn(crew: Size, start: Cell, work: Str, retreat: Str = "") -> Stretch {
  var cells: List<Cell> = [start]
  cells += steps(start, work)
  Stretch { crew, cells, retreat: steps(cells[cells.size - 1], retreat) }
}

// A 7 by 4 map with up to five stretches that wander over it, and often cross.
pub fn random_plan(seed: u64) -> (Exercise, List<Stretch>) {
  var rng = random.new(seed), rows = ""
  for index in 0..28 {
    symbols = `....""%%TTTH=~S`
    rows.push(match index {
      7 => '*'
      19 => '@'
      else => symbols[rng.below(symbols.size)]
    })

    if index % 7 == 6 { rows.add(" ") }
  }

  wind = "{grid.Direction.all[rng.below(8)].label} {rng.below(30)}"
  drill = drill_on(rows, wind, margin: rng.below(30))
  var stretches = List<Stretch>()
  for _ in 0..=rng.below(5) {
    start = at(1 + rng.below(6), rng.below(4))
    var stretch = drawn(rng.below(2), start, "")
    if stretch.flaw(drill) is not none { continue }
    stretch.cells.append(wander(drill, start, rng.below(8), edit rng))
    stretch.retreat = wander(drill, stretch.end(), 25, edit rng)
    stretches.push(stretch)
  }

  (drill, stretches)
}

// Stops early on safe ground.
fn wander(drill: Exercise, from: Cell, tries: Int, edit rng: random.Rng) -> List<Cell> {
  var cells = List<Cell>()
  for _ in 0..tries {
    next = (cells.last() else from).step(grid.sides[rng.below(4)])
    terrain = drill.terrain(next) else continue
    if terrain != :water { cells.push(next) }
    if terrain == :safe { break }
  }

  cells
}
