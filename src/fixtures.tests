// Small exercises for the other modules' tests.
import ./exercise { Exercise }
import ./grid { Cell }
import ./map_file
import ./plan { Stretch }

pub fn at(x: Int, y: Int) -> Cell { Cell { x, y } }

// `rows` are separated by spaces. Crew 0 clears grass in 2 minutes a cell, and crew 1 in 10.
pub fn map_text(rows: Str, wind: Str = "N 0", margin: Int = 10) -> Text {
  settings = "name: Test\nwind: {wind}\nmargin: {margin}\ncrew: Quick, 2\ncrew: Slow, 10"
  "{settings}\nmap:\n{rows.replace(" ", "\n")}\n"
}

pub fn drill_on(rows: Str, wind: Str = "N 0", margin: Int = 10) -> Exercise {
  map_file.parse(map_text(rows, wind, margin))
}

// The cells that steps such as "NNE" lead through.
pub fn steps(from: Cell, letters: Str) -> List<Cell> {
  var cells = List<Cell>()
  for letter in letters.chars {
    side = grid.sides.first_where(each => each.label == "{letter}") else panic("not a side")
    cells.push((cells.last() else from).step(side))
  }

  cells
}

pub fn drawn(crew: Size, start: Cell, work: Str, retreat: Str = "") -> Stretch {
  var cells: List<Cell> = [start]
  cells += steps(start, work)
  Stretch { crew, cells, retreat: steps(cells[cells.size - 1], retreat) }
}
