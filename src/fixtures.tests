// Small exercises for the other modules' tests.
import random
import ./exercise { Exercise, Spot, Wind, WindChange }
import ./grid { Cell }
import ./map_file
import ./plan { Stretch }
import ./travel

pub fn at(x: Int, y: Int) -> Cell { Cell { x, y } }

// `rows` are separated by spaces. Crew 0 clears grass in 2 minutes a cell, and crew 1 in 10.
pub fn map_text(rows: Str, wind: Str = "N 0", margin: Int = 10) -> Text {
  settings = "name: Test\nwind: {wind}\nmargin: {margin}\ncrew: Quick, 2\ncrew: Slow, 10"
  "{settings}\nmap:\n{rows.replace(" ", "\n")}\n"
}

pub fn drill_on(rows: Str, wind: Str = "N 0", margin: Int = 10) -> Exercise {
  map_file.parse(map_text(rows, wind, margin))
}

// A one-row map with one grader. `settings` are such as "spot: 5 4,1", and begin at line 3.
pub fn lane_text(settings: Str, row: Str = short_row, wind: Str = "W 10", margin: Int = 5) -> Text {
  "name: Lane\nwind: {wind}\n{settings}\nmargin: {margin}\ncrew: Grader, 2\nmap:\n{row}"
}

pub fn lane(settings: Str, row: Str = short_row, wind: Str = "W 10", margin: Int = 5) -> Exercise {
  map_file.parse(lane_text(settings, row, wind, margin))
}

const short_row = "*...=@"
pub const long_row = "*...=..@"  // This one has grass beyond its road.

pub fn long_lane(settings: Str) -> Exercise { lane(settings, long_row) }

// The keys for README.md's two stretches.
pub const tractor: Text = "k 2{"k".repeat(6)} {"j".repeat(7)}"
pub const grader: Text = "{"k".repeat(8)} 1kkkk{"h".repeat(8)} k{"l".repeat(14)}"

// The cells that steps such as "NNE" lead through.
pub fn steps(from: Cell, letters: Str) -> List<Cell> {
  var cells = List<Cell>()
  for letter in letters.chars {
    side = grid.sides.first_where(each => each.label == "{letter}") else panic("not a side")
    cells.push((cells.last() else from).step(side))
  }

  cells
}

pub fn drawn(crew: Size, start: Cell, work: Str, retreat: Str = "") -> Stretch {
  var cells: List<Cell> = [start]
  cells += steps(start, work)
  Stretch { crew, cells, retreat: steps(cells[cells.size - 1], retreat) }
}

// A 7 by 4 map with up to five stretches that wander over it, and often cross.
pub fn random_plan(seed: u64) -> (Exercise, List<Stretch>) {
  (ignition, staging) = (at(0, 1), at(5, 2))
  var rng = random.new(seed), rows = List.filled(4, List.filled(7, u8('.')))
  symbols = `....""%%TTTH=~S`
  for y, edit row in rows {
    for x, edit symbol in row {
      symbol = if at(x, y) == ignition {
        '*'
      } else if at(x, y) == staging {
        '@'
      } else {
        symbols[rng.below(symbols.size)]
      }
    }
  }

  drill = random_drill(rows, speed_below: 30, edit rng)
  var stretches = List<Stretch>()
  for _ in 0..=rng.below(5) {
    start = at(1 + rng.below(6), rng.below(4))
    var stretch = random_stretch(drill, start, most_cells: 8, edit rng) else continue
    stretch.retreat = wander(drill, stretch.end(), 25, edit rng)
    stretches.push(stretch)
  }

  (with_random_spots(with_random_changes(drill, edit rng), edit rng), stretches)
}

// An 8 by 5 paddock inside a road, which has up to two gaps. Unlike `random_plan`'s, this fire is
// often contained, and the plan often passes.
pub fn fenced_plan(seed: u64) -> (Exercise, List<Stretch>) {
  var rng = random.new(seed), rows = List.filled(5, List.filled(8, u8('=')))
  symbols = `...""%%TTHH=~`
  for y in 1..4 {
    for x in 1..7 { rows[y][x] = symbols[rng.below(symbols.size)] }
  }

  for _ in 0..rng.below(3) { rows[4 * rng.below(2)][rng.below(8)] = '.' }

  // A track across the paddock leaves one cell for the fire to get through, or none.
  if rng.below(2) == 0 {
    gap = rng.below(4)
    for y in 1..4 {
      if y != gap { rows[y][4] = '=' }
    }
  }

  rows[2][1] = '*'
  rows[2][7] = '@'
  drill = random_drill(rows, speed_below: 15, edit rng)
  var stretches = List<Stretch>()
  for _ in 0..=rng.below(3) {
    start = at(2 + rng.below(5), rng.below(5))
    var stretch = random_stretch(drill, start, most_cells: 5, edit rng) else continue
    stretch.retreat = wander(drill, stretch.end(), rng.below(8), edit rng)
    if rng.below(5) > 0 {
      stretch.retreat += travel.route(drill, stretch.retreat_end(), drill.staging)
        else panic("it came that way")
    }

    stretches.push(stretch)
  }

  (with_random_spots(with_random_changes(drill, edit rng), edit rng), stretches)
}

// These rows, with a random wind and margin.
fn random_drill(rows: [List<u8>], speed_below: Int, edit rng: random.Rng) -> Exercise {
  wind = "{grid.Direction.all[rng.below(8)].label} {rng.below(speed_below)}"
  drill_on(rows.join(" ").utf8_lossy(), wind, margin: rng.below(30))
}

// A stretch for either crew, with no retreat yet. Returns none if a crew can't get to `start`.
fn random_stretch(drill: Exercise, start: Cell, most_cells: Int, edit rng: random.Rng) -> Stretch? {
  var stretch = drawn(rng.below(2), start, "")
  if stretch.flaw(drill) is not none { return none }
  stretch.cells.append(wander(drill, start, rng.below(most_cells), edit rng))
  stretch
}

// Half the time there are none. The rest come early enough to matter, often several to a crossing.
fn with_random_changes(drill: Exercise, edit rng: random.Rng) -> Exercise {
  if rng.below(2) == 0 { return drill }
  var minute = 0, changes = List<WindChange>()
  for _ in 0..=rng.below(6) {
    minute += 1 + rng.below(15)
    wind = Wind { from: grid.Direction.all[rng.below(8)], speed: rng.below(60) }
    changes.push(WindChange { minute, wind })
  }

  Exercise { ..drill, changes }
}

// Half the time there are none. The rest land on any kind of ground, mostly while crews are out.
fn with_random_spots(drill: Exercise, edit rng: random.Rng) -> Exercise {
  if rng.below(2) == 0 { return drill }
  var minute = 1, spots = List<Spot>()
  for _ in 0..=rng.below(4) {
    minute += rng.below(25)
    spots.push(Spot { minute, cell: at(rng.below(drill.width()), rng.below(drill.height())) })
  }

  Exercise { ..drill, spots }
}

// Stops early on safe ground.
fn wander(drill: Exercise, from: Cell, tries: Int, edit rng: random.Rng) -> List<Cell> {
  var cells = List<Cell>()
  for _ in 0..tries {
    next = (cells.last() else from).step(grid.sides[rng.below(4)])
    terrain = drill.terrain(next) else continue
    if terrain != :water { cells.push(next) }
    if terrain == :safe { break }
  }

  cells
}
