// Reads the text file in which an instructor sets an exercise. maps/wombat-flat.txt is an example.
import ./exercise {
  ChangeMinute, Crew, Exercise, Margin, Pace, Spot, SpotMinute, Terrain, Wind, WindChange,
  WindSpeed,
}
import ./grid { Cell, Direction }

pub const practice_map: Str = embed "../maps/wombat-flat.txt"

pub data BadMap { message: Text }

const ignition_symbol: Char = '*'
const staging_symbol: Char = '@'

// What has been read so far.
type Draft {
  name: Text? = none,
  wind: Wind? = none,
  changes: List<WindChange> = [],
  // Each has its line number, since it can't be checked against the map until that's read.
  spots: List<(Int, Spot)> = [],
  margin: Margin? = none,
  crews: List<Crew> = [],
  is_in_map: Bool = false,
  rows: List<List<Terrain>> = [],
  ignition: Cell? = none,
  staging: Cell? = none,
}

pub fn parse(text: Str) -> Exercise {
  var draft = Draft {}
  for index, untrimmed in text.trim_prefix("\u{feff}").lines() {
    line = untrimmed.trim()
    if line.is_empty() { continue }
    number = index + 1
    (if draft.is_in_map {
      draft.read_row(line)
    } else {
      draft.read_setting(line, number)
    }) catch e {
      fail bad_line(number, e.message)
    }
  }

  if draft.crews.is_empty() { fail bad("there's no `crew:` line") }
  drill = Exercise {
    name: draft.name else fail bad("there's no `name:` line"),
    wind: draft.wind else fail bad("there's no `wind:` line"),
    changes: draft.changes.sorted_by(change => change.minute),
    spots: draft.spots.map(((_, spot)) => spot).sorted_by(spot => spot.minute),
    margin: draft.margin else fail bad("there's no `margin:` line"),
    crews: draft.crews,
    rows: draft.rows,
    ignition: draft.ignition else fail bad("there's no {ignition_symbol} where the fire starts"),
    staging: draft.staging else fail bad("there's no {staging_symbol} where the crews start"),
  }

  for (number, spot) in draft.spots {
    if drill.terrain(spot.cell) is none {
      corner = Cell { x: drill.width() - 1, y: drill.height() - 1 }
      fail bad_line(number, "{spot.cell.label()} is off the map, which ends at {corner.label()}")
    }
  }

  drill
}

fn bad(message: Str) -> BadMap { BadMap { message } }

fn bad_line(number: Int, message: Str) -> BadMap { bad("line {number}: {message}") }

fn set_once<T>(edit slot: T?, take value: T, what: Str) {
  if slot is not none { fail bad("there's already a {what}") }
  slot = value
}

fn Draft.read_setting(edit self, line: Str, number: Int) {
  if line.starts_with("#") { return }
  (key, some(rest)) = line.cut(':') else fail bad("expected a setting, or `map:` before the map")
  value = rest.trim()
  match key {
    "name" => set_once<Text>(edit @name, value, key)
    "wind" => set_once(edit @wind, parse_wind(value.words().list()) else fail bad(wind_help), key)
    "change" => @add_change(parse_change(value) else fail bad(change_help))
    "spot" => @spots.push((number, parse_spot(value) else fail bad(spot_help)))
    "margin" => set_once(edit @margin, parse_margin(value) else fail bad(margin_help), key)
    "crew" => @crews.push(parse_crew(value) else fail bad(crew_help))
    "map" if value.is_empty() => @is_in_map = true
    else => fail bad(
      "expected `name:`, `wind:`, `change:`, `spot:`, `margin:`, `crew:`, or `map:` by itself"
    )
  }
}

const wind_help = "expected where the wind comes from and 0 to 400 km/h, as in `wind: NW 25`"

fn parse_wind(words: [Str]) -> Wind? {
  [point, speed] = words else return none
  Wind {
    from: try Direction.all.first_where(direction => direction.label.equals_no_case_ascii(point)),
    speed: try WindSpeed.of(try speed.to_int()),
  }
}

const change_help =
  "expected a minute from 1 to 1440 and a wind of 0 to 400 km/h, as in `change: 25 SW 45`"

fn parse_change(text: Str) -> WindChange? {
  words = text.words().list()
  minute = try ChangeMinute.of(try (try words.first()).to_int())
  WindChange { minute, wind: try parse_wind(words[1..]) }
}

fn Draft.add_change(edit self, change: WindChange) {
  if @changes.any(other => other.minute == change.minute) {
    fail bad("there's already a change at minute {change.minute}")
  }

  @changes.push(change)
}

const spot_help =
  "expected a minute from 1 to 1440 and a column and row from 1, as in `spot: 30 20,8`"

fn parse_spot(text: Str) -> Spot? {
  [minute, place] = text.words().list() else return none
  (column, some(row)) = place.cut(',') else return none
  Spot {
    minute: try SpotMinute.of(try minute.to_int()),
    cell: Cell { x: try parse_position(column), y: try parse_position(row) },
  }
}

// People count columns and rows from 1.
fn parse_position(text: Str) -> Int? {
  number = try text.to_int()
  if number >= 1 { number - 1 } else { none }
}

const margin_help = "expected 0 to 1440 minutes, as in `margin: 10`"

fn parse_margin(text: Str) -> Margin? { Margin.of(try text.to_int()) }

const crew_help = "expected a name and 1 to 1440 minutes for a cell, as in `crew: Grader, 2`"

fn parse_crew(text: Str) -> Crew? {
  (name, some(pace)) = text.cut_last(',') else return none
  if name.is_blank() { return none }
  Crew { name: name.trim(), pace: try Pace.of(try pace.trim().to_int()) }
}

fn Draft.read_row(edit self, line: Str) {
  var row = List<Terrain>()
  for symbol in line.chars {
    cell = Cell { x: row.size, y: @rows.size }
    if symbol == ignition_symbol {
      set_once(edit @ignition, cell, "{symbol}")
      row.push(:long_grass)
    } else if symbol == staging_symbol {
      set_once(edit @staging, cell, "{symbol}")
      row.push(:safe)
    } else {
      known = Terrain.all.first_where(terrain => terrain.symbol == symbol)
      row.push(known else fail bad("{symbol} isn't a map symbol"))
    }
  }

  if @rows.first() is some(first) and first.size != row.size {
    fail bad("this row has {row.size} cells, but the first has {first.size}")
  }

  @rows.push(row)
}
