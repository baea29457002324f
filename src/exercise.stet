// What the instructor sets: the map, the wind and its changes, spot fires, the crews and the
// margin.
import ./grid { Cell, Direction }

// `burn_minutes` is how long the fire takes to cross a cell in still air, or none if it can't.
// `travel_minutes` is the same for a crew. `effort` is the work of clearing it, where grass is 1.
pub table Terrain | symbol: Char | title: Str | burn_minutes: Pace? | travel_minutes: Pace?
    | effort: u8 {
  grass      | '.' | "grass"       | 12   | 2    | 1
  long_grass | '"' | "long grass"  | 8    | 2    | 1
  scrub      | '%' | "scrub"       | 18   | 3    | 2
  forest     | 'T' | "forest"      | 30   | 4    | 4
  house      | 'H' | "house"       | 12   | 2    | 3
  road       | '=' | "road"        | none | 1    | 0
  water      | '~' | "water"       | none | none | 0
  safe       | 'S' | "safe ground" | none | 1    | 0
}

// These ranges are far beyond any real exercise, and keep sums of minutes from overflowing.
pub type Pace = Int where 1 <= it <= 1440      // minutes for one cell
pub type Margin = Int where 0 <= it <= 1440    // minutes
pub type WindSpeed = Int where 0 <= it <= 400  // km/h

pub data Wind { from: Direction, speed: WindSpeed }

pub fn Wind.label(self) -> Text { "{@from.label} {@speed}" }

pub type ChangeMinute = Int where 1 <= it <= 1440

// The wind from this minute until the next change.
pub data WindChange { minute: ChangeMinute, wind: Wind }

pub type WindChanges = List<WindChange>
  where every i in 1..it.size { it[i - 1].minute < it[i].minute }

pub type SpotMinute = Int where 1 <= it <= 1440

// Embers land in this cell at this minute.
pub data Spot { minute: SpotMinute, cell: Cell }

// `pace` is how long the crew takes to clear a cell of grass.
pub data Crew { name: Text, pace: Pace }

pub data Exercise {
  name: Text,
  // The wind at minute 0.
  wind: Wind,
  changes: WindChanges = [],
  // In time order, and as written where they share a minute.
  spots: List<Spot> = [],
  margin: Margin,
  crews: List<Crew>,
  rows: List<List<Terrain>>,
  // Where the fire starts, at minute 0.
  ignition: Cell,
  // Where every crew starts, at minute 0.
  staging: Cell,
} where terrain_at(rows, ignition)?.burn_minutes is not none and terrain_at(rows, staging) == :safe

pub fn Exercise.width(self) -> Size { @rows[0].size }
pub fn Exercise.height(self) -> Size { @rows.size }

// Returns none for a cell that's off the map.
pub fn Exercise.terrain(self, cell: Cell) -> Terrain? { terrain_at(@rows, cell) }

fn terrain_at(rows: [List<Terrain>], cell: Cell) -> Terrain? { (try rows.get(cell.y)).get(cell.x) }

pub fn Exercise.takes_clearing(self, cell: Cell) -> Bool {
  @terrain(cell) is some(terrain) and terrain.effort > 0
}

// How many of the wind changes have come by this minute.
pub fn Exercise.changes_by(self, minute: Int) -> Size {
  @changes.partition_point(change => change.minute <= minute)
}

// The wind once this many of its changes have come.
pub fn Exercise.wind_after(self, count: Size) -> Wind {
  if count == 0 { @wind } else { @changes[count - 1].wind }
}

pub fn Exercise.conditions(self, minute: Int = 0) -> Text {
  "Wind from {@wind_after(@changes_by(minute)).label()} km/h, margin {@margin} min"
}
