// Paints the map.
import extra/tui { Color, Frame, Run, Style }
import ./app { App }
import ./damage
import ./exercise { Terrain }
import ./grid { Cell }
import ./leeway { Band }
import ./plan
import ./timetable { Visit }

const black = Color.numbered(16)
const white = Color.numbered(231)

// A cell is two columns wide, so that it's about square. The numbers are its ink and its
// background. A terminal with 16 colors gets the nearest of those, so no ink can be a pure green.
table terrain_look(terrain: Terrain) -> (Str, u8, u8) {
  :grass      => (". ", 149, 22)
  :long_grass => (`""`, 185, 22)
  :scrub      => ("%%", 79, 22)
  :forest     => ("TT", 42, 22)
  :house      => ("/\\", 231, 22)
  :road       => ("==", 252, 243)
  :water      => ("~~", 117, 26)
  :safe       => ("SS", 231, 61)
}

// The background of ground that burns before each minute, and after them all.
pub const fire_shades: [(Int, u8); 3] = [(20, 124), (40, 88), (60, 52)]
pub const last_fire_shade: u8 = 236

// In a replay, a cell is drawn in flames for this long after the fire arrives.
const flame_minutes = 8
const flames = Style { color: :numbered(226), background: :numbered(202), bold: true }
const crew_style = Style { color: white, background: :numbered(129), bold: true }

// The sign says the same as the color, for those who can't tell red from green.
pub table band_look(band: Band) -> (Color, Char) {
  :too_late      => (:numbered(196), '!')
  :tight         => (:numbered(220), '?')
  :enough        => (:numbered(46), ' ')
  :never_reached => (:numbered(51), ' ')
}

pub fn band_style(band: Band) -> Style {
  Style { color: band_look(band).0, background: black, bold: true, reverse: true }
}

pub fn terrain_tile(terrain: Terrain) -> Run {
  (text, ink, ground) = terrain_look(terrain)
  Run { text, style: Style { color: :numbered(ink), background: :numbered(ground) } }
}

pub fn paint(edit frame: Frame, state: App) {
  drill = state.board.drill
  width = cell_width(state)
  (left, right) = visible_span(state.cursor.x, frame.columns / width, drill.width())
  (top, bottom) = visible_span(state.cursor.y, frame.rows, drill.height())
  marks = if state.replay is none { plan_marks(state) } else { stretch_marks(state) }
  crews = crew_places(state)
  for y in top..bottom {
    for x in left..right {
      cell = Cell { x, y }
      var tile = copy marks.get(cell)?.tile else ground_tile(state, cell)
      if state.shows_minutes and state.board.judged.played.arrivals.get(cell) is some(minute) {
        tile.text = "{minute}{marks.get(cell)?.sign else ' '}".pad_start(width)
      }

      if crews.get(cell) is some(crew) {
        tile = Run { text: "#{crew + 1}".last_bytes(width), style: crew_style }
      }

      if cell == state.cursor {
        tile.style = Style { color: black, background: white, bold: true }
        frame.cursor = ((x - left) * width, y - top)
      }

      frame.put((x - left) * width, y - top, tile.text.pad_end(width), tile.style)
    }
  }
}

fn cell_width(state: App) -> Int {
  if state.shows_minutes { "{state.board.judged.played.last_arrival()} ".size } else { 2 }
}

// A map that doesn't fit scrolls to keep the cursor in the middle.
fn visible_span(cursor: Int, room: Int, size: Int) -> (Int, Int) {
  if size <= room { return (0, size) }
  first = (cursor - room / 2).clamp(0, size - room)
  (first, first + room)
}

fn ground_tile(state: App, cell: Cell) -> Run {
  drill = state.board.drill
  played = state.board.judged.played
  var tile = terrain_tile(drill.terrain(cell) else panic("only cells on the map are painted"))
  if played.arrivals.get(cell) is some(minute)
      and state.shows(minute)
      and damage.has_fuel(drill, played, cell) {
    shade = fire_shades.first_where(each => minute < each.0).map(each => each.1)
    tile.style.background = :numbered(shade else last_fire_shade)
    if not state.shows(minute + flame_minutes) { tile = Run { text: "^^", style: flames } }
  }

  if cell == drill.staging { tile.text = "@@" }
  if cell == drill.ignition { (tile.text, tile.style.color) = ("**", white) }
  tile
}

// Where marks share a cell, the one with the lowest rank shows: a warning before anything else, and
// then a stretch before a route.
data Mark { tile: Run, sign: Char, rank: (Int, Bool) }

// In a replay, these are only the cells that have been cleared so far.
fn stretch_marks(state: App) -> Map<Cell, Mark> {
  played = state.board.judged.played
  var marks = Map<Cell, Mark>()
  for index, job in played.jobs {
    for step, visit in leeway.work_deadlines(job) {
      if not state.shows(job.work[step].until) { break }
      band = if played.holds[index] { band_of(state, visit) } else { :too_late }
      var mark = mark_for(plan.letter(index), band, is_route: false)
      mark.tile.style.underline = state.selected == index
      place(edit marks, visit.cell, mark)
    }
  }

  marks
}

// Every stretch and retreat, and the way in to the selected stretch.
fn plan_marks(state: App) -> Map<Cell, Mark> {
  played = state.board.judged.played
  var marks = stretch_marks(state)
  for job in played.jobs {
    for step in 1..job.retreat.size {
      visit = job.retreat[step]
      symbol = arrow(job.retreat[step - 1].cell, visit.cell)
      place(edit marks, visit.cell, mark_for(symbol, band_of(state, visit), is_route: true))
    }
  }

  if state.selected is some(index) {
    for visit in played.jobs[index].approach {
      place(edit marks, visit.cell, mark_for("o", band_of(state, visit), is_route: true))
    }
  }

  marks
}

fn band_of(state: App, visit: Visit) -> Band {
  leeway.band_at(state.board.judged.played.arrivals, visit, state.board.drill.margin)
}

fn mark_for(symbol: Str, band: Band, is_route: Bool) -> Mark {
  (_, sign) = band_look(band)
  style = Style { ..band_style(band), reverse: not is_route }
  urgency = min(Int(band), Int(Band.enough))

  // Where there's no room for both, the warning matters more than the name.
  text: Text = if symbol.size > 1 and sign != ' ' { "{sign}{sign}" } else { "{symbol}{sign}" }
  Mark { tile: Run { text: text.first_bytes(2), style }, sign, rank: (urgency, is_route) }
}

fn place(edit marks: Map<Cell, Mark>, cell: Cell, take mark: Mark) {
  if marks.get(cell) is some(other) and other.rank <= mark.rank { return }
  marks[cell] = mark
}

fn arrow(from: Cell, to: Cell) -> Str {
  if to.x > from.x { ">" } else if to.x < from.x { "<" } else if to.y > from.y { "v" } else { "^" }
}

// Which crew is in which cell. They're only shown in a replay.
fn crew_places(state: App) -> Map<Cell, Size> {
  drill = state.board.drill
  var crews = Map<Cell, Size>()
  now = state.replay else return crews
  for crew in 0..drill.crews.size {
    crews[timetable.position(drill, state.board.judged.played.jobs, crew, now.minute)] = crew
  }

  crews
}
