// Paints the map.
import extra/tui { Color, Frame, Run, Style }
import ./app { App }
import ./damage
import ./exercise { Terrain }
import ./grid { Cell }
import ./leeway { Band }
import ./palette { black, white }
import ./plan
import ./timetable { Visit }

// A cell is two columns wide, so that it's about square.
//
// A terminal with 16 colors shows the nearest of those. The dark green under vegetation becomes its
// green, and so would a pure green ink, which then couldn't be seen. So these inks lean toward
// yellow or cyan.
pub table terrain_tile(terrain: Terrain) -> Run {
  :grass      => tile_of(". ", palette.yellow_green, on: palette.dark_green)
  :long_grass => tile_of(`""`, palette.straw, on: palette.dark_green)
  :scrub      => tile_of("%%", palette.aquamarine, on: palette.dark_green)
  :forest     => tile_of("TT", palette.sea_green, on: palette.dark_green)
  :house      => tile_of("/\\", white, on: palette.dark_green)
  :road       => tile_of("==", palette.light_gray, on: palette.gray)
  :water      => tile_of("~~", palette.sky_blue, on: palette.blue)
  :safe       => tile_of("SS", white, on: palette.slate_blue)
}

pub fn tile_of(text: Str, ink: Color, on: Color) -> Run {
  Run { text, style: Style { color: ink, background: on } }
}

// The background of ground that burns before this minute.
pub data FireShade { before: Int, color: Color }

pub const fire_shades: [FireShade; 3] = [
  FireShade { before: 20, color: palette.dark_red },
  FireShade { before: 40, color: palette.darker_red },
  FireShade { before: 60, color: palette.darkest_red },
]

pub const later_fire_color = palette.charcoal

// In a replay, a cell is drawn in flames for this long after the fire arrives.
const flame_minutes = 8
const flames = Style { color: palette.yellow, background: palette.orange, bold: true }
const crew_style = Style { color: white, background: palette.purple, bold: true }

// The sign says the same as the color, for those who can't tell red from green.
pub data BandLook { color: Color, sign: Char }

pub table band_look(band: Band) -> BandLook {
  :too_late      => BandLook { color: palette.red, sign: '!' }
  :tight         => BandLook { color: palette.gold, sign: '?' }
  :enough        => BandLook { color: palette.green, sign: ' ' }
  :never_reached => BandLook { color: palette.cyan, sign: ' ' }
}

pub fn band_style(band: Band) -> Style {
  Style { color: band_look(band).color, background: black, bold: true, reverse: true }
}

pub fn paint(edit frame: Frame, state: App) {
  drill = state.board.drill
  width = cell_width(state)
  (left, right) = visible_span(state.cursor.x, frame.columns / width, drill.width())
  (top, bottom) = visible_span(state.cursor.y, frame.rows, drill.height())
  marks = if state.replay is none { plan_marks(state) } else { stretch_marks(state) }
  crews = crew_places(state)
  for y in top..bottom {
    for x in left..right {
      cell = Cell { x, y }
      var tile = copy marks.get(cell)?.tile else ground_tile(state, cell)
      if state.shows_minutes and state.board.judged.played.arrivals.get(cell) is some(minute) {
        sign = if marks.get(cell) is some(mark) { band_look(mark.band).sign } else { ' ' }
        tile.text = "{minute}{sign}".pad_start(width)
      }

      if crews.get(cell) is some(crew) {
        tile = Run { text: "#{crew + 1}".last_bytes(width), style: crew_style }
      }

      if cell == state.cursor {
        tile.style = Style { color: black, background: white, bold: true }
        frame.cursor = ((x - left) * width, y - top)
      }

      frame.put((x - left) * width, y - top, tile.text.pad_end(width), tile.style)
    }
  }
}

fn cell_width(state: App) -> Int {
  if state.shows_minutes { "{state.board.judged.played.last_arrival()} ".size } else { 2 }
}

// A map that doesn't fit scrolls to keep the cursor in the middle.
fn visible_span(cursor: Int, room: Int, size: Int) -> (Int, Int) {
  if size <= room { return (0, size) }
  first = (cursor - room / 2).clamp(0, size - room)
  (first, first + room)
}

fn ground_tile(state: App, cell: Cell) -> Run {
  drill = state.board.drill
  played = state.board.judged.played
  var tile = terrain_tile(drill.terrain(cell) else panic("only cells on the map are painted"))
  if played.arrivals.get(cell) is some(minute)
      and state.shows(minute)
      and damage.has_fuel(drill, played, cell) {
    if is_in_flames(state, minute) {
      tile = Run { text: "^^", style: flames }
    } else {
      tile.style.background = burnt_color(minute)
    }
  }

  if cell == drill.staging { tile.text = "@@" }
  if cell == drill.ignition { (tile.text, tile.style.color) = ("**", white) }
  tile
}

// Outside a replay there's no present minute, so nothing is in flames.
fn is_in_flames(state: App, arrival: Int) -> Bool {
  state.replay is some(now) and now.minute < arrival + flame_minutes
}

fn burnt_color(arrival: Int) -> Color {
  fire_shades.first_where(shade => arrival < shade.before)?.color else later_fire_color
}

// What the plan draws in a cell. A route is a retreat or a way in.
data Mark { tile: Run, band: Band, is_route: Bool }

// Green and cyan are equal, since neither is a warning.
table urgency(band: Band) -> Int {
  :too_late                 => 2
  :tight                    => 1
  :enough or :never_reached => 0
}

// Where marks share a cell, a warning mustn't be hidden, so the more urgent one shows. After that,
// a stretch shows before a route.
fn Mark.outranks(self, other: Mark) -> Bool {
  if urgency(@band) != urgency(other.band) { return urgency(@band) > urgency(other.band) }
  other.is_route and not @is_route
}

// In a replay, these are only the cells that have been cleared so far.
fn stretch_marks(state: App) -> Map<Cell, Mark> {
  played = state.board.judged.played
  var marks = Map<Cell, Mark>()
  for index, job in played.jobs {
    for step, visit in leeway.work_deadlines(job) {
      if not state.shows(job.work[step].until) { break }
      band = if played.holds[index] { band_of(state, visit) } else { :too_late }
      var mark = mark_for(plan.letter(index), band, is_route: false)
      mark.tile.style.underline = state.selected == index
      place(edit marks, visit.cell, mark)
    }
  }

  marks
}

// Every stretch and retreat, and the way in to the selected stretch.
fn plan_marks(state: App) -> Map<Cell, Mark> {
  played = state.board.judged.played
  var marks = stretch_marks(state)
  for job in played.jobs {
    for step in 1..job.retreat.size {
      visit = job.retreat[step]
      symbol = arrow(job.retreat[step - 1].cell, visit.cell)
      place(edit marks, visit.cell, mark_for(symbol, band_of(state, visit), is_route: true))
    }
  }

  if state.selected is some(index) {
    for visit in played.jobs[index].approach {
      place(edit marks, visit.cell, mark_for("o", band_of(state, visit), is_route: true))
    }
  }

  marks
}

fn band_of(state: App, visit: Visit) -> Band {
  leeway.band_at(state.board.judged.played.arrivals, visit, state.board.drill.margin)
}

fn mark_for(symbol: Str, band: Band, is_route: Bool) -> Mark {
  sign = band_look(band).sign
  style = Style { ..band_style(band), reverse: not is_route }

  // Where there's no room for both, the warning matters more than the name.
  text: Text = if symbol.size > 1 and sign != ' ' { "{sign}{sign}" } else { "{symbol}{sign}" }
  Mark { tile: Run { text: text.first_bytes(2), style }, band, is_route }
}

// Of two marks that rank the same, the first stays.
fn place(edit marks: Map<Cell, Mark>, cell: Cell, take mark: Mark) {
  if marks.get(cell) is some(other) and not mark.outranks(other) { return }
  marks[cell] = mark
}

fn arrow(from: Cell, to: Cell) -> Str {
  if to.x > from.x { ">" } else if to.x < from.x { "<" } else if to.y > from.y { "v" } else { "^" }
}

// Which crew is in which cell. They're only shown in a replay.
fn crew_places(state: App) -> Map<Cell, Size> {
  drill = state.board.drill
  var crews = Map<Cell, Size>()
  now = state.replay else return crews
  for crew in 0..drill.crews.size {
    crews[timetable.position(drill, state.board.judged.played.jobs, crew, now.minute)] = crew
  }

  crews
}
