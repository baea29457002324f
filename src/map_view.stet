// Paints the map.
import extra/tui { Color, Frame, Run, Style }
import ./app { App }
import ./exercise { Terrain }
import ./grid { Cell }
import ./verdict

const black = Color.numbered(16)
const white = Color.numbered(231)

// A cell is two columns wide, so that it's about square. The numbers are its ink and its
// background.
table terrain_look(terrain: Terrain) -> (Str, u8, u8) {
  :grass      => (". ", 107, 22)
  :long_grass => (`""`, 185, 22)
  :scrub      => ("%%", 72, 22)
  :forest     => ("TT", 41, 22)
  :house      => ("/\\", 231, 22)
  :road       => ("==", 246, 239)
  :water      => ("~~", 117, 25)
  :safe       => ("SS", 231, 61)
}

// The background of ground that burns before each minute, and after them all.
pub const fire_shades: [(Int, u8); 3] = [(20, 124), (40, 88), (60, 52)]
pub const last_fire_shade: u8 = 58

pub fn terrain_tile(terrain: Terrain) -> Run {
  (text, ink, ground) = terrain_look(terrain)
  Run { text, style: Style { color: :numbered(ink), background: :numbered(ground) } }
}

pub fn paint(edit frame: Frame, state: App) {
  drill = state.board.drill
  width = cell_width(state)
  (left, right) = visible_span(state.cursor.x, frame.columns / width, drill.width())
  (top, bottom) = visible_span(state.cursor.y, frame.rows, drill.height())
  for y in top..bottom {
    for x in left..right {
      cell = Cell { x, y }
      var tile = ground_tile(state, cell)
      if state.shows_minutes and state.board.judged.played.arrivals.get(cell) is some(minute) {
        tile.text = "{minute} ".pad_start(width)
      }

      if cell == state.cursor {
        tile.style = Style { color: black, background: white, bold: true }
        frame.cursor = ((x - left) * width, y - top)
      }

      frame.put((x - left) * width, y - top, tile.text.pad_end(width), tile.style)
    }
  }
}

fn cell_width(state: App) -> Int {
  if state.shows_minutes { "{state.board.judged.played.last_arrival()} ".size } else { 2 }
}

// A map that doesn't fit scrolls to keep the cursor in the middle.
fn visible_span(cursor: Int, room: Int, size: Int) -> (Int, Int) {
  if size <= room { return (0, size) }
  first = (cursor - room / 2).clamp(0, size - room)
  (first, first + room)
}

fn ground_tile(state: App, cell: Cell) -> Run {
  drill = state.board.drill
  played = state.board.judged.played
  var tile = terrain_tile(drill.terrain(cell) else panic("only cells on the map are painted"))
  if played.arrivals.get(cell) is some(minute) and verdict.has_fuel(drill, played, cell) {
    shade = fire_shades.first_where(each => minute < each.0).map(each => each.1)
    tile.style.background = :numbered(shade else last_fire_shade)
  }

  if cell == drill.staging { tile.text = "@@" }
  if cell == drill.ignition { (tile.text, tile.style.color) = ("**", white) }
  tile
}
