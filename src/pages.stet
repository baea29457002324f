// The screens that take the place of the map.
import extra/term_ui as ui
import extra/tui { Run, Style }
import ./exercise { Pace, Terrain }
import ./map_view

const key_guide = """
  Arrows  move, as h j k l do              Tab  select the next stretch
  Space   start a stretch, or end it       r    mark its retreat again
  1-9, c  give the stretch to a crew       e    have its crew do it earlier
  Esc     cancel what's being drawn        x    remove it
  m       show the arrival minutes         u    undo
  d       read the debriefing              p    replay it minute by minute
  """

const rules = """
  A stretch stops the fire only if all of it is cleared before the fire reaches
  any of it. Each one needs a retreat to safe ground, with the margin to spare
  at every step. Fire slips between cells that touch only at a corner. A wind
  change speeds or slows the fire from its minute, even part way over a cell.
  ** fire's start   @@ crews' start   A stretch   > retreat   o way in
  """

pub fn help() {
  page("Help", () => {
    ui.text("{key_guide}\n{rules}")
    ui.label("                min to burn (no wind)  min to travel  work to clear", style: Style {
      bold: true,
    })

    for terrain in Terrain.all { terrain_row(terrain) }
  })
}

fn terrain_row(terrain: Terrain) {
  figures = figure(terrain.burn_minutes, 23)
    + figure(terrain.travel_minutes, 15)
    + figure(Pace.of(terrain.effort), 15)
  ui.styled_text(
    [map_view.terrain_tile(terrain), Run { text: " {terrain.title.pad_end(11)}{figures}" }],
    wraps: false,
  )
}

fn figure(number: Pace?, width: Size) -> Text {
  (number.map(value => "{value}") else "-").pad_start(width)
}

pub fn debriefing(report: Str) { page("Debriefing", () => ui.text(report)) }

fn page(title: Str, content: fn()) {
  ui.panel(title, height: :fill, () => ui.scroll(title, content))
}
