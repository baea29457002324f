// What the screen shows.
import extra/term_ui as ui
import extra/tui { Key, Run, Style }
import ./app { App, Pen }
import ./keys
import ./map_view
import ./verdict

const bold = Style { bold: true }
const alarm = Style { color: :red, bold: true }

pub fn show(edit state: App) {
  heading(state)
  ui.row(height: :fill, gap: 1, () => {
    ui.canvas((edit frame) => map_view.paint(edit frame, state))
    ui.column(width: :fixed(27), () => {
      ui.spacer()
      fire_legend()
    })
  })

  ui.label(cursor_text(state))
  status_line(state)
  keys.on_map(edit state)
  ui.key_help()
}

fn heading(state: App) {
  drill = state.board.drill
  ui.row(gap: 2, () => {
    ui.label(drill.name, style: bold, width: :fill)
    ui.label(drill.conditions())
  })
}

fn fire_legend() {
  var runs = map_view.fire_shades.map(((minute, shade)) => swatch(" <{minute} ", shade))
  runs.push(swatch(" later ", map_view.last_fire_shade))
  ui.label("Minute that it burns", style: bold)
  ui.styled_text(runs, wraps: false)
}

fn swatch(text: Str, shade: u8) -> Run {
  Run { text, style: Style { color: :numbered(231), background: :numbered(shade) } }
}

fn cursor_text(state: App) -> Text {
  drill = state.board.drill
  played = state.board.judged.played
  terrain = drill.terrain(state.cursor) else panic("the cursor stays on the map")
  place = "{state.cursor.label()} {terrain.title}"
  minute = played.arrivals.get(state.cursor) else return "{place}: the fire never arrives."
  verb = if verdict.has_fuel(drill, played, state.cursor) { "arrives" } else { "stops here" }
  "{place}: the fire {verb} at minute {minute}."
}

table prompt(pen: Pen) -> Str {
  :lifted  => ""
  :stretch => "Drawing a stretch: steer with the arrows, or step back to rub out."
  :retreat => "Marking its retreat: steer with the arrows to safe ground (SS)."
}

fn status_line(state: App) {
  if not state.notice.is_empty() { return ui.label(state.notice, style: alarm) }
  ui.label(prompt(state.pen), style: bold)
}
