// What the screen shows.
import extra/term_ui as ui
import extra/tui { Style }
import ./app { App, Pen }
import ./damage
import ./debrief
import ./exercise { WindChange }
import ./keys
import ./map_view
import ./pages
import ./sidebar

const bold = Style { bold: true }
const alarm = Style { color: :red, bold: true }

pub fn show(edit state: App) {
  heading(state)
  match state.page {
    :map => map_page(state)
    :help => pages.help()
    :debriefing(report) => pages.debriefing(report)
  }

  if state.page is :map { keys.on_map(edit state) } else { keys.on_page(edit state) }
  ui.key_help()
}

fn map_page(state: App) {
  ui.row(height: :fill, gap: 1, () => {
    ui.canvas((edit frame) => map_view.paint(edit frame, state))
    sidebar.show(state)
  })

  ui.row(gap: 1, () => {
    ui.label(cursor_text(state), width: :fill)
    activity: Text = if state.replay is some(now) {
      " Minute {now.minute} "
    } else {
      prompt(state.pen)
    }

    ui.label(activity, style: Style { reverse: true })
  })

  ui.column(height: :fixed(2), () => status(state))
}

fn heading(state: App) {
  if state.save_failure is some(reason) { ui.text("NOT SAVED: {reason}", style: alarm) }
  drill = state.board.drill
  minute = state.replay?.minute else 0
  ui.row(gap: 2, () => {
    ui.label(drill.name, style: bold, width: :fill)
    ui.label(drill.conditions(minute))
  })

  // The row stays after the last change, so that the map doesn't jump in a replay.
  if not drill.changes.is_empty() {
    ui.with_size(height: :fixed(1), (columns, _) => {
      ui.label(forecast(drill.changes[drill.changes_by(minute)..], columns), align: :right)
    })
  }
}

// Gives the first change, as many more as fit, and a count of the rest.
fn forecast(to_come: [WindChange], columns: Size) -> Text {
  first = to_come.first() else return "No more wind changes"
  var listed = "Wind changes: {change_text(first)}", left = to_come.size - 1
  for change in to_come[1..] {
    longer = "{listed}, {change_text(change)}"
    if with_rest(longer, left - 1).size > columns { break }
    listed = longer
    left -= 1
  }

  with_rest(listed, left)
}

fn change_text(change: WindChange) -> Text { "{change.wind.label()} at minute {change.minute}" }

fn with_rest(listed: Str, left: Int) -> Text {
  if left == 0 { listed } else { "{listed}, and {left} more" }
}

fn cursor_text(state: App) -> Text {
  drill = state.board.drill
  played = state.board.judged.played
  terrain = drill.terrain(state.cursor) else panic("the cursor stays on the map")
  place = "{state.cursor.label()} {terrain.title}"
  minute = played.arrivals.get(state.cursor) else return "{place}: the fire never arrives."
  verb = if damage.has_fuel(drill, played, state.cursor) { "arrives" } else { "stops here" }
  "{place}: the fire {verb} at minute {minute}."
}

table prompt(pen: Pen) -> Str {
  :lifted  => ""
  :stretch => " Steer the stretch "
  :retreat => " Steer its retreat to SS "
}

fn status(state: App) {
  if not state.notice.is_empty() { return ui.text(state.notice, style: alarm) }
  index = state.selected
    else return ui.text("Move with the arrows to where a stretch should start, and press Space.")
  ui.text(debrief.stretch_text(state.board, index))
}
