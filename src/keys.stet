// What each key does. The view runs many times for one key, so the state changes only in a handler.
import extra/term_ui as ui
import extra/tui { Key }
import ./app { App }
import ./debrief
import ./grid { Direction }

// How long a minute takes in a replay.
const replay_minute = 150ms

const movement_keys: [(Key, Char, Direction); 4] = [
  (:up, 'k', :north),
  (:right, 'l', :east),
  (:down, 'j', :south),
  (:left, 'h', :west),
]

pub fn on_map(edit state: App) {
  // A notice stays until the next key.
  ui.intercept_keys(_ => {
    state.notice.clear()
    false
  })

  for (arrow, letter, direction) in movement_keys {
    if ui.is_pressed(arrow) or ui.is_pressed(:char(letter)) { state.move(direction) }
  }

  if state.replay is some(now) {
    while_replaying(edit state, now.is_playing)
  } else {
    while_planning(edit state)
  }

  if ui.is_pressed(:char('m')) { state.shows_minutes = not state.shows_minutes }
  if ui.is_pressed(:char('q'), help: "quit") { ui.quit() }
}

fn while_planning(edit state: App) {
  if state.pen == :lifted { while_looking(edit state) } else { while_drawing(edit state) }
  for crew, digit in "123456789".char_list() {
    if ui.is_pressed(:char(digit)) { state.assign(crew) }
  }

  if ui.is_pressed(:char('c'), help: "crew") { state.assign_next_crew() }
}

fn while_drawing(edit state: App) {
  if ui.is_pressed(:char(' '), help: "done") or ui.is_pressed(:enter) { state.finish_drawing() }
  if ui.is_pressed(:escape, help: "cancel") { state.cancel_change() }
}

fn while_looking(edit state: App) {
  if ui.is_pressed(:char(' '), help: "draw") { state.start_stretch() }
  if ui.is_pressed(:char('r')) { state.start_retreat() }
  if ui.is_pressed(:tab, help: "next") { state.select_next(1) }
  if ui.is_pressed(:tab, mods: :shift) { state.select_next(-1) }
  if ui.is_pressed(:char('e')) { state.do_earlier() }
  if ui.is_pressed(:char('x')) or ui.is_pressed(:delete) { state.remove_stretch() }
  if ui.is_pressed(:char('u'), help: "undo") { state.undo() }
  if ui.is_pressed(:char('p'), help: "replay") { state.play_or_pause() }
  if ui.is_pressed(:char('d'), help: "debrief") {
    state.page = :debriefing(debrief.report(state.board))
  }

  if ui.is_pressed(:char('?'), help: "help") { state.page = :help }
}

pub fn on_page(edit state: App) {
  if ui.is_pressed(:escape, help: "back to the map") { state.page = :map }
  if ui.is_pressed(:char('q'), help: "quit") { ui.quit() }
}

fn while_replaying(edit state: App, is_playing: Bool) {
  if is_playing and ui.every("replay", replay_minute) { state.step_replay(1, keeps_playing: true) }
  if ui.is_pressed(:char('p'), help: "play or pause") { state.play_or_pause() }
  if ui.is_pressed(:char('['), help: "earlier") { state.step_replay(-1) }
  if ui.is_pressed(:char(']'), help: "later") { state.step_replay(1) }
  if ui.is_pressed(:escape, help: "back to the plan") { state.replay = none }
}
