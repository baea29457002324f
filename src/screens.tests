// Runs the interface with no terminal, and reads back what it draws.
import extra/term_ui as ui
import extra/tui { Frame, Run, Style }
import ./app { App }
import ./keys
import ./sidebar
import ./view

// How much of the interface a test runs.
pub type Scope = everything | sidebar | map_keys

pub data Screen { state: App, session: ui.Session, scope: Scope }

pub fn Screen.new(
  take state: App,
  size: (Int, Int) = (80, 24),
  scope: Scope = :everything,
) -> Screen {
  Screen { state, session: ui.Session.new(size), scope }
}

// Handles these keys and any events that are waiting, and returns what's then shown.
pub fn Screen.render(edit self, typed: Str = "") -> ignorable Frame {
  @session.send_keys(typed, uses_alt: false)
  @session.render((edit provider) => with ui.View = edit provider {
    match @scope {
      :everything => view.show(edit @state)
      :sidebar => sidebar.show(@state)
      :map_keys => keys.on_map(edit @state)
    }
  })
}

// For a test that needs only one frame.
pub fn frame_of(
  state: App,
  typed: Str = "",
  size: (Int, Int) = (80, 24),
  scope: Scope = :everything,
) -> Frame {
  var screen = Screen.new(state, size, scope)
  screen.render(typed)
}

pub data Column { symbol: Char, style: Style }

pub fn columns_of(row: [Run]) -> List<Column> {
  row.flat_map(run => run.text.char_list().map(symbol => Column { symbol, style: run.style }))
}
