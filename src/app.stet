// The state of the interface, and what a member can do to it. It knows nothing of keys or screens.
import ./board { Board }
import ./grid { Cell, Direction }

pub data App {
  // It's frozen because the event loop copies the App for every key.
  board: Frozen<Board>,
  cursor: Cell,
  shows_minutes: Bool = false,
}

pub fn App.new(take opened: Board) -> App {
  App { cursor: opened.drill.staging, board: Frozen.of(opened) }
}

pub fn App.move(edit self, direction: Direction) {
  next = @cursor.step(direction)
  if @board.drill.terrain(next) is not none { @cursor = next }
}
