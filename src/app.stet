// The state of the interface, and what a member can do to it. It knows nothing of keys or screens.
import ./board { Board }
import ./grid { Cell, Direction }
import ./plan { Stretch }
import ./timetable

// What the cursor adds to the selected stretch as it moves.
pub type Pen = lifted | stretch | retreat

pub type Page = map | help | debriefing(report: Text)

pub data Replay { minute: Int, is_playing: Bool }

pub data App {
  // The large parts are frozen because the event loop copies the App for every key.
  board: Frozen<Board>,
  // Earlier plans, for undo.
  history: List<Frozen<List<Stretch>>> = [],
  // Whether the plan has ever changed since it was opened, even if that was undone.
  has_changed: Bool = false,
  cursor: Cell,
  pen: Pen = :lifted,
  // A position in the plan. It's none only while the plan is empty.
  selected: Size?,
  // Why the last key was refused.
  notice: Text = "",
  // Why the plan on the screen isn't in its file.
  save_failure: Text? = none,
  page: Page = :map,
  replay: Replay? = none,
  shows_minutes: Bool = false,
}

pub fn App.new(take opened: Board) -> App {
  selected: Size? = if opened.stretches.is_empty() { none } else { 0 }
  App { cursor: opened.drill.staging, selected, board: Frozen.of(opened) }
}

// Every change to the plan comes through here. Returns false, with a notice, if it's refused.
fn App.change(edit self, apply: fn(edit List<Stretch>)) -> ignorable Bool {
  var stretches = copy @board.stretches
  apply(edit stretches)
  changed = Board.new(@board.drill, stretches) catch flaw {
    @notice = "Can't do that: {flaw.message}."
    return false
  }

  if changed.stretches != @board.stretches { @has_changed = true }
  @board = Frozen.of(changed)
  true
}

// Makes a change that undo will go back to the start of.
fn App.begin_change(edit self, apply: fn(edit List<Stretch>)) -> ignorable Bool {
  before = @board.stretches
  if not @change(apply) { return false }
  @history.push(Frozen.of(before))
  true
}

// Passes over any change that came to nothing, such as a retreat with no steps.
pub fn App.undo(edit self) {
  while @history.last() is some(before) and before[..] == @board.stretches { @history.pop() }
  @cancel_change()
}

pub fn App.cancel_change(edit self) {
  before = @history.pop() else return @notice.add("There's nothing to undo.")
  @change((edit stretches) => stretches = before)
  @pen = :lifted
  @select_near(@selected else 0)
}

fn App.select_near(edit self, index: Size) {
  @selected = Size.of(min(index, @board.stretches.size - 1))
}

// A new stretch goes to the crew that has the fewest.
pub fn App.start_stretch(edit self) {
  loads = List.filled_by(
    @board.drill.crews.size,
    crew => @board.stretches.count(each => each.crew == crew),
  )
  crew = loads.find_min_by(load => load) else panic("an exercise has a crew")
  started = Stretch { crew, cells: [@cursor] }
  if @begin_change((edit stretches) => stretches.push(started)) {
    @selected = @board.stretches.size - 1
    @pen = :stretch
  }
}

// Rubs out the selected stretch's retreat, so that it can be marked again.
pub fn App.start_retreat(edit self) {
  index = @selected else return
  @begin_change((edit stretches) => stretches[index].retreat.clear())
  @cursor = @board.stretches[index].end()
  @continue_retreat()
}

// A retreat ends by itself on safe ground.
fn App.continue_retreat(edit self) {
  @pen = if @board.drill.terrain(@cursor) == :safe { :lifted } else { :retreat }
}

pub fn App.finish_drawing(edit self) {
  if @pen == :stretch { @start_retreat() } else { @pen = :lifted }
}

pub fn App.move(edit self, direction: Direction) {
  next = @cursor.step(direction)
  if @board.drill.terrain(next) is none { return }
  if @pen == :lifted or @draw_to(next) { @cursor = next }
  if @pen == :retreat { @continue_retreat() }
}

// A step back the way that the pen came rubs out its last step.
fn App.draw_to(edit self, next: Cell) -> Bool {
  index = @selected else panic("the pen draws on the selected stretch")
  var stretch = @board.stretches[index]
  path = stretch.cells + stretch.retreat
  is_backward = path.get(path.size - 2) == next
  if @pen == :stretch {
    if is_backward { stretch.cells.pop() } else { stretch.cells.push(next) }
  } else if is_backward and not stretch.retreat.is_empty() {
    stretch.retreat.pop()
  } else {
    stretch.retreat.push(next)
  }

  @change((edit stretches) => stretches[index] = stretch)
}

// Selects the next stretch, or the one before if `offset` is -1, and brings it into view.
pub fn App.select_next(edit self, offset: Int) {
  current = @selected else return
  index = (current + offset).floor_mod(@board.stretches.size)
  @selected = index
  @cursor = @board.stretches[index].cells[0]
}

pub fn App.assign(edit self, crew: Size) {
  index = @selected else return
  if @board.stretches[index].crew == crew { return }

  // While the pen is down, this is part of the drawing, so that Esc still cancels all of that.
  if @pen == :lifted {
    @begin_change((edit stretches) => stretches[index].crew = crew)
  } else {
    @change((edit stretches) => stretches[index].crew = crew)
  }
}

pub fn App.assign_next_crew(edit self) {
  index = @selected else return
  @assign((@board.stretches[index].crew + 1) % @board.drill.crews.size)
}

// Swaps the selected stretch with the one that its crew does before it.
pub fn App.do_earlier(edit self) {
  index = @selected else return
  earlier = timetable.previous(@board.stretches, index)
    else return @notice.add("That's already its crew's first stretch.")
  @begin_change((edit stretches) => stretches.swap(index, earlier))
  @selected = earlier
}

pub fn App.remove_stretch(edit self) {
  index = @selected else return
  @begin_change((edit stretches) => { stretches.remove(index) })
  @select_near(index)
}

pub fn App.play_or_pause(edit self) {
  @replay = match @replay {
    some(now) if now.minute < @last_minute() => Replay { ..now, is_playing: not now.is_playing }
    else => Replay { minute: 0, is_playing: true }
  }
}

pub fn App.step_replay(edit self, minutes: Int, keeps_playing: Bool = false) {
  last = @last_minute()
  minute = ((@replay?.minute else 0) + minutes).clamp(0, last)
  @replay = Replay { minute, is_playing: keeps_playing and minute < last }
}

// When both the fire and the crews have stopped moving.
fn App.last_minute(self) -> Int {
  var last = @board.judged.played.last_arrival()
  for job in @board.judged.played.jobs {
    for visit in job.retreat { last = max(last, visit.until) }
  }

  last
}

// Outside a replay, the map shows everything that will happen.
pub fn App.shows(self, minute: Int) -> Bool { minute <= (@replay?.minute else minute) }
