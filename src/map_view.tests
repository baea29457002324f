import ./board { Board }
import ./fixtures { at, drawn, drill_on, fenced_plan, random_plan }
import ./model { Night }
import ./screens

// The two columns that show a cell, which have to share a style.
fn tile_at(rows: [List<Run>], cell: Cell) -> Run {
  columns = screens.columns_of(rows[cell.y])
  (left, right) = (columns[2 * cell.x], columns[2 * cell.x + 1])
  expect left.style == right.style
  Run { text: "{left.symbol}{right.symbol}", style: left.style }
}

// The cursor is kept off the map, since it hides a cell's color.
fn painted(shown: Board, selected: Size?, replay: app.Replay? = none) -> List<List<Run>> {
  var frame = Frame.new((40, 8))
  paint(edit frame, App { ..App.new(shown), cursor: at(-1, -1), selected, replay })
  frame.runs()
}

// What the plan has in a cell, and the minutes that it has to spare there.
data Claimant { symbol: Text, spare: Int?, is_route: Bool, is_selected: Bool = false }

// In the order that settles a tie: stretches, then retreats, then the way in.
fn claimants(night: Night, selected: Size, cell: Cell) -> List<Claimant> {
  var found = List<Claimant>()
  for index, job in night.jobs {
    for visit in job.work.filter(each => each.cell == cell) {
      spare: Int? = if night.finished[index] { night.spare([visit], job.finish) } else { 0 }
      symbol = "ABCDE"[index..index + 1]
      found.push(Claimant { symbol, spare, is_route: false, is_selected: index == selected })
    }
  }

  for job in night.jobs {
    for step, visit in job.retreat {
      if step == 0 or visit.cell != cell { continue }
      from = job.retreat[step - 1].cell
      symbol = match (cell.x - from.x, cell.y - from.y) {
        (1, 0) => ">"
        (-1, 0) => "<"
        (0, 1) => "v"
        else => "^"
      }

      found.push(Claimant { symbol, spare: night.spare([visit]), is_route: true })
    }
  }

  for visit in night.jobs[selected].approach.filter(each => each.cell == cell) {
    found.push(Claimant { symbol: "o", spare: night.spare([visit]), is_route: true })
  }

  found
}

// The background of a cell that the plan leaves alone.
fn expected_ground(night: Night, cell: Cell, by_minute: Int = Int.max_value()) -> Color {
  if night.burnt.has(cell) and night.arrivals[cell] <= by_minute {
    minute = night.arrivals[cell]
    if by_minute - minute < 8 { return :numbered(202) }
    return :numbered(match minute {
      0..=19 => 124
      20..=39 => 88
      40..=59 => 52
      else => 236
    })
  }

  :numbered(match model.ground(night.drill, cell) {
    some(:road) => 243
    some(:water) => 26
    some(:safe) => 61
    else => 22
  })
}

fn all_cells(night: Night) -> List<Cell> {
  width = night.drill.width()
  List.filled_by(width * night.drill.height(), index => at(index % width, index / width))
}

test "each cell has the color of the worst thing that the plan does there" (seed: u64, choice: u8) {
  (drill, stretches) = each(random_plan(seed), fenced_plan(seed))
  if stretches.is_empty() { return }
  selected = Int(choice) % stretches.size
  night = model.night(drill, stretches)
  rows = painted(Board.new(drill, stretches), selected)
  for cell in all_cells(night) {
    tile = tile_at(rows, cell)
    here = claimants(night, selected, cell)
    late = here.first_where(each => night.look(each.spare).1 == '!')
    tight = here.first_where(each => night.look(each.spare).1 == '?')
    if (late else tight else here.first()) is some(worst) {
      (color, sign) = night.look(worst.spare)
      expect tile.text == "{worst.symbol}{sign}" and tile.style.color == :numbered(color)
      expect (tile.style.reverse, tile.style.underline) == (not worst.is_route, worst.is_selected)
    } else {
      expect tile.style.background == expected_ground(night, cell)
    }
  }
}

test "a replay shows the crews, their work and the fire so far" (seed: u64, when: u8) {
  (drill, stretches) = each(random_plan(seed), fenced_plan(seed))
  minute = Int(when) % 80
  night = model.night(drill, stretches)
  rows = painted(Board.new(drill, stretches), none, app.Replay { minute, is_playing: false })
  crews = List.filled_by(2, crew => {
    trail = model.trail(drill, night.jobs, crew)
    trail[min(minute, trail.size - 1)]
  })

  cleared = night.jobs.flat_map(job => job.work).filter(visit => visit.until <= minute)
  for cell in all_cells(night) {
    tile = tile_at(rows, cell)
    if crews.find_last_where(stands => stands == cell) is some(crew) {
      expect tile.text == "#{crew + 1}"
    } else if cleared.any(visit => visit.cell == cell) {
      expect tile.text[0] is 'A'..='E'
    } else {
      expect tile.style.background == expected_ground(night, cell, minute)
    }
  }
}

test "the arrival minutes that are shown are the model's" (seed: u64) {
  (drill, stretches) = each(random_plan(seed), fenced_plan(seed))
  night = model.night(drill, stretches)
  var frame = Frame.new((80, 8))
  paint(edit frame, App { ..App.new(Board.new(drill, stretches)), shows_minutes: true })
  width = "{night.arrivals.values().max() else 0} ".size
  lines = frame.text().lines().map(line => line.pad_end(80))
  for cell in all_cells(night) {
    shown = lines[cell.y][cell.x * width..(cell.x + 1) * width - 1]  // The rest is its sign.
    expect shown.trim().to_int() == night.arrivals.get(cell)
  }
}

test "a retreat's step turns yellow a minute short of the margin, and red at a tie" {
  stretch = drawn(0, at(4, 0), "", "WWEEE")
  expect tile_at(painted(Board.new(drill_on("*....@", margin: 12), [stretch]), 0), at(2, 0)).text
    == "< "
  expect tile_at(painted(Board.new(drill_on("*....@", margin: 13), [stretch]), 0), at(2, 0)).text
    == "<?"
  tied = Board.new(drill_on("*...@", margin: 0), [drawn(0, at(3, 0), "", "WWEEE")])
  expect tile_at(painted(tied, 0), at(1, 0)).text == "<!"
}

test "a map that has scrolled shows each cell as the whole map does" (seed: u64, x: u8, y: u8) {
  (drill, stretches) = fenced_plan(seed)
  cursor = at(Int(x) % drill.width(), Int(y) % drill.height())
  state = App { ..App.new(Board.new(drill, stretches)), cursor }
  var whole = Frame.new((40, 8)), window = Frame.new((8, 3))
  paint(edit whole, state)
  paint(edit window, state)
  (column, row) = window.cursor else panic("the cursor is out of sight")
  for index in 0..12 {
    shown = at(index % 4, index / 4)
    cell = at(cursor.x - column / 2 + shown.x, cursor.y - row + shown.y)
    expect tile_at(window.runs(), shown) == tile_at(whole.runs(), cell)
  }
}

test "a late stretch keeps its sign when it has two letters" {
  var stretches = List.filled(26, drawn(0, at(5, 0), ""))
  stretches.push(drawn(1, at(1, 0), ""))
  expect tile_at(painted(Board.new(drill_on("*....@"), stretches), 0), at(1, 0)).text == "!!"
}

test "the arrival minutes hide neither a warning nor a crew" {
  late = Board.new(drill_on("*....@"), [drawn(1, at(1, 0), "")])
  (replay, row) = each(
    (none, " 0  8!20 32 44 @@"),
    (some(app.Replay { minute: 3, is_playing: false }), " 0  8 20 #2 44 #1"),
  )
  var frame = Frame.new((40, 1))
  paint(edit frame, App { ..App.new(late), selected: none, shows_minutes: true, replay })
  expect frame.text().lines() == [row]
}

test "in every view, a warning or a crew can be told without its color" (
  seed: u64,
  shows_minutes: Bool,
  when: u8?,
) {
  (drill, drawn_last) = random_plan(seed)
  stretches = List.filled(each(0, 26), drawn(0, drill.staging, "")) + drawn_last
  replay = when.map(minute => app.Replay { minute: Int(minute) % 80, is_playing: false })
  var frame = Frame.new((80, 8))
  opened = App.new(Board.new(drill, stretches))
  paint(edit frame, App { ..opened, cursor: at(-1, -1), shows_minutes, replay })

  latest = model.night(drill, stretches).arrivals.values().max() else 0
  width = if shows_minutes { "{latest} ".size } else { 2 }
  for run in frame.runs().flat_map(row => row) {
    for tile in run.text.bytes.chunks(width) {
      expect tile.has('!') == (run.style.color == :numbered(196))
      expect tile.has('?') == (run.style.color == :numbered(220))
      expect tile.has('#') == (run.style.background == :numbered(129))
    }
  }
}
