import colors
import random
import extra/tui { Run }
import ./board { Board }
import ./exercise
import ./fixtures { grader, tractor }
import ./map_file
import ./model
import ./plan
import ./screens { Screen, columns_of, frame_of }

fn with_no_plan(drill: exercise.Exercise) -> App { App.new(Board.new(drill, [])) }

// On the practice map.
fn frame_after(typed: Str, size: (Int, Int) = (80, 24)) -> tui.Frame {
  frame_of(with_no_plan(map_file.parse(map_file.practice_map)), typed, size)
}

fn screen_after(typed: Str) -> Text { frame_after(typed).text() }

test "the screen shows the conditions and the whole practice map" {
  expect screen_after("")
    .contains(each("Wind from W 20 km/h, margin 10 min", "**", "@@", "%%TTTTTT"))
}

test "the cursor says when the fire arrives, and stays on the map" {
  expect screen_after("").contains("18,16 safe ground: the fire never arrives.")
  expect screen_after("k".repeat(8) + "\x1b[D".repeat(13))
    .contains("5,8 long grass: the fire arrives at minute 3.")
  expect screen_after("jl".repeat(30)).contains("26,18 forest")
}

test "the lines under the map are about the cursor's cell and the selected stretch" (
  seed: u64,
  x: u8,
  y: u8,
) {
  (drill, stretches) = fixtures.fenced_plan(seed)
  night = model.night(drill, stretches)
  var state = App.new(Board.new(drill, stretches))
  state.cursor = fixtures.at(Int(x) % drill.width(), Int(y) % drill.height())
  state.selected = Size.of(stretches.size - 1)
  screen = frame_of(state, size: (160, 24)).text()
  expect screen.contains(match night.arrivals.get(state.cursor) {
    some(minute) if night.burnt.has(state.cursor) => ": the fire arrives at minute {minute}."
    some(minute) => ": the fire stops here at minute {minute}."
    none => ": the fire never arrives."
  })

  if state.selected is some(index) {
    expect screen.contains(debrief.stretch_text(state.board, index))
  }
}

test "m shows the arrival minutes" {
  expect screen_after("m" + "h".repeat(15)).contains("  0   3   6   9 ")
}

test "a map that doesn't fit follows the cursor" {
  expect not frame_after("", (50, 14)).text().contains("**")
  expect frame_after("k".repeat(8) + "h".repeat(13), (50, 14)).text().contains("**")
}

test "a screen of any size can be drawn" (columns: u8, rows: u8) {
  _ = frame_after("", (Int(columns), Int(rows)))
}

// The color of the plan's first mark that has this text. Marks are drawn on black.
fn color_of(frame: tui.Frame, text: Str) -> tui.Color? {
  runs = frame.runs().flat_map(row => row).filter(run => run.style.background == :numbered(16))
  runs.first_where(run => run.text.contains(text))?.style.color
}

test "a stretch turns from green to yellow to red as it grows too long" {
  expect color_of(frame_after("kkkk jjj"), "A ") == map_view.band_look(:enough).color
  expect color_of(frame_after("k kkkkkkkkhhhhh"), "A?") == map_view.band_look(:tight).color
  late = frame_after("k kkkkkkkkhhhhhhhhh")
  expect color_of(late, "A!") == map_view.band_look(:too_late).color
    and not late.text().contains("A?")
}

test "a retreat toward the fire is colored step by step" {
  expect screen_after("kkkkkkk  " + "h".repeat(12)).contains("<!<!<?< < < < A ")
}

test "the verdict follows each key" {
  expect screen_after("").contains("NO PLAN YET")
  expect screen_after("kkkk jj ").contains(each("PLAN FAILS", "none!", "Steer its retreat"))
  expect screen_after("kkkk jj jj")
    .contains(each("PLAN PASSES", "A (Grader) is cleared from minute 8 to 14"))
}

test "the staging ground alone clears nothing, in red, and its stretch keeps its color" {
  frame = frame_after("  k")
  expect color_of(frame, "PLAN CLEARS NOTHING") == :numbered(196)
  expect color_of(frame, "A ") == :numbered(51)
}

test "whatever is pressed, the plan is valid and the pen is at its end" (seed: u64) {
  var screen = Screen.new(with_no_plan(fixtures.drill_on("*..%~. ..@.~. .T.=.S")), (60, 16))
  var rng = random.new(seed)
  screen.render()
  for _ in 0..60 {
    events = screen.session.active_events().filter(event => event is not :key(:char('q'), _))
    screen.session.send_event(events[rng.below(events.size)])
    screen.render()
    state = screen.state
    stretches = state.board.stretches
    expect stretches.all(stretch => stretch.flaw(state.board.drill) is none)
    expect (state.selected is none) == stretches.is_empty()
    if state.page is :debriefing(report) { expect report == debrief.report(state.board) }
    if state.pen != :lifted {
      expect state.selected is some(index) and stretches[index].retreat_end() == state.cursor
    }
  }
}

test "d and ? open pages that leave the plan alone, until Esc" {
  expect screen_after("kkkk jj jjdx").contains(each("Debriefing", "With no plan", "A (Grader)"))
  expect screen_after("?").contains(each("mark its retreat again", "SS safe ground"))
  expect screen_after("kkkk jj jj{each("d", "?")}x\x1b").contains(">A Grader")
}

test "a replay shows the fire and the crews at one minute" {
  expect screen_after("kkkk jj jjp" + "]".repeat(12) + "[")
    .contains(each("Minute 11\n", "^^", "#1"))
  expect screen_after("p[[").contains("Minute 0\n")
  expect not screen_after("p]]]\x1b").contains("^^")
}

test "a replay plays by itself, and stops at the end" {
  var screen = Screen.new(with_no_plan(fixtures.drill_on("*@")))
  screen.render("p")
  for _ in 1..20 {
    screen.session.advance(1s)
    screen.render()
  }

  expect screen.state.replay == app.Replay { minute: 12, is_playing: false }
}

test "a replay runs on to a spot fire that starts after the first fire has stopped" {
  (minute, row) = each((39, "==. . #1"), (40, "==. ^^#1"), (58, "==^^. #1"))
  frame = frame_of(with_no_plan(fixtures.long_lane("spot: 40 7,1")), "p" + "]".repeat(minute))
  expect frame.text().contains(each("Minute {minute}\n", row))
}

test "two crews together can contain the practice fire" {
  expect screen_after(tractor + grader).contains(each("PLAN PASSES", "0 houses", "is contained"))
  expect screen_after(tractor + grader + "2").contains(each("PLAN FAILS", "3 houses"))
}

// The practice map, with more crews than its own three.
fn with_tankers(crews: Int) -> exercise.Exercise {
  tankers = List.filled_by(crews - 3, index => "crew: Tanker {index + 4}, 4\n")
  map_file.parse(map_file.practice_map.replace("map:", "{tankers.join("")}map:"))
}

test "a dozen crews leave room for the plan's figures" {
  stretch = fixtures.drawn(0, fixtures.at(17, 12), "")
  frame = frame_of(App.new(Board.new(with_tankers(12), [stretch])))
  expect frame.text().contains(each("none!", "runs off the map"))
}

test "however many crews and stretches there are, the sidebar shows each of its parts" (
  crews: u8,
  count: u8,
  choice: u8,
  extra_rows: u8,
) {
  drill = with_tankers(3 + Int(crews) % 30)
  stretches = List.filled_by(1 + Int(count) % 30, index => {
    fixtures.drawn(index * 7 % drill.crews.size, drill.staging, "")
  })

  selected = Int(choice) % stretches.size
  state = App { ..App.new(Board.new(drill, stretches)), selected }
  screen = frame_of(state, size: (80, 24 + Int(extra_rows) % 30)).text()
  crew = stretches[selected].crew
  expect screen.contains(" {crew + 1} {drill.crews[crew].name} ")
  expect screen.contains(">{plan.letter(selected)} ")
  expect ["PLAN CLEARS NOTHING", "3 houses.", "runs off the map.", "tight?", "later"].all(
    part => screen.contains(part)
  )
}

// The screen's lines, on a copy of the practice map that has these `change:` lines.
fn lines_with(changes: Str, typed: Str = "", columns: Int = 80) -> List<Text> {
  drill = map_file.parse(changes + map_file.practice_map)
  frame_of(with_no_plan(drill), typed, (columns, 24)).text().lines().map(line => "{line.trim()}")
}

const two_changes = "change: 50 S 30\nchange: 25 SW 45\n"

test "the heading gives the changes in time order, above all of the practice map" {
  lines = lines_with(two_changes)
  expect lines[0].ends_with("Wind from W 20 km/h, margin 10 min")
  expect lines[1] == "Wind changes: SW 45 at minute 25, S 30 at minute 50"
  expect lines[2].starts_with("TTTTTTTTTT%%%%%%") and lines[19].starts_with("%%TTTTTTTTTT%%")
}

test "an exercise with no changes has no row for them" {
  expect lines_with("", each("", "p"))[1].starts_with("TTTTTTTTTT%%%%%%")
}

test "a replay's heading has the wind of its minute, and the changes still to come" {
  (minute, wind, to_come) = each(
    (24, "W 20", "Wind changes: SW 45 at minute 25, S 30 at minute 50"),
    (25, "SW 45", "Wind changes: S 30 at minute 50"),
    (50, "S 30", "No more wind changes"),
  )
  keys_to_minute = "p" + "]".repeat(minute)
  lines = lines_with(two_changes, keys_to_minute)
  expect lines[0].ends_with("Wind from {wind} km/h, margin 10 min") and lines[1] == to_come
  expect lines_with(two_changes, keys_to_minute + "\x1b") == lines_with(two_changes)
}

test "the heading gives the earliest changes that fit, and counts the rest" {
  (count, first, wind, columns, expected) = each(
    (30, 1, "N 5", 80, "N 5 at minute 1, N 5 at minute 2, N 5 at minute 3, and 27 more"),
    (4, 1, "N 5", 80, "N 5 at minute 1, N 5 at minute 2, N 5 at minute 3, N 5 at minute 4"),
    (4, 1, "N 5", 79, "N 5 at minute 1, N 5 at minute 2, N 5 at minute 3, and 1 more"),
    (441, 1000, "SW 400", 80, "SW 400 at minute 1000, SW 400 at minute 1001, and 439 more"),
    (1440, 1, "SW 400", 80, "SW 400 at minute 1, SW 400 at minute 2, and 1438 more"),
  )
  changes = List.filled_by(count, index => "change: {first + index} {wind}\n").join("")
  expect lines_with(changes, columns: columns)[1] == "Wind changes: {expected}"
}

test "a heading with changes can be drawn at any width" (columns: u8) {
  _ = lines_with(two_changes, columns: Int(columns))
}

test "the help page says what a change does" {
  expect screen_after("?").contains("change speeds or slows the fire from its minute")
}

// The frame as a terminal with these colors shows it.
fn on_terminal(frame: tui.Frame, palette: colors.ColorSupport) -> List<List<Run>> {
  var pane = tui.Pane.new(frame.columns, frame.rows, 0)
  _ = pane.push(frame.runs().map(row => tui.format_runs(row, palette)).join("\r\n").bytes)
  pane.frame(0).runs()
}

fn stands_out(row: [Run], column: Int, symbol: Char) -> Bool {
  shown = columns_of(row)[column]
  shown.symbol == symbol and shown.style.color != shown.style.background
}

test "with 16 colors, unburnt scrub and grass show on the map and in a replay" {
  rows = on_terminal(frame_after(tractor + grader + each("", "p]]]]]]]]]]")), :ansi16)
  for (x, y, symbol) in [(6, 1, '%'), (24, 16, '%'), (26, 1, '.')] {
    expect stands_out(rows[y], 2 * (x - 1), symbol)
  }
}

test "with 16 colors, each kind of ground shows on the help page" {
  rows = on_terminal(frame_after("?"), :ansi16)
  for index, symbol in `."%T/=~S`.char_list() { expect stands_out(rows[14 + index], 1, symbol) }
}

// Of the 16 colors, a bright one is hard to read on its plain one, so they count as the same.
fn hue(color: tui.Color) -> tui.Color {
  plain: [tui.Color; 8] = [:black, :red, :green, :yellow, :blue, :magenta, :cyan, :white]
  if color is :numbered(number) and number < 16 { plain[number % 8] } else { color }
}

// The usual ink and the usual background are different colors.
fn is_unreadable(run: Run) -> Bool {
  run.style.color != :usual and hue(run.style.color) == hue(run.style.background)
}

test "nothing on any screen is drawn in its background's color" (seed: u64, minute: u8) {
  (drill, stretches) = each(fixtures.random_plan(seed), fixtures.fenced_plan(seed))
  opened = App { ..App.new(Board.new(drill, stretches)), cursor: fixtures.at(0, 0) }
  replay = app.Replay { minute: Int(minute) % 80, is_playing: false }
  states: List<App> = [
    opened,
    App { ..opened, shows_minutes: true, notice: "No.", save_failure: "full" },
    App { ..opened, replay },
    App { ..opened, replay, shows_minutes: true },
    App { ..opened, page: :help },
    App { ..opened, page: :debriefing(debrief.report(opened.board)) },
  ]
  for state in states {
    frame = frame_of(state)
    for palette in [colors.ColorSupport.ansi16, :ansi256] {
      for row in on_terminal(frame, palette) { expect row.filter(is_unreadable) == [] }
    }
  }
}

test "burnt ground never has the background of unburnt ground" (seed: u64, when: u8?) {
  drill = each(fixtures.random_plan(seed), fixtures.fenced_plan(seed)).0
  night = model.night(drill, [])
  replay = when.map(minute => app.Replay { minute: Int(minute), is_playing: false })
  var frame = tui.Frame.new((2 * drill.width(), drill.height()))
  map_view.paint(edit frame, App { ..with_no_plan(drill), replay })
  var burnt = List<tui.Color>(), unburnt = List<tui.Color>()
  for y, row in on_terminal(frame, each(colors.ColorSupport.ansi16, :ansi256)) {
    for index, column in columns_of(row) {
      (cell, color) = (fixtures.at(index / 2, y), column.style.background)
      has_burnt =
        night.burnt.has(cell) and night.arrivals[cell] <= (replay?.minute else Int.max_value())
      if has_burnt { burnt.push_unique(color) } else { unburnt.push_unique(color) }
    }
  }

  expect not burnt.is_empty() and not burnt.any(color => unburnt.has(color))
}
