import extra/tui
import ./fixtures { at, drawn, drill_on, fenced_plan, random_plan }
import ./model { Night }
import ./screens

fn rendered(state: App) -> tui.Frame {
  screens.frame_of(state, size: (columns, 20), scope: :sidebar)
}

// A row's colored words, from left to right.
fn figures(row: [Run]) -> List<(Text, tui.Color)> {
  colored = row.filter(run => run.style.color != :usual)
  colored.flat_map(run => run.text.words().map(word => ("{word}", run.style.color)))
}

const red = tui.Color.numbered(196)
const green = tui.Color.numbered(46)

fn expected_figure(night: Night, spare: Int?) -> (Text, tui.Color) {
  (color, sign) = night.look(spare)
  words: Text = if spare is some(minutes) { "{minutes}{sign}".trim() } else { "clear" }
  (words, :numbered(color))
}

test "the sidebar's verdict, losses and figures are the model's" (seed: u64) {
  (drill, stretches) = each(random_plan(seed), fenced_plan(seed))
  if stretches.is_empty() { return }
  night = model.night(drill, stretches)
  frame = rendered(App.new(Board.new(drill, stretches)))
  (rows, lines) = (frame.runs(), frame.text().lines())
  expect lines[0].trim() == "PLAN {night.verdict().upper_ascii()}"
  expect figures(rows[0])[1].1 == if night.verdict() == "passes" { green } else { red }
  expect lines[1].starts_with("Burnt: {night.burnt.size} ha, {night.houses()} house")
  expect (lines[2] == "The fire is contained.") == night.is_contained()
  for index, job in night.jobs {
    work = expected_figure(night, night.spare(job.work, job.finish))
    expected: List<(Text, tui.Color)> = if not night.finished[index] {
      [("lost!", red)]
    } else if not night.has_retreat(job) {
      [work, ("none!", red)]
    } else {
      [work, expected_figure(night, night.spare(night.way_back(job)))]
    }

    expect lines[7 + index][1..].starts_with(
      "{"ABCDE"[index..index + 1]} {["Quick", "Slow"][job.crew]}"
    )
    expect figures(rows[7 + index]) == expected
  }
}

test "a long list of stretches scrolls to the selected one, with its own figures" {
  // Only the last has no retreat.
  var stretches = List.filled(27, drawn(0, at(4, 0), "", "E"))
  stretches.push(drawn(1, at(4, 0), ""))
  frame = rendered(App { ..App.new(Board.new(drill_on("*=...@"), stretches)), selected: 27 })
  expect frame.text().lines().filter(line => line.contains("none!"))
    == [">AB Slow     clear    none!"]
}

test "a list's heading points to the rows that are out of sight" {
  (count, selected, heading) = each(
    (9, 8, "Stretch       spare retreat"),
    (10, 8, "Stretch  ↓    spare retreat"),
    (10, 9, "Stretch ↑     spare retreat"),
    (11, 9, "Stretch ↑↓    spare retreat"),
  )
  shown = Board.new(drill_on("*=...@"), List.filled(count, drawn(0, at(4, 0), "")))
  expect rendered(App { ..App.new(shown), selected }).text().lines()[6] == heading
}
