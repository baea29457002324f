import random
import ./board { Board }
import ./fixtures { at, drawn, drill_on }
import ./plan { Stretch }
import ./screens { Screen }

const escape = "\x1b"

// The cursor starts at (4, 1).
fn after(typed: Str) -> App {
  var screen = Screen.new(App.new(Board.new(drill_on("*....~. ....@~."), [])), scope: :map_keys)
  screen.render(typed)
  screen.state
}

fn plan_after(typed: Str) -> List<Stretch> { after(typed).board.stretches }

test "a stretch is drawn, and then its retreat, which ends on safe ground" {
  expect plan_after("hh k lljhh") == [drawn(0, at(2, 1), "N", "EES")]
}

test "a step back rubs out, but a retreat can start back along its stretch" {
  expect plan_after("h hhl") == [drawn(0, at(3, 1), "W")]
  expect plan_after("h h l") == [drawn(0, at(3, 1), "W", "E")]
  expect plan_after("h h lh") == [drawn(0, at(3, 1), "W")]
}

test "water is refused with a reason, which the next key clears" {
  blocked = after("k l")
  expect blocked.cursor == at(4, 0) and blocked.notice.contains("can't go into water")
  expect after("k lh").notice == ""
  cut_off = after("ll ")
  expect cut_off.board.stretches.is_empty() and cut_off.pen == :lifted
  expect cut_off.notice.contains("water cuts that ground off")
}

test "r marks the retreat again, and Esc puts back what was there" {
  expect plan_after("h  lrklj") == [drawn(0, at(3, 1), "", "NES")]
  expect plan_after("h  lrk{escape}") == [drawn(0, at(3, 1), "", "E")]
  expect plan_after("h  {escape}") == [drawn(0, at(3, 1), "")]
  expect plan_after("h hh{escape}").is_empty()
}

test "u takes back a retreat, and then its stretch" {
  expect plan_after("h  lu") == [drawn(0, at(3, 1), "")]
  expect after("h  luu").selected is none
  expect after("h  luuu").notice == "There's nothing to undo."
}

test "one u takes back a stretch that ends on safe ground" { expect plan_after("h l u").is_empty() }

test "whatever was pressed, each undo changes the plan, until it's as it began" (seed: u64) {
  var rng = random.new(seed), typed = ""
  keys = "hhjkl   rrecxu12\t"
  for _ in 0..30 { typed.push(keys[rng.below(keys.size)]) }

  var state = after(typed + escape)
  loop {
    before = state.board.stretches
    state.undo()
    if state.board.stretches == before { break }
  }

  expect state.notice == "There's nothing to undo." and state.board.stretches.is_empty()
}

test "a new stretch goes to the least busy crew" {
  expect plan_after("h  l".repeat(3)).map(stretch => stretch.crew) == [0, 1, 0]
}

// These start at x = 3, 2 and 1.
const three_stretches = "h  lhh  llhhh  lll"

fn starts_after(typed: Str) -> List<Int> {
  plan_after(three_stretches + typed).map(stretch => stretch.cells[0].x)
}

test "a digit or c chooses the crew, even while drawing" {
  expect plan_after(each("h 2 l", "h  l2", "h  lc", "h  lccc")) == [drawn(1, at(3, 1), "", "E")]
  expect after("h  l3").notice == "Can't do that: there's no such crew."
  expect plan_after("h 2{escape}").is_empty()
}

test "Tab goes round the stretches, and x removes the selected one" {
  expect starts_after("\tx") == [2, 1]
  expect starts_after("\x1b[Zx") == [3, 1]
  expect starts_after("xxxx").is_empty()
  expect starts_after("xxxxuuu") == [3, 2, 1]
}

test "e moves a stretch ahead of its crew's one before" {
  expect starts_after(each("e", "ee")) == [1, 2, 3]
}
