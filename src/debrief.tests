import ./fixtures { at, drawn, drill_on }

fn last_text(rows: Str, stretches: [plan.Stretch]) -> Text {
  stretch_text(Board.new(drill_on(rows), copy stretches), stretches.size - 1)
}

test "a finished stretch has its minutes, and its retreat's" {
  cleared = "A (Quick) is cleared from minute 6 to 8, with 12 min to spare."
  (retreat, words) = each(
    ("EEE", "Its retreat has 12 min to spare at 3,1."),
    ("WEEEE", "Its retreat has -2 min to spare at 2,1, which lacks the margin."),
    ("E", "It has no retreat to safe ground."),
  )
  expect last_text("*....@", [drawn(0, at(2, 0), "", retreat)]) == "{cleared} {words}"
}

test "an unfinished stretch has its reason" {
  late = drawn(1, at(1, 0), "")
  expect last_text("*...=@", [late])
    == "A (Slow) is never finished: it needs until minute 17, and the fire is at 2,1 by minute 8."
  expect last_text("*....@", [late, drawn(1, at(4, 0), "")])
    == "B (Slow) is never finished: its crew doesn't finish A."
  expect last_text("..*@", [late])
    == "A (Slow) is never finished: the fire cuts off the way in, at 3,1."
}
