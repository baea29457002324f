import ./fixtures { at, drawn, drill_on }

test "a stretch needs a real crew, and unbroken ground that it can get to" {
  drill = drill_on("*..~. @..~.")
  expect drawn(1, at(1, 0), "ES", "WW").flaw(drill) is none
  expect drawn(2, at(1, 0), "").flaw(drill) == :no_such_crew
  expect drawn(0, at(2, 0), each("E", "N")).flaw(drill) == :impassable
  expect drawn(0, at(2, 0), "", "E").flaw(drill) == :impassable
  expect drawn(0, at(Int.max_value(), Int.min_value()), "").flaw(drill) == :impassable
  expect drawn(0, at(4, 0), "S").flaw(drill) == :no_way_in
  expect Stretch { crew: 0, cells: [at(1, 0), at(2, 1)] }.flaw(drill) == :has_gap
  expect Stretch { crew: 0, cells: [at(2, 1)], retreat: [at(0, 1)] }.flaw(drill) == :has_gap
}

expect [0, 25, 26, 702].map(index => letter(index)) == ["A", "Z", "AA", "AAA"]
