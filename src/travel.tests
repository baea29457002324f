import ./fixtures { at, drill_on, random_plan, steps }
import ./model

test "a crew takes a longer way by road if that's quicker" {
  expect route(drill_on("@TT* ===="), at(0, 0), at(3, 0)) == steps(at(0, 0), "SEEEN")
}

test "a crew goes around water, and not between its corners" {
  expect route(drill_on("@~* ..."), at(0, 0), at(2, 0)) == steps(at(0, 0), "SEEN")
  expect route(drill_on("@~ ~*"), at(0, 0), at(1, 1)) is none
}

test "a crew that's already there doesn't move" {
  expect route(drill_on("@*"), at(0, 0), at(0, 0)) == steps(at(0, 0), "")
}

test "of equally quick ways, a crew comes in from the north, or else the east, south or west" {
  drill = drill_on("...@ ...* ....")
  expect route(drill, at(0, 0), at(1, 1)) == steps(at(0, 0), "ES")
  expect route(drill, at(2, 2), at(1, 1)) == steps(at(2, 2), "NW")
  expect route(drill, at(0, 2), at(1, 1)) == steps(at(0, 2), "EN")
}

test "the way to every cell matches a plain model's" (seed: u64) {
  (drill, _) = random_plan(seed)
  for y in -1..=drill.height() {
    for x in -1..=drill.width() {
      expect route(drill, drill.staging, at(x, y)) == model.way_in(drill, drill.staging, at(x, y))
    }
  }
}
