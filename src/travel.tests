import ./fixtures { at, drill_on, steps }

test "a crew takes a longer way by road if that's quicker" {
  expect route(drill_on("@TT* ===="), at(0, 0), at(3, 0)) == steps(at(0, 0), "SEEEN")
}

test "a crew goes around water, and not between its corners" {
  expect route(drill_on("@~* ..."), at(0, 0), at(2, 0)) == steps(at(0, 0), "SEEN")
  expect route(drill_on("@~ ~*"), at(0, 0), at(1, 1)) is none
}

test "a crew that's already there doesn't move" {
  expect route(drill_on("@*"), at(0, 0), at(0, 0)) == steps(at(0, 0), "")
}
