import ./fixtures { at, drill_on }
import ./model

fn first_row(rows: Str, wind: Str = "N 0", firebreaks: [Cell] = []) -> List<Int?> {
  drill = drill_on(rows, wind)
  arrivals = spread(drill, Set.of(firebreaks))
  List.filled_by(drill.width(), x => arrivals.get(at(x, 0)))
}

test "each kind of vegetation takes its own time to burn across" {
  expect first_row("*.%TH.@") == [0, 8, 20, 38, 68, 80, none]
}

test "the fire runs with the wind, and creeps against it" {
  expect first_row("..*..@", wind: "W 20") == [40, 16, 0, 3, 7, none]
  expect first_row("..*..@", wind: "E 20") == [7, 3, 0, 16, 40, none]
}

test "a north-westerly drives the fire south-east" {
  wind = Wind { from: :north_west, speed: 20 }
  expect Direction.all.map(to => crossing_minutes(12, wind, to)) == [20, 17, 6, 6, 6, 17, 20, 34]
}

test "the fire arrives at a road, water or a firebreak, and stops" {
  expect first_row(each("*=.@", "*~.@")) == [0, 8, none, none]
  expect first_row("*..@", firebreaks: [at(1, 0)]) == [0, 8, none, none]
}

test "the fire never arrives at safe ground" { expect first_row("*S.@") == [0, none, none, none] }

test "the fire slips between cells that touch only at a corner" {
  expect spread(drill_on("*=@ =.="), Set()).get(at(1, 1)) == 12
}

test "in any wind, each step takes as long as in the model" (wind: Wind) {
  drill = Exercise { ..drill_on("*@"), wind }
  for still_air in [8, 12, 18, 30] {
    expect Direction.all.map(way => crossing_minutes(still_air, wind, way))
      == Direction.all.map(way => model.crossing(drill, still_air, way.dx, way.dy))
  }
}
