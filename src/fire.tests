import ./fixtures { at, drill_on, lane, long_lane }
import ./model

fn first_row(rows: Str, wind: Str = "N 0", firebreaks: [Cell] = []) -> List<Int?> {
  drill = drill_on(rows, wind)
  arrivals = spread(drill, Set.of(firebreaks))
  List.filled_by(drill.width(), x => arrivals.get(at(x, 0)))
}

test "each kind of vegetation takes its own time to burn across" {
  expect first_row("*.%TH.@") == [0, 8, 20, 38, 68, 80, none]
}

test "the fire runs with the wind, and creeps against it" {
  expect first_row("..*..@", wind: "W 20") == [40, 16, 0, 3, 7, none]
  expect first_row("..*..@", wind: "E 20") == [7, 3, 0, 16, 40, none]
}

test "a north-westerly drives the fire south-east" {
  wind = Wind { from: :north_west, speed: 20 }
  expect Direction.all.map(to => crossing_minutes(12, wind, to)) == [20, 17, 6, 6, 6, 17, 20, 34]
}

test "the fire arrives at a road, water or a firebreak, and stops" {
  expect first_row(each("*=.@", "*~.@")) == [0, 8, none, none]
  expect first_row("*..@", firebreaks: [at(1, 0)]) == [0, 8, none, none]
}

test "the fire never arrives at safe ground" { expect first_row("*S.@") == [0, none, none, none] }

test "the fire slips between cells that touch only at a corner" {
  expect spread(drill_on("*=@ =.="), Set()).get(at(1, 1)) == 12
}

test "in any wind, each step takes as long as in the model" (wind: Wind) {
  for still_air in [8, 12, 18, 30] {
    expect Direction.all.map(way => crossing_minutes(still_air, wind, way))
      == Direction.all.map(way => model.crossing(wind, still_air, way.dx, way.dy))
  }
}

fn along_lane(changes: Str) -> List<Int> {
  arrivals = spread(lane(changes), Set())
  List.filled_by(4, x => arrivals[at(x + 1, 0)])
}

test "a change scales what's left of a crossing" {
  expect along_lane("") == [4, 10, 16, 22]
  expect along_lane("change: 7 E 20") == [4, 19, 43, 67]
}

test "each change in a crossing scales it again, and rounds up" {
  expect along_lane("change: 9 W 30\nchange: 7 E 20") == [4, 11, 14, 17]
}

test "a change spares a crossing that ends in its minute, and sets the pace of the next" {
  expect along_lane("change: 10 E 20") == [4, 10, 34, 58]
}

test "a change to the same wind, or after the fire, does nothing" {
  expect along_lane(each("change: 7 W 10", "change: 1440 E 400")) == [4, 10, 16, 22]
}

test "the fire matches the model's in winds of any strength, however close the changes" (
  seed: u64,
  gusts: [(u8, Wind); 12],
) {
  var minute = 0
  changes = gusts.map(((gap, wind)) => {
    minute += 1 + Int(gap) % 4
    exercise.WindChange { minute, wind }
  })

  drill = Exercise { ..fixtures.random_plan(seed).0, changes }
  expect spread(drill, Set()) == model.night(drill, []).arrivals
}

// The arrivals at 2,1 to 7,1.
fn along_long_lane(settings: Str) -> List<Int?> {
  arrivals = spread(long_lane(settings), Set())
  List.filled_by(6, x => arrivals.get(at(x + 1, 0)))
}

test "a spot fire runs ahead of the front" {
  expect along_long_lane("") == [4, 10, 16, 22, none, none]
  expect along_long_lane("spot: 5 4,1") == [4, 10, 5, 11, none, none]
}

test "a spot fire over the road backs into the wind, however long the first fire has been out" {
  expect along_long_lane("spot: 40 7,1") == [4, 10, 16, 22, 58, 40]
  expect along_long_lane("spot: 1440 7,1") == [4, 10, 16, 22, 1458, 1440]
}

test "embers add nothing where the fire is already" {
  spot = each("30 3,1", "10 3,1", "1 1,1")
  expect spread(long_lane("spot: {spot}"), Set()) == spread(long_lane(""), Set())
}

test "of several spot fires in one cell, the first counts" {
  spots = each("spot: 5 4,1\nspot: 8 4,1", "spot: 8 4,1\nspot: 5 4,1", "spot: 5 4,1\nspot: 5 4,1")
  expect along_long_lane(spots) == [4, 10, 5, 11, none, none]
}

test "a spot fire goes no further from a road" {
  expect along_long_lane("spot: 3 5,1") == [4, 10, 16, 3, none, none]
}

test "embers on safe ground go out" {
  expect spread(long_lane("spot: 5 8,1"), Set()) == spread(long_lane(""), Set())
}

test "a spot fire spreads under the wind of the time" {
  expect along_long_lane("spot: 40 6,1\nspot: 5 4,1\nchange: 7 E 20") == [4, 11, 5, 23, 40, 64]
  expect along_long_lane("spot: 40 6,1\nchange: 40 E 20") == [4, 10, 16, 22, 40, 64]
}
