import ./fixtures { at, lane_text, long_row }

const small = "name: Test\nwind: nw 25\nmargin: 5\ncrew: Smith, Jones, 3\nmap:\n*.%\n~=@\n"

fn complaint(text: Str) -> Text {
  _ = parse(text) catch e { return e.message }
  "none"
}

test "a map is read with its settings" {
  expect parse(small) == Exercise {
    name: "Test",
    wind: Wind { from: :north_west, speed: 25 },
    margin: 5,
    crews: [Crew { name: "Smith, Jones", pace: 3 }],
    rows: [[:long_grass, :grass, :scrub], [:water, :road, :safe]],
    ignition: Cell { x: 0, y: 0 },
    staging: Cell { x: 2, y: 1 },
  }
}

test "a map that was saved on Windows reads the same" {
  expect parse("\u{feff}" + small.replace("\n", "\r\n")) == parse(small)
}

test "the practice map is valid" {
  practice = parse(practice_map)
  expect (practice.width(), practice.height(), practice.crews.size) == (26, 18, 3)
}

test "a mistake is reported with its line" {
  expect complaint(small.replace("nw 25", each("up 25", "N", "N -1", "N 401")))
    == "line 2: {wind_help}"
  expect complaint(small.replace(": 5", each(": -1", ": 1441", ":"))) == "line 3: {margin_help}"
  expect complaint(small.replace(", 3", each(", 0", ", 1441", ""))) == "line 4: {crew_help}"
  expect complaint("margin: 1\n" + small) == "line 4: there's already a margin"
  expect complaint(small.replace("%", "é")) == "line 6: é isn't a map symbol"
  expect complaint(small.replace("~", "#")) == "line 7: # isn't a map symbol"
  expect complaint(small.replace("~", "*")) == "line 7: there's already a *"
  expect complaint(small.replace("~", "")) == "line 7: this row has 2 cells, but the first has 3"
}

test "wind changes may be anywhere among the settings, and are put in time order" {
  text = "change: 1440 E 400\n" + small.replace("map:", "change: 25\tN  10\nchange: 1 sw 0\nmap:")
  expect parse(text) == Exercise {
    ..parse(small),
    changes: [
      WindChange { minute: 1, wind: Wind { from: :south_west, speed: 0 } },
      WindChange { minute: 25, wind: Wind { from: :north, speed: 10 } },
      WindChange { minute: 1440, wind: Wind { from: :east, speed: 400 } },
    ],
  }
}

test "a bad wind change is reported with its line" {
  change = each("0 SW 45", "1441 SW 45", "25 SW 401", "25 SSW 45", "SW 45", "25", "", "25 SW 45 5")
  expect complaint(small.replace("map:", "change: {change}\nmap:")) == "line 5: {change_help}"
}

test "a second wind change for one minute is refused, even if it's the same" {
  second = each("25 N 10", "25 SW 45", "025 N 10")
  expect complaint("change: 25 SW 45\nchange: 30 S 5\nchange: {second}\n" + small)
    == "line 3: there's already a change at minute 25"
}

test "spot fires may be anywhere among the settings, and are in time order, then as written" {
  later = "spot: 9\t 2,2\nspot: 9 1,1\nspot: 1 3,1\nspot: 9 2,2\nmap:"
  expect parse("spot: 1440 3,2\n" + small.replace("map:", later)) == Exercise {
    ..parse(small),
    spots: [
      Spot { minute: 1, cell: at(2, 0) },
      Spot { minute: 9, cell: at(1, 1) },
      Spot { minute: 9, cell: at(0, 0) },
      Spot { minute: 9, cell: at(1, 1) },
      Spot { minute: 1440, cell: at(2, 1) },
    ],
  }
}

test "a bad spot fire is reported with its line" {
  spot = each(
    "0 4,1",
    "1441 4,1",
    "5 0,1",
    "5 4,0",
    "5 4 1",
    "5 4, 1",
    "5 4 ,1",
    "5 4,1,1",
    "5 4,1 5,1",
    "5 4,",
    "5 {Int.min_value()},1",
    "4,1",
    "5",
    "",
  )
  expect complaint(lane_text("spot: {spot}", long_row)) == "line 3: {spot_help}"
}

test "a spot fire that's off the map is reported with its own line" {
  place = each("9,1", "4,2", "{Int.max_value()},1")
  expect complaint(lane_text("spot: 9 8,1\n\n# Next\nspot: 5 {place}\nspot: 1 1,1", long_row))
    == "line 6: {place} is off the map, which ends at 8,1"
}

test "a spot fire with no map to land on isn't blamed for that" {
  expect complaint(lane_text("spot: 5 4,1", row: "")) == "there's no * where the fire starts"
}

test "nothing that's left out gets a default" {
  key = each("name", "wind", "margin", "crew")
  expect complaint(small.replace(key, "#")) == "there's no `{key}:` line"
  expect complaint(small.replace("*", ".")) == "there's no * where the fire starts"
  expect complaint(small.replace("@", ".")) == "there's no @ where the crews start"
}

test "a damaged map is refused, or is still whole" (position: u8, byte: u8) {
  var damaged = copy small.bytes
  damaged[Int(position) % small.size] = byte
  parsed = parse(damaged.utf8_lossy()) catch _ { return }
  expect parsed.rows.all(row => row.size == parsed.width())
  expect parsed.terrain(parsed.ignition) == :long_grass and parsed.terrain(parsed.staging) == :safe
}

test "each point of the compass is read as the place that the wind comes from" {
  (point, dx, dy) = each(
    ("N", 0, -1),
    ("NE", 1, -1),
    ("E", 1, 0),
    ("SE", 1, 1),
    ("S", 0, 1),
    ("SW", -1, 1),
    ("W", -1, 0),
    ("NW", -1, -1),
  )
  from = parse(small.replace("nw", point)).wind.from
  expect (from.dx, from.dy) == (dx, dy)
}
