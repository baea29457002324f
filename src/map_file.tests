const small = "name: Test\nwind: nw 25\nmargin: 5\ncrew: Smith, Jones, 3\nmap:\n*.%\n~=@\n"

fn complaint(text: Str) -> Text {
  _ = parse(text) catch e { return e.message }
  "none"
}

test "a map is read with its settings" {
  expect parse(small) == Exercise {
    name: "Test",
    wind: Wind { from: :north_west, speed: 25 },
    margin: 5,
    crews: [Crew { name: "Smith, Jones", pace: 3 }],
    rows: [[:long_grass, :grass, :scrub], [:water, :road, :safe]],
    ignition: Cell { x: 0, y: 0 },
    staging: Cell { x: 2, y: 1 },
  }
}

test "a map that was saved on Windows reads the same" {
  expect parse("\u{feff}" + small.replace("\n", "\r\n")) == parse(small)
}

test "the practice map is valid" {
  practice = parse(practice_map)
  expect (practice.width(), practice.height(), practice.crews.size) == (26, 18, 3)
}

test "a mistake is reported with its line" {
  expect complaint(small.replace("nw 25", each("up 25", "N", "N -1", "N 401")))
    == "line 2: {wind_help}"
  expect complaint(small.replace(": 5", each(": -1", ": 1441", ":"))) == "line 3: {margin_help}"
  expect complaint(small.replace(", 3", each(", 0", ", 1441", ""))) == "line 4: {crew_help}"
  expect complaint("margin: 1\n" + small) == "line 4: there's already a margin"
  expect complaint(small.replace("%", "é")) == "line 6: é isn't a map symbol"
  expect complaint(small.replace("~", "#")) == "line 7: # isn't a map symbol"
  expect complaint(small.replace("~", "*")) == "line 7: there's already a *"
  expect complaint(small.replace("~", "")) == "line 7: this row has 2 cells, but the first has 3"
}

test "nothing that's left out gets a default" {
  key = each("name", "wind", "margin", "crew")
  expect complaint(small.replace(key, "#")) == "there's no `{key}:` line"
  expect complaint(small.replace("*", ".")) == "there's no * where the fire starts"
  expect complaint(small.replace("@", ".")) == "there's no @ where the crews start"
}

test "a damaged map is refused, or is still whole" (position: u8, byte: u8) {
  var damaged = copy small.bytes
  damaged[Int(position) % small.size] = byte
  parsed = parse(damaged.utf8_lossy()) catch _ { return }
  expect parsed.rows.all(row => row.size == parsed.width())
  expect parsed.terrain(parsed.ignition) == :long_grass and parsed.terrain(parsed.staging) == :safe
}

test "each point of the compass is read as the place that the wind comes from" {
  (point, dx, dy) = each(
    ("N", 0, -1),
    ("NE", 1, -1),
    ("E", 1, 0),
    ("SE", 1, 1),
    ("S", 0, 1),
    ("SW", -1, 1),
    ("W", -1, 0),
    ("NW", -1, -1),
  )
  from = parse(small.replace("nw", point)).wind.from
  expect (from.dx, from.dy) == (dx, dy)
}
