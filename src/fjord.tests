fn parse_with(symbols: [Text], lines: [Text]) -> Fjord {
  Fjord.parse(10.0, Map.of(symbols, symbol => (symbol, Measure(40.0))), lines)
}

fn mistake_in(symbols: [Text], lines: [Text]) -> Text {
  _ = parse_with(symbols, lines) catch mistake { return mistake.message }
  "no mistake"
}

test "each character becomes a cell" {
  fjord = parse_with(["ø", "~"], ["#*", "ø~"])
  var cells = List<Terrain>()
  fjord.terrain.for_each((_, cell) => cells.push(cell))
  expect cells == [:rock, :glacier, :water(40.0), :sea(40.0)]
  expect cells.map(cell => cell.depth()) == [0.0, 0.0, 40.0, 40.0]
  expect fjord.is_water(Spot { column: 0, row: 1 })
  expect not fjord.is_water(Spot { column: 1, row: 0 })
  expect not fjord.is_water(Spot { column: 2, row: 1 })
}

test "a mistake says where it is" {
  expect mistake_in(["."], ["..", "..."]) == "map: row 1 is 3 wide, but row 0 is 2 wide"
  expect mistake_in(["."], ["..", ".~"]) == "map: '~' at column 1, row 1 isn't in depths"
  expect mistake_in(["."], ["#*"]) == "map: there is no water"
  expect mistake_in(["."], [""]) == "map: there is no water"
  expect mistake_in(["."], []) == "map: there is no water"
  expect mistake_in([".."], ["."]) == "depths: '..' isn't one character"
  expect mistake_in([".", "#"], ["."]) == "depths: '#' is always land"
}
