import ./samples { cove, spot }

fn mistake_after(from: Str, to: Str) -> Text {
  _ = Scene.parse(cove.replace(from, to)) catch mistake { return mistake.message }
  "no mistake"
}

test "a scene is read whole" {
  scene = Scene.parse(cove)
  expect scene.title == "Ripples Down the Fjord"
  expect (scene.duration, scene.frames, scene.arrival_height) == (12.0, 3, 0.05)
  expect scene.splashes == [Splash { column: 1, row: 1, time: 2.0, volume: 300.0, period: 4.0 }]
  expect scene.markers.map(marker => marker.spot()) == [spot(9, 1), spot(6, 4)]
  expect scene.fjord.cell_size == 10.0
  expect scene.fjord.terrain.at(spot(6, 4)) == :water(10.0)
}

test "splashes and markers have to be in the water" {
  expect mistake_after(`"column": 1,`, `"column": 0,`) == "splashes[0]: column 0, row 1 is on land"
  expect mistake_after(`"row": 4`, `"row": 6`) == "markers[1]: column 6, row 6 is off the map"
  expect mistake_after(`"row": 4`, `"row": -1`) == "markers[1]: column 6, row -1 is off the map"
}

test "a number that's out of range, a misspelled name or bad JSON is refused" {
  expect mistake_after(`"cell_size": 10`, `"cell_size": 0`)
    == `"cell_size": must be from 0.001 to 1000000000`
  expect mistake_after(`"frames": 3`, `"frames": 0`) == `"frames": must be at least 1`
  expect mistake_after(`"time": 2`, `"time": -2`)
    == `"splashes[0].time": must be from 0 to 1000000000`
  expect mistake_after(`"s": 10`, `"s": 1e999`) == `"depths.*, line 8": is out of range`
  expect mistake_after(`"frames"`, `"titel": "", "frames"`)
    == "line 2: titel isn't allowed here. Did you mean title?"
  expect mistake_after(`"frames": 3,`, `"frames": 3`)
    == "must be JSON, but has a syntax error at line 2, column 48"
}

test "a radius is from 0 to a billion, and is 0 if it's left out" {
  expect Scene.parse(cove).splashes[0].radius == 0.0
  for radius in [0.0, 0.0001, 1e9] {
    scene = Scene.parse(cove.replace(`"time"`, "\"radius\": {radius}, \"time\""))
    expect scene.splashes[0].radius == radius
  }

  for radius in ["-0.0001", "1000000000.1"] {
    expect mistake_after(`"time"`, "\"radius\": {radius}, \"time\"")
      == `"splashes[0].radius": must be from 0 to 1000000000`
  }

  expect mistake_after(`"time"`, `"radius": 1e999, "time"`)
    == `"splashes[0].radius": is out of range`
}

test "a damaged scene is read or refused, and never panics" (position: u16, new_byte: u8?) {
  var bytes = copy cove.bytes
  index = Int(position) % bytes.size
  if new_byte is some(byte) { bytes[index] = byte } else { bytes.truncate(index) }
  _ = Scene.parse(bytes.utf8_lossy()) catch Mistake(_) { return }
}
