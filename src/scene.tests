import ./samples { Design, Ice, cove, spot }

// The cove as a designer would type it, for the tests that are about a file's text.
const cove_text = """
  \{
    "cell_size": 10, "duration": 12, "frames": 3, "arrival_height": 0.05,
    "splashes": [\{"column": 1, "row": 1, "time": 2, "volume": 300, "period": 4}],
    "markers": [
      \{"name": "Buoy", "column": 9, "row": 1},
      \{"name": "Lake", "column": 6, "row": 4}
    ],
    "depths": \{".": 40, "s": 10, "~": 40},
    "map": [
      "*...........~~",
      "*...........~~",
      "*sssss......~~",
      "#sssss########",
      "######sss#####",
      "######sss#####"
    ]
  }
  """

fn mistake_in(text: Str) -> Text {
  _ = Scene.parse(text) catch mistake { return mistake.message }
  "no mistake"
}

fn mistake_after_typo(right: Str, wrong: Str) -> Text {
  mistake_in(cove_text.replace(right, wrong))
}

const block = cove.splashes[0]

fn cove_with(ice: Ice) -> Design { Design { ..cove, splashes: [ice] } }

test "a scene is read whole" {
  scene = Scene.parse(cove_text)
  expect scene.title == "Ripples Down the Fjord"
  expect (scene.duration, scene.frames, scene.arrival_height) == (12.0, 3, 0.05)
  expect scene.splashes == [Splash { column: 1, row: 1, time: 2.0, volume: 300.0, period: 4.0 }]
  expect scene.markers.map(marker => marker.spot()) == [spot(9, 1), spot(6, 4)]
  expect scene.fjord.cell_size == 10.0
  expect scene.fjord.terrain.at(spot(6, 4)) == :water(10.0)
}

test "splashes and markers have to be in the water" {
  expect mistake_in(cove_with(Ice { ..block, column: 0 }).json())
    == "splashes[0]: column 0, row 1 is on land"
  for row in [6, -1] {
    var design = copy cove
    design.markers[1].row = row
    expect mistake_in(design.json()) == "markers[1]: column 6, row {row} is off the map"
  }
}

test "a number that's out of range, a misspelled name or bad JSON is refused" {
  expect mistake_in(Design { ..cove, cell_size: 0.0 }.json())
    == `"cell_size": must be from 0.001 to 1000000000`
  expect mistake_in(Design { ..cove, frames: 0 }.json()) == `"frames": must be at least 1`
  expect mistake_in(cove_with(Ice { ..block, time: -2.0 }).json())
    == `"splashes[0].time": must be from 0 to 1000000000`
  expect mistake_after_typo(`"s": 10`, `"s": 1e999`) == `"depths.*, line 8": is out of range`
  expect mistake_after_typo(`"frames"`, `"titel": "", "frames"`)
    == "line 2: titel isn't allowed here. Did you mean title?"
  expect mistake_after_typo(`"frames": 3,`, `"frames": 3`)
    == "must be JSON, but has a syntax error at line 2, column 48"
}

test "a radius is from 0 to a billion, and is 0 if it's left out" {
  expect Scene.parse(cove_text).splashes[0].radius == 0.0
  for radius in [0.0, 0.0001, 1e9] {
    expect cove_with(Ice { ..block, radius }).scene().splashes[0].radius == radius
  }

  for radius in [-0.0001, 1000000000.1] {
    expect mistake_in(cove_with(Ice { ..block, radius }).json())
      == `"splashes[0].radius": must be from 0 to 1000000000`
  }

  expect mistake_after_typo(`"time"`, `"radius": 1e999, "time"`)
    == `"splashes[0].radius": is out of range`
}

test "a damaged scene is read or refused, and never panics" (position: u16, new_byte: u8?) {
  var bytes = copy cove_text.bytes
  index = Int(position) % bytes.size
  if new_byte is some(byte) { bytes[index] = byte } else { bytes.truncate(index) }
  _ = Scene.parse(bytes.utf8_lossy()) catch Mistake(_) { return }
}
