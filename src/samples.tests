// Maps and scenes for the tests of several modules.
import json
import ./fjord { Fjord, Measure }
import ./grid { Spot }
import ./scene { Marker, Scene, Splash }

pub fn spot(column: Int, row: Int) -> Spot { Spot { column, row } }

// Cells are 10 m wide. Waves travel at 20 m/s in `.` and `~`, and at 10 m/s in `s`.
pub fn fjord_of(lines: [Text]) -> Fjord {
  deep: Measure = 400.0 / 9.81
  shallow: Measure = 100.0 / 9.81
  Fjord.parse(10.0, Map.of_pairs([(".", deep), ("~", deep), ("s", shallow)]), lines)
}

// A small scene, with a lake whose corner touches the fjord's, and a marker in each.
pub const cove = """
  \{
    "cell_size": 10, "duration": 12, "frames": 3, "arrival_height": 0.05,
    "splashes": [\{"column": 1, "row": 1, "time": 2, "volume": 300, "period": 4}],
    "markers": [
      \{"name": "Buoy", "column": 9, "row": 1},
      \{"name": "Lake", "column": 6, "row": 4}
    ],
    "depths": \{".": 40, "s": 10, "~": 40},
    "map": [
      "*...........~~",
      "*...........~~",
      "*sssss......~~",
      "#sssss########",
      "######sss#####",
      "######sss#####"
    ]
  }
  """

// A scene on a map like `fjord_of`'s. A block of ice falls on each of `splashes` after 1 s.
pub fn scene_of(lines: [Text], splashes: [Spot], markers: [Spot], duration: Int) -> Scene {
  ice = splashes.map(at => Splash {
    column: at.column,
    row: at.row,
    time: 1.0,
    volume: 2000.0,
    period: 8.0,
  })

  floats = markers.map(at => Marker { name: "Buoy", column: at.column, row: at.row })
  Scene.parse("""
    \{
      "cell_size": 10, "duration": {duration}, "frames": 4, "arrival_height": 0.01,
      "splashes": {json.encode(ice)}, "markers": {json.encode(floats)},
      "depths": \{".": {400.0 / 9.81}, "~": {400.0 / 9.81}, "s": {100.0 / 9.81}},
      "map": {json.encode(lines)}
    }
    """)
}
