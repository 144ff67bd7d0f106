// Maps and scenes for the tests of several modules.
import json
import ./fjord { Fjord, Measure }
import ./footprint { Radius }
import ./grid { Spot }
import ./playback { Snapshot }
import ./scene { Marker, Scene, Splash }

pub fn spot(column: Int, row: Int) -> Spot { Spot { column, row } }

// Waves travel at 20 m/s at the first depth, and at 10 m/s at the second.
const deep: Measure = 400.0 / 9.81
pub const shallow: Measure = 100.0 / 9.81

// Cells are 10 m wide. `.` is deep, and `s` is shallow.
pub fn fjord_of(lines: [Text], sea_depth: Measure = deep) -> Fjord {
  Fjord.parse(10.0, Map.of_pairs([(".", deep), ("~", sea_depth), ("s", shallow)]), lines)
}

// A small scene, with a lake whose corner touches the fjord's, and a marker in each.
pub const cove = """
  \{
    "cell_size": 10, "duration": 12, "frames": 3, "arrival_height": 0.05,
    "splashes": [\{"column": 1, "row": 1, "time": 2, "volume": 300, "period": 4}],
    "markers": [
      \{"name": "Buoy", "column": 9, "row": 1},
      \{"name": "Lake", "column": 6, "row": 4}
    ],
    "depths": \{".": 40, "s": 10, "~": 40},
    "map": [
      "*...........~~",
      "*...........~~",
      "*sssss......~~",
      "#sssss########",
      "######sss#####",
      "######sss#####"
    ]
  }
  """

pub fn splash_at(at: Spot, time: F64) -> Splash {
  Splash { column: at.column, row: at.row, time, volume: 2000.0, period: 8.0 }
}

// A scene on a map like `fjord_of`'s. A block of ice falls on each of `splashes` after 1 s.
pub fn scene_of(lines: [Text], splashes: [Spot], markers: [Spot], duration: Int) -> Scene {
  timed_scene_of(lines, splashes.map(at => splash_at(at, 1.0)), markers, duration)
}

pub fn timed_scene_of(
  lines: [Text],
  ice: List<Splash>,
  markers: [Spot],
  duration: Int,
  frames: Int = 4,
) -> Scene {
  floats = markers.map(at => Marker { name: "Buoy", column: at.column, row: at.row })
  Scene.parse("""
    \{
      "cell_size": 10, "duration": {duration}, "frames": {frames}, "arrival_height": 0.01,
      "splashes": {json.encode(ice)}, "markers": {json.encode(floats)},
      "depths": \{".": {400.0 / 9.81}, "~": {400.0 / 9.81}, "s": {100.0 / 9.81}},
      "map": {json.encode(lines)}
    }
    """)
}

// What the frame with this number shows.
pub fn snapshot_of(scene: Scene, frame: Int) -> Snapshot {
  var found: Snapshot? = none
  playback.for_each_frame(scene, (number, snapshot) => if number == frame { found = snapshot })
  found else panic("the scene has no such frame")
}

pub table Cell | symbol: Str {
  rock         | "#"
  glacier      | "*"
  deep         | "."
  shallow      | "s"
  sea          | "~"
}

pub type Choice = Int where 0 <= it < 5
pub data Place { column: Choice, row: Choice }
pub data Fall { place: Place, lateness: Choice, size: Choice, spread: Choice }
pub type Falls = List<Fall> where it.size <= 4
pub type Places = List<Place> where it.size <= 3

pub fn Fall.radius(self) -> Radius { [0.0, 10.0, 15.0, 30.0, 1e9][@spread] }

// What a test generates to get a scene of 5 by 5 cells. Its splashes are in any order, and may
// share a time or a cell, or come after the end.
pub data Draft { cells: [Cell; 25], falls: Falls, markers: Places, length: Choice }

// There's water under each splash and marker, and at the top left, since a map has to have some.
pub fn Draft.lines(self) -> List<Text> {
  var cells = @cells
  for place in @falls.map(fall => fall.place) + @markers + [Place { column: 0, row: 0 }] {
    edit cell = cells[5 * place.row + place.column]
    if cell is :rock | :glacier { cell = :shallow }
  }

  cells.chunks(5).map(row => row.map(cell => cell.symbol).join(""))
}

pub fn Draft.scene(self) -> Scene {
  ice = @falls.map(fall => Splash {
    column: fall.place.column,
    row: fall.place.row,
    time: 1.3 * F64(fall.lateness),
    volume: 10.0 * F64(1 + fall.size),
    period: F64(2 + fall.size),
    radius: fall.radius(),
  })

  markers = @markers.map(place => spot(place.column, place.row))
  timed_scene_of(@lines(), ice, markers, 1 + 3 * @length)
}
