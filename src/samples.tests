// Maps and scenes for the tests of several modules.
import json { Json }
import ./fjord { Fjord, Measure }
import ./footprint { Radius }
import ./grid { Spot }
import ./playback { Snapshot }
import ./scene { Marker, Scene }

pub fn spot(column: Int, row: Int) -> Spot { Spot { column, row } }

// Waves travel at 20 m/s at the first depth, and at 10 m/s at the second.
const deep: Measure = 400.0 / 9.81
pub const shallow: Measure = 100.0 / 9.81

// Cells are 10 m wide. `.` is deep, and `s` is shallow.
pub fn fjord_of(lines: [Text], sea_depth: Measure = deep) -> Fjord {
  Fjord.parse(10.0, Map.of_pairs([(".", deep), ("~", sea_depth), ("s", shallow)]), lines)
}

// A splash, as a designer writes it.
pub data Ice is Json {
  column: Int,
  row: Int,
  time: F64,
  volume: F64 = 2000.0,
  period: F64 = 8.0,
  radius: F64? = none,
}

// A scene's file, field by field. A none is left out of the file. The numbers have no ranges, so
// that a test can write a scene that's refused. By default, its map is like `fjord_of`'s.
pub data Design is Json {
  title: Text? = none,
  cell_size: F64 = 10.0,
  duration: F64 = 10.0,
  frames: Int = 4,
  arrival_height: F64 = 0.01,
  splashes: List<Ice> = [],
  markers: List<Marker> = [],
  depths: Map<Text, F64> = depths_of([(".", deep), ("~", deep), ("s", shallow)]),
  map: List<Text>,
}

pub fn Design.json(self) -> Text { json.encode(self) }
pub fn Design.scene(self) -> Scene { Scene.parse(@json()) }

pub fn depths_of(pairs: List<(Text, F64)>) -> Map<Text, F64> { Map.of_pairs(pairs) }
pub fn marker_at(name: Str, column: Int, row: Int) -> Marker { Marker { name, column, row } }
pub fn splash_at(at: Spot, time: F64) -> Ice { Ice { column: at.column, row: at.row, time } }

// A small scene, with a lake whose corner touches the fjord's, and a marker in each.
pub const cove = Design {
  cell_size: 10.0,
  duration: 12.0,
  frames: 3,
  arrival_height: 0.05,
  splashes: [Ice { column: 1, row: 1, time: 2.0, volume: 300.0, period: 4.0 }],
  markers: [marker_at("Buoy", 9, 1), marker_at("Lake", 6, 4)],
  depths: depths_of([(".", 40.0), ("s", 10.0), ("~", 40.0)]),
  map: [
    "*...........~~",
    "*...........~~",
    "*sssss......~~",
    "#sssss########",
    "######sss#####",
    "######sss#####",
  ],
}

// A block of ice falls on each of `splashes` after 1 s.
pub fn scene_of(lines: [Text], splashes: [Spot], markers: [Spot], duration: Int) -> Scene {
  timed_scene_of(lines, splashes.map(at => splash_at(at, 1.0)), markers, duration)
}

pub fn timed_scene_of(
  lines: [Text],
  splashes: [Ice],
  markers: [Spot],
  duration: Int,
  frames: Int = 4,
) -> Scene {
  buoys = markers.map(at => marker_at("Buoy", at.column, at.row))
  Design { duration: F64(duration), frames, splashes, markers: buoys, map: lines }.scene()
}

// What the frame with this number shows.
pub fn snapshot_of(scene: Scene, frame: Int) -> Snapshot {
  var found: Snapshot? = none
  playback.for_each_frame(scene, (number, snapshot) => if number == frame { found = snapshot })
  found else panic("the scene has no such frame")
}

pub table Cell | symbol: Str {
  rock         | "#"
  glacier      | "*"
  deep         | "."
  shallow      | "s"
  sea          | "~"
}

pub type Choice = Int where 0 <= it < 5
pub data Place { column: Choice, row: Choice }
pub data DraftSplash { place: Place, lateness: Choice, size: Choice, spread: Choice }
pub type DraftSplashes = List<DraftSplash> where it.size <= 4
pub type Places = List<Place> where it.size <= 3

pub fn DraftSplash.radius(self) -> Radius { [0.0, 10.0, 15.0, 30.0, 1e9][@spread] }

// What a test generates to get a scene of 5 by 5 cells. Its splashes are in any order, and may
// share a time or a cell, or come after the end.
pub data Draft { cells: [Cell; 25], splashes: DraftSplashes, markers: Places, length: Choice }

// There's water under each splash and marker, and at the top left, since a map has to have some.
pub fn Draft.lines(self) -> List<Text> {
  var cells = @cells
  for place in @splashes.map(splash => splash.place) + @markers + [Place { column: 0, row: 0 }] {
    edit cell = cells[5 * place.row + place.column]
    if cell is :rock | :glacier { cell = :shallow }
  }

  cells.chunks(5).map(row => row.map(cell => cell.symbol).join(""))
}

pub fn Draft.ice(self) -> List<Ice> {
  @splashes.map(splash => Ice {
    column: splash.place.column,
    row: splash.place.row,
    time: 1.3 * F64(splash.lateness),
    volume: 10.0 * F64(1 + splash.size),
    period: F64(2 + splash.size),
    radius: splash.radius(),
  })
}

pub fn Draft.scene(self) -> Scene {
  markers = @markers.map(place => spot(place.column, place.row))
  timed_scene_of(@lines(), @ice(), markers, 1 + 3 * @length)
}
