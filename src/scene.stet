// Reads the designer's scene file, and checks that its parts fit together.
import json { Json }
import ./fjord { Fjord, Measure, Mistake }
import ./footprint { Radius, covered_cells, crosses_no_land }
import ./grid { Spot }

type Instant = F64 where 0.0 <= it <= 1e9, "must be from 0 to 1000000000"
pub type FrameCount = Int where it >= 1, "must be at least 1"

// A block of ice that falls into the water around one cell, and then bobs there for a while.
pub data Splash is Json {
  column: Int,
  row: Int,
  time: Instant,         // in seconds from the start
  volume: Measure,       // the cubic meters of water that it pushes aside
  period: Measure,       // the seconds from one bob to the next
  radius: Radius = 0.0,  // in meters, from the center of its own cell
}

pub fn Splash.spot(self) -> Spot { Spot { column: @column, row: @row } }

pub data Marker is Json { name: Text, column: Int, row: Int }

pub fn Marker.spot(self) -> Spot { Spot { column: @column, row: @row } }

data SceneFile is Json {
  title: Text = "Ripples Down the Fjord",
  cell_size: Measure,
  duration: Measure,
  frames: FrameCount,
  arrival_height: Measure,
  splashes: List<Splash>,
  markers: List<Marker>,
  depths: Map<Text, Measure>,
  map: List<Text>,
}

pub type Scene {
  pub readonly title: Text,
  pub readonly duration: Measure,  // in seconds
  pub readonly frames: FrameCount,
  pub readonly arrival_height: Measure,  // in meters above the calm level
  pub readonly fjord: Fjord,
  pub readonly splashes: List<Splash>,
  pub readonly footprints: List<List<Spot>>,  // the cells that each of the splashes covers
  pub readonly markers: List<Marker>,
}
  claim every splash in @splashes { @fjord.is_water(splash.spot()) }
  claim every marker in @markers { @fjord.is_water(marker.spot()) }
  claim @footprints.size == @splashes.size and every index, splash in @splashes {
    crosses_no_land(@fjord, splash.spot(), @footprints[index])
  }

pub fn Scene.parse(text: Str) -> Scene {
  file = json.decode_strict<SceneFile>(text) catch e { fail Mistake { message: "{e}" } }
  fjord = Fjord.parse(file.cell_size, file.depths, file.map)
  for index, splash in file.splashes { check_afloat(fjord, splash.spot(), "splashes[{index}]") }
  for index, marker in file.markers { check_afloat(fjord, marker.spot(), "markers[{index}]") }
  footprints = file.splashes.map(splash => covered_cells(fjord, splash.spot(), splash.radius))
  Scene {
    title: file.title,
    duration: file.duration,
    frames: file.frames,
    arrival_height: file.arrival_height,
    fjord,
    splashes: file.splashes,
    footprints,
    markers: file.markers,
  }
}

fn check_afloat(fjord: Fjord, spot: Spot, label: Str) {
  claim succeeds == fjord.is_water(spot)

  if fjord.is_water(spot) { return }
  problem = if fjord.terrain.has(spot) { "is on land" } else { "is off the map" }
  fail Mistake { message: "{label}: column {spot.column}, row {spot.row} {problem}" }
}
