// Finds what would mislead visitors, in a scene that can still be played.
import ./fjord { Fjord, Measure }
import ./grid { Grid, Spot }
import ./lettering
import ./scene { Scene, Splash }
import ./waves

// A wave that's fewer cells long than this is ragged.
const least_wave_cells = 10.0

// The share by which a few steps of arithmetic can be off. It's allowed for, so that a wave of just
// the least length gets no warning, and a period of whole hundredths isn't rounded up to the next.
const rounding_error = 1e-15

fn box_warning(label: Str, text: Str) -> Text? {
  character = try lettering.first_boxed(text)
  "{label}: U+{Int(character).hex(4).upper_ascii()} is drawn as a box"
}

// Rounds up to two decimals. A plain `ceil` could fall short, since the product is rounded first.
fn rounded_up(seconds: F64) -> F64 {
  claim if 0.0 <= seconds <= 1e12 { seconds <= result <= seconds + 0.011 }

  hundredths = (seconds * 100.0).round()
  if hundredths / 100.0 >= seconds { hundredths / 100.0 } else { (hundredths + 1.0) / 100.0 }
}

// The least period that would do, if this one is too quick.
fn better_period(period: F64, cell_size: Measure, depth: Measure) -> F64? {
  least = least_wave_cells * cell_size / waves.wave_speed(depth) * (1.0 - rounding_error)
  if period < least { rounded_up(least) } else { none }
}

pub proof fn better_period_ends_warning(period: F64, cell_size: Measure, depth: Measure) {
  claim if better_period(period, cell_size, depth) is some(better) {
    better_period(better, cell_size, depth) is none
  }
}

// For each cell, the least depth at any marker that water joins to it. It's infinite if there's
// none.
fn least_marker_depths(scene: Scene) -> Grid<F64> {
  terrain = scene.fjord.terrain
  var depths = terrain.map((_, _) => F64.infinity())
  for marker in scene.markers { depths.set(marker.spot(), terrain.at(marker.spot()).depth()) }
  for water in terrain.regions(cell => cell.is_water()) {
    least = water.map(spot => depths.at(spot)).min() else panic("a region has a cell")
    for spot in water { depths.set(spot, least) }
  }

  depths
}

fn period_warning(label: Str, splash: Splash, fjord: Fjord, marker_depths: Grid<F64>) -> Text? {
  depth = min(fjord.terrain.at(splash.spot()).depth(), marker_depths.at(splash.spot()))
  period = try better_period(splash.period, fjord.cell_size, depth)
  "{label}: too quick for the grid, use a period of {period.to_fixed(2)} s or more"
}

// The first cell of each stretch of sea that neither lets waves off the map, nor damps them in
// full.
fn thin_seas(fjord: Fjord) -> List<Spot> {
  cells_out = waves.cells_out_to_sea(fjord)
  fjord.terrain.regions(cell => cell is :sea(_)).filter_map(stretch => {
    reaches_edge = stretch.any(spot => spot.neighbors().any(next => not fjord.terrain.has(next)))
    is_wide = stretch.any(spot => cells_out.at(spot) >= waves.sea_ramp_cells)
    if reaches_edge or is_wide { none } else { stretch[0] }
  })
}

// Each warning is one line.
pub fn about(scene: Scene) -> List<Text> {
  var found = List<Text>()
  if box_warning("title", scene.title) is some(warning) { found.push(warning) }
  for index, marker in scene.markers {
    if box_warning("markers[{index}]", marker.name) is some(warning) { found.push(warning) }
  }

  marker_depths = least_marker_depths(scene)
  for index, splash in scene.splashes {
    label = "splashes[{index}]"
    if period_warning(label, splash, scene.fjord, marker_depths) is some(warning) {
      found.push(warning)
    }

    if scene.fjord.terrain.at(splash.spot()) is :sea(_) {
      found.push("{label}: falls in the open sea, which soaks its waves up")
    }
  }

  for spot in thin_seas(scene.fjord) {
    found.push("map: the sea at column {spot.column}, row {spot.row} is too thin to soak waves up")
  }

  found
}
