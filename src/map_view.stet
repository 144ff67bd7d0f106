// Paints the map from above: the land once, and the water for each frame.
import shading { Rgb, Vec2, noise, saturate, smoothstep, vec2 }
import ./canvas { center_of, color }
import ./fjord { Fjord }
import ./grid { Grid, Spot }
import ./waves

const shallows = color(0x3fa7a8)
const depths = color(0x0f4270)
pub const crest = color(0xeafaff)
pub const trough = color(0x03122b)
const cliff = color(0x4b4a48)
const heath = color(0x5f7349)
const scree = color(0x8a8578)
const snow = color(0xeef1f4)
const blue_ice = color(0x8ec7e2)

// One of the four cells around a point, and its share in the point's value.
data Sample { spot: Spot, weight: F32 }

fn sample_at(fjord: Fjord, point: Vec2, center: Vec2) -> Sample {
  // The outermost cells stretch to the picture's edge.
  spot = Spot {
    column: center.x.floor().to_int_clamped(0, fjord.terrain.columns - 1),
    row: center.y.floor().to_int_clamped(0, fjord.terrain.rows() - 1),
  }

  gap = (point - center).abs()
  Sample { spot, weight: (1.0 - gap.x) * (1.0 - gap.y) }
}

// A point is measured in cells from the map's top left corner. The samples are in reading order.
fn samples_around(fjord: Fjord, point: Vec2) -> [Sample; 4] {
  top_left = point.map(value => (value - 0.5).floor() + 0.5)
  [
    sample_at(fjord, point, top_left),
    sample_at(fjord, point, top_left + vec2(1.0, 0.0)),
    sample_at(fjord, point, top_left + vec2(0.0, 1.0)),
    sample_at(fjord, point, top_left + vec2(1.0, 1.0)),
  ]
}

fn blend(samples: [Sample], value: fn(Spot) -> F32) -> F32 {
  var total: F32 = 0.0
  for sample in samples { total += sample.weight * value(sample.spot) }
  total
}

// Like `samples_around`, but land has no weight. Where two waters touch only at a corner, just the
// nearer one counts, or the picture would show waves in a lake that has none.
fn water_around(fjord: Fjord, point: Vec2) -> [Sample; 4] {
  var samples = samples_around(fjord, point)
  for edit sample in samples {
    if not fjord.is_water(sample.spot) { sample.weight = 0.0 }
  }

  for (first, second, third, fourth) in [(0, 3, 1, 2), (1, 2, 0, 3)] {
    if fjord.is_water(samples[third].spot) or fjord.is_water(samples[fourth].spot) { continue }
    farther = if samples[first].weight < samples[second].weight { first } else { second }
    samples[farther].weight = 0.0
  }

  samples
}

// From 0 to 1, with large and small bumps.
fn rough_noise(at: Vec2) -> F32 {
  0.55 * noise(at) + 0.27 * noise(at * 2.1) + 0.12 * noise(at * 4.3) + 0.06 * noise(at * 8.9)
}

// The scene gives no heights for the land, so it's drawn as rising away from the water.
data Relief {
  inland: Grid<F32>,  // about how many cells each one is from the water
  hill_size: F32,     // in cells
}

fn Relief.new(fjord: Fjord) -> Relief {
  span = max(fjord.terrain.columns, fjord.terrain.rows())
  var inland = fjord.terrain
    .distances(span, is_goal: cell => cell.is_water(), can_cross: _ => true)
    .map((_, cells) => F32(cells))

  // Without a blur, each step in the shoreline would run up the hillside as a ridge.
  for _ in 0..12 {
    inland = inland.map((spot, here) => {
      (here + spot.neighbors().sum(neighbor => inland.get(neighbor) else here)) / 5.0
    })
  }

  Relief { inland, hill_size: F32(span) / 18.0 }
}

// It's about 0 at the shore, and about 1 on the peaks.
fn Relief.elevation(self, fjord: Fjord, point: Vec2) -> F32 {
  inland = blend(samples_around(fjord, point), spot => @inland.at(spot)) / @hill_size
  (1.0 - (-inland).exp()) * (0.25 + 1.1 * rough_noise(point / @hill_size))
}

fn Relief.color_at(self, fjord: Fjord, point: Vec2) -> Rgb {
  ice = blend(samples_around(fjord, point), spot => if fjord.terrain.at(spot) is :glacier {
    1.0
  } else {
    0.0
  })

  crevasses = smoothstep(0.5, 0.85, rough_noise(point * vec2(7.0, 1.5) / @hill_size))

  // The light comes from the top left, as it does on the water.
  elevation = @elevation(fjord, point)
  toward_light = vec2(-0.06, -0.06) * @hill_size
  light = 1.0 + 3.0 * (elevation - @elevation(fjord, point + toward_light))
  ground = cliff
    .mix(heath, smoothstep(0.06, 0.22, elevation))
    .mix(scree, smoothstep(0.3, 0.6, elevation))
    .mix(snow, smoothstep(0.7, 0.8, elevation))
  (ground * light * 0.9).mix(snow.mix(blue_ice, crevasses), smoothstep(0.15, 0.45, ice))
}

// The depth is a share of the deepest on the map.
pub fn calm_color(depth: F32) -> Rgb { shallows.mix(depths, depth.sqrt()) }

// All that stays the same about one pixel.
data Backdrop {
  land: Rgb,
  calm_water: Rgb,
  wetness: F32,        // from 0 on land to 1 in the water
  water: [Sample; 4],  // whose weights add up to 1, unless the wetness is 0
}

// In pixels.
pub data MapSize { pixels_per_cell: F32, width: Size, height: Size }

// The map is made as large as fits, with square cells.
pub fn MapSize.within(fjord: Fjord, max_width: Size, max_height: Size) -> MapSize {
  (columns, rows) = (F32(fjord.terrain.columns), F32(fjord.terrain.rows()))
  pixels_per_cell = min(F32(max_width) / columns, F32(max_height) / rows)
  MapSize {
    pixels_per_cell,
    width: (columns * pixels_per_cell).round().to_int_clamped(1, max_width),
    height: (rows * pixels_per_cell).round().to_int_clamped(1, max_height),
  }
}

pub type MapView { backdrops: Grid<Backdrop> }

pub fn MapView.new(fjord: Fjord, size: MapSize) -> MapView {
  MapSize { pixels_per_cell, width, height } = size
  relief = Relief.new(fjord)
  deepest = waves.deepest_water(fjord)
  backdrops = Grid.filled_by(width, height, pixel => {
    point = center_of(pixel) / pixels_per_cell
    var water = water_around(fjord, point)
    coverage = blend(water, _ => 1.0)
    wetness = saturate(0.5 + (coverage - 0.5) * max(pixels_per_cell, 2.0))
    if wetness > 0.0 {
      for edit sample in water { sample.weight /= coverage }
    }

    depth = blend(water, spot => F32(fjord.terrain.at(spot).depth() / deepest))
    Backdrop { land: relief.color_at(fjord, point), calm_water: calm_color(depth), wetness, water }
  })

  MapView { backdrops }
}

// The water is level where it meets a shore.
fn rise(fjord: Fjord, heights: Grid<F64>, from: Spot, to: Spot) -> F64 {
  if fjord.is_water(to) { heights.at(to) - heights.at(from) } else { 0.0 }
}

// High water is brighter, and so is a slope that faces the light.
fn brightness(fjord: Fjord, heights: Grid<F64>, spot: Spot) -> F64 {
  [west, east, north, south] = spot.neighbors()
  across = rise(fjord, heights, spot, east) - rise(fjord, heights, spot, west)
  down = rise(fjord, heights, spot, south) - rise(fjord, heights, spot, north)
  heights.at(spot) + 0.7 * (across + down)
}

// A wave that's `faint_height` high just shows. Larger ones get brighter more and more slowly,
// so that both a splash and its faint echoes have detail.
pub fn MapView.shade(self, fjord: Fjord, heights: Grid<F64>, faint_height: F64) -> Grid<Rgb> {
  brightnesses =
    heights.map((spot, _) => F32((brightness(fjord, heights, spot) / (5.0 * faint_height)).asinh()))
  @backdrops.map((_, backdrop) => {
    if backdrop.wetness == 0.0 { return backdrop.land }
    level = blend(backdrop.water, spot => brightnesses.at(spot)) / 2.4
    strength = level.abs() / (1.0 + level * level).sqrt()
    water = backdrop.calm_water.mix(if level > 0.0 { crest } else { trough }, strength)
    backdrop.land.mix(water, backdrop.wetness)
  })
}
