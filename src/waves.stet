// The wave model. It solves the linear shallow-water equation, in which a wave travels at
// sqrt(gravity * depth), by finite differences.
import ./fjord { Fjord, Measure }
import ./grid { Grid, Spot }

const gravity = 9.81

// The share of a cell that the fastest wave crosses in one step. The calculation is stable up to
// 1 / sqrt(2), or about 0.707.
const courant_number = 0.65

// In meters per second.
pub fn wave_speed(depth: F64) -> F64 { (gravity * depth).sqrt() }

fn deepest_water(fjord: Fjord) -> Measure {
  var deepest: Measure = 0.001
  fjord.terrain.for_each((_, cell) => {
    if cell.depth() > deepest { deepest = cell.depth() }
  })

  deepest
}

// In seconds.
pub fn time_step(fjord: Fjord) -> F64 {
  courant_number * fjord.cell_size / wave_speed(deepest_water(fjord))
}

// How strongly water of this depth is pulled toward its neighbors in one step.
fn coupling(depth: F64, cell_size: F64, time_step: F64) -> F64 {
  gravity * depth * time_step * time_step / (cell_size * cell_size)
}

// The water's surface at one step. Heights are in meters above the calm level.
pub type Waves {
  pub readonly time_step: F64,
  couplings: Grid<F64>,  // 0 on land
  pub readonly heights: Grid<F64>,
  pub readonly previous_heights: Grid<F64>,
}

pub fn Waves.calm(fjord: Fjord) -> Waves {
  seconds = time_step(fjord)
  flat = fjord.terrain.map((_, _) => 0.0)
  Waves {
    time_step: seconds,
    couplings: fjord.terrain.map((_, cell) => coupling(cell.depth(), fjord.cell_size, seconds)),
    heights: flat,
    previous_heights: flat,
  }
}

fn Waves.is_water(self, spot: Spot) -> Bool { @couplings.has(spot) and @couplings.at(spot) > 0.0 }

// How much a neighbor raises a cell of water. Water passes between the two through the shallower
// one's depth. None passes a shore, and that is what reflects a wave.
fn Waves.pull(self, spot: Spot, neighbor: Spot) -> F64 {
  if not @is_water(neighbor) { return 0.0 }
  min(@couplings.at(spot), @couplings.at(neighbor)) * (@heights.at(neighbor) - @heights.at(spot))
}

fn Waves.next_height(self, spot: Spot) -> F64 {
  if not @is_water(spot) { return 0.0 }
  [west, east, north, south] = spot.neighbors()
  pull = (@pull(spot, west) + @pull(spot, east)) + (@pull(spot, north) + @pull(spot, south))
  2.0 * @heights.at(spot) - @previous_heights.at(spot) + pull
}

// Moves on by one time step.
pub fn Waves.advance(edit self) {
  next = @heights.map((spot, _) => @next_height(spot))
  @previous_heights = replace(edit @heights, next)
}

// Raises one cell of water within the latest step, so that it also gains that speed.
pub fn Waves.push(edit self, spot: Spot, meters: F64) {
  require @is_water(spot)

  @heights.set(spot, @heights.at(spot) + meters)
}
