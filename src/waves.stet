// The wave model. It solves the linear shallow-water equation, in which a wave travels at
// sqrt(gravity * depth). In each step, a slope speeds up the flow between two cells, and then the
// flows change the heights.
import ./fjord { Fjord, Measure }
import ./grid { Grid, Spot }

const gravity = 9.81

// The share of a cell that the fastest wave crosses in one step. The calculation is stable up to
// 1 / sqrt(2), or about 0.707.
const courant_number = 0.65

// In meters per second.
pub fn wave_speed(depth: F64) -> F64 { (gravity * depth).sqrt() }

pub fn deepest_water(fjord: Fjord) -> Measure {
  claim every spot: Spot {
    if fjord.terrain.has(spot) { fjord.terrain.at(spot).depth() <= result }
  }

  var deepest: Measure = 0.001
  for row in 0..fjord.terrain.rows() {
    for column in 0..fjord.terrain.columns {
      invariant every spot: Spot {
        if fjord.terrain.has(spot)
            and (spot.row < row or (spot.row == row and spot.column < column)) {
          fjord.terrain.at(spot).depth() <= deepest
        }
      }

      depth = fjord.terrain.at(Spot { column, row }).depth()
      if depth > deepest { deepest = depth }
    }
  }

  deepest
}

// In seconds.
pub fn time_step(fjord: Fjord) -> F64 {
  // Nowhere does a wave cross more than 0.7 of a cell in one step.
  claim every spot: Spot {
    if fjord.terrain.has(spot) {
      (9.81 * fjord.terrain.at(spot).depth()).sqrt() * result <= 0.7 * fjord.cell_size
    }
  }

  // But in the deepest water it crosses over 0.6, so the step isn't needlessly short.
  claim (9.81 * deepest_water(fjord)).sqrt() * result >= 0.6 * fjord.cell_size

  courant_number * fjord.cell_size / wave_speed(deepest_water(fjord))
}

// How much a difference in height adds to the flow in one step, at this depth.
fn coupling(depth: F64, cell_size: F64, time_step: F64) -> F64 {
  gravity * depth * time_step * time_step / (cell_size * cell_size)
}

// The open sea soaks waves up. Its damping builds up over this many cells from the fjord's own
// water, until it's `full_sea_damping` for each cell that a wave crosses.
const sea_ramp_cells = 16
const full_sea_damping = 0.15

// What a cell does to waves. It's all 0 on land.
data Bed {
  coupling: F64,
  // Slows heights and flows alike. If it slowed only one of them, the sea would reflect long waves.
  damping: F64 = 0.0,
  // Lowers only the height, as water runs off the map's edge into more sea.
  runoff: F64 = 0.0,
}

fn beds(fjord: Fjord, time_step: F64) -> Grid<Bed> {
  from_fjord = fjord.terrain.distances(sea_ramp_cells, cell => cell is :water(_))
  fjord.terrain.map((spot, cell) => {
    strength = coupling(cell.depth(), fjord.cell_size, time_step)
    if cell is not :sea(_) { return Bed { coupling: strength } }
    cells_per_step = strength.sqrt()
    ramp = F64(from_fjord.at(spot)) / F64(sea_ramp_cells)
    open_sides = spot.neighbors().count(neighbor => not fjord.terrain.has(neighbor))
    Bed {
      coupling: strength,
      damping: cells_per_step * full_sea_damping * ramp * ramp,
      // A half takes all of a wave that meets the edge head on, so even a thin sea lets it out.
      runoff: cells_per_step * 0.5 * F64(open_sides),
    }
  })
}

// Adds a step's change to a height or a flow. This form is stable however strong the damping is.
fn damped(value: F64, change: F64, damping: F64) -> F64 {
  ((1.0 - damping) * value + change) / (1.0 + damping)
}

// What leaves a cell through two of its sides, in meters of height for each step.
data Outflow { east: F64, south: F64 }

// The water at one step.
pub type Waves {
  pub readonly time_step: F64,
  pub readonly step: Int = 0,
  beds: Grid<Bed>,
  pub readonly heights: Grid<F64>,  // in meters above the calm level
  outflows: Grid<Outflow>,
}

pub fn Waves.calm(fjord: Fjord) -> Waves {
  seconds = time_step(fjord)
  Waves {
    time_step: seconds,
    beds: beds(fjord, seconds),
    heights: fjord.terrain.map((_, _) => 0.0),
    outflows: fjord.terrain.map((_, _) => Outflow { east: 0.0, south: 0.0 }),
  }
}

fn Waves.is_water(self, spot: Spot) -> Bool { @beds.has(spot) and @beds.at(spot).coupling > 0.0 }

// Water passes between two cells through the shallower one's depth. None passes a shore, and that
// is what reflects a wave.
fn Waves.next_flow(self, from: Spot, to: Spot, flow: F64) -> F64 {
  if not (@is_water(from) and @is_water(to)) { return 0.0 }
  (here, there) = (@beds.at(from), @beds.at(to))
  change = min(here.coupling, there.coupling) * (@heights.at(from) - @heights.at(to))
  damped(flow, change, (here.damping + there.damping) / 2.0)
}

fn Waves.next_outflow(self, spot: Spot, outflow: Outflow) -> Outflow {
  [_, east, _, south] = spot.neighbors()
  Outflow {
    east: @next_flow(spot, east, outflow.east),
    south: @next_flow(spot, south, outflow.south),
  }
}

fn Waves.next_height(self, spot: Spot, height: F64) -> F64 {
  if not @is_water(spot) { return 0.0 }
  [west, _, north, _] = spot.neighbors()
  from_west = if @is_water(west) { @outflows.at(west).east } else { 0.0 }
  from_north = if @is_water(north) { @outflows.at(north).south } else { 0.0 }
  (bed, outflow) = (@beds.at(spot), @outflows.at(spot))
  change = (from_west - outflow.east) + (from_north - outflow.south)
  damped(height, change, bed.damping + bed.runoff)
}

// Moves on by one time step.
pub fn Waves.advance(edit self) {
  @outflows = @outflows.map((spot, outflow) => @next_outflow(spot, outflow))
  @heights = @heights.map((spot, height) => @next_height(spot, height))
  @step += 1
}

// Raises one cell of water.
pub fn Waves.raise(edit self, spot: Spot, meters: F64) {
  require @is_water(spot)

  @heights.set(spot, @heights.at(spot) + meters)
}
