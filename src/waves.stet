// The wave model. It solves the linear shallow-water equation, in which a wave travels at
// sqrt(gravity * depth). In each step, a slope speeds up the flow between two cells, and then the
// flows change the heights.
import ./fjord { Fjord, Measure }
import ./grid { Grid, Spot }

const gravity = 9.81

// The share of a cell that the fastest wave crosses in one step. The calculation is stable up to
// 1 / sqrt(2), or about 0.707.
const courant_number = 0.65

// In meters per second.
pub fn wave_speed(depth: F64) -> F64 { (gravity * depth).sqrt() }

pub fn deepest_water(fjord: Fjord) -> Measure {
  claim every spot: Spot {
    if fjord.terrain.has(spot) { fjord.terrain.at(spot).depth() <= result }
  }

  // Some cell really is that deep, unless it's the least depth that there can be.
  claim result == 0.001 or any spot: Spot {
    fjord.terrain.has(spot) and fjord.terrain.at(spot).depth() == result
  }

  var deepest: Measure = 0.001
  for row in 0..fjord.terrain.rows() {
    for column in 0..fjord.terrain.columns {
      depth = fjord.terrain.at(Spot { column, row }).depth()
      if depth > deepest { deepest = depth }
    }
  }

  deepest
}

// In seconds.
pub fn time_step(fjord: Fjord) -> F64 {
  claim 1e-9 <= result <= 1e10

  // Nowhere does a wave cross more than 0.7 of a cell in one step.
  claim every spot: Spot {
    if fjord.terrain.has(spot) {
      (9.81 * fjord.terrain.at(spot).depth()).sqrt() * result <= 0.7 * fjord.cell_size
    }
  }

  // But in the deepest water it crosses over 0.6, so the step isn't needlessly short.
  claim (9.81 * deepest_water(fjord)).sqrt() * result >= 0.6 * fjord.cell_size

  courant_number * fjord.cell_size / wave_speed(deepest_water(fjord))
}

// How much a difference in height adds to the flow in one step, at this depth.
fn coupling(depth: F64, cell_size: F64, time_step: F64) -> F64 {
  gravity * depth * time_step * time_step / (cell_size * cell_size)
}

// The open sea soaks waves up. Its damping builds up over this many cells of sea from the fjord's
// own water, until it's `full_sea_damping` for each cell that a wave crosses.
pub const sea_ramp_cells = 16
const full_sea_damping = 0.15

// How far each cell is from the fjord's own water, never across land. It's `sea_ramp_cells` at
// most, even in a sea that joins no other water.
pub fn cells_out_to_sea(fjord: Fjord) -> Grid<Int> {
  fjord.terrain.distances(
    sea_ramp_cells,
    is_goal: cell => cell is :water(_),
    can_cross: cell => cell.is_water(),
  )
}

type Coupling = F64 where 0.0 <= it <= 0.5  // Any more would be unstable.
type Damping = F64 where 0.0 <= it <= 2.0

// What a cell does to waves.
data Bed {
  is_water: Bool,
  coupling: Coupling,
  // Slows heights and flows alike. If it slowed only one of them, the sea would reflect long waves.
  damping: Damping = 0.0,
  // Lowers only the height, as water runs off the map's edge into more sea.
  runoff: Damping = 0.0,
}

fn beds(fjord: Fjord, time_step: F64) -> Grid<Bed> {
  claim result.columns == fjord.terrain.columns and result.rows() == fjord.terrain.rows()
  claim every spot: Spot {
    if result.has(spot) { result.at(spot).is_water == fjord.is_water(spot) }
  }

  from_fjord = cells_out_to_sea(fjord)
  fjord.terrain.map((spot, cell) => {
    strength = coupling(cell.depth(), fjord.cell_size, time_step)
    if cell is not :sea(_) { return Bed { is_water: cell.is_water(), coupling: strength } }
    cells_per_step = strength.sqrt()
    ramp = F64(from_fjord.at(spot)) / F64(sea_ramp_cells)
    open_sides = spot.neighbors().count(neighbor => not fjord.terrain.has(neighbor))
    Bed {
      is_water: true,
      coupling: strength,
      damping: cells_per_step * full_sea_damping * ramp * ramp,
      // A half takes all of a wave that meets the edge head on, so even a thin sea lets it out.
      runoff: cells_per_step * 0.5 * F64(open_sides),
    }
  })
}

// Adds a step's change to a height or a flow. This form is stable however strong the damping is.
fn damped(value: F64, change: F64, damping: F64) -> F64 {
  ((1.0 - damping) * value + change) / (1.0 + damping)
}

// What leaves a cell through two of its sides, in meters of height for each step.
data Outflow { east: F64, south: F64 }

// The water at one step.
pub type Waves {
  pub readonly time_step: F64,
  pub readonly step: Int = 0,
  beds: Frozen<Grid<Bed>>,          // shared, since each frame copies the water
  pub readonly heights: Grid<F64>,  // in meters above the calm level
  outflows: Grid<Outflow>,
}
  claim @heights.columns == @beds.columns and @heights.rows() == @beds.rows()
  claim @outflows.columns == @beds.columns and @outflows.rows() == @beds.rows()

spec fn Waves.has_shores_of(self, fjord: Fjord) -> Bool {
  every spot: Spot { @is_water(spot) == fjord.is_water(spot) }
}

// The water in the region is flat, and none of it is flowing.
spec fn Waves.is_still_in(self, region: Set<Spot>) -> Bool {
  every spot: Spot {
    if region.has(spot) and @heights.has(spot) {
      @heights.at(spot) == 0.0
        and @outflows.at(spot).east == 0.0
        and @outflows.at(spot).south == 0.0
    }
  }
}

// The same, of the whole map.
pub spec fn Waves.is_still(self) -> Bool {
  every spot: Spot {
    if @heights.has(spot) {
      @heights.at(spot) == 0.0
        and @outflows.at(spot).east == 0.0
        and @outflows.at(spot).south == 0.0
    }
  }
}

// The region is sealed off by this fjord's shores, and has no waves in it.
pub spec fn Waves.shelters(self, fjord: Fjord, region: Set<Spot>) -> Bool {
  @has_shores_of(fjord) and fjord.seals(region) and @is_still_in(region)
}

pub fn Waves.calm(fjord: Fjord) -> Waves {
  claim identical(result.time_step, time_step(fjord))
  claim result.is_still()
  claim every region: Set<Spot> {
    if fjord.seals(region) { result.shelters(fjord, region) }
  }

  seconds = time_step(fjord)
  Waves {
    time_step: seconds,
    beds: Frozen.of(beds(fjord, seconds)),
    heights: fjord.terrain.map((_, _) => 0.0),
    outflows: fjord.terrain.map((_, _) => Outflow { east: 0.0, south: 0.0 }),
  }
}

fn Waves.is_water(self, spot: Spot) -> Bool { @beds.has(spot) and @beds.at(spot).is_water }

// Water passes between two cells through the shallower one's depth. None passes a shore, and that
// is what reflects a wave.
fn Waves.next_flow(self, from: Spot, to: Spot, flow: F64) -> F64 {
  claim if not (@is_water(from) and @is_water(to)) { result == 0.0 }
  claim if @is_water(from)
      and @is_water(to)
      and flow == 0.0
      and @heights.at(from) == 0.0
      and @heights.at(to) == 0.0 {
    result == 0.0
  }

  if not (@is_water(from) and @is_water(to)) { return 0.0 }
  (here, there) = (@beds.at(from), @beds.at(to))
  change = min(here.coupling, there.coupling) * (@heights.at(from) - @heights.at(to))
  damped(flow, change, (here.damping + there.damping) / 2.0)
}

fn Waves.next_outflow(self, spot: Spot, outflow: Outflow) -> Outflow {
  [_, east, _, south] = spot.neighbors()
  Outflow {
    east: @next_flow(spot, east, outflow.east),
    south: @next_flow(spot, south, outflow.south),
  }
}

// Nothing flows through any of the cell's four sides.
spec fn Waves.has_no_flow_around(self, spot: Spot) -> Bool {
  if not @is_water(spot) { return true }
  west = Spot { column: spot.column - 1, row: spot.row }
  north = Spot { column: spot.column, row: spot.row - 1 }
  @outflows.at(spot).east == 0.0
    and @outflows.at(spot).south == 0.0
    and (not @is_water(west) or @outflows.at(west).east == 0.0)
    and (not @is_water(north) or @outflows.at(north).south == 0.0)
}

fn Waves.next_height(self, spot: Spot, height: F64) -> F64 {
  claim if height == 0.0 and @has_no_flow_around(spot) { result == 0.0 }

  if not @is_water(spot) { return 0.0 }
  [west, _, north, _] = spot.neighbors()
  from_west = if @is_water(west) { @outflows.at(west).east } else { 0.0 }
  from_north = if @is_water(north) { @outflows.at(north).south } else { 0.0 }
  (bed, outflow) = (@beds.at(spot), @outflows.at(spot))
  change = (from_west - outflow.east) + (from_north - outflow.south)
  damped(height, change, bed.damping + bed.runoff)
}

// A region that was sheltered before a change still is after it.
spec fn keeps_shelter(before: Waves, after: Waves) -> Bool {
  every fjord: Fjord {
    every region: Set<Spot> {
      if before.shelters(fjord, region) { after.shelters(fjord, region) }
    }
  }
}

fn Waves.advance_flows(edit self) {
  claim keeps_shelter(old self, self)
  claim if (old self).is_still() { @is_still() }

  @outflows = @outflows.map((spot, outflow) => @next_outflow(spot, outflow))
}

fn Waves.advance_heights(edit self) {
  claim keeps_shelter(old self, self)
  claim if (old self).is_still() { @is_still() }

  @heights = @heights.map((spot, height) => @next_height(spot, height))
}

// Moves on by one time step.
pub fn Waves.advance(edit self) {
  claim keeps_shelter(old self, self)
  claim if (old self).is_still() { @is_still() }

  @advance_flows()
  @advance_heights()
  @step += 1
}

// Raises one cell of water.
pub fn Waves.raise(edit self, spot: Spot, meters: F64) {
  require @is_water(spot)

  claim every fjord: Fjord {
    every region: Set<Spot> {
      if (old self).shelters(fjord, region) and not region.has(spot) { @shelters(fjord, region) }
    }
  }

  @heights.set(spot, @heights.at(spot) + meters)
}
