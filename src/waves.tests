// These compare the model with what physics says that waves do.
import ./fjord { Terrain }
import ./samples { fjord_of, spot }

// Starts a smooth hump of water 1 m high, at rest across a channel that's one cell wide. It splits
// into two crests of 0.5 m.
fn channel_with_hump(line: Text, center: Int) -> Waves {
  var waves = Waves.calm(fjord_of([line]))
  waves.heights = waves.heights.map((at, _) => (-(F64(at.column - center) / 8.0).powi(2)).exp())
  waves
}

fn Waves.run_for(edit self, seconds: F64) {
  for _ in 0..(seconds / @time_step).round().to_int_clamped() { @advance() }
}

// Whether the highest water in columns `from..to` is at this column and height.
fn Waves.has_crest(self, from: Int, to: Int, column: Int, height: F64) -> Bool {
  var top = spot(from, 0)
  for other in from..to {
    if @heights.at(spot(other, 0)) > @heights.at(top) { top = spot(other, 0) }
  }

  (top.column - column).abs() <= 1 and @heights.at(top).is_near(height, 0.02)
}

test "the time step comes from the deepest water, wherever that is" {
  expect time_step(fjord_of(["sss"])).is_near(0.65, 1e-12)
  expect time_step(fjord_of(["ss#."])).is_near(0.325, 1e-12)
  expect time_step(fjord_of(["ss", "s~"])).is_near(0.325, 1e-12)
}

test "a crest travels at the square root of gravity times depth" {
  var deep = channel_with_hump(".".repeat(300), 150)
  var shallow = channel_with_hump("s".repeat(300), 150)
  deep.run_for(50.0)
  shallow.run_for(50.0)
  expect deep.has_crest(150, 300, column: 250, height: 0.5)
  expect shallow.has_crest(150, 300, column: 200, height: 0.5)
}

test "where the speed halves, a crest grows by a third, and a third of it turns back" {
  var waves = channel_with_hump(".".repeat(200) + "s".repeat(100), 150)
  waves.run_for(50.0)
  expect waves.has_crest(200, 300, column: 225, height: 0.5 * 4.0 / 3.0)
  expect waves.has_crest(100, 200, column: 149, height: 0.5 / 3.0)
}

test "rock, glacier and the map's edge send a crest back whole" {
  var waves = channel_with_hump(".".repeat(200) + each("#", "*", ""), 150)
  waves.run_for(50.0)
  expect waves.has_crest(100, 200, column: 149, height: 0.5)
}

// Turns a grid clockwise, by this many quarters of a circle.
fn turned<T: Plain>(grid: Grid<T>, quarters: Int) -> Grid<T> {
  if quarters == 0 { return grid }
  once = Grid.filled_by(
    grid.rows(),
    grid.columns,
    at => grid.at(spot(at.row, grid.rows() - 1 - at.column)),
  )
  turned(once, quarters - 1)
}

fn mirrored<T: Plain>(grid: Grid<T>) -> Grid<T> {
  grid.map((at, _) => grid.at(spot(grid.columns - 1 - at.column, at.row)))
}

type Edge = right | bottom | left | top  // in clockwise order

// The sea is at one end of a channel between two cliffs, so waves meet it head on.
fn tallest_wave_left_by(edge: Edge, sea_cells: Int) -> F64 {
  cliff = "#".repeat(60 + sea_cells)
  channel = fjord_of([cliff, ".".repeat(60) + "~".repeat(sea_cells), cliff])
  hump = channel.terrain.map((at, _) => (-(F64(at.column - 30) / 5.0).powi(2)).exp())
  fjord = Fjord { ..channel, terrain: turned(channel.terrain, Int(edge)) }
  var waves = Waves.calm(fjord)
  waves.heights = turned(hump, Int(edge))
  waves.run_for(70.0)
  var tallest = 0.0
  waves.heights.for_each((at, height) => {
    if fjord.terrain.at(at) is not :sea(_) { tallest = max(tallest, height.abs()) }
  })

  tallest
}

test "the open sea sends back almost nothing, whether it's wide or thin, at any edge" {
  edge = each(Edge.all)
  expect tallest_wave_left_by(edge, sea_cells: 0) > 0.45
  for thin in [1, 5] { expect tallest_wave_left_by(edge, sea_cells: thin) < 0.05 }
  for wide in [20, 60] { expect tallest_wave_left_by(edge, sea_cells: wide) < 0.005 }
}

test "a wide sea soaks waves up even if it ends at a cliff, away from the map's edge" {
  cliff = "#".repeat(101)
  var waves = Waves.calm(fjord_of([cliff, ".".repeat(60) + "~".repeat(40) + "#", cliff]))
  waves.heights = waves.heights.map((at, _) => (-(F64(at.column - 30) / 5.0).powi(2)).exp())
  waves.run_for(70.0)
  waves.heights.for_each((_, height) => { expect height.abs() < 0.005 })
}

test "a thin sea lets waves out even if it's shallower than the water that sets the time step" {
  cliff = "#".repeat(63)
  var waves =
    Waves.calm(fjord_of([cliff, ".#" + "s".repeat(60) + "~", cliff], sea_depth: samples.shallow))
  waves.heights = waves.heights.map((at, _) => (-(F64(at.column - 32) / 5.0).powi(2)).exp())
  waves.run_for(140.0)
  waves.heights.for_each((_, height) => { expect height.abs() < 0.05 })
}

test "the sea's damping builds up over 16 cells" {
  row = Waves.calm(fjord_of(["." + "~".repeat(20)])).beds
  damping = List.filled_by(21, column => F64(row.at(spot(column, 0)).damping))
  expect damping[0] == 0.0 and damping.is_sorted()
  expect damping.find(damping[20]) == 16
}

// Six columns of any terrain, including neighbors whose depths differ as much as they can.
fn random_fjord(cell_size: Measure, cells: [Terrain]) -> Fjord {
  terrain =
    Grid.filled_by(6, cells.size / 6 + 1, at => cells.get(6 * at.row + at.column) else :rock)
  Fjord { cell_size, terrain }
}

test "the sharpest disturbance stays bounded on any map" (
  cell_size: Measure,
  cells: List<Terrain>,
) {
  fjord = random_fjord(cell_size, cells)
  var waves = Waves.calm(fjord)

  // A checkerboard is the first pattern to blow up when a time step is too long.
  waves.heights = fjord.terrain.map((at, cell) => {
    if cell.is_water() { F64((at.column + at.row) % 2) } else { 0.0 }
  })

  for _ in 0..100 { waves.advance() }
  waves.heights.for_each((_, height) => { expect height.abs() < 10.0 })
}

test "a checkerboard stays bounded over a wide stretch of the deepest water" {
  var waves = Waves.calm(fjord_of(List.filled(20, ".".repeat(20))))
  waves.heights = waves.heights.map((at, _) => F64((at.column + at.row) % 2))
  for _ in 0..500 { waves.advance() }
  waves.heights.for_each((_, height) => { expect height.abs() < 3.0 })
}

fn heights_after_a_while(terrain: Grid<Terrain>, start: Grid<F64>) -> Grid<F64> {
  var waves = Waves.calm(Fjord { cell_size: 10.0, terrain })
  waves.heights = start
  for _ in 0..12 { waves.advance() }
  waves.heights
}

test "a map that's turned or mirrored has the same waves, turned or mirrored" (
  cells: [Terrain; 23],
) {
  terrain = random_fjord(10.0, cells).terrain
  start =
    terrain.map((at, cell) => if cell.is_water() { F64(6 * at.row + at.column).sin() } else { 0.0 })
  plain = heights_after_a_while(terrain, start)
  turned_back = turned(heights_after_a_while(turned(terrain, 1), turned(start, 1)), 3)
  mirrored_back = mirrored(heights_after_a_while(mirrored(terrain), mirrored(start)))
  plain.for_each((at, height) => {
    expect turned_back.at(at).is_near(height, 1e-9)
    expect mirrored_back.at(at).is_near(height, 1e-9)
  })
}
