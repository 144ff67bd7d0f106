// The designer's map: where the shores are, and how deep the water is.
import ./grid { Grid, Spot }

// A length, a time or a volume. The range is far wider than any fjord needs, and keeps the
// arithmetic clear of overflow and of division by zero.
pub type Measure = F64 where 0.001 <= it <= 1e9, "must be from 0.001 to 1000000000"

// Rock and glacier are both land. Depths are in meters.
pub type Terrain = rock | glacier | water(depth: Measure) | sea(depth: Measure)

// Land has a depth of 0.
pub fn Terrain.depth(self) -> F64 {
  match self {
    :rock | :glacier => 0.0
    :water(depth) | :sea(depth) => depth
  }
}

pub fn Terrain.is_water(self) -> Bool { self is :water(_) | :sea(_) }

pub data Fjord {
  cell_size: Measure,  // in meters
  terrain: Grid<Terrain>,
}

// Everything beyond the map's edge counts as land.
pub fn Fjord.is_water(self, spot: Spot) -> Bool {
  @terrain.has(spot) and @terrain.at(spot).is_water()
}

spec fn share_a_side(a: Spot, b: Spot) -> Bool {
  (a.row == b.row and (a.column == b.column + 1 or b.column == a.column + 1))
    or (a.column == b.column and (a.row == b.row + 1 or b.row == a.row + 1))
}

// No water in the region borders on water outside it. A sealed lake is such a region, and so is
// any piece of land.
pub spec fn Fjord.seals(self, region: Set<Spot>) -> Bool {
  every inside: Spot {
    every other: Spot {
      if region.has(inside)
          and share_a_side(inside, other)
          and @is_water(inside)
          and @is_water(other) {
        region.has(other)
      }
    }
  }
}

// Something that the designer has to correct.
pub data Mistake { message: Text }

// Reads a map with a character for each cell: # is rock, * is glacier, and `depths` gives the
// depth of every other character, including ~, which is the open sea.
pub fn Fjord.parse(cell_size: Measure, depths: Map<Text, Measure>, lines: [Text]) -> Fjord {
  legend = parse_legend(depths)
  var rows = List<List<Terrain>>()
  for row, line in lines {
    cells = parse_row(legend, row, line)
    if rows.first() is some(top) and cells.size != top.size {
      fail Mistake { message: "map: row {row} is {cells.size} wide, but row 0 is {top.size} wide" }
    }

    rows.push(cells)
  }

  if not rows.any(cells => cells.any(cell => cell.is_water())) {
    fail Mistake { message: "map: there is no water" }
  }

  terrain = Grid.filled_by(rows[0].size, rows.size, spot => rows[spot.row][spot.column])
  Fjord { cell_size, terrain }
}

fn parse_legend(depths: Map<Text, Measure>) -> Map<Char, Terrain> {
  var legend = Map<Char, Terrain>()
  legend['#'] = :rock
  legend['*'] = :glacier
  for key, depth in depths {
    [symbol] = key.char_list() else fail Mistake { message: "depths: '{key}' isn't one character" }
    if legend.has(symbol) { fail Mistake { message: "depths: '{key}' is always land" } }
    legend[symbol] = if symbol == '~' { :sea(depth) } else { :water(depth) }
  }

  legend
}

fn parse_row(legend: Map<Char, Terrain>, row: Int, line: Str) -> List<Terrain> {
  var cells = List<Terrain>()
  for column, symbol in line.char_list() {
    cell = legend.get(symbol)
      else fail Mistake { message: "map: '{symbol}' at column {column}, row {row} isn't in depths" }

    cells.push(cell)
  }

  cells
}
