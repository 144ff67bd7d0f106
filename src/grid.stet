// A rectangle of values, with one for each cell of the map.
import parallel

// A cell's place, counted from 0 at the top left. It may be off the map.
pub data Spot { column: Int, row: Int }

// The four cells that share a side with this one. Cells that only touch at a corner don't count.
pub fn Spot.neighbors(self) -> [Spot; 4] {
  [
    Spot { column: @column - 1, row: @row },
    Spot { column: @column + 1, row: @row },
    Spot { column: @column, row: @row - 1 },
    Spot { column: @column, row: @row + 1 },
  ]
}

pub type Grid<T: Plain> { pub readonly columns: Size, lines: List<List<T>> }
  claim every line in @lines { line.size == @columns }

pub fn Grid.filled_by<T: Plain>(columns: Size, rows: Size, value: pure fn(Spot) -> T) -> Grid<T> {
  claim result.columns == columns and result.rows() == rows
  claim every spot: Spot {
    if result.has(spot) { identical(result.at(spot), value(spot)) }
  }

  lines =
    parallel.filled_by(rows, row => List.filled_by(columns, column => value(Spot { column, row })))
  Grid { columns, lines }
}

pub fn Grid.rows(self) -> Size { @lines.size }

pub fn Grid.has(self, spot: Spot) -> Bool {
  0 <= spot.column < @columns and 0 <= spot.row < @rows()
}

pub fn Grid.at(self, spot: Spot) -> T {
  require @has(spot)

  @lines[spot.row][spot.column]
}

pub fn Grid.get(self, spot: Spot) -> T? {
  if @has(spot) { @at(spot) } else { none }
}

pub fn Grid.set(edit self, spot: Spot, value: T) {
  require @has(spot)

  @lines[spot.row][spot.column] = value
}

// Makes a grid of the same size, from each cell's place and value.
pub fn Grid.map<T: Plain, U: Plain>(self, value: pure fn(Spot, T) -> U) -> Grid<U> {
  claim result.columns == @columns and result.rows() == @rows()
  claim every spot: Spot {
    if @has(spot) { identical(result.at(spot), value(spot, @at(spot))) }
  }

  Grid.filled_by(@columns, @rows(), spot => value(spot, @at(spot)))
}

// Visits the cells in reading order.
pub fn Grid.for_each(self, visit: fn(Spot, T)) {
  for row, line in @lines {
    for column, value in line { visit(Spot { column, row }, value) }
  }
}

// Counts the steps from each cell to the nearest one that `is_goal`, moving between neighbors and
// only over cells that it `can_cross`. A cell with no way that's shorter than `limit` gets `limit`.
pub fn Grid.distances<T: Plain>(
  self,
  limit: Size,
  is_goal: pure fn(T) -> Bool,
  can_cross: pure fn(T) -> Bool,
) -> Grid<Int> {
  var distances = @map((_, value) => if is_goal(value) { 0 } else { Int(limit) })
  var waiting = Deque<Spot>()
  @for_each((spot, value) => if is_goal(value) { waiting.push_back(spot) })
  while waiting.pop_front() is some(spot) {
    distance = distances.at(spot) + 1
    for neighbor in spot.neighbors() {
      if distances.get(neighbor) is some(known) and distance < known and can_cross(@at(neighbor)) {
        distances.set(neighbor, distance)
        waiting.push_back(neighbor)
      }
    }
  }

  distances
}

// Groups the cells that are `is_member` into regions of neighbors. Each region starts with its
// first cell in reading order, and the regions are in the order of those cells.
pub fn Grid.regions<T: Plain>(self, is_member: pure fn(T) -> Bool) -> List<List<Spot>> {
  var ungrouped = @map((_, value) => is_member(value))
  var regions = List<List<Spot>>()
  @for_each((first, _) => {
    if not ungrouped.at(first) { return }
    var region = List<Spot>(), waiting = Deque<Spot>()
    waiting.push_back(first)
    while waiting.pop_front() is some(spot) {
      if ungrouped.get(spot) != true { continue }
      ungrouped.set(spot, false)
      region.push(spot)
      for neighbor in spot.neighbors() { waiting.push_back(neighbor) }
    }

    regions.push(region)
  })

  regions
}

test "distances are counted from the nearest goal, up to the limit" {
  grid = Grid.filled_by(7, 2, spot => spot.row == 0 and spot.column is 0 | 6)
  var distances = List<Int>()
  grid
    .distances(3, is_goal => is_goal, _ => true)
    .for_each((_, distance) => distances.push(distance))
  expect distances == [0, 1, 2, 3, 2, 1, 0, 1, 2, 3, 3, 3, 2, 1]
}

test "distances go around what can't be crossed" {
  lines = ["o#.#.", "...#."]
  grid = Grid.filled_by(5, 2, spot => lines[spot.row][spot.column])
  var distances = List<Int>()
  grid
    .distances(9, cell => cell == 'o', cell => cell != '#')
    .for_each((_, distance) => distances.push(distance))
  expect distances == [0, 9, 4, 9, 9, 1, 2, 3, 9, 9]
}

test "a grid is indexed by column and row, and has nothing beyond its edges" {
  var grid = Grid.filled_by(3, 2, spot => 10 * spot.row + spot.column)
  grid.set(Spot { column: 0, row: 1 }, 99)
  var values = List<Int>()
  grid.map((_, value) => value + 1).for_each((_, value) => values.push(value))
  expect values == [1, 2, 3, 100, 12, 13]
  expect Spot { column: 2, row: 0 }.neighbors().map(spot => grid.get(spot)) == [1, none, none, 12]
}
