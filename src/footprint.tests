import ./samples { Cell, Place, fjord_of, spot }

fn count_in_open_water(cell_size: Measure, radius: Radius) -> Int {
  fjord = Fjord { ..fjord_of(List.filled(13, ".".repeat(13))), cell_size }
  covered_cells(fjord, spot(6, 6), radius).size
}

test "in open water, a splash covers the cells within its radius, and exactly that far counts" {
  (radius, count) =
    each((0.0, 1), (5e-324, 1), (9.9, 1), (10.0, 5), (14.14, 5), (14.15, 9), (49.9, 69), (50.0, 81))
  expect count_in_open_water(10.0, radius) == count
}

test "a tie goes by the decimals, and the least bit short of one isn't a tie" {
  for thousandths in 1..=200 {
    for (cells, at_tie, short_of_tie) in [(1, 5, 1), (3, 29, 25), (5, 81, 69)] {
      cell_size = F64.from_decimal(thousandths, -3)
      radius = F64.from_decimal(cells * thousandths, -3)
      expect count_in_open_water(cell_size, radius) == at_tie
      expect count_in_open_water(cell_size, F64.from_bits(radius.bits() - 1)) == short_of_tie
    }
  }
}

test "the largest radius works with the smallest cells and with the largest" {
  expect count_in_open_water(0.001, 1e9) == 13 * 13
  expect count_in_open_water(1e9, 1e9) == 5
}

test "a splash covers just its own cell exactly when its radius is under a cell's width" (
  cell_size: Measure,
  radius: Radius,
) {
  expect (count_in_open_water(cell_size, radius) == 1) == (radius < cell_size)
}

// The map, with an `o` on each cell that's covered.
fn marked(lines: [Text], center: Spot, radius: Radius) -> List<Text> {
  var rows = lines.map(line => copy line.bytes)
  for at in covered_cells(fjord_of(lines), center, radius) { rows[at.row][at.column] = 'o' }
  rows.map(row => row.utf8_lossy())
}

test "shallows and sea are covered, but not rock, glacier or what's off the map" {
  expect marked(["*.s~~", "#.~~~", "#s..~"], spot(1, 0), 20.0) == ["*ooo~", "#oo~~", "#o..~"]
}

test "a splash neither enters nor leaves a lake, even one that a diagonal line seals" {
  lines: List<Text> = ["..#.", ".#..", "#..."]
  expect marked(lines, spot(1, 0), 1e9) == ["oo#.", "o#..", "#..."]
  expect marked(lines, spot(2, 1), 1e9) == ["..#o", ".#oo", "#ooo"]
}

test "a splash gets behind a spit only if the way around is within its radius" {
  lines: List<Text> = [".#.", ".#.", ".#.", "..."]
  expect marked(lines, spot(0, 0), 36.0) == ["o#.", "o#.", "o#.", "oo."]
  expect marked(lines, spot(0, 0), 37.0) == ["o#o", "o#o", "o#o", "ooo"]
}

// A slow and obvious model, for a map of 5 by 5 cells that are 10 m wide.
fn model(cells: [Cell], center: Spot, radius: Int) -> Set<Spot> {
  var covered = Set.of([center])
  for _ in cells {
    for index, cell in cells {
      (column, row) = (index % 5, index / 5)
      (east, south) = (10 * (column - center.column), 10 * (row - center.row))
      if cell is :rock | :glacier or east * east + south * south > radius * radius { continue }
      if covered.any(at => (at.column - column).abs() + (at.row - row).abs() == 1) {
        covered.add(spot(column, row))
      }
    }
  }

  covered
}

type WholeRadius = Int where 0 <= it <= 60

test "on any map, the cells are the slow model's, each once" (
  terrain: [Cell; 25],
  place: Place,
  radius: WholeRadius,
) {
  var cells = terrain
  cells[5 * place.row + place.column] = :deep
  fjord = fjord_of(cells.chunks(5).map(row => row.map(cell => cell.symbol).join("")))
  center = spot(place.column, place.row)
  (found, expected) = (covered_cells(fjord, center, F64(radius)), model(cells, center, radius))
  expect Set.of(found) == expected and found.size == expected.size
}
