import ./fjord { Measure }
import ./samples { Cell, Design, Draft, Ice, depths_of, marker_at, scene_of, spot, timed_scene_of }

fn about_names(title: Text, names: [Text]) -> List<Text> {
  about(Design { title, markers: names.map(name => marker_at(name, 0, 0)), map: ["."] }.scene())
}

test "the title and then each marker gets one warning, for its first box" {
  expect about_names("Ice 🧊 氷", ["жук", "Łódź", "Pier\n氷"]) == [
    "title: U+1F9CA is drawn as a box",
    "markers[0]: U+0436 is drawn as a box",
    "markers[2]: U+000A is drawn as a box",
  ]
}

test "a box is named as the scene wrote it, and not as its capital or its parts" {
  (title, code) = each(("й", "0439"), ("и\u{306}", "0438"), ("ßé한", "D55C"), ("ŉ", "0149"))
  expect about_names(title, []) == ["title: U+{code} is drawn as a box"]
}

test "an accent that's left off gets no warning, and nor does an empty name" {
  expect about_names("Hạ Long", ["C\u{35c}", "\u{309}", ""]) == []
}

pub fn too_quick(index: Int, period: Str) -> Text {
  "splashes[{index}]: too quick for the grid, use a period of {period} s or more"
}

pub fn in_open_sea(index: Int) -> Text {
  "splashes[{index}]: falls in the open sea, which soaks its waves up"
}

test "with no markers, each splash is judged at its own cell's depth, in order, whenever it falls" {
  // Ten cells take 5 s in the deep water and the sea, and 10 s in the shallows.
  ice = [
    (1, 99.0, 8.0),
    (0, 0.0, 8.0),
    (2, 3.0, 4.99),
    (1, 0.0, 10.0),
    (0, 1.0, 5.0),
    (1, 0.0, 9.99),
  ].map(((column, time, period)) => Ice { column, row: 0, time, period })
  expect about(timed_scene_of([".s~"], ice, [], 10))
    == [too_quick(0, "10.00"), too_quick(2, "5.00"), in_open_sea(2), too_quick(5, "10.00")]
}

fn about_splash(cell_size: F64, depth: F64, period: F64) -> List<Text> {
  ice = Ice { column: 0, row: 0, time: 0.0, period }
  about(
    Design { cell_size, splashes: [ice], depths: depths_of([(".", depth)]), map: ["."] }.scene()
  )
}

test "waves of exactly ten cells get no warning, and theirs is the period to use" {
  for hundredths in 1..=2000 {
    // In 9.81 m of water, waves travel at 9.81 m/s.
    (cell_size, period) = (F64(981 * hundredths) / 1e5, F64(hundredths) / 100.0)
    expect about_splash(cell_size, 9.81, period) == []
    expect about_splash(cell_size, 9.81, period - 1e-12) == [too_quick(0, period.to_fixed(2))]
  }
}

fn check_advice(cell_size: Measure, depth: Measure) {
  cells_per_second = (9.81 * depth).sqrt() / cell_size
  [warning] = about_splash(cell_size, depth, 0.001) else {
    expect 0.001 * cells_per_second > 10.0 - 1e-13
    return
  }

  advice = warning.words().get(10) else panic("the warning has no period")
  period = advice.to_float() else panic("not a number")
  expect period * cells_per_second > 10.0 - 1e-13
  expect (period - 0.01) * cells_per_second < 10.0
  if period <= 1e9 {
    expect about_splash(cell_size, depth, period) == []
  } else {
    expect about_splash(cell_size, depth, period) fails fjord.Mistake { .. }
  }
}

test "a warning gives the least period that would do, and using it ends the warning" (
  cell_size: Measure,
  depth: Measure,
) {
  check_advice(cell_size, depth)
}

test "a warning gives the least period even where that's within a few bits of a whole hundredth" {
  for hundredths in 1..=200 {
    tie = F64(981 * hundredths) / 1e5
    for bits in 0..16 { check_advice(F64.from_bits(tie.bits() + u64(bits)), 9.81) }
  }
}

fn about_map(lines: [Text]) -> List<Text> { about(scene_of(lines, [], [], 1)) }

pub fn too_thin(column: Int, row: Int) -> Text {
  "map: the sea at column {column}, row {row} is too thin to soak waves up"
}

// Puts a cliff all around a map.
fn walled(lines: [Text]) -> List<Text> {
  cliff: List<Text> = ["#".repeat(lines[0].size + 2)]
  cliff + lines.map(line => "#{line}#") + cliff
}

test "a sea before a cliff is thin up to 15 cells, and not from 16 on" {
  cells = each(1..=18)
  expect about_map(walled([".{"~".repeat(cells)}"]))
    == if cells <= 15 { [too_thin(2, 1)] } else { [] }
}

test "a sea's width is counted from the nearest other water, by sea and never across land" {
  expect about_map(walled([".{"~".repeat(30)}s"])) == [too_thin(2, 1)]
  expect about_map(walled([".{"~".repeat(31)}s"])) == []
  expect about_map(walled([".~~~~~~~", "#######~", "#~~~~~~~"])) == [too_thin(2, 1)]
  expect about_map(walled([".~~~~~~~", "#######~", "~~~~~~~~"])) == []
}

test "a sea gets no warning on any edge of the map, or if it joins no other water" {
  at = each(0..9)
  cells = "{".".repeat(at)}~{".".repeat(8 - at)}"
  expect about_map([cells[..3], cells[3..6], cells[6..]])
    == if at == 4 { [too_thin(1, 1)] } else { [] }
  expect about_map(walled(["~#", "#."])) == []
}

test "each stretch gets one warning, at its first cell, and a corner joins none" {
  lines: List<Text> = [
    "~.......",
    ".~.~.~..",
    "...~~~..",
    ".~~...~.",
    "........",
  ]
  expect about_map(lines) == [too_thin(1, 1), too_thin(3, 1), too_thin(1, 3), too_thin(6, 3)]
}

// The cells that are at most this many steps from any of `start`, going only over `water`.
fn reached_over(start: [Spot], water: [Spot], steps: Int) -> List<Spot> {
  var reached = copy start
  for _ in 0..steps {
    next = water.filter(
      cell => not reached.has(cell)
        and reached.any(
          other => (cell.column - other.column).abs() + (cell.row - other.row).abs() == 1
        )
    )
    if next.is_empty() { break }
    reached += next
  }

  reached
}

// A slow model of the rule for thin seas.
fn model_of_map(lines: [Text]) -> List<Text> {
  var sea = List<Spot>(), other_water = List<Spot>()
  for row, line in lines {
    for column, symbol in line.bytes {
      if symbol == '~' { sea.push(spot(column, row)) }
      if symbol is '.' | 's' { other_water.push(spot(column, row)) }
    }
  }

  near = reached_over(other_water, sea, 15)
  var seen = List<Spot>(), expected = List<Text>()
  for first in sea {
    if seen.has(first) { continue }
    stretch = reached_over([first], sea, sea.size)
    is_inland =
      stretch.all(cell => 0 < cell.column < lines[0].size - 1 and 0 < cell.row < lines.size - 1)
    if is_inland and stretch.all(cell => near.has(cell)) {
      expected.push(too_thin(first.column, first.row))
    }

    seen += stretch
  }

  expected
}

type Length = Int where 1 <= it <= 32

test "the thin seas are those that a slow model finds" (
  cells: [Cell; 20],
  length: Length,
  is_walled: Bool,
) {
  // The middle column is drawn out, so that some seas are wide. Glaciers become more sea.
  var lines = cells.chunks(5).map(row => {
    symbols = row.map(cell => cell.symbol).join("").replace("*", "~")
    "{symbols[..2]}{symbols[2..3].repeat(length)}{symbols[3..]}"
  })

  lines[0] = ".{lines[0][1..]}"  // A map has to have some water.
  if is_walled { lines = walled(lines) }
  expect about_map(lines) == model_of_map(lines)
}

// The splash's own cell, and those of the markers that a boat could reach from it.
fn cells_that_count(scene: Scene, splash: Splash) -> List<Spot> {
  var water = List<Spot>()
  scene.fjord.terrain.for_each((at, cell) => if cell.is_water() { water.push(at) })
  reached = reached_over([splash.spot()], water, water.size)
  scene.markers.map(marker => marker.spot()).filter(at => reached.has(at)) + [splash.spot()]
}

test "a splash is too quick just when its waves are under ten cells at it or at a marker they reach" (
  draft: Draft,
  has_wall: Bool,
) {
  // A wall down the middle seals more markers off. It has gaps only for splashes and markers.
  var parted = copy draft
  if has_wall {
    for row in 0..5 { parted.cells[5 * row + 2] = :rock }
  }

  (lines, scene) = (parted.lines(), parted.scene())
  markers = scene.markers.map(marker => marker.spot())
  var expected = List<Text>(), slowed = parted.ice()
  for index, splash in scene.splashes {
    // Ten cells take 5 s in the deep water and the sea, and 10 s in the shallows.
    has_shallows = cells_that_count(scene, splash).any(at => lines[at.row][at.column] == 's')
    least = if has_shallows { 10.0 } else { 5.0 }
    if splash.period < least { expected.push(too_quick(index, least.to_fixed(2))) }
    slowed[index].period = least
  }

  expect about(scene).filter(line => line.contains("too quick")) == expected
  expect not about(timed_scene_of(lines, slowed, markers, 1))
    .any(line => line.contains("too quick"))
}

test "a splash is warned of just when its own cell is sea, right after any warning of its period" (
  draft: Draft,
  is_all_sea: Bool,
) {
  drawn = if is_all_sea { Draft { ..draft, cells: [Cell.sea; 25] } } else { draft }
  (lines, scene) = (drawn.lines(), drawn.scene())
  found = about(scene)
  var expected = List<Text>()
  for index, splash in scene.splashes {
    expected += found.filter(line => line.starts_with("splashes[{index}]: too quick"))
    if lines[splash.row][splash.column] == '~' { expected.push(in_open_sea(index)) }
  }

  expect found == expected + model_of_map(lines)
}
