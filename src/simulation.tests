import ./grid { Grid, Spot }
import ./samples { Cell, Choice, Draft, Ice, cove, scene_of, splash_at, spot, timed_scene_of }

fn arrival_times(scene: Scene) -> List<F64> {
  measured = survey(scene)
  measured.traces.map(trace => F64(trace.arrival else panic("no arrival")) * measured.time_step)
}

test "an arrival is the first step above the level, and a tie or a trough isn't one" {
  expect first_step_above([0.0, -9.0, 1.0, 1.5, 0.0, 3.0], 1.0) == 3
  expect first_step_above([0.0, -9.0, 1.0], 1.0) is none
  expect first_step_above([], 1.0) is none
}

test "a trace has its marker's height at each step up to the end of the scene" {
  scene = cove.scene()
  measured = survey(scene)
  var water = Waves.calm(scene.fjord), buoy = List<F64>()
  while F64(water.step) * water.time_step <= 12.0 {
    buoy.push(water.heights.at(spot(9, 1)))
    advance(edit water, scene)
  }

  expect measured.time_step == water.time_step
  expect measured.traces[0].heights == buoy
  expect measured.traces[0].arrival is not none
  expect measured.traces[1] == Trace { heights: buoy.map(_ => 0.0), arrival: none }
}

test "on any scene, a survey agrees with someone who watches each marker in turn" (draft: Draft) {
  scene = draft.scene()
  traces = survey(scene).traces
  expect traces.size == scene.markers.size
  for index, marker in scene.markers {
    var water = Waves.calm(scene.fjord), seen = Trace { heights: [], arrival: none }
    while F64(water.step) * water.time_step <= scene.duration {
      height = water.heights.at(spot(marker.column, marker.row))
      seen.heights.push(height)
      if seen.arrival is none and height > scene.arrival_height { seen.arrival = water.step }
      advance(edit water, scene)
    }

    expect traces[index] == seen
  }
}

test "a closed pool ends up higher by just the volume of the ice" {
  scene = scene_of(["..s#", "s...", "#ss."], [spot(0, 0), spot(2, 2), spot(2, 2)], [], 40)
  var water = Waves.calm(scene.fjord), volume = 0.0
  for _ in 0..100 { advance(edit water, scene) }
  water.heights.for_each((_, height) => volume += height * 100.0)
  expect volume.is_near(3.0 * 2000.0, 1e-6)
}

test "each block falls at its own time and sinks fully, in whatever order they're listed" {
  times = [each(0.0, 3.0, 9.0), each(0.0, 3.0, 9.0, 1e9), each(0.0, 3.0, 9.0)]
  ponds = [spot(0, 0), spot(2, 0), spot(4, 0)]
  ice = List.filled_by(3, index => splash_at(ponds[index], times[index]))
  for index, trace in survey(timed_scene_of([".#.#."], ice, ponds, 40)).traces {
    for step, height in trace.heights {
      since_fall = F64(step) * 0.325 - times[index]
      expect if since_fall <= 0.0 { height == 0.0 } else { height > 0.0 }

      // After three bobs of 8 s, 2000 cubic meters lie on a pond of 100 square meters.
      if since_fall >= 24.0 { expect height.is_near(20.0, 1e-9) }
    }
  }
}

test "a block bobs three times, about a period apart" {
  period = each(8.0, 20.0)
  block = Ice { ..splash_at(spot(0, 0), 5.0), period }
  heights = survey(timed_scene_of(["."], [block], [spot(0, 0)], 100)).traces[0].heights
  var crests = List<Int>()
  for step in 1..heights.size - 1 {
    if heights[step] > max(heights[step - 1], heights[step + 1]) { crests.push(step) }
  }

  expect crests.size == 3
  for bob, step in crests {
    expect ((F64(step) * 0.325 - 5.0) / period).is_near(F64(bob) + 0.5, 0.15)
  }

  expect crests.all(step => heights[step] > 20.0)  // That is the level at which it settles.
}

fn heights_after(scene: Scene, steps: Int) -> Grid<F64> {
  var water = Waves.calm(scene.fjord)
  for _ in 0..steps { advance(edit water, scene) }
  water.heights
}

test "the waves of several splashes are the sum of those that each makes alone" (draft: Draft) {
  scene = draft.scene()
  alone =
    draft.ice().map(splash => heights_after(timed_scene_of(draft.lines(), [splash], [], 10), 20))
  heights_after(scene, 20).for_each((at, height) => {
    expect height.is_near(alone.sum(heights => heights.at(at)), 1e-9)
  })
}

test "on any map without sea, the water gains just the volume of the ice, whatever its radius" (
  draft: Draft,
) {
  ice = draft.ice()
  scene = timed_scene_of(draft.lines().map(line => line.replace("~", ".")), ice, [], 30)
  var volume = 0.0
  heights_after(scene, 80).for_each((_, height) => volume += height * 100.0)
  expect volume.is_near(ice.sum(splash => splash.volume), 1e-9)
}

test "a wide splash raises its cells together by equal shares, in deep water, shallows or sea" {
  lines: List<Text> = ["s.~~", "s#~~"]
  block = splash_at(spot(1, 0), 0.0)
  whole = heights_after(timed_scene_of(lines, [block], [], 10), 1).at(spot(1, 0))
  wide = timed_scene_of(lines, [Ice { ..block, radius: 10.0 }], [], 10)
  expect whole > 0.001
  heights_after(wide, 1).for_each((at, height) => {
    expect if at.row == 0 and at.column < 3 {
      height.is_near(whole / 3.0, 1e-15)
    } else {
      height == 0.0
    }
  })
}

test "a lake within a splash's radius takes no share, and might as well be rock" {
  block = Ice { ..splash_at(spot(2, 0), 1.0), radius: each(20.0, 1e9) }
  expect heights_after(timed_scene_of(["...#..", "..#..."], [block], [], 10), 30)
    == heights_after(timed_scene_of(["...###", "..####"], [block], [], 10), 30)
}

test "a wide splash's waves have to go around a spit" {
  lines = List.filled_by(21, row => ".{if row < 20 { "#" } else { "." }}.")
  block = Ice { ..splash_at(spot(0, 0), 0.0), radius: 30.0 }
  [time] = arrival_times(timed_scene_of(lines, [block], [spot(2, 0)], 30)) else panic("one marker")

  // From the splash's rim, the way that hugs the spit's tip is 160 + 10 + 195 m, at 20 m/s.
  expect 18.25 < time < 18.25 + 2.0
}

test "a scene that's wider and slower by the same factor has the same waves" {
  factor = each(0.125, 30.0)
  var design = copy cove
  design.cell_size *= factor
  design.duration *= factor
  design.splashes[0].time *= factor
  design.splashes[0].period *= factor
  design.splashes[0].volume *= factor * factor
  scaled = survey(design.scene())
  plain = survey(cove.scene())
  expect scaled.time_step.is_near(factor * plain.time_step, 1e-9)
  expect scaled.traces[0].arrival == plain.traces[0].arrival
  for step, height in plain.traces[0].heights {
    expect scaled.traces[0].heights[step].is_near(height, 1e-9)
  }
}

test "a ring spreads at the same speed in every direction" {
  markers = [spot(70, 40), spot(10, 40), spot(40, 70), spot(40, 10), spot(58, 64), spot(16, 22)]
  times = arrival_times(scene_of(List.filled(81, ".".repeat(81)), [spot(40, 40)], markers, 20))

  // They're all 300 m away. That takes 15 s, after the ice has fallen at 1 s and begun to sink.
  expect times.all(time => 16.0 < time < 17.5 and time.is_near(times[0], 0.33))
}

test "waves bend, and so get to a spot in the shallows sooner than a straight line would" {
  lines = List.filled(6, ".".repeat(100)) + List.filled(24, "s".repeat(100))
  [time] = arrival_times(scene_of(lines, [spot(5, 5)], [spot(85, 25)], 70)) else panic("one marker")

  // The straight line takes 82 s. By Snell's law, the quickest path stays in the deep water and
  // then turns 60 degrees, which takes 40 s + 195 m * cos(30) / 10 m/s = 56.9 s.
  expect 1.0 + 56.9 < time < 1.0 + 56.9 + 4.0
}

// A slow and obvious search for the water that a boat could reach from the top left corner.
fn reachable(scene: Scene) -> Set<Spot> {
  var reached = Set.of([spot(0, 0)])
  for _ in 0..25 {
    for at in reached.keys() {
      for (across, down) in [(-1, 0), (1, 0), (0, -1), (0, 1)] {
        next = spot(at.column + across, at.row + down)
        if scene.fjord.is_water(next) { reached.add(next) }
      }
    }
  }

  reached
}

fn symbols_of(cells: [Cell]) -> Text { cells.map(cell => cell.symbol).join("") }

test "waves reach all the water that a boat could, and nothing else" (cells: [Cell; 24]) {
  symbols = "." + symbols_of(cells)
  lines = List.filled_by(5, row => "{symbols[5 * row..5 * row + 5]}")
  scene = scene_of(lines, [spot(0, 0)], [], 10)
  var water = Waves.calm(scene.fjord), moved = Set<Spot>()
  for _ in 0..30 {
    advance(edit water, scene)
    water.heights.for_each((at, height) => if height != 0.0 { moved.add(at) })
    if F64(water.step) * water.time_step <= 1.0 { expect moved.is_empty() }
  }

  expect moved == reachable(scene)
}

test "the sea soaks waves up even where a lake, or an arm of the fjord, lies behind its shore" {
  lines = [
    "#".repeat(101),
    ".".repeat(60) + "~".repeat(40) + "#",
    each("#", ".") + "#".repeat(100),
    ".".repeat(100) + "#",
  ]
  far_out = survey(scene_of(lines, [spot(30, 1)], [spot(99, 1)], 70)).traces[0]
  expect far_out.arrival is none
}

// The channel has the deepest water, so both maps have the same time step.
test "whatever lies behind a channel's cliffs might as well be rock" (
  north: [Cell; 8],
  south: [Cell; 8],
  mouth: Choice,
) {
  (cliff, channel) = ("#".repeat(8), ".".repeat(1 + mouth) + "~".repeat(7 - mouth))
  (above, below) = (symbols_of(north), symbols_of(south))
  beside_anything = scene_of([above, cliff, channel, cliff, below], [spot(0, 2)], [], 10)
  beside_rock = scene_of([cliff, cliff, channel, cliff, cliff], [spot(0, 2)], [], 10)
  expect heights_after(beside_anything, 30) == heights_after(beside_rock, 30)
}
