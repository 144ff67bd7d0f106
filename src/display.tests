import shading { Rgb }
import ./exhibit { Exhibit, Numbers, Words, holds, ink_of, map_area, overlap, touched_by }
import ./palette { marker_color, panel }
import ./pen { Area }
import ./pictures { calm_moment, frame_of_three_floats, picture, pixel_at, reads, without_waves }
import ./playback
import ./samples {
  Design, Ice, cove, depths_of, marker_at, scene_of, snapshot_of, splash_at, spot, timed_scene_of,
}
import ./screen { Screen }
import ./simulation { Trace }

test "every frame has the same even height, whatever the map's shape and the number of markers" {
  (columns, rows) = each((1, 1), (900, 1), (1, 900))
  lines = List.filled(rows, ".".repeat(columns))
  scene = scene_of(lines, [spot(0, 0)], List.filled(each(0, 11), spot(0, 0)), 2)
  survey = simulation.survey(scene)
  display = Display.new(scene, survey, Layout.of_width(scene, 321))
  playback.for_each_frame(scene, (_, snapshot) => {
    pixels = display.frame(snapshot).pixels
    expect pixels.columns == 321
      and pixels.rows() == display.layout.height
      and pixels.rows() % 2 == 0
  })
}

test "a block of ice shows from the time that it falls" {
  scene = timed_scene_of(["...."], [splash_at(spot(1, 0), 1.0)], [], 10, frames: 100)
  survey = simulation.survey(scene)
  (before, then) = (snapshot_of(scene, 9), snapshot_of(scene, 10))  // at 0.9 s and 1 s
  expect picture(scene, survey, before).pixels.at(spot(121, 55)).r < 0.2
  expect picture(scene, survey, then).pixels.at(spot(121, 55)).r > 0.8
}

test "a frame has the scene's title, and its own time" {
  frame = frame_of_three_floats(2)
  expect reads(frame, spot(16, 24), 18, bright, "Three floats")
  expect reads(frame, spot(816, 24), 18, muted, "6.00 s")
  expect not reads(frame, spot(816, 24), 18, muted, "8.00 s")
}

test "a frame shows a crest or a trough over its own cell, and the other cells calm" {
  // The map is 240 pixels square, 40 from the frame's left and 16 from its top.
  scene = scene_of(List.filled(6, "......"), [], [], 10)
  survey = simulation.survey(scene)
  display = Display.new(scene, survey, Layout.of_width(scene, 320))
  var heights = scene.fjord.terrain.map((_, _) => 0.0)
  calm = display.frame(Snapshot { time: 0.0, step: 0, heights, fallen: [] }).pixels
  (crest, trough, faint_crest) = (spot(1, 2), spot(4, 1), spot(3, 4))
  heights.set(crest, 10.0 * scene.arrival_height)
  heights.set(trough, -10.0 * scene.arrival_height)
  heights.set(faint_crest, scene.arrival_height)
  wavy = display.frame(Snapshot { time: 0.0, step: 0, heights, fallen: [] }).pixels
  lightened = heights.map((cell, _) => {
    pixel = spot(60 + 40 * cell.column, 36 + 40 * cell.row)
    wavy.at(pixel).g - calm.at(pixel).g
  })

  expect lightened.at(crest) > 0.3
  expect lightened.at(trough) < -0.08
  expect 0.04 < lightened.at(faint_crest) < 0.08  // A wave of the arrival height just shows.
  heights.for_each((cell, height) => {
    is_beside_wave = cell.neighbors().any(other => [crest, trough, faint_crest].has(other))
    if height == 0.0 and not is_beside_wave { expect lightened.at(cell).abs() < 0.02 }
  })
}

test "every block of ice shows over its own cell from its own time, in any order" {
  // The map is 240 pixels square, 40 from the frame's left and 16 from its top.
  ice = [splash_at(spot(0, 2), 7.5), splash_at(spot(2, 1), 2.5)]
  scene = timed_scene_of(["...", "...", "..."], ice, [], 10)
  survey = simulation.survey(scene)
  display = Display.new(scene, survey, Layout.of_width(scene, 320))
  playback.for_each_frame(scene, (number, snapshot) => {
    pixels = display.frame(without_waves(snapshot)).pixels
    expect (pixels.at(spot(80, 216)).r > 0.8) == (number >= 3)  // The frames are 2.5 s apart.
    expect pixels.at(spot(240, 136)).r > 0.8
  })
}

test "a wide splash is drawn as the same block of ice, with the same mark on the axis" {
  block = splash_at(spot(1, 0), 1.0)
  wide = Ice { ..block, radius: 20.0 }
  [plain, spread] = [block, wide].map(
    splash => timed_scene_of(["...."], [splash], [spot(3, 0)], 10)
  ) else panic("two scenes")
  survey = simulation.survey(plain)
  expect picture(spread, survey, without_waves(snapshot_of(spread, 2))).ppm()
    == picture(plain, survey, without_waves(snapshot_of(plain, 2))).ppm()
}

test "the clock tells steps apart too, late in a scene" {
  scene = scene_of(["...."], [], [], 200)
  survey = simulation.survey(scene)
  frame = picture(scene, survey, calm_moment(scene, 150.3, step: 462), width: 960).pixels
  expect reads(frame, spot(816, 24), 18, muted, "150.3 s")
}

test "the time axis is under the last chart, with its ticks in line with the traces" {
  frame = frame_of_three_floats(0)
  for seconds in 0..=10 {
    expect (frame.at(spot(260 + 48 * seconds, 276)) != night) == (seconds % 2 == 0)
  }

  expect reads(frame, spot(448, 284), 8, muted, "4", width: 80)
}

test "a frame marks a splash on the axis by its own time, even between two steps" {
  ice = [splash_at(spot(0, 0), 6.0)]
  scene = timed_scene_of([".".repeat(24)], ice, [spot(9, 0)], 10, frames: 100)
  survey = Survey {
    time_step: 2.5,
    traces: [Trace { heights: List.filled(5, 0.0), arrival: none }],
  }

  number = each(59, 60)
  snapshot = Snapshot { ..snapshot_of(scene, number), step: 2 }
  frame = Display.new(scene, survey, Layout.of_width(scene, 960)).frame(snapshot).pixels

  // The plot is from column 284 to 740.
  expect (frame.at(spot(557, 172)) != night) == (number == 60)
}

test "a scene with no markers has no charts and no axis" {
  scene = scene_of([".".repeat(24)], [spot(0, 0)], [], 10)
  picture(scene, simulation.survey(scene), snapshot_of(scene, 4)).pixels.for_each((at, pixel) => {
    if at.row >= 39 { expect pixel == night }  // The legend ends there.
  })
}

test "a frame has the bar and the key under its map" {
  frame = frame_of_three_floats(0)
  expect List.filled_by(220, column => frame.at(spot(column, 107))).count(pixel => pixel == bright)
    == 195
  expect (frame.at(spot(880, 107)).b - map_view.trough.b).abs() < 0.001
}

// Its map is a single pixel, which makes it quick. The rest is laid out in full.
fn display_without_map(scene: read Scene, survey: read Survey, screen: Screen) -> Display {
  layout = screen.layout_for(scene)
  dot = Layout { ..layout, map: map_view.MapSize.within(scene.fjord, 1, 1) }
  quick = Display.new(scene, survey, dot)
  Display { ..quick, layout, legend: Legend.new(layout, quick.scales, scene.fjord.cell_size) }
}

fn check_labels(exhibit: Exhibit, screen: Screen) {
  (scene, survey) = (exhibit.scene(), exhibit.survey())
  display = display_without_map(scene, survey, screen)
  layout = display.layout
  expect (layout.width, layout.height) == (screen.width, screen.height)

  // The whole map shows, with square cells, and with room all round for a badge.
  map = map_area(layout)
  cells = vec2(F32(exhibit.columns), F32(exhibit.rows))
  expect (map.size() - cells * layout.map.pixels_per_cell).max_abs_component() <= 0.501
  labels = display.labels(exhibit.snapshot(7))
  areas = [map.widened(11.5 * layout.unit + 0.5)] + labels.map(label => ink_of(label, layout.unit))
  whole = Area { low: vec2(0.0, 0.0), high: vec2(F32(screen.width), F32(screen.height)) }
  for index, area in areas {
    expect holds(whole, area)
    expect areas[..index].find_where(other => overlap(other, area)) is none
  }

  for label in labels {
    is_too_long = label.text.bytes.count(byte => byte.is_digit()) > 7
      or (exhibit.words is :too_long and label.text.contains("Å"))
    least = F32(min(screen.width, screen.height)) / 90.0
    if not is_too_long { expect label.size * layout.unit >= least - 0.0001 }
  }
}

test "on any screen, labels are large enough, whole, and clear of each other and the map" (
  exhibit: Exhibit,
  screen: Screen,
) {
  check_labels(exhibit, screen)
}

// The smallest of each shape, where a pixel matters most.
const tight_screens = [
  Screen { width: 480, height: 480 },
  Screen { width: 853, height: 480 },
  Screen { width: 480, height: 853 },
  Screen { width: 1440, height: 480 },
  Screen { width: 480, height: 1440 },
  Screen { width: 637, height: 481 },
]

test "on the tightest screens, the longest labels are large enough, whole and clear of the rest" {
  (screen, numbers) = (each(tight_screens), each(Numbers.all))
  for (markers, words) in [(12, Words.longest), (12, :spread), (9, :too_long), (1, :longest)] {
    for (columns, rows) in [(70, 1), (40, 40), (30, 70), (1, 70)] {
      check_labels(Exhibit { columns, rows, markers, numbers, words }, screen)
    }
  }
}

test "no pixel of a screen is in two of its parts, and none of them runs off the edge" {
  set_time_limit(120s)
  (screen, columns, rows, numbers) = each(
    (tight_screens[0], 70, 9, Numbers.large),
    (tight_screens[0], 20, 70, Numbers.uneven),
    (tight_screens[1], 70, 60, Numbers.large),
    (tight_screens[2], 60, 70, Numbers.tiny),
    (tight_screens[4], 1, 40, Numbers.ordinary),
  )
  exhibit = Exhibit { columns, rows, markers: 12, numbers, words: :longest }
  (scene, survey, snapshot) = (exhibit.scene(), exhibit.survey(), exhibit.snapshot(8))
  display = display_without_map(scene, survey, screen)
  layout = display.layout
  parts = [
    touched_by(layout, (edit pen) => {
      pen.canvas.rectangle(map_area(layout).low, map_area(layout).high, bright)
      for index, marker in scene.markers {
        chart.draw_badge(edit pen, index, layout.place_of(marker.spot()), true)
        draw_iceberg(edit pen, layout.place_of(marker.spot()))
      }
    }),
    touched_by(layout, (edit pen) => for label in display.labels(snapshot) { pen.write(label) }),
    touched_by(layout, (edit pen) => display.legend.draw(edit pen)),
    touched_by(layout, (edit pen) => display.chart(11).axis().draw(edit pen, snapshot.fallen)),
    touched_by(
      layout,
      (edit pen) => for pair in 0..6 { display.chart(2 * pair).draw(edit pen, 8) },
    ),
    touched_by(
      layout,
      (edit pen) => for pair in 0..6 { display.chart(2 * pair + 1).draw(edit pen, 8) },
    ),
  ]
  parts[0].for_each((at, _) => {
    owners = parts.count(part => part.at(at))
    if owners > 0 { expect (at, owners) == (at, 1) }
    if owners > 0 and not parts[0].at(at) { expect at.neighbors().all(next => parts[0].has(next)) }
  })
}

// Draws a badge and a block of ice in each of the map's corners, on a patch of canvas that has room
// all round them. Every pixel that they touch has to be in the frame.
fn check_corners(scene: Scene, layout: Layout) {
  (last_column, last_row) = (scene.fjord.terrain.columns - 1, scene.fjord.terrain.rows() - 1)
  reach = (20.0 * layout.unit).to_int_clamped(1, 999)
  patch = Layout { ..layout, width: 2 * reach, height: 2 * reach }
  for cell in [spot(0, 0), spot(last_column, 0), spot(0, last_row), spot(last_column, last_row)] {
    place = layout.place_of(cell)
    corner = (place * layout.unit).map(value => value.floor() - F32(reach))
    touched = touched_by(patch, (edit pen) => {
      chart.draw_badge(edit pen, 11, place - corner / layout.unit, true)
      draw_iceberg(edit pen, place - corner / layout.unit)
    })

    expect touched.at(spot(reach, reach))
    touched.for_each((at, is_touched) => if is_touched {
      expect 0 <= corner.x.to_int_clamped() + at.column < layout.width
      expect 0 <= corner.y.to_int_clamped() + at.row < layout.height
    })
  }
}

test "at any width and on any screen, no badge or block of ice is cut off by the frame's edge" (
  exhibit: Exhibit,
  width: layout.Width,
  screen: Screen,
) {
  scene = exhibit.scene()
  expect Layout.of_width(scene, width).width == width
  check_corners(scene, Layout.of_width(scene, width))
  check_corners(scene, screen.layout_for(scene))
}

test "no badge or ice is cut off where cells are under a pixel, or the map just fills the width" {
  (columns, rows) = each((3000, 1), (1, 3000), (200, 150), (195, 150), (194, 150))
  scene = scene_of(List.filled(rows, ".".repeat(columns)), [], [], 1)
  for width in 320..400 { check_corners(scene, Layout.of_width(scene, width)) }
  check_corners(scene, Layout.of_width(scene, 7680))
  for screen in tight_screens { check_corners(scene, screen.layout_for(scene)) }
}

// One row of water, with a buoy in column 4. Each fall is a column and a time.
fn film_of(duration: F64, frames: Int, columns: Size, falls: [(Int, F64)]) -> Scene {
  Design {
    duration,
    frames,
    arrival_height: 0.05,
    splashes: falls.map(((column, time)) => Ice { column, row: 0, time, volume: 400.0 }),
    markers: [marker_at("Buoy", 4, 0)],
    depths: depths_of([(".", 40.0)]),
    map: [".".repeat(columns)],
  }.scene()
}

// A splash's block and its triangle are both on this frame, and neither is on the one before.
fn check_first_frame(scene: Scene, index: Int, first: Int) {
  survey = simulation.survey(scene)
  display = Display.new(scene, survey, Layout.of_width(scene, 320))
  (splash, unit, axis) = (scene.splashes[index], display.layout.unit, display.chart(0).axis())
  block = display.layout.place_of(splash.spot())
  triangle = axis.start + vec2(F32(splash.time / scene.duration) * axis.length, 4.5)
  playback.for_each_frame(scene, (number, snapshot) => if first - 1 <= number <= first {
    pixels = display.frame(without_waves(snapshot)).pixels
    for place in [block, triangle] {
      // The triangle's place is off the frame for ice that falls long after the end.
      is_shown = pixels.get(pixel_at(place * unit)) is some(pixel) and pixel.r > 0.5
      expect (number, is_shown) == (number, number == first)
    }
  })
}

test "ice that falls exactly at a frame's time is on that frame, and ice just after it isn't" {
  check_first_frame(film_of(100.0, 100, 5, [(1, 29.0)]), 0, first: 29)
  scene = film_of(6.3, 9, 9, [(1, 2.1), (7, 4.201)])
  check_first_frame(scene, 0, first: 3)
  check_first_frame(scene, 1, first: 7)
}

// A lone splash first shows on this frame, and no earlier frame has any of its waves.
fn check_lone_splash(duration: F64, frames: Int, time: F64, first: Int) {
  scene = film_of(duration, frames, 12, [(1, time)])
  check_first_frame(scene, 0, first)
  playback.for_each_frame(scene, (number, snapshot) => if number < first {
    snapshot.heights.for_each((_, height) => { expect height == 0.0 })
  })
}

type Few = Int where 1 <= it <= 12
type Hundredths = Int where 1 <= it <= 300

test "ice and its triangle first show on the first frame at or after its time" (
  beat: Hundredths,
  beats: Few,
  fall: Few,
  frames_per_beat: Few,
) {
  set_time_limit(120s)

  // The scene is so many beats long, and the ice falls on one of them or just after the end.
  fall_beat = 1 + fall % (beats + 1)
  (duration, time) = (F64.from_decimal(beats * beat, -2), F64.from_decimal(fall_beat * beat, -2))
  (frames, tie) = (beats * frames_per_beat, fall_beat * frames_per_beat)
  check_lone_splash(duration, frames, time, first: tie)

  // The nearest times on either side, and frames that aren't on the beat.
  check_lone_splash(duration, frames, F64.from_bits(time.bits() - 1), first: tie)
  check_lone_splash(duration, frames, F64.from_bits(time.bits() + 1), first: tie + 1)
  check_lone_splash(duration, frames + 1, time, first: (fall_beat * (frames + 1)).ceil_div(beats))
}

test "ice is on the right frame at the start, at the end, and where a frame's decimals never end" {
  (time, first) = each(
    (0.0, 1),
    (5e-324, 1),
    (0.909090909090909, 1),
    (0.9090909090909091, 2),  // In binary this is before the first frame, at 10 / 11 s.
    (10.0, 11),
    (10.000000000000002, 12),
    (1e9, 12),
  )
  check_lone_splash(10.0, 11, time, first)
}
