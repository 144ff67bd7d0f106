import shading { Rgb }
import ./exhibit { Exhibit, Numbers, Words, holds, ink_of, map_area, overlap, touched_by }
import ./lettering
import ./palette { marker_color, panel }
import ./pen { Area }
import ./playback
import ./samples {
  Design, Ice, cove, depths_of, marker_at, scene_of, snapshot_of, splash_at, spot, timed_scene_of,
}
import ./screen { Screen }
import ./simulation { Trace }

fn picture(scene: Scene, survey: Survey, snapshot: Snapshot, width: layout.Width = 320) -> Canvas {
  Display.new(scene, survey, Layout.of_width(scene, width)).frame(snapshot)
}

// A made-up moment, with flat water and no ice. A test of ice gets its moment from `snapshot_of`.
fn calm_moment(scene: Scene, time: F64, step: Int) -> Snapshot {
  Snapshot { time, step, heights: scene.fjord.terrain.map((_, _) => 0.0), fallen: [] }
}

// A crest can be as bright as ice.
fn without_waves(snapshot: Snapshot) -> Snapshot {
  Snapshot { ..snapshot, heights: snapshot.heights.map((_, _) => 0.0) }
}

test "a frame shows no arrival before its step, and shows it at that step" {
  scene = cove.scene()
  survey = simulation.survey(scene)
  arrival = survey.traces[0].arrival else panic("the buoy is reached")
  var without = copy survey
  without.traces[0].arrival = none
  (before, then) = (calm_moment(scene, 6.6, arrival - 1), calm_moment(scene, 6.9, arrival))
  expect picture(scene, survey, before).ppm() == picture(scene, without, before).ppm()
  expect picture(scene, survey, then).ppm() != picture(scene, without, then).ppm()
}

test "a trace is drawn with crests up, as far as the frame's step and no further" {
  scene = scene_of(["...."], [], [spot(1, 0)], 10)
  survey = Survey {
    time_step: 2.5,
    traces: [Trace { heights: [0.0, 2.0, -2.0, 2.0, 0.0], arrival: 1 }],
  }

  pixels = picture(scene, survey, calm_moment(scene, 5.0, step: 2), width: 960).pixels

  // The map ends at 48 + 234, so the chart's calm level is at 339. A step is 120 pixels wide.
  expect pixels.at(spot(381, 320)).r > 0.7
  expect pixels.at(spot(500, 357)).r > 0.7
  expect pixels.at(spot(620, 320)) == panel

  // The marker's badge is over the middle of its cell.
  expect pixels.at(spot(363 - 7, 48 + 117)).r > 0.9
}

test "every frame has the same even height, whatever the map's shape and the number of markers" {
  (columns, rows) = each((1, 1), (900, 1), (1, 900))
  lines = List.filled(rows, ".".repeat(columns))
  scene = scene_of(lines, [spot(0, 0)], List.filled(each(0, 11), spot(0, 0)), 2)
  survey = simulation.survey(scene)
  display = Display.new(scene, survey, Layout.of_width(scene, 321))
  playback.for_each_frame(scene, (_, snapshot) => {
    pixels = display.frame(snapshot).pixels
    expect pixels.columns == 321
      and pixels.rows() == display.layout.height
      and pixels.rows() % 2 == 0
  })
}

test "a block of ice shows from the time that it falls" {
  scene = timed_scene_of(["...."], [splash_at(spot(1, 0), 1.0)], [], 10, frames: 100)
  survey = simulation.survey(scene)
  (before, then) = (snapshot_of(scene, 9), snapshot_of(scene, 10))  // at 0.9 s and 1 s
  expect picture(scene, survey, before).pixels.at(spot(121, 55)).r < 0.2
  expect picture(scene, survey, then).pixels.at(spot(121, 55)).r > 0.8
}

// The next tests read frames of this scene. Each step is 120 pixels wide, from column 260 on,
// and the charts' calm levels are at `calm_rows`.
const three_floats = Design {
  title: "Three floats",
  duration: 10.0,
  frames: 1,
  arrival_height: 1.0,
  markers: [marker_at("Pier", 9, 0), marker_at("Kayak", 2, 0), marker_at("Cove", 20, 0)],
  depths: depths_of([(".", 1.0)]),
  map: [".".repeat(24)],
}

const calm_rows = [144, 192, 240]

// The middle of one of its cells, in pixels. The map is 934 wide, 13 from the frame's left and 48
// from its top.
fn middle_of_cell(column: Int) -> Vec2 {
  vec2(13.0, 48.0) + vec2(F32(column) + 0.5, 0.5) * (934.0 / 24.0)
}

fn pixel_at(point: Vec2) -> Spot { spot(point.x.to_int_clamped(), point.y.to_int_clamped()) }

// The frame that's 1 s after this step.
fn frame_of_three_floats(step: Int) -> Grid<Rgb> {
  scene = three_floats.scene()
  survey = Survey {
    time_step: 2.5,
    traces: [
      Trace { heights: [0.0, -1.0, 0.8, 2.0, -0.5], arrival: 3 },
      Trace { heights: [0.0, 3.0, -4.0, -2.0, 2.0], arrival: 1 },
      Trace { heights: [0.0, 0.45, -0.6, -1.2, -0.9], arrival: none },
    ],
  }

  picture(scene, survey, calm_moment(scene, 2.5 * F64(step) + 1.0, step), width: 960).pixels
}

// Whether the pixels from `start` on show this text, and nothing else.
fn reads(
  frame: Grid<Rgb>,
  start: Spot,
  size: Int,
  paint: Rgb,
  text: Str,
  width: Int = 170,
) -> Bool {
  reach = size / 2 + 2
  var label = Canvas.filled(min(width, frame.columns - start.column), 2 * reach, night)
  lettering.write(edit label, text, vec2(0.0, F32(reach)), F32(size), paint)
  var is_same = true
  label.pixels.for_each((at, pixel) => {
    shown = frame.at(spot(start.column + at.column, start.row - reach + at.row))
    if (shown.r - pixel.r).abs() + (shown.g - pixel.g).abs() > 0.001 { is_same = false }
  })

  is_same
}

test "a frame has the scene's title, and its own time" {
  frame = frame_of_three_floats(2)
  expect reads(frame, spot(16, 24), 18, bright, "Three floats")
  expect reads(frame, spot(816, 24), 18, muted, "6.00 s")
  expect not reads(frame, spot(816, 24), 18, muted, "8.00 s")
}

test "each chart has its own marker's name, its height now, and its arrival once that has come" {
  (step, index, name, height, caption, time) = each(
    (0, 1, "Kayak", "+0.000", "waiting", "-"),
    (1, 1, "Kayak", "+3.000", "first arrival", "2.50 s"),
    (4, 1, "Kayak", "+2.000", "first arrival", "2.50 s"),
    (2, 0, "Pier", "+0.800", "waiting", "-"),
    (3, 0, "Pier", "+2.000", "first arrival", "7.50 s"),
    (3, 2, "Cove", "-1.200", "waiting", "-"),
    (4, 2, "Cove", "-0.900", "no arrival", "-"),
  )
  (frame, row, paint) = (frame_of_three_floats(step), calm_rows[index], marker_color(index))
  expect reads(frame, spot(46, row - 6), 11, paint, name)
  expect reads(frame, spot(46, row + 9), 8, muted, "height {height} m")
  expect reads(frame, spot(752, row - 6), 8, muted, caption, width: 112)
  expect reads(frame, spot(864, row - 6), 11, paint, time)
}

test "each chart gives its marker's highest so far, which is never a trough or a later crest" {
  step = each(0..5)
  frame = frame_of_three_floats(step)
  for index, highest in [
    ["0", "0", "0.800", "2.00", "2.00"],
    ["0", "3.00", "3.00", "3.00", "3.00"],
    ["0", "0.450", "0.450", "0.450", "0.450"],
  ] {
    expect reads(frame, spot(752, calm_rows[index] + 9), 8, muted, "highest {highest[step]} m")
  }
}

test "every chart has the same labelled scale in every frame, with a mark at each end" {
  frame = frame_of_three_floats(each(0, 4))
  for row in calm_rows {
    expect reads(frame, spot(219, row - 17), 8, muted, "+5 m", width: 33)
    expect reads(frame, spot(219, row + 17), 8, muted, "-5 m", width: 33)
    expect List
        .filled_by(46, at => at - 23)
        .filter(down => frame.at(spot(253, row + down)) != night)
      == [-20, -19, -1, 0, 18, 19]
  }
}

// Whether a pixel of a chart is nearer to this color than to the chart's background.
fn is_mostly(pixel: Rgb, paint: Rgb) -> Bool {
  pixel.r > (panel.r + paint.r) / 2.0 and pixel.g > (panel.g + paint.g) / 2.0
}

test "each chart has its own marker's trace so far, at the scale that they share" {
  step = each(0..5)
  frame = frame_of_three_floats(step)

  // In tenths of a pixel. 5 m is 19 pixels.
  for index, rises in [[0, -38, 30, 76, -19], [0, 114, -152, -76, 76], [0, 17, -23, -46, -34]] {
    (row, paint) = (calm_rows[index], marker_color(index))
    for to in 1..5 {
      halfway = spot(260 + 120 * to - 60, row - (rises[to - 1] + rises[to]).ceil_div(20))
      expect is_mostly(frame.at(halfway), paint) == (to <= step)
    }

    // The trace ends in a dot.
    for side in [-2, 1] {
      expect is_mostly(
        frame.at(spot(261 + 120 * step, row - (rises[step] + 5).floor_div(10) + side)),
        paint,
      )
    }
  }
}

test "each chart has a dashed line at the arrival height" {
  frame = frame_of_three_floats(0)
  for row in calm_rows {
    var marked = List<Int>()
    for above in -20..=20 {
      if frame.at(spot(501, row - above)) != panel { marked.push(above) }
    }

    expect marked == [4, 5]  // 1 m is 3.8 pixels.
  }
}

test "a marker's badges fill, and a line marks its arrival, from its own arrival on" {
  step = each(0..5)
  frame = frame_of_three_floats(step)
  for (index, column, arrival) in [(0, 9, 3), (1, 2, 1), (2, 20, 99)] {
    row = calm_rows[index]
    for badge in [pixel_at(middle_of_cell(column)), spot(26, row)] {
      expect is_mostly(frame.at(spot(badge.column - 9, badge.row)), marker_color(index))
      expect is_mostly(frame.at(spot(badge.column - 6, badge.row)), marker_color(index))
        == (arrival <= step)
    }

    // At these steps no trace is this low, so only the line can be there.
    for other in [0, 1, 3, 4] {
      expect (frame.at(spot(260 + 120 * other, row + 18)).b > 0.5)
        == (other == arrival and arrival <= step)
    }
  }
}

test "a frame shows a crest or a trough over its own cell, and the other cells calm" {
  // The map is 240 pixels square, 40 from the frame's left and 16 from its top.
  scene = scene_of(List.filled(6, "......"), [], [], 10)
  survey = simulation.survey(scene)
  display = Display.new(scene, survey, Layout.of_width(scene, 320))
  var heights = scene.fjord.terrain.map((_, _) => 0.0)
  calm = display.frame(Snapshot { time: 0.0, step: 0, heights, fallen: [] }).pixels
  (crest, trough, faint_crest) = (spot(1, 2), spot(4, 1), spot(3, 4))
  heights.set(crest, 10.0 * scene.arrival_height)
  heights.set(trough, -10.0 * scene.arrival_height)
  heights.set(faint_crest, scene.arrival_height)
  wavy = display.frame(Snapshot { time: 0.0, step: 0, heights, fallen: [] }).pixels
  lightened = heights.map((cell, _) => {
    pixel = spot(60 + 40 * cell.column, 36 + 40 * cell.row)
    wavy.at(pixel).g - calm.at(pixel).g
  })

  expect lightened.at(crest) > 0.3
  expect lightened.at(trough) < -0.08
  expect 0.04 < lightened.at(faint_crest) < 0.08  // A wave of the arrival height just shows.
  heights.for_each((cell, height) => {
    is_beside_wave = cell.neighbors().any(other => [crest, trough, faint_crest].has(other))
    if height == 0.0 and not is_beside_wave { expect lightened.at(cell).abs() < 0.02 }
  })
}

test "every block of ice shows over its own cell from its own time, in any order" {
  // The map is 240 pixels square, 40 from the frame's left and 16 from its top.
  ice = [splash_at(spot(0, 2), 7.5), splash_at(spot(2, 1), 2.5)]
  scene = timed_scene_of(["...", "...", "..."], ice, [], 10)
  survey = simulation.survey(scene)
  display = Display.new(scene, survey, Layout.of_width(scene, 320))
  playback.for_each_frame(scene, (number, snapshot) => {
    pixels = display.frame(without_waves(snapshot)).pixels
    expect (pixels.at(spot(80, 216)).r > 0.8) == (number >= 3)  // The frames are 2.5 s apart.
    expect pixels.at(spot(240, 136)).r > 0.8
  })
}

test "a wide splash is drawn as the same block of ice, with the same mark on the axis" {
  block = splash_at(spot(1, 0), 1.0)
  wide = Ice { ..block, radius: 20.0 }
  [plain, spread] = [block, wide].map(
    splash => timed_scene_of(["...."], [splash], [spot(3, 0)], 10)
  ) else panic("two scenes")
  survey = simulation.survey(plain)
  expect picture(spread, survey, without_waves(snapshot_of(spread, 2))).ppm()
    == picture(plain, survey, without_waves(snapshot_of(plain, 2))).ppm()
}

test "a marker has the same number on the map and on its chart, counting from 1" {
  frame = frame_of_three_floats(0)
  for index, (number, column) in [("1", 9), ("2", 2), ("3", 20)] {
    for center in [middle_of_cell(column), vec2(26.0, F32(calm_rows[index]))] {
      badge = pixel_at(center)
      start = vec2(-0.5, 5.0) + center.map(value => value - value.floor())
      var digit = Canvas.filled(8, 10, night)
      lettering.write(edit digit, number, start, 9.0, marker_color(index))
      digit.pixels.for_each((at, pixel) => {
        shown = frame.at(spot(badge.column - 4 + at.column, badge.row - 5 + at.row))
        expect (shown.g - pixel.g).abs() < 0.001
      })
    }
  }
}

test "the clock tells steps apart too, late in a scene" {
  scene = scene_of(["...."], [], [], 200)
  survey = simulation.survey(scene)
  frame = picture(scene, survey, calm_moment(scene, 150.3, step: 462), width: 960).pixels
  expect reads(frame, spot(816, 24), 18, muted, "150.3 s")
}

test "the time axis is under the last chart, with its ticks in line with the traces" {
  frame = frame_of_three_floats(0)
  for seconds in 0..=10 {
    expect (frame.at(spot(260 + 48 * seconds, 276)) != night) == (seconds % 2 == 0)
  }

  expect reads(frame, spot(448, 284), 8, muted, "4", width: 80)
}

test "a frame marks a splash on the axis by its own time, even between two steps" {
  ice = [splash_at(spot(0, 0), 6.0)]
  scene = timed_scene_of([".".repeat(24)], ice, [spot(9, 0)], 10, frames: 100)
  survey = Survey {
    time_step: 2.5,
    traces: [Trace { heights: List.filled(5, 0.0), arrival: none }],
  }

  number = each(59, 60)
  snapshot = Snapshot { ..snapshot_of(scene, number), step: 2 }
  frame = Display.new(scene, survey, Layout.of_width(scene, 960)).frame(snapshot).pixels

  // The plot is from column 284 to 740.
  expect (frame.at(spot(557, 172)) != night) == (number == 60)
}

test "a scene with no markers has no charts and no axis" {
  scene = scene_of([".".repeat(24)], [spot(0, 0)], [], 10)
  picture(scene, simulation.survey(scene), snapshot_of(scene, 4)).pixels.for_each((at, pixel) => {
    if at.row >= 39 { expect pixel == night }  // The legend ends there.
  })
}

test "a frame has the bar and the key under its map" {
  frame = frame_of_three_floats(0)
  expect List.filled_by(220, column => frame.at(spot(column, 107))).count(pixel => pixel == bright)
    == 195
  expect (frame.at(spot(880, 107)).b - map_view.trough.b).abs() < 0.001
}

// Its map is a single pixel, which makes it quick. The rest is laid out in full.
fn display_without_map(scene: read Scene, survey: read Survey, screen: Screen) -> Display {
  layout = screen.layout_for(scene)
  dot = Layout { ..layout, map: map_view.MapSize.within(scene.fjord, 1, 1) }
  quick = Display.new(scene, survey, dot)
  Display { ..quick, layout, legend: Legend.new(layout, quick.scales, scene.fjord.cell_size) }
}

fn check_labels(exhibit: Exhibit, screen: Screen) {
  (scene, survey) = (exhibit.scene(), exhibit.survey())
  display = display_without_map(scene, survey, screen)
  layout = display.layout
  expect (layout.width, layout.height) == (screen.width, screen.height)

  // The whole map shows, with square cells, and with room all round for a badge.
  map = map_area(layout)
  cells = vec2(F32(exhibit.columns), F32(exhibit.rows))
  expect (map.size() - cells * layout.map.pixels_per_cell).max_abs_component() <= 0.501
  labels = display.labels(exhibit.snapshot(7))
  areas = [map.widened(11.5 * layout.unit + 0.5)] + labels.map(label => ink_of(label, layout.unit))
  whole = Area { low: vec2(0.0, 0.0), high: vec2(F32(screen.width), F32(screen.height)) }
  for index, area in areas {
    expect holds(whole, area)
    expect areas[..index].find_where(other => overlap(other, area)) is none
  }

  for label in labels {
    is_too_long = label.text.bytes.count(byte => byte.is_digit()) > 7
      or (exhibit.words is :too_long and label.text.contains("Å"))
    least = F32(min(screen.width, screen.height)) / 90.0
    if not is_too_long { expect label.size * layout.unit >= least - 0.0001 }
  }
}

test "on any screen, labels are large enough, whole, and clear of each other and the map" (
  exhibit: Exhibit,
  screen: Screen,
) {
  check_labels(exhibit, screen)
}

// The smallest of each shape, where a pixel matters most.
const tight_screens = [
  Screen { width: 480, height: 480 },
  Screen { width: 853, height: 480 },
  Screen { width: 480, height: 853 },
  Screen { width: 1440, height: 480 },
  Screen { width: 480, height: 1440 },
  Screen { width: 637, height: 481 },
]

test "on the tightest screens, the longest labels are large enough, whole and clear of the rest" {
  (screen, numbers) = (each(tight_screens), each(Numbers.all))
  for (markers, words) in [(12, Words.longest), (12, :spread), (9, :too_long), (1, :longest)] {
    for (columns, rows) in [(70, 1), (40, 40), (30, 70), (1, 70)] {
      check_labels(Exhibit { columns, rows, markers, numbers, words }, screen)
    }
  }
}

test "no pixel of a screen is in two of its parts, and none of them runs off the edge" {
  set_time_limit(120s)
  (screen, columns, rows, numbers) = each(
    (tight_screens[0], 70, 9, Numbers.large),
    (tight_screens[0], 20, 70, Numbers.uneven),
    (tight_screens[1], 70, 60, Numbers.large),
    (tight_screens[2], 60, 70, Numbers.tiny),
    (tight_screens[4], 1, 40, Numbers.ordinary),
  )
  exhibit = Exhibit { columns, rows, markers: 12, numbers, words: :longest }
  (scene, survey, snapshot) = (exhibit.scene(), exhibit.survey(), exhibit.snapshot(8))
  display = display_without_map(scene, survey, screen)
  layout = display.layout
  parts = [
    touched_by(layout, (edit pen) => {
      pen.canvas.rectangle(map_area(layout).low, map_area(layout).high, bright)
      for index, marker in scene.markers {
        chart.draw_badge(edit pen, index, layout.place_of(marker.spot()), true)
        draw_iceberg(edit pen, layout.place_of(marker.spot()))
      }
    }),
    touched_by(layout, (edit pen) => for label in display.labels(snapshot) { pen.write(label) }),
    touched_by(layout, (edit pen) => display.legend.draw(edit pen)),
    touched_by(layout, (edit pen) => display.chart(11).axis().draw(edit pen, snapshot.fallen)),
    touched_by(
      layout,
      (edit pen) => for pair in 0..6 { display.chart(2 * pair).draw(edit pen, 8) },
    ),
    touched_by(
      layout,
      (edit pen) => for pair in 0..6 { display.chart(2 * pair + 1).draw(edit pen, 8) },
    ),
  ]
  parts[0].for_each((at, _) => {
    owners = parts.count(part => part.at(at))
    if owners > 0 { expect (at, owners) == (at, 1) }
    if owners > 0 and not parts[0].at(at) { expect at.neighbors().all(next => parts[0].has(next)) }
  })
}

// Draws a badge and a block of ice in each of the map's corners, on a patch of canvas that has room
// all round them. Every pixel that they touch has to be in the frame.
fn check_corners(scene: Scene, layout: Layout) {
  (last_column, last_row) = (scene.fjord.terrain.columns - 1, scene.fjord.terrain.rows() - 1)
  reach = (20.0 * layout.unit).to_int_clamped(1, 999)
  patch = Layout { ..layout, width: 2 * reach, height: 2 * reach }
  for cell in [spot(0, 0), spot(last_column, 0), spot(0, last_row), spot(last_column, last_row)] {
    place = layout.place_of(cell)
    corner = (place * layout.unit).map(value => value.floor() - F32(reach))
    touched = touched_by(patch, (edit pen) => {
      chart.draw_badge(edit pen, 11, place - corner / layout.unit, true)
      draw_iceberg(edit pen, place - corner / layout.unit)
    })

    expect touched.at(spot(reach, reach))
    touched.for_each((at, is_touched) => if is_touched {
      expect 0 <= corner.x.to_int_clamped() + at.column < layout.width
      expect 0 <= corner.y.to_int_clamped() + at.row < layout.height
    })
  }
}

test "at any width and on any screen, no badge or block of ice is cut off by the frame's edge" (
  exhibit: Exhibit,
  width: layout.Width,
  screen: Screen,
) {
  scene = exhibit.scene()
  expect Layout.of_width(scene, width).width == width
  check_corners(scene, Layout.of_width(scene, width))
  check_corners(scene, screen.layout_for(scene))
}

test "no badge or ice is cut off where cells are under a pixel, or the map just fills the width" {
  (columns, rows) = each((3000, 1), (1, 3000), (200, 150), (195, 150), (194, 150))
  scene = scene_of(List.filled(rows, ".".repeat(columns)), [], [], 1)
  for width in 320..400 { check_corners(scene, Layout.of_width(scene, width)) }
  check_corners(scene, Layout.of_width(scene, 7680))
  for screen in tight_screens { check_corners(scene, screen.layout_for(scene)) }
}

// One row of water, with a buoy in column 4. Each fall is a column and a time.
fn film_of(duration: F64, frames: Int, columns: Size, falls: [(Int, F64)]) -> Scene {
  Design {
    duration,
    frames,
    arrival_height: 0.05,
    splashes: falls.map(((column, time)) => Ice { column, row: 0, time, volume: 400.0 }),
    markers: [marker_at("Buoy", 4, 0)],
    depths: depths_of([(".", 40.0)]),
    map: [".".repeat(columns)],
  }.scene()
}

// A splash's block and its triangle are both on this frame, and neither is on the one before.
fn check_first_frame(scene: Scene, index: Int, first: Int) {
  survey = simulation.survey(scene)
  display = Display.new(scene, survey, Layout.of_width(scene, 320))
  (splash, unit, axis) = (scene.splashes[index], display.layout.unit, display.chart(0).axis())
  block = display.layout.place_of(splash.spot())
  triangle = axis.start + vec2(F32(splash.time / scene.duration) * axis.length, 4.5)
  playback.for_each_frame(scene, (number, snapshot) => if first - 1 <= number <= first {
    pixels = display.frame(without_waves(snapshot)).pixels
    for place in [block, triangle] {
      // The triangle's place is off the frame for ice that falls long after the end.
      is_shown = pixels.get(pixel_at(place * unit)) is some(pixel) and pixel.r > 0.5
      expect (number, is_shown) == (number, number == first)
    }
  })
}

test "ice that falls exactly at a frame's time is on that frame, and ice just after it isn't" {
  check_first_frame(film_of(100.0, 100, 5, [(1, 29.0)]), 0, first: 29)
  scene = film_of(6.3, 9, 9, [(1, 2.1), (7, 4.201)])
  check_first_frame(scene, 0, first: 3)
  check_first_frame(scene, 1, first: 7)
}

// A lone splash first shows on this frame, and no earlier frame has any of its waves.
fn check_lone_splash(duration: F64, frames: Int, time: F64, first: Int) {
  scene = film_of(duration, frames, 12, [(1, time)])
  check_first_frame(scene, 0, first)
  playback.for_each_frame(scene, (number, snapshot) => if number < first {
    snapshot.heights.for_each((_, height) => { expect height == 0.0 })
  })
}

type Few = Int where 1 <= it <= 12
type Hundredths = Int where 1 <= it <= 300

test "ice and its triangle first show on the first frame at or after its time" (
  beat: Hundredths,
  beats: Few,
  fall: Few,
  frames_per_beat: Few,
) {
  set_time_limit(120s)

  // The scene is so many beats long, and the ice falls on one of them or just after the end.
  fall_beat = 1 + fall % (beats + 1)
  (duration, time) = (F64.from_decimal(beats * beat, -2), F64.from_decimal(fall_beat * beat, -2))
  (frames, tie) = (beats * frames_per_beat, fall_beat * frames_per_beat)
  check_lone_splash(duration, frames, time, first: tie)

  // The nearest times on either side, and frames that aren't on the beat.
  check_lone_splash(duration, frames, F64.from_bits(time.bits() - 1), first: tie)
  check_lone_splash(duration, frames, F64.from_bits(time.bits() + 1), first: tie + 1)
  check_lone_splash(duration, frames + 1, time, first: (fall_beat * (frames + 1)).ceil_div(beats))
}

test "ice is on the right frame at the start, at the end, and where a frame's decimals never end" {
  (time, first) = each(
    (0.0, 1),
    (5e-324, 1),
    (0.909090909090909, 1),
    (0.9090909090909091, 2),  // In binary this is before the first frame, at 10 / 11 s.
    (10.0, 11),
    (10.000000000000002, 12),
    (1e9, 12),
  )
  check_lone_splash(10.0, 11, time, first)
}
