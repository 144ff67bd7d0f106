// How a frame is laid out: its size, and that no part overlaps another or is cut off. What the
// parts show is tested in display_*.tests.
import ./exhibit { Exhibit, Numbers, Words, holds, ink_of, map_area, overlap, touched_by }
import ./pen { Area }
import ./playback
import ./samples { scene_of, spot }
import ./screen { Screen }

test "every frame has the same even height, whatever the map's shape and the number of markers" {
  (columns, rows) = each((1, 1), (900, 1), (1, 900))
  lines = List.filled(rows, ".".repeat(columns))
  scene = scene_of(lines, [spot(0, 0)], List.filled(each(0, 11), spot(0, 0)), 2)
  survey = simulation.survey(scene)
  display = Display.new(scene, survey, Layout.of_width(scene, 321))
  playback.for_each_frame(scene, (_, snapshot) => {
    pixels = display.frame(snapshot).pixels
    expect pixels.columns == 321
      and pixels.rows() == display.layout.height
      and pixels.rows() % 2 == 0
  })
}

// Its map is a single pixel, which makes it quick. The rest is laid out in full.
fn display_without_map(scene: read Scene, survey: read Survey, screen: Screen) -> Display {
  layout = screen.layout_for(scene)
  dot = Layout { ..layout, map: map_view.MapSize.within(scene.fjord, 1, 1) }
  quick = Display.new(scene, survey, dot)
  Display { ..quick, layout, legend: Legend.new(layout, quick.scales, scene.fjord.cell_size) }
}

fn check_labels(exhibit: Exhibit, screen: Screen) {
  (scene, survey) = (exhibit.scene(), exhibit.survey())
  display = display_without_map(scene, survey, screen)
  layout = display.layout
  expect (layout.width, layout.height) == (screen.width, screen.height)

  // The whole map shows, with square cells, and with room all round for a badge.
  map = map_area(layout)
  cells = vec2(F32(exhibit.columns), F32(exhibit.rows))
  expect (map.size() - cells * layout.map.pixels_per_cell).max_abs_component() <= 0.501
  labels = display.labels(exhibit.snapshot(7))
  areas = [map.widened(symbols.badge_radius * layout.unit + 0.5)]
    + labels.map(label => ink_of(label, layout.unit))
  whole = Area { low: vec2(0.0, 0.0), high: vec2(F32(screen.width), F32(screen.height)) }
  for index, area in areas {
    expect holds(whole, area)
    expect areas[..index].find_where(other => overlap(other, area)) is none
  }

  for label in labels {
    is_too_long = label.text.bytes.count(byte => byte.is_digit()) > 7
      or (exhibit.words is :too_long and label.text.contains("Å"))
    least = F32(min(screen.width, screen.height)) / 90.0
    if not is_too_long { expect label.size * layout.unit >= least - 0.0001 }
  }
}

test "on any screen, labels are large enough, whole, and clear of each other and the map" (
  exhibit: Exhibit,
  screen: Screen,
) {
  check_labels(exhibit, screen)
}

// The smallest of each shape, where a pixel matters most.
const tight_screens = [
  Screen { width: 480, height: 480 },
  Screen { width: 853, height: 480 },
  Screen { width: 480, height: 853 },
  Screen { width: 1440, height: 480 },
  Screen { width: 480, height: 1440 },
  Screen { width: 637, height: 481 },
]

test "on the tightest screens, the longest labels are large enough, whole and clear of the rest" {
  (screen, numbers) = (each(tight_screens), each(Numbers.all))
  for (markers, words) in [(12, Words.longest), (12, :spread), (9, :too_long), (1, :longest)] {
    for (columns, rows) in [(70, 1), (40, 40), (30, 70), (1, 70)] {
      check_labels(Exhibit { columns, rows, markers, numbers, words }, screen)
    }
  }
}

test "no pixel of a screen is in two of its parts, and none of them runs off the edge" {
  set_time_limit(120s)
  (screen, columns, rows, numbers) = each(
    (tight_screens[0], 70, 9, Numbers.large),
    (tight_screens[0], 20, 70, Numbers.uneven),
    (tight_screens[1], 70, 60, Numbers.large),
    (tight_screens[2], 60, 70, Numbers.tiny),
    (tight_screens[4], 1, 40, Numbers.ordinary),
  )
  exhibit = Exhibit { columns, rows, markers: 12, numbers, words: :longest }
  (scene, survey, snapshot) = (exhibit.scene(), exhibit.survey(), exhibit.snapshot(8))
  display = display_without_map(scene, survey, screen)
  layout = display.layout
  parts = [
    touched_by(layout, (edit pen) => {
      pen.canvas.rectangle(map_area(layout).low, map_area(layout).high, bright)
      for index, marker in scene.markers {
        draw_badge(edit pen, index, layout.place_of(marker.spot()), true)
        draw_iceberg(edit pen, layout.place_of(marker.spot()))
      }
    }),
    touched_by(layout, (edit pen) => for label in display.labels(snapshot) { pen.write(label) }),
    touched_by(layout, (edit pen) => display.legend.draw(edit pen)),
    touched_by(layout, (edit pen) => display.chart(11).axis().draw(edit pen, snapshot.fallen)),
    touched_by(
      layout,
      (edit pen) => for pair in 0..6 { display.chart(2 * pair).draw(edit pen, 8) },
    ),
    touched_by(
      layout,
      (edit pen) => for pair in 0..6 { display.chart(2 * pair + 1).draw(edit pen, 8) },
    ),
  ]
  parts[0].for_each((at, _) => {
    owners = parts.count(part => part.at(at))
    if owners > 0 { expect (at, owners) == (at, 1) }
    if owners > 0 and not parts[0].at(at) { expect at.neighbors().all(next => parts[0].has(next)) }
  })
}

// Draws a badge and a block of ice in each of the map's corners, on a patch of canvas that has room
// all round them. Every pixel that they touch has to be in the frame.
fn check_corners(scene: Scene, layout: Layout) {
  (last_column, last_row) = (scene.fjord.terrain.columns - 1, scene.fjord.terrain.rows() - 1)
  reach = (20.0 * layout.unit).to_int_clamped(1, 999)
  patch = Layout { ..layout, width: 2 * reach, height: 2 * reach }
  for cell in [spot(0, 0), spot(last_column, 0), spot(0, last_row), spot(last_column, last_row)] {
    place = layout.place_of(cell)
    corner = (place * layout.unit).map(value => value.floor() - F32(reach))
    touched = touched_by(patch, (edit pen) => {
      draw_badge(edit pen, 11, place - corner / layout.unit, true)
      draw_iceberg(edit pen, place - corner / layout.unit)
    })

    expect touched.at(spot(reach, reach))
    touched.for_each((at, is_touched) => if is_touched {
      expect 0 <= corner.x.to_int_clamped() + at.column < layout.width
      expect 0 <= corner.y.to_int_clamped() + at.row < layout.height
    })
  }
}

test "at any width and on any screen, no badge or block of ice is cut off by the frame's edge" (
  exhibit: Exhibit,
  width: layout.Width,
  screen: Screen,
) {
  scene = exhibit.scene()
  expect Layout.of_width(scene, width).width == width
  check_corners(scene, Layout.of_width(scene, width))
  check_corners(scene, screen.layout_for(scene))
}

test "no badge or ice is cut off where cells are under a pixel, or the map just fills the width" {
  (columns, rows) = each((3000, 1), (1, 3000), (200, 150), (195, 150), (194, 150))
  scene = scene_of(List.filled(rows, ".".repeat(columns)), [], [], 1)
  for width in 320..400 { check_corners(scene, Layout.of_width(scene, width)) }
  check_corners(scene, Layout.of_width(scene, 7680))
  for screen in tight_screens { check_corners(scene, screen.layout_for(scene)) }
}
