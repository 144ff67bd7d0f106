import ./chart { least_height_with_heading }
import ./samples { scene_of, spot }

const wide = Screen { width: 1920, height: 1080 }
const tall = Screen { width: 1080, height: 1920 }

fn pool(columns: Size, rows: Size, markers: Size) -> Scene {
  scene_of(List.filled(rows, ".".repeat(columns)), [], List.filled(markers, spot(0, 0)), 1)
}

fn has_charts_beside(layout: Layout) -> Bool {
  layout.first_chart.low.x * layout.unit > F32(layout.map_corner.column + layout.map.width)
}

test "the charts go below a long map and beside a high one, or wherever there's room for twelve" {
  expect not has_charts_beside(wide.layout_for(pool(30, 14, 5)))
  expect has_charts_beside(wide.layout_for(pool(30, 14, 12)))
  expect has_charts_beside(wide.layout_for(pool(10, 10, 1)))
  expect not has_charts_beside(tall.layout_for(pool(10, 10, 12)))
  expect has_charts_beside(tall.layout_for(pool(5, 32, 12)))
}

test "twelve charts beside the map each have room for a heading" (screen: Screen) {
  layout = screen.with_charts_beside(pool(1, 70, most_markers))
  expect layout.first_chart.size().y >= least_height_with_heading
}

test "with no charts, the map is in the middle" {
  layout = wide.layout_for(pool(each(1, 90), 10, 0))
  expect (2 * layout.map_corner.column + layout.map.width - 1920).abs() <= 1
}

test "on 1920x1080 and 1080x1920, a map of any shape is three fifths as wide as it could be" {
  markers = each(0..=most_markers)
  for (columns, rows) in List.filled_by(60, more => (1 + more, 16)) + [(900, 1), (1, 900)] {
    scene = pool(columns, rows, markers)
    for screen in [wide, tall] {
      alone = min(F64(screen.width), F64(screen.height * columns) / F64(rows))
      expect F64(screen.layout_for(scene).map.width) >= 0.6 * alone
    }
  }
}

test "a screen's size is read up to its limits" {
  text = each("1920x1080", "480x480", "4096x4096", "1440x480", "480x1440", "1366x4096", "801x601")
  expect Screen.read(text) is some(screen) and "{screen.width}x{screen.height}" == text
}
