// An exhibit's screen, and how a frame is laid out to fill it.
import shading { Vec2, vec2 }
import ./grid { Spot }
import ./layout {
  Layout, gap_under_legend, header_height, legend_line_height, map_clearance, margin,
  room_under_charts,
}
import ./legend { legend_width_without_bar }
import ./map_view { MapSize }
import ./pen { Area, small_text }
import ./scene { Scene }

type Side = Int where 480 <= it <= 4096

// In pixels.
pub data Screen { width: Side, height: Side } where width <= 3 * height, height <= 3 * width

pub Screen is Shown {
  fn text(self) -> Text { "{@width}x{@height}" }
}

pub Screen is FromText {
  misfit =
    "must be like 1920x1080, with sides from 480 to 4096, and neither over three times the other"

  fn read(text: Str) -> Screen? {
    (before, after) = text.cut('x')
    width = try Side.of(try before.parse_digits(10))
    height = try Side.of(try (try after).parse_digits(10))
    if width > 3 * height or height > 3 * width { return none }
    Screen { width, height }
  }
}

pub const most_markers = 12

// Lengths here are in units, of a size that makes small text a ninetieth of the shorter side. So
// 1920x1080 is 1280 by 720 of them.
const shorter_side = 90.0 * small_text

// It's higher than the header's middle, to stay clear of a badge on the map's top row. The
// title's letters reach `title_descent` below it, if they have accents under them.
const title_middle = header_height - map_clearance - title_descent
const title_descent: F32 = 14.0

// The charts take this much, and no more unless the map can't use it. The last two leave the map
// three fifths of the longer side of 1920x1080.
const least_chart_height: F32 = 40.0
const most_taken_below: F32 = 384.0
const taken_beside: F32 = 464.0

const greatest_chart_height: F32 = 160.0

fn Screen.unit(self) -> F32 { F32(min(@width, @height)) / shorter_side }
fn Screen.size(self) -> Vec2 { vec2(F32(@width), F32(@height)) / @unit() }

// The key goes under the bar, if the longest bar might run into it.
fn Screen.legend_height(self) -> F32 {
  size = @size()
  needed = max(size.x, size.y) / 4.0 + legend_width_without_bar + 2.0 * margin
  if needed <= size.x { legend_line_height } else { 2.0 * legend_line_height }
}

fn Screen.map_within(self, scene: Scene, room: Vec2) -> MapSize {
  pixels = room * @unit()
  MapSize.within(
    scene.fjord,
    pixels.x.to_int_clamped(1, @width),
    pixels.y.to_int_clamped(1, @height),
  )
}

fn Screen.size_of(self, map: MapSize) -> Vec2 { vec2(F32(map.width), F32(map.height)) / @unit() }

fn Screen.layout(self, map: MapSize, corner: Vec2, legend_top: F32, first_chart: Area) -> Layout {
  pixel = (corner * @unit()).map(value => value.round())
  Layout {
    width: @width,
    height: @height,
    unit: @unit(),
    title_middle,
    map_corner: Spot { column: pixel.x.to_int_clamped(), row: pixel.y.to_int_clamped() },
    map,
    bar_start: vec2(margin, legend_top + legend_line_height / 2.0),
    key_end: vec2(@size().x - margin, legend_top + @legend_height() - legend_line_height / 2.0),
    first_chart,
  }
}

// From the top: the map, the legend and the charts.
fn Screen.with_charts_below(self, scene: Scene) -> Layout {
  (size, charts) = (@size(), F32(scene.markers.size))
  between = map_clearance + @legend_height() + gap_under_legend
  shared = size.y - header_height - between - room_under_charts(scene)
  taken = min(charts * least_chart_height, most_taken_below)
  map = @map_within(scene, vec2(size.x - 2.0 * map_clearance, shared - taken))
  map_size = @size_of(map)
  chart_height = min((shared - map_size.y) / max(charts, 1.0), greatest_chart_height)
  spare = shared - map_size.y - charts * chart_height
  corner = vec2((size.x - map_size.x) / 2.0, header_height + spare / 2.0)
  map_bottom = corner.y + map_size.y
  top = map_bottom + between
  first_chart = Area { low: vec2(margin, top), high: vec2(size.x - margin, top + chart_height) }
  @layout(map, corner, legend_top: map_bottom + map_clearance, first_chart)
}

// The map is on the left, and the legend is along the bottom.
fn Screen.with_charts_beside(self, scene: Scene) -> Layout {
  (size, charts) = (@size(), F32(scene.markers.size))
  legend_top = size.y - margin / 2.0 - @legend_height()
  room = vec2(
    size.x - map_clearance - taken_beside - 2.0 * margin,
    legend_top - map_clearance - header_height,
  )
  map = @map_within(scene, room)
  map_size = @size_of(map)
  corner = vec2(map_clearance, header_height + (room.y - map_size.y) / 2.0)
  charts_room = legend_top - room_under_charts(scene) - header_height
  chart_height = min(charts_room / max(charts, 1.0), greatest_chart_height)
  top = header_height + (charts_room - charts * chart_height) / 2.0
  first_chart = Area {
    low: vec2(corner.x + map_size.x + margin, top),
    high: vec2(size.x - margin, top + chart_height),
  }

  @layout(map, corner, legend_top, first_chart)
}

// The charts go wherever they leave the map larger.
pub fn Screen.layout_for(self, scene: Scene) -> Layout {
  require scene.markers.size <= most_markers

  (below, beside) = (@with_charts_below(scene), @with_charts_beside(scene))
  is_beside =
    not scene.markers.is_empty() and beside.map.pixels_per_cell > below.map.pixels_per_cell
  if is_beside { beside } else { below }
}
