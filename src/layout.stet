// Shares a frame out between its header, its map, its legend and its charts.
import shading { Vec2, vec2 }
import ./canvas
import ./grid { Spot }
import ./map_view { MapSize }
import ./pen { Area }
import ./scene { Scene }
import ./symbols { symbol_reach }

// From the least that can be read up to an 8K screen, which takes some gigabytes of memory.
pub type Width = Int where 320 <= it <= 7680

// Lengths here are in units. A frame of a given width is `units_across` wide, and a screen has its
// own number of them.
const units_across: F32 = 960.0
pub const margin: F32 = 16.0
pub const header_height: F32 = 48.0
pub const legend_line_height: F32 = 15.0
pub const gap_under_legend: F32 = 5.0
const chart_height: F32 = 48.0
const axis_height: F32 = 28.0  // with the margin below it

// A badge or a block of ice can stick out of the map by this much. What's added is for its
// soft edge, which is half a pixel, or 1.5 units in the narrowest frame.
pub const map_clearance = symbol_reach + 1.5

pub data Layout {
  width: Size,   // in pixels
  height: Size,  // in pixels
  unit: F32,     // in pixels
  title_middle: F32,
  map_corner: Spot,  // the pixel at the map's top left
  map: MapSize,
  bar_start: Vec2,
  key_end: Vec2,
  first_chart: Area,  // The others follow on below it.
}

// With no charts there's no time axis.
pub fn room_under_charts(scene: Scene) -> F32 {
  if scene.markers.is_empty() { margin / 2.0 } else { axis_height }
}

// The height follows from the scene. It's even, as most video formats need.
pub fn Layout.of_width(scene: Scene, width: Width) -> Layout {
  unit = F32(width) / units_across
  side_room = (map_clearance * unit).ceil().to_int_clamped()
  map = MapSize.within(scene.fjord, width - 2 * side_room, width * 3 / 4)
  map_corner = Spot {
    column: (width - map.width) / 2,
    row: (header_height * unit).to_int_clamped(),
  }

  legend_top = F32(map_corner.row + map.height) / unit + map_clearance
  legend_middle = legend_top + legend_line_height / 2.0
  top = legend_top + legend_line_height + gap_under_legend
  bottom = top + F32(scene.markers.size) * chart_height + room_under_charts(scene)
  Layout {
    width,
    height: (bottom * unit).to_int_clamped().round_up(2),
    unit,
    title_middle: header_height / 2.0,
    map_corner,
    map,
    bar_start: vec2(margin, legend_middle),
    key_end: vec2(units_across - margin, legend_middle),
    first_chart: Area {
      low: vec2(margin, top),
      high: vec2(units_across - margin, top + chart_height),
    },
  }
}

// Where the frame's right margin begins.
pub fn Layout.right(self) -> F32 { F32(@width) / @unit - margin }

// The middle of a cell.
pub fn Layout.place_of(self, cell: Spot) -> Vec2 {
  corner = vec2(F32(@map_corner.column), F32(@map_corner.row))
  (corner + canvas.center_of(cell) * @map.pixels_per_cell) / @unit
}

pub fn Layout.chart(self, index: Int) -> Area {
  drop = vec2(0.0, F32(index) * @first_chart.size().y)
  Area { low: @first_chart.low + drop, high: @first_chart.high + drop }
}
