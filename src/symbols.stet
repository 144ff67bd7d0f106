// The two things that are drawn over the map: a marker's badge, and a block of ice. Their sizes set
// `map_clearance` in layout.stet, and the places of a chart's parts in chart.stet.
import shading { Rgb, Vec2, vec2 }
import ./palette { bright, marker_color, night }
import ./pen { Label, Pen, small_text }

// A badge is a colored ring with a dark rim. These heights don't grow with it, but have to hold it:
// `header_height` and `chart_height` in layout.stet, and a chart's share of `most_taken_below` in
// screen.stet.
pub const ring_radius: F32 = 10.0
pub const badge_radius = ring_radius + 1.5
const ring_thickness: F32 = 2.0

// A block is a thick, bright line through these corners, on a dark one that's thicker still.
const iceberg_corners = [
  vec2(-4.0, 3.0),
  vec2(-1.0, -4.0),
  vec2(1.0, 0.0),
  vec2(3.0, -1.0),
  vec2(5.0, 3.0),
  vec2(-4.0, 3.0),
]

const bright_thickness: F32 = 5.0
const dark_thickness = bright_thickness + 2.0

fn iceberg_reach() -> F32 {
  farthest =
    iceberg_corners.map(corner => corner.max_abs_component()).max() else panic("it has corners")
  farthest + dark_thickness / 2.0
}

// How far either of them goes from its center, up, down or sideways.
pub const symbol_reach = max(badge_radius, iceberg_reach())

// A marker's number in a ring, which fills once the waves have arrived.
pub fn draw_badge(edit pen: Pen, index: Int, center: Vec2, has_arrived: Bool) {
  paint = marker_color(index)
  pen.disc(center, badge_radius, night)
  pen.disc(center, ring_radius, paint)
  if not has_arrived { pen.disc(center, ring_radius - ring_thickness, night) }
  ink = if has_arrived { night } else { paint }
  pen.write(badge_label(index, center, ink))
}

fn badge_label(index: Int, center: Vec2, paint: Rgb) -> Label {
  Label("{index + 1}", center, 9.0, room: 2.0 * small_text, paint).centered()
}

pub fn draw_iceberg(edit pen: Pen, center: Vec2) {
  for (thickness, paint) in [(dark_thickness, night), (bright_thickness, bright)] {
    for index in 1..iceberg_corners.size {
      pen.line(
        center + iceberg_corners[index - 1],
        center + iceberg_corners[index],
        thickness,
        paint,
      )
    }
  }
}
