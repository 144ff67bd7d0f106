// Lays out a whole frame: the title and the clock, then the map, then a chart for each marker.
import shading { Rgb, Vec2, vec2 }
import ./canvas { Canvas, color }
import ./grid { Grid, Spot }
import ./map_view { MapView }
import ./pen { Pen }
import ./playback { Snapshot }
import ./report
import ./scene { Scene }
import ./simulation { Survey, Trace }

// From the least that can be read up to an 8K screen, which takes some gigabytes of memory.
pub type Width = Int where 320 <= it <= 7680

// Lengths here are in units, which are the pixels of a frame that's `units_across` wide.
const units_across: F32 = 960.0
const header_height: F32 = 48.0
const chart_height: F32 = 48.0
const margin: F32 = 16.0
const name_left: F32 = 46.0
const plot_left: F32 = 220.0
const plot_right: F32 = 800.0
const plot_reach: F32 = 20.0  // from the calm level to the top or the bottom
const side_left = plot_right + margin
const side_width = units_across - side_left - margin

const night = color(0x0a1420)
const panel = color(0x132336)
const faint = color(0x3a5068)
const muted = color(0x93a7ba)
const bright = color(0xf2f6fa)

const marker_colors = [
  color(0xffc845),
  color(0xff7f6b),
  color(0x7fe08f),
  color(0xf59af0),
  color(0xffffff),
  color(0x6fd8ff),
]

fn marker_color(index: Int) -> Rgb { marker_colors[index % marker_colors.size] }

pub type Display { scene: read Scene, survey: read Survey, width: Width, map: MapView }

pub fn Display.new(scene: read Scene, survey: read Survey, width: Width) -> Display {
  Display { scene, survey, width, map: MapView.new(scene.fjord, width, width * 3 / 4) }
}

fn Display.unit(self) -> F32 { F32(@width) / units_across }

// The pixel at the map's top left.
fn Display.map_corner(self) -> Spot {
  Spot { column: (@width - @map.width()) / 2, row: (header_height * @unit()).to_int_clamped() }
}

// The middle of a cell, in units.
fn Display.place_of(self, cell: Spot) -> Vec2 {
  corner = @map_corner()
  (vec2(F32(corner.column), F32(corner.row)) + canvas.center_of(cell) * @map.pixels_per_cell)
    / @unit()
}

// The middle of a marker's chart, in units from the top.
fn Display.chart_middle(self, index: Int) -> F32 {
  F32(@map_corner().row + @map.height()) / @unit()
    + margin / 2.0
    + (F32(index) + 0.5) * chart_height
}

// It's even, as most video formats need.
fn Display.height(self) -> Size {
  bottom = @chart_middle(@survey.traces.size) - chart_height / 2.0 + margin / 2.0
  (bottom * @unit()).to_int_clamped().round_up(2)
}

pub fn Display.frame(self, snapshot: Snapshot) -> Canvas {
  map = @map.shade(@scene.fjord, snapshot.heights, @scene.arrival_height)
  corner = @map_corner()
  pixels = Grid.filled_by(
    @width,
    @height(),
    pixel => map.get(Spot { column: pixel.column - corner.column, row: pixel.row - corner.row })
      else night,
  )
  var pen = Pen { canvas: Canvas { pixels }, unit: @unit() }
  pen.write(
    @scene.title,
    vec2(margin, header_height / 2.0),
    18.0,
    room: plot_right - margin,
    paint: bright,
  )
  pen.write(
    report.seconds(snapshot.time, @survey.time_step),
    vec2(side_left, header_height / 2.0),
    18.0,
    room: side_width,
    paint: muted,
  )
  for splash in @scene.splashes {
    if splash.time <= snapshot.time { draw_iceberg(edit pen, @place_of(splash.spot())) }
  }

  for index, marker in @scene.markers {
    has_arrived = @survey.traces[index].arrival_by(snapshot.step) is not none
    draw_badge(edit pen, index, @place_of(marker.spot()), has_arrived)
    @draw_chart(edit pen, index, snapshot.step)
  }

  pen.canvas
}

fn draw_iceberg(edit pen: Pen, center: Vec2) {
  for (thickness, paint) in [(F32(7.0), night), (F32(5.0), bright)] {
    corners = [
      vec2(-4.0, 3.0),
      vec2(-1.0, -4.0),
      vec2(1.0, 0.0),
      vec2(3.0, -1.0),
      vec2(5.0, 3.0),
      vec2(-4.0, 3.0),
    ]
    for index in 1..corners.size {
      pen.line(center + corners[index - 1], center + corners[index], thickness, paint)
    }
  }
}

// A marker's number in a ring, which fills once the waves have arrived.
fn draw_badge(edit pen: Pen, index: Int, center: Vec2, has_arrived: Bool) {
  paint = marker_color(index)
  pen.disc(center, 11.5, night)
  pen.disc(center, 10.0, paint)
  if not has_arrived { pen.disc(center, 8.0, night) }
  pen.write_centered(
    "{index + 1}",
    center,
    9.0,
    room: 14.0,
    paint: if has_arrived { night } else { paint },
  )
}

// Where a height at a step is on a marker's chart. `full_height` reaches the top.
fn Display.plot(self, index: Int, full_height: F64, step: Int, height: F64) -> Vec2 {
  progress = F32(F64(step) * @survey.time_step / @scene.duration)
  vec2(
    plot_left + progress * (plot_right - plot_left),
    @chart_middle(index) - F32(height / full_height) * plot_reach,
  )
}

// The marker's name, its trace up to this step, and its arrival if that has come.
fn Display.draw_chart(self, edit pen: Pen, index: Int, step: Int) {
  (trace, middle, paint) = (@survey.traces[index], @chart_middle(index), marker_color(index))
  arrival = trace.arrival_by(step)
  draw_badge(edit pen, index, vec2(margin + 10.0, middle), arrival is not none)
  pen.write(
    @scene.markers[index].name,
    vec2(name_left, middle - 7.0),
    11.0,
    room: plot_left - name_left - 8.0,
    paint,
  )
  pen.write(
    "height {report.signed_meters(trace.heights[step])}",
    vec2(name_left, middle + 11.0),
    8.0,
    room: plot_left - name_left - 8.0,
    paint: muted,
  )

  // Each chart has its own scale, which is the same in every frame.
  var full_height = 1.5 * @scene.arrival_height
  for height in trace.heights { full_height = max(full_height, height.abs()) }
  pen.rectangle(
    vec2(plot_left, middle - plot_reach - 2.0),
    vec2(plot_right, middle + plot_reach + 2.0),
    panel,
  )
  level = @plot(index, full_height, 0, @scene.arrival_height)
  for dash in 0..70 {
    left = plot_left + F32(dash) * (plot_right - plot_left) / 70.0
    pen.line(vec2(left, level.y), vec2(left + 3.0, level.y), 1.0, faint)
  }

  if arrival is some(arrival_step) {
    left = @plot(index, full_height, arrival_step, 0.0).x
    pen.line(vec2(left, middle - plot_reach), vec2(left, middle + plot_reach), 1.0, bright)
  }

  var tip = @plot(index, full_height, 0, trace.heights[0])
  for next in 1..=step {
    point = @plot(index, full_height, next, trace.heights[next])
    pen.line(replace(edit tip, point), point, 1.4, paint)
  }

  pen.disc(tip, 3.0, paint)
  (caption, time) = arrival_label(trace, step, @survey.time_step)
  pen.write(caption, vec2(side_left, middle - 9.0), 8.0, room: side_width, paint: muted)
  pen.write(time, vec2(side_left, middle + 8.0), 13.0, room: side_width, paint)
}

// Two lines of text.
fn arrival_label(trace: Trace, step: Int, time_step: F64) -> (Text, Text) {
  arrival = trace.arrival_by(step)
    else return (if step < trace.heights.size - 1 { "waiting" } else { "no arrival" }, "-")

  ("first arrival", report.seconds(F64(arrival) * time_step, time_step))
}
