// One marker's chart: its badge, its name, its trace and its readings.
import shading { Vec2, vec2 }
import ./axis { Axis, tick_label_room }
import ./layout { margin }
import ./palette { bright, faint, marker_color, muted, panel }
import ./pen { Area, Label, Pen, number_room, small_text }
import ./report
import ./scales { Scales }
import ./scene { Scene }
import ./simulation { Survey, Trace }
import ./symbols { badge_radius, draw_badge, ring_radius }

// The badge's ring is against the chart's left side, and the name follows it after a gap.
const name_indent = 2.0 * ring_radius + 10.0

const reading_room = 8.0 * small_text + number_room
const arrival_caption_room = 14.0 * small_text
const arrival_room = arrival_caption_room + number_room

// The panel is this much larger than the plot on every side, to hold the dot at the trace's end.
const panel_padding: F32 = 4.0

// How far each part is from the top of a chart that has a heading. The heading is as high as the
// badge, and two lines of readings go under that, beside the plot.
const heading_drop = badge_radius
const plot_drop = heading_drop + 10.5
const first_reading_drop = 2.0 * badge_radius + small_text
const second_reading_drop = first_reading_drop + small_text + 5.0

// It leaves a gap under the second reading. Charts beside a screen's map may be too narrow for a
// row, so a screen has to have room for `most_markers` of this height.
pub const least_height_with_heading = second_reading_drop + small_text / 2.0 + 2.0

pub data Chart {
  scene: read Scene,
  survey: read Survey,
  scales: read Scales,
  index: Int,
  area: Area,
}

// Where a chart's parts go. Each text starts at its place.
data Places {
  badge: Vec2,
  name: Vec2,
  name_room: F32,
  height: Vec2,
  highest: Vec2,
  arrival: Vec2,
  plot: Area,  // the scene's duration across, and the height scale up and down
}

// A chart has its name and its arrival above its plot if it's high enough, which makes the plot
// longer.
fn Chart.places(self) -> Places {
  if @area.size().y >= least_height_with_heading {
    @places_under_heading()
  } else {
    @places_in_a_row()
  }
}

// For the scale's labels and marks, to the left of the panel.
fn Chart.gutter(self) -> F32 { @scale_label("+", @area.low).width + 12.0 }

fn Chart.places_in_a_row(self) -> Places {
  Area { low, high } = @area
  (name_left, right_side, middle) = (low.x + name_indent, high.x - arrival_room, @area.center().y)
  name_room = 20.0 * small_text + 6.0
  Places {
    badge: vec2(low.x + ring_radius, middle),
    name: vec2(name_left, middle - 6.0),
    name_room,
    height: vec2(name_left, middle + 9.0),
    highest: vec2(right_side, middle + 9.0),
    arrival: vec2(right_side, middle - 6.0),
    plot: Area {
      low: vec2(name_left + name_room + @gutter(), low.y + 1.0),
      high: vec2(right_side - 8.0, high.y - 1.0),
    }.widened(-panel_padding),
  }
}

fn Chart.places_under_heading(self) -> Places {
  Area { low, high } = @area
  Places {
    badge: low + vec2(ring_radius, heading_drop + 0.5),
    name: low + vec2(name_indent, heading_drop),
    name_room: @area.size().x - name_indent - arrival_room - 8.0,
    height: low + vec2(0.0, first_reading_drop),
    highest: low + vec2(0.0, second_reading_drop),
    arrival: vec2(high.x - arrival_room, low.y + heading_drop),
    // Half of the axis's last label is past the plot's end, and may use the frame's margin.
    plot: Area {
      low: low + vec2(reading_room + @gutter(), plot_drop),
      high: high - vec2(tick_label_room / 2.0 - margin, 1.0),
    }.widened(-panel_padding),
  }
}

// The time axis that goes under this chart.
pub fn Chart.axis(self) -> Axis {
  plot = @places().plot
  start = vec2(plot.low.x, @area.high.y)
  Axis { scene: @scene, ticks: @scales.ticks, start, length: plot.size().x }
}

// Where a height at a step is.
fn Chart.point(self, plot: Area, step: Int, height: F64) -> Vec2 {
  progress = F32(F64(step) * @survey.time_step / @scene.duration)
  vec2(
    plot.low.x + progress * plot.size().x,
    plot.center().y - F32(height / @scales.height) * plot.size().y / 2.0,
  )
}

// All but the labels: the scale's marks, the trace up to this step, and the arrival if that has
// come.
pub fn Chart.draw(self, edit pen: Pen, step: Int) {
  Places { badge, plot, .. } = @places()
  (trace, paint) = (@survey.traces[@index], marker_color(@index))
  arrival = trace.arrival_by(step)
  draw_badge(edit pen, @index, badge, arrival is not none)
  backing = plot.widened(panel_padding)
  pen.rectangle(backing.low, backing.high, panel)
  for height in [@scales.height, 0.0, -@scales.height] {
    level = @point(plot, 0, height).y
    pen.line(vec2(backing.low.x - 3.0, level), vec2(backing.low.x, level), 1.0, muted)
  }

  arrival_level = @point(plot, 0, @scene.arrival_height).y
  for dash in 0..(plot.size().x / 8.0).to_int_clamped() {
    left = plot.low.x + 8.0 * F32(dash)
    pen.line(vec2(left, arrival_level), vec2(left + 3.0, arrival_level), 1.0, faint)
  }

  if arrival is some(arrival_step) {
    left = @point(plot, arrival_step, 0.0).x
    pen.line(vec2(left, plot.low.y), vec2(left, plot.high.y), 1.0, bright)
  }

  var tip = @point(plot, 0, trace.heights[0])
  for next in 1..=step {
    point = @point(plot, next, trace.heights[next])
    pen.line(replace(edit tip, point), point, 1.4, paint)
  }

  pen.disc(tip, 3.0, paint)
}

fn Chart.scale_label(self, sign: Str, end: Vec2) -> Label {
  text = "{sign}{report.exact_meters(@scales.height)}"
  Label(text, end, small_text, room: number_room, paint: muted).ending()
}

// The value is a label of its own, so that a very long number doesn't shrink its caption.
fn reading(start: Vec2, caption: Str, value: Str) -> List<Label> {
  first = Label(caption, start, small_text, room: reading_room, paint: muted)
  indent = first.width + small_text
  [
    first,
    Label(value, start + vec2(indent, 0.0), small_text, room: reading_room - indent, paint: muted),
  ]
}

pub fn Chart.labels(self, step: Int) -> List<Label> {
  Places { name, name_room, height, highest, arrival, plot, .. } = @places()
  (trace, paint) = (@survey.traces[@index], marker_color(@index))
  (caption, time) = arrival_label(trace, step, @survey.time_step)
  scale_right = plot.low.x - panel_padding - 5.0
  var labels: List<Label> = [
    Label(@scene.markers[@index].name, name, 11.0, room: name_room, paint),
    Label(caption, arrival, small_text, room: arrival_caption_room, paint: muted),
    Label(time, arrival + vec2(arrival_caption_room, 0.0), 11.0, room: number_room, paint),
    @scale_label("+", vec2(scale_right, plot.low.y + 2.0)),
    @scale_label("-", vec2(scale_right, plot.high.y - 2.0)),
  ]
  labels += reading(height, "height", report.signed_meters(trace.heights[step]))
  labels + reading(highest, "highest", report.highest_meters(trace.highest_by(step)))
}

// A caption and a time.
fn arrival_label(trace: Trace, step: Int, time_step: F64) -> (Text, Text) {
  arrival = trace.arrival_by(step)
    else return (if step < trace.heights.size - 1 { "waiting" } else { "no arrival" }, "-")

  ("first arrival", report.seconds(F64(arrival) * time_step, time_step))
}
