// One marker's chart: its badge, its name, its trace and its readings.
import shading { Vec2, vec2 }
import ./palette { bright, faint, marker_color, muted, night, panel }
import ./pen { Area, Label, Pen }
import ./report
import ./scene { Scene }
import ./simulation { Survey, Trace }

const name_indent: F32 = 30.0
const name_room: F32 = 166.0
const side_width: F32 = 128.0
const plot_reach: F32 = 20.0  // from the calm level to the top or the bottom

pub data Chart { scene: read Scene, survey: read Survey, index: Int, area: Area }

// A marker's number in a ring, which fills once the waves have arrived.
pub fn draw_badge(edit pen: Pen, index: Int, center: Vec2, has_arrived: Bool) {
  paint = marker_color(index)
  pen.disc(center, 11.5, night)
  pen.disc(center, 10.0, paint)
  if not has_arrived { pen.disc(center, 8.0, night) }
  ink = if has_arrived { night } else { paint }
  pen.write(Label("{index + 1}", center, 9.0, room: 14.0, paint: ink).centered())
}

// It spans the scene's time, and the chart's heights.
fn Chart.plot(self) -> Area {
  middle = @area.center().y
  Area {
    low: vec2(@area.low.x + 204.0, middle - plot_reach),
    high: vec2(@area.high.x - side_width - 16.0, middle + plot_reach),
  }
}

// Where a height at a step is. `full_height` reaches the top.
fn Chart.point(self, full_height: F64, step: Int, height: F64) -> Vec2 {
  plot = @plot()
  progress = F32(F64(step) * @survey.time_step / @scene.duration)
  vec2(
    plot.low.x + progress * plot.size().x,
    plot.center().y - F32(height / full_height) * plot.size().y / 2.0,
  )
}

// All but the labels: the trace up to this step, and the arrival if that has come.
pub fn Chart.draw(self, edit pen: Pen, step: Int) {
  (trace, plot, paint) = (@survey.traces[@index], @plot(), marker_color(@index))
  arrival = trace.arrival_by(step)
  draw_badge(edit pen, @index, vec2(@area.low.x + 10.0, plot.center().y), arrival is not none)

  // Each chart has its own scale, which is the same in every frame.
  var full_height = 1.5 * @scene.arrival_height
  for height in trace.heights { full_height = max(full_height, height.abs()) }
  pen.rectangle(plot.low - vec2(0.0, 2.0), plot.high + vec2(0.0, 2.0), panel)
  level = @point(full_height, 0, @scene.arrival_height)
  for dash in 0..70 {
    left = plot.low.x + F32(dash) * plot.size().x / 70.0
    pen.line(vec2(left, level.y), vec2(left + 3.0, level.y), 1.0, faint)
  }

  if arrival is some(arrival_step) {
    left = @point(full_height, arrival_step, 0.0).x
    pen.line(vec2(left, plot.low.y), vec2(left, plot.high.y), 1.0, bright)
  }

  var tip = @point(full_height, 0, trace.heights[0])
  for next in 1..=step {
    point = @point(full_height, next, trace.heights[next])
    pen.line(replace(edit tip, point), point, 1.4, paint)
  }

  pen.disc(tip, 3.0, paint)
}

pub fn Chart.labels(self, step: Int) -> List<Label> {
  (trace, middle, paint) = (@survey.traces[@index], @area.center().y, marker_color(@index))
  (left, side) = (@area.low.x + name_indent, @area.high.x - side_width)
  height = "height {report.signed_meters(trace.heights[step])}"
  (caption, time) = arrival_label(trace, step, @survey.time_step)
  [
    Label(@scene.markers[@index].name, vec2(left, middle - 7.0), 11.0, room: name_room, paint),
    Label(height, vec2(left, middle + 11.0), 8.0, room: name_room, paint: muted),
    Label(caption, vec2(side, middle - 9.0), 8.0, room: side_width, paint: muted),
    Label(time, vec2(side, middle + 8.0), 13.0, room: side_width, paint),
  ]
}

// A caption and a time.
fn arrival_label(trace: Trace, step: Int, time_step: F64) -> (Text, Text) {
  arrival = trace.arrival_by(step)
    else return (if step < trace.heights.size - 1 { "waiting" } else { "no arrival" }, "-")

  ("first arrival", report.seconds(F64(arrival) * time_step, time_step))
}
