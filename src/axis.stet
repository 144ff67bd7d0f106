// The time axis under the charts, with a mark for each block of ice that has fallen.
import shading { Vec2, vec2 }
import ./palette { bright, muted }
import ./pen { Label, Pen, small_text }
import ./scene { Scene, Splash }

// From the axis's top. The marks are above the line, and the ticks and their labels below it.
const marks_drop: F32 = 4.5
const line_drop: F32 = 10.0
const labels_drop: F32 = 20.0

// Seven digits and a point.
pub const tick_label_room = 8.0 * small_text
const label_gap: F32 = 5.0

pub data Axis {
  scene: read Scene,
  ticks: read List<F64>,
  start: Vec2,  // the axis's top, under time 0 on the charts
  length: F32,
}

fn Axis.point(self, time: F64, drop: F32) -> Vec2 {
  @start + vec2(F32(time / @scene.duration) * @length, drop)
}

// All but the labels, for a frame by which this ice has fallen.
pub fn Axis.draw(self, edit pen: Pen, fallen: [Splash]) {
  pen.line(@point(0.0, line_drop), @point(@scene.duration, line_drop), 1.0, muted)
  for tick in @ticks {
    pen.line(@point(tick, line_drop), @point(tick, line_drop + 3.0), 1.0, muted)
  }

  for splash in fallen { draw_mark(edit pen, @point(splash.time, marks_drop)) }
}

// A triangle that points down.
fn draw_mark(edit pen: Pen, center: Vec2) {
  corners = [vec2(-2.5, -2.0), vec2(2.5, -2.0), vec2(0.0, 2.5)]
  for index, corner in corners {
    pen.line(center + corner, center + corners[(index + 1) % 3], 2.5, bright)
  }
}

fn Axis.label(self, time: F64) -> Label {
  at = @point(time, labels_drop)
  Label(time.without_exponent(), at, small_text, room: tick_label_room, paint: muted).centered()
}

fn are_apart(left: Label, right: Label) -> Bool {
  left.start.x + left.width + label_gap <= right.start.x
}

// Every tick has a label if they fit, or else every second one, and so on.
fn Axis.tick_labels(self) -> List<Label> {
  for stride in 1..@ticks.size {
    labels = @ticks.chunks(stride).map(ticks => @label(ticks[0]))
    if every index in 1..labels.size { are_apart(labels[index - 1], labels[index]) } {
      return labels
    }
  }

  panic("an axis is long enough for its first and last labels")
}

fn Axis.heading(self, text: Str, drop: F32) -> Label {
  end = @start + vec2(-2.0 * small_text, drop)
  Label(text, end, small_text, room: 9.0 * small_text, paint: muted).ending()
}

pub fn Axis.labels(self) -> List<Label> {
  var labels = @tick_labels()
  end = @label(@scene.duration)
  if labels.all(label => are_apart(label, end)) { labels.push(end) }
  labels + [@heading("ice falls", marks_drop + 2.0), @heading("seconds", labels_drop)]
}
