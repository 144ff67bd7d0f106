// Draws on a canvas in units of any size, so that one layout suits every width of frame.
import shading { Rgb, Vec2, vec2 }
import ./canvas { Canvas }
import ./lettering

// A rectangle, from its top left corner to its bottom right.
pub data Area { low: Vec2, high: Vec2 }

pub fn Area.size(self) -> Vec2 { @high - @low }
pub fn Area.center(self) -> Vec2 { (@low + @high) / 2.0 }

pub fn Area.widened(self, by: F32) -> Area {
  Area { low: @low - vec2(by, by), high: @high + vec2(by, by) }
}

// The least size of text, which is also the width of each of its characters.
pub const small_text: F32 = 8.0

// Enough for seven digits of small text, with a point or a sign, and a unit.
pub const number_room = 10.0 * small_text

// A line of text. It starts at its left end, halfway up its capitals, which are `size` high.
pub data Label { text: Text, start: Vec2, size: F32, width: F32, paint: Rgb }

// A text that's wider than `room` is made smaller.
pub fn Label.new(text: Str, start: Vec2, size: F32, room: F32, paint: Rgb) -> Label {
  fitted = lettering.size_to_fit(text, size, room)
  Label { text, start, size: fitted, width: min(lettering.width_of(text, fitted), room), paint }
}

// Moves it so that its middle is where its start was.
pub fn Label.centered(self) -> Label { Label { ..self, start: @start - vec2(@width / 2.0, 0.0) } }

// Moves it so that it ends where its start was.
pub fn Label.ending(self) -> Label { Label { ..self, start: @start - vec2(@width, 0.0) } }

pub data Pen {
  canvas: Canvas,
  unit: F32,  // in pixels
}

fn Pen.nearest_pixels(self, units: Vec2) -> Vec2 { (units * @unit).map(value => value.round()) }

pub fn Pen.rectangle(edit self, low: Vec2, high: Vec2, paint: Rgb) {
  @canvas.rectangle(@nearest_pixels(low), @nearest_pixels(high), paint)
}

// A rectangle whose color goes by each column's share of the way across, from 0 for the first to 1
// for the last.
pub fn Pen.gradient(edit self, area: Area, paint: fn(F32) -> Rgb) {
  (low, high) = (@nearest_pixels(area.low), @nearest_pixels(area.high))
  columns = (high.x - low.x).to_int_clamped()
  for column in 0..columns {
    left = low.x + F32(column)
    share = F32(column) / F32(max(columns - 1, 1))
    @canvas.rectangle(vec2(left, low.y), vec2(left + 1.0, high.y), paint(share))
  }
}

pub fn Pen.line(edit self, from: Vec2, to: Vec2, thickness: F32, paint: Rgb) {
  @canvas.line(from * @unit, to * @unit, thickness * @unit, paint)
}

pub fn Pen.disc(edit self, center: Vec2, radius: F32, paint: Rgb) {
  @canvas.disc(center * @unit, radius * @unit, paint)
}

pub fn Pen.write(edit self, label: Label) {
  (start, size, room) = (label.start * @unit, label.size * @unit, label.width * @unit)
  lettering.write(edit @canvas, label.text, start, size, label.paint, room)
}
