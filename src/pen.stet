// Draws on a canvas in units of any size, so that one layout suits every width of frame.
import shading { Rgb, Vec2, vec2 }
import ./canvas { Canvas }
import ./lettering

pub data Pen {
  canvas: Canvas,
  unit: F32,  // in pixels
}

pub fn Pen.rectangle(edit self, low: Vec2, high: Vec2, paint: Rgb) {
  @canvas.rectangle(low * @unit, high * @unit, paint)
}

pub fn Pen.line(edit self, from: Vec2, to: Vec2, thickness: F32, paint: Rgb) {
  @canvas.line(from * @unit, to * @unit, thickness * @unit, paint)
}

pub fn Pen.disc(edit self, center: Vec2, radius: F32, paint: Rgb) {
  @canvas.disc(center * @unit, radius * @unit, paint)
}

// A text that's wider than `room` is made smaller.
pub fn Pen.write(edit self, text: Str, start: Vec2, size: F32, room: F32, paint: Rgb) {
  lettering.write(
    edit @canvas,
    text,
    start * @unit,
    lettering.size_to_fit(text, size, room) * @unit,
    paint,
  )
}

pub fn Pen.write_centered(edit self, text: Str, center: Vec2, size: F32, room: F32, paint: Rgb) {
  width = min(lettering.width_of(text, size), room)
  @write(text, center - vec2(width / 2.0, 0.0), size, room, paint)
}
