// A picture in memory, with smooth-edged shapes to draw on it.
import shading { Rgb, Vec2, rgb, saturate, vec2 }
import ./grid { Grid, Spot }

// Colors are mixed just as they're stored, in sRGB, with each channel from 0 to 1.
pub fn color(hex: u32) -> Rgb {
  rgb(F32(hex >> 16), F32((hex >> 8) & 255), F32(hex & 255)) / 255.0
}

// Positions are in pixels from the top left corner. Whatever is drawn past an edge is cut off.
pub data Canvas { pixels: Grid<Rgb> }

pub fn center_of(pixel: Spot) -> Vec2 { vec2(F32(pixel.column) + 0.5, F32(pixel.row) + 0.5) }

pub fn Canvas.filled(width: Size, height: Size, paint: Rgb) -> Canvas {
  Canvas { pixels: Grid.filled_by(width, height, _ => paint) }
}

// Paints the pixels between two corners, each by as much as `coverage` says of its center.
fn Canvas.paint(edit self, low: Vec2, high: Vec2, paint: Rgb, coverage: fn(Vec2) -> F32) {
  (columns, rows) = (@pixels.columns, @pixels.rows())
  for row in low.y.floor().to_int_clamped(0, rows)..high.y.ceil().to_int_clamped(0, rows) {
    for column in low.x.floor().to_int_clamped(0, columns)..high.x.ceil()
        .to_int_clamped(0, columns) {
      pixel = Spot { column, row }
      amount = saturate(coverage(center_of(pixel)))
      if amount > 0.0 { @pixels.set(pixel, @pixels.at(pixel).mix(paint, amount)) }
    }
  }
}

pub fn Canvas.rectangle(edit self, low: Vec2, high: Vec2, paint: Rgb) {
  @paint(low, high, paint, _ => 1.0)
}

// Draws a line with round ends.
pub fn Canvas.line(edit self, from: Vec2, to: Vec2, thickness: F32, paint: Rgb) {
  reach = thickness / 2.0 + 0.5
  margin = vec2(reach, reach)
  along = to - from
  @paint(from.min(to) - margin, from.max(to) + margin, paint, point => {
    share = if from == to {
      0.0
    } else {
      saturate((point - from).dot(along) / along.length_squared())
    }

    reach - (point - from.mix(to, share)).length()
  })
}

pub fn Canvas.disc(edit self, center: Vec2, radius: F32, paint: Rgb) {
  @line(center, center, 2.0 * radius, paint)
}

fn to_byte(channel: F32) -> u8 { u8((channel * 255.0 + 0.5).to_int_clamped(0, 255)) }

// Encodes the picture as a binary PPM file.
pub fn Canvas.ppm(self) -> List<u8> {
  var bytes = copy "P6\n{@pixels.columns} {@pixels.rows()}\n255\n".bytes
  @pixels.for_each((_, pixel) => bytes.extend([
    to_byte(pixel.r),
    to_byte(pixel.g),
    to_byte(pixel.b),
  ]))
  bytes
}
