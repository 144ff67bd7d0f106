import shading { black, white }

fn blank_pen(unit: F32) -> Pen { Pen { canvas: Canvas.filled(80, 40, black), unit } }

test "with a unit of two pixels, all that's drawn is twice as large and twice as far out" {
  var pen = blank_pen(2.0), expected = Canvas.filled(80, 40, black)
  pen.rectangle(vec2(1.0, 2.0), vec2(4.0, 6.0), white)
  expected.rectangle(vec2(2.0, 4.0), vec2(8.0, 12.0), white)
  pen.line(vec2(8.0, 2.0), vec2(14.0, 6.0), 1.5, white)
  expected.line(vec2(16.0, 4.0), vec2(28.0, 12.0), 3.0, white)
  pen.disc(vec2(22.0, 4.0), 3.0, white)
  expected.disc(vec2(44.0, 8.0), 6.0, white)
  pen.write(Label("7 s", vec2(2.0, 14.0), 6.0, room: 20.0, paint: white))
  lettering.write(edit expected, "7 s", vec2(4.0, 28.0), 12.0, white)
  pen.write(Label("2", vec2(33.0, 14.0), 6.0, room: 20.0, paint: white).centered())
  lettering.write(edit expected, "2", vec2(60.0, 28.0), 12.0, white)
  expect pen.canvas.ppm() == expected.ppm()
}

test "a long text shrinks to its room, so that a name can't run into a trace" {
  var long = blank_pen(2.0), small = blank_pen(2.0)
  long.write(Label("Sandvika", vec2(2.0, 10.0), 6.0, room: 24.0, paint: white))
  small.write(Label("Sandvika", vec2(2.0, 10.0), 3.0, room: 99.0, paint: white))
  expect long.canvas.ppm() == small.canvas.ppm()
}

// The area of the pixels that aren't black.
fn ink_of(pen: Pen) -> Area {
  var ink = Area { low: vec2(99.0, 99.0), high: vec2(0.0, 0.0) }
  pen.canvas.pixels.for_each((at, pixel) => {
    corner = vec2(F32(at.column), F32(at.row))
    if pixel != black {
      ink = Area { low: ink.low.min(corner), high: ink.high.max(corner + vec2(1.0, 1.0)) }
    }
  })

  ink
}

test "a character that's drawn as several letters makes a text narrower, and not lower" {
  var pen = blank_pen(2.0)
  pen.write(Label(each("Fuße", "ﬃﬃﬃﬃ"), vec2(2.0, 10.0), 6.0, room: 24.0, paint: white))
  ink = ink_of(pen)
  expect ink.size().y == 14.0 and 4.0 <= ink.low.x and 50.0 <= ink.high.x <= 52.0
}

test "an accent at the start of a text isn't drawn in front of it" {
  var pen = blank_pen(2.0)
  pen.write(Label("\u{301}e", vec2(10.0, 10.0), 6.0, room: 24.0, paint: white))
  expect ink_of(pen).low.x >= 20.0
}
