import shading { black, white }

// Shows which pixels are bright, with a line of # and . for each row.
fn sketch(canvas: Canvas) -> List<Text> {
  var lines: List<Text> = List.filled(canvas.pixels.rows(), "")
  canvas.pixels.for_each((at, pixel) => lines[at.row].push(if pixel.g > 0.5 { '#' } else { '.' }))
  lines
}

test "a PPM has its size, and then red, green and blue for each pixel in reading order" {
  var canvas = Canvas.filled(2, 1, color(0x0180ff))
  canvas.rectangle(vec2(1.0, 0.0), vec2(2.0, 1.0), rgb(-1.0, 0.2, 7.0))
  expect canvas.ppm() == concat(["P6\n2 1\n255\n", [1, 128, 255, 0, 51, 255]])
}

test "shapes land where they're put, and are cut off at the edges" {
  var canvas = Canvas.filled(8, 4, black)
  canvas.line(vec2(-5.5, -5.5), vec2(2.5, 2.5), 1.0, white)
  canvas.disc(vec2(7.5, 2.5), 1.2, white)
  canvas.rectangle(vec2(20.0, 0.0), vec2(30.0, 4.0), white)
  expect sketch(canvas) == ["#.......", ".#.....#", "..#...##", ".......#"]
}
