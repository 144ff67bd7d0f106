// What a frame's charts and badges show of each marker.
import shading { Rgb, vec2 }
import ./canvas { Canvas }
import ./lettering
import ./palette { marker_color, muted, night, panel }
import ./pictures {
  calm_moment, calm_rows, frame_of_three_floats, middle_of_cell, picture, pixel_at, reads,
}
import ./samples { cove, scene_of, spot }
import ./simulation { Survey, Trace }

test "a frame shows no arrival before its step, and shows it at that step" {
  scene = cove.scene()
  survey = simulation.survey(scene)
  arrival = survey.traces[0].arrival else panic("the buoy is reached")
  var without = copy survey
  without.traces[0].arrival = none
  (before, then) = (calm_moment(scene, 6.6, arrival - 1), calm_moment(scene, 6.9, arrival))
  expect picture(scene, survey, before).ppm() == picture(scene, without, before).ppm()
  expect picture(scene, survey, then).ppm() != picture(scene, without, then).ppm()
}

test "a trace is drawn with crests up, as far as the frame's step and no further" {
  scene = scene_of(["...."], [], [spot(1, 0)], 10)
  survey = Survey {
    time_step: 2.5,
    traces: [Trace { heights: [0.0, 2.0, -2.0, 2.0, 0.0], arrival: 1 }],
  }

  pixels = picture(scene, survey, calm_moment(scene, 5.0, step: 2), width: 960).pixels

  // The map ends at 48 + 234, so the chart's calm level is at 339. A step is 120 pixels wide.
  expect pixels.at(spot(381, 320)).r > 0.7
  expect pixels.at(spot(500, 357)).r > 0.7
  expect pixels.at(spot(620, 320)) == panel

  // The marker's badge is over the middle of its cell.
  expect pixels.at(spot(363 - 7, 48 + 117)).r > 0.9
}

test "each chart has its own marker's name, its height now, and its arrival once that has come" {
  (step, index, name, height, caption, time) = each(
    (0, 1, "Kayak", "+0.000", "waiting", "-"),
    (1, 1, "Kayak", "+3.000", "first arrival", "2.50 s"),
    (4, 1, "Kayak", "+2.000", "first arrival", "2.50 s"),
    (2, 0, "Pier", "+0.800", "waiting", "-"),
    (3, 0, "Pier", "+2.000", "first arrival", "7.50 s"),
    (3, 2, "Cove", "-1.200", "waiting", "-"),
    (4, 2, "Cove", "-0.900", "no arrival", "-"),
  )
  (frame, row, paint) = (frame_of_three_floats(step), calm_rows[index], marker_color(index))
  expect reads(frame, spot(46, row - 6), 11, paint, name)
  expect reads(frame, spot(46, row + 9), 8, muted, "height {height} m")
  expect reads(frame, spot(752, row - 6), 8, muted, caption, width: 112)
  expect reads(frame, spot(864, row - 6), 11, paint, time)
}

test "each chart gives its marker's highest so far, which is never a trough or a later crest" {
  step = each(0..5)
  frame = frame_of_three_floats(step)
  for index, highest in [
    ["0", "0", "0.800", "2.00", "2.00"],
    ["0", "3.00", "3.00", "3.00", "3.00"],
    ["0", "0.450", "0.450", "0.450", "0.450"],
  ] {
    expect reads(frame, spot(752, calm_rows[index] + 9), 8, muted, "highest {highest[step]} m")
  }
}

test "every chart has the same labelled scale in every frame, with a mark at each end" {
  frame = frame_of_three_floats(each(0, 4))
  for row in calm_rows {
    expect reads(frame, spot(219, row - 17), 8, muted, "+5 m", width: 33)
    expect reads(frame, spot(219, row + 17), 8, muted, "-5 m", width: 33)
    expect List
        .filled_by(46, at => at - 23)
        .filter(down => frame.at(spot(253, row + down)) != night)
      == [-20, -19, -1, 0, 18, 19]
  }
}

// Whether a pixel of a chart is nearer to this color than to the chart's background.
fn is_mostly(pixel: Rgb, paint: Rgb) -> Bool {
  pixel.r > (panel.r + paint.r) / 2.0 and pixel.g > (panel.g + paint.g) / 2.0
}

test "each chart has its own marker's trace so far, at the scale that they share" {
  step = each(0..5)
  frame = frame_of_three_floats(step)

  // In tenths of a pixel. 5 m is 19 pixels.
  for index, rises in [[0, -38, 30, 76, -19], [0, 114, -152, -76, 76], [0, 17, -23, -46, -34]] {
    (row, paint) = (calm_rows[index], marker_color(index))
    for to in 1..5 {
      halfway = spot(260 + 120 * to - 60, row - (rises[to - 1] + rises[to]).ceil_div(20))
      expect is_mostly(frame.at(halfway), paint) == (to <= step)
    }

    // The trace ends in a dot.
    for side in [-2, 1] {
      expect is_mostly(
        frame.at(spot(261 + 120 * step, row - (rises[step] + 5).floor_div(10) + side)),
        paint,
      )
    }
  }
}

test "each chart has a dashed line at the arrival height" {
  frame = frame_of_three_floats(0)
  for row in calm_rows {
    var marked = List<Int>()
    for above in -20..=20 {
      if frame.at(spot(501, row - above)) != panel { marked.push(above) }
    }

    expect marked == [4, 5]  // 1 m is 3.8 pixels.
  }
}

test "a marker's badges fill, and a line marks its arrival, from its own arrival on" {
  step = each(0..5)
  frame = frame_of_three_floats(step)
  for (index, column, arrival) in [(0, 9, 3), (1, 2, 1), (2, 20, 99)] {
    row = calm_rows[index]
    for badge in [pixel_at(middle_of_cell(column)), spot(26, row)] {
      expect is_mostly(frame.at(spot(badge.column - 9, badge.row)), marker_color(index))
      expect is_mostly(frame.at(spot(badge.column - 6, badge.row)), marker_color(index))
        == (arrival <= step)
    }

    // At these steps no trace is this low, so only the line can be there.
    for other in [0, 1, 3, 4] {
      expect (frame.at(spot(260 + 120 * other, row + 18)).b > 0.5)
        == (other == arrival and arrival <= step)
    }
  }
}

test "a marker has the same number on the map and on its chart, counting from 1" {
  frame = frame_of_three_floats(0)
  for index, (number, column) in [("1", 9), ("2", 2), ("3", 20)] {
    for center in [middle_of_cell(column), vec2(26.0, F32(calm_rows[index]))] {
      badge = pixel_at(center)
      start = vec2(-0.5, 5.0) + center.map(value => value - value.floor())
      var digit = Canvas.filled(8, 10, night)
      lettering.write(edit digit, number, start, 9.0, marker_color(index))
      digit.pixels.for_each((at, pixel) => {
        shown = frame.at(spot(badge.column - 4 + at.column, badge.row - 5 + at.row))
        expect (shown.g - pixel.g).abs() < 0.001
      })
    }
  }
}
