import shading { Rgb }
import ./canvas { Canvas }
import ./exhibit { Exhibit, Numbers, touched_by }
import ./palette { night }
import ./samples { cove, spot }
import ./screen { Screen }

test "the label gives the arrival from its own step on" {
  reached = Trace { heights: [0.0, 0.0, 1.0, 0.0], arrival: 2 }
  expect arrival_label(reached, 1, 0.25) == ("waiting", "-")
  expect arrival_label(reached, each(2, 3), 0.25) == ("first arrival", "0.500 s")
  expect arrival_label(Trace { ..reached, arrival: none }, 3, 0.25) == ("no arrival", "-")
}

test "an arrival's time, printed or drawn, is nearer to its own step than to any other" (
  step: u16,
  steps_per_minute: u16,
) {
  time_step = 60.0 / (1.0 + F64(steps_per_minute))
  trace = Trace { heights: [0.0], arrival: Int(step) }
  (_, drawn) = arrival_label(trace, step, time_step)
  seconds = drawn.strip_suffix(" s")?.to_float() else panic("not a time")
  expect (seconds / time_step).is_near(F64(step), 0.500001)
  printed = report.summary(cove.scene(), Survey { time_step, traces: [trace] })
  expect printed.contains("arrives at {drawn} (step {step})")
}

// These have low charts in a row, low ones under a heading, and high ones.
const screens_and_markers: List<(Screen, Int)> = [
  (Screen { width: 480, height: 853 }, 12),
  (Screen { width: 853, height: 480 }, 12),
  (Screen { width: 601, height: 801 }, 3),
]

fn exhibit_with(markers: Int, numbers: Numbers) -> Exhibit {
  Exhibit { columns: 30, rows: 40, markers, numbers, words: :short }
}

test "a trace that reaches the very top, bottom and end of its chart stays on its panel" {
  (screen, markers) = each(screens_and_markers)
  exhibit = exhibit_with(markers, each(Numbers.ordinary, Numbers.too_long))
  (scene, survey) = (exhibit.scene(), exhibit.survey())
  (scales, layout) = (Scales.new(scene, survey), screen.layout_for(scene))
  expect scales.height == exhibit.numbers.peak
  chart = Chart { scene, survey, scales, index: 1, area: layout.chart(1) }
  at_start = touched_by(layout, (edit pen) => chart.draw(edit pen, 0))
  for step in [1, 8] {
    expect touched_by(layout, (edit pen) => chart.draw(edit pen, step)) == at_start
  }
}

// The middles of the first and last of these pixels that are lit.
fn lit_span(pixels: [Rgb], is_lit: fn(Rgb) -> Bool) -> (F32, F32) {
  first = pixels.find_where(is_lit) else panic("nothing is drawn")
  last = pixels.find_last_where(is_lit) else panic("nothing is drawn")
  (F32(first) + 0.5, F32(last) + 0.5)
}

test "on every chart of a screen, a height reads true against the marks and a time against the axis" {
  (screen, markers) = each(screens_and_markers)
  exhibit = exhibit_with(markers, :uneven)  // At step 7 of 8 it's at -1234.567 m, of 2000.
  (scene, survey) = (exhibit.scene(), exhibit.survey())
  (scales, layout) = (Scales.new(scene, survey), screen.layout_for(scene))
  charts = List.filled_by(markers, index => Chart {
    scene,
    survey,
    scales,
    index,
    area: layout.chart(index),
  })

  var pen = Pen { canvas: Canvas.filled(layout.width, layout.height, night), unit: layout.unit }
  for chart in charts { chart.draw(edit pen, 7) }
  axis = charts[markers - 1].axis()
  axis.draw(edit pen, [])
  (pixels, unit) = (pen.canvas.pixels, layout.unit)
  line_row = ((axis.start.y + 10.0) * unit).to_int_clamped()
  line = List.filled_by(layout.width, column => pixels.at(spot(column, line_row)))
  (start, end) = lit_span(line, pixel => pixel.g > 0.2)
  var reaches = List<F32>()
  for chart in charts {
    first_row = (chart.area.low.y * unit).to_int_clamped()
    rows = (chart.area.size().y * unit).to_int_clamped()
    marks_column = ((axis.start.x - 6.0) * unit).to_int_clamped()
    marks = List.filled_by(rows, row => pixels.at(spot(marks_column, first_row + row)))
    (top, bottom) = lit_span(marks, pixel => pixel.g > 0.2)
    reaches.push((bottom - top) / 2.0)
    tip = vec2(
      start + (end - start) * 7.0 / 8.0,
      F32(first_row) + top + (bottom - top) * 3234.567 / 4000.0,
    )
    expect (chart.point(chart.places().plot, 7, -1234.567) * unit - tip).max_abs_component() <= 1.0
    shown = pixels.at(spot(tip.x.to_int_clamped(), tip.y.to_int_clamped()))
    expect (shown.g - marker_color(chart.index).g).abs() < 0.01
  }

  expect reaches.all(reach => (reach - reaches[0]).abs() <= 1.0)
}

// What a chart shows after "highest", once it's checked against what's printed.
fn highest_reading(height: F64) -> Text {
  scene = cove.scene()
  survey = Survey { time_step: 1.0, traces: [Trace { heights: [0.0, height], arrival: none }] }
  scales = Scales.new(scene, survey)
  area = layout.Layout.of_width(scene, 960).chart(0)
  [.., caption, value] =
    Chart { scene, survey, scales, index: 0, area }.labels(1) else panic("a chart has readings")
  expect caption.text == "highest" and value.size == small_text
  expect report.summary(scene, survey).ends_with("highest {value.text}\n")
  value.text
}

type Digits = Int where 1 <= it <= 9999
type Exponent = Int where -20 <= it <= 3

test "a highest, printed or drawn, is never shrunk, and is 0 m or else true to three digits" (
  digits: Digits,
  exponent: Exponent,
) {
  height = F64.from_decimal(digits, exponent)
  text = highest_reading(height)
  if height < 0.0005 {
    expect text == "0 m"
  } else {
    expect text.strip_suffix(" m")?.to_float() is some(shown)
      and shown.is_near(height, 0.005 * height)
  }
}

test "a highest of just half a millimeter is shown, and any less isn't" {
  expect [0.0005, F64.from_bits(0.0005.bits() - 1), 5e-324].map(highest_reading)
    == ["0.000500 m", "0 m", "0 m"]
}
