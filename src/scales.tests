import ./samples { Design, cove, depths_of, scene_of }
import ./simulation

test "the round numbers are 1, 2 and 5 times each power of ten, in order" {
  expect round_numbers[..7] == [0.0001, 0.0002, 0.0005, 0.001, 0.002, 0.005, 0.01]
  for rank in 3..round_numbers.size {
    (digit, exponent) = as_written(round_numbers[rank - 3])
    expect as_written(round_numbers[rank]) == (digit, exponent + 1)
  }
}

fn scale_of(arrival_height: Measure, traces: [List<F64>]) -> F64 {
  height_scale(arrival_height, traces.map(heights => Trace { heights, arrival: none }))
}

test "the heights reach the arrival height, and every marker's largest crest or trough" {
  expect scale_of(0.05, []) == 0.05
  expect scale_of(0.051, [[0.0, 0.01]]) == 0.1
  expect scale_of(0.05, [[0.0, 0.18], [0.0, 1.85, 0.3], [0.0]]) == 2.0
  expect scale_of(0.05, [[0.0, 0.9], [0.0, 0.3, -1.2]]) == 2.0
  expect scale_of(0.05, [[0.0, -0.2]]) == 0.2
  expect scale_of(0.05, [[0.0, 0.20000000000000004]]) == 0.5
  expect scale_of(0.001, [[0.0, 3e15]]) == 5e15
}

test "the ticks are at least an eighth of the duration apart, and stop at its end" {
  expect ticks_over(40.0) == [0.0, 5.0, 10.0, 15.0, 20.0, 25.0, 30.0, 35.0, 40.0]
  expect ticks_over(41.0) == [0.0, 10.0, 20.0, 30.0, 40.0]
  expect ticks_over(0.8) == [0.0, 0.1, 0.2, 0.3, 0.4, 0.5, 0.6, 0.7, 0.8]
  expect ticks_over(0.7) == [0.0, 0.1, 0.2, 0.3, 0.4, 0.5, 0.6, 0.7]
  expect ticks_over(16.1) == [0.0, 5.0, 10.0, 15.0]
  expect ticks_over(0.001) == [0.0, 0.0002, 0.0004, 0.0006, 0.0008, 0.001]
  expect ticks_over(1e9) == [0.0, 2e8, 4e8, 6e8, 8e8, 1e9]
}

test "the bar is at most a quarter of the side, by the decimals that were written" {
  expect bar_length(20.0, 240) == 1000.0
  expect bar_length(10.0, 20) == 50.0
  expect bar_length(10.0, 19) == 20.0
  expect bar_length(0.1, 20) == 0.5
  expect bar_length(0.0064, 3125) == 5.0
  expect bar_length(0.2857142857142857, 7) == 0.2
  expect bar_length(0.001, 1) == 0.0002
  expect bar_length(1e9, 4000) == 1e12
}

// A slow model, in whole ten-thousandths.
fn is_round(number: Int) -> Bool { "{number}".trim_chars("0") is "1" | "2" | "5" }

test "the ticks and the bar agree with counting up to them, ties and all" {
  for thousandths in 1..=400 {
    measure = Measure(F64.from_decimal(thousandths, -3))
    var gap = 1
    while not is_round(gap) or 8 * gap < 10 * thousandths { gap += 1 }
    expect ticks_over(measure)
      == List.filled_by(10 * thousandths / gap + 1, count => F64.from_decimal(count * gap, -4))

    for cells in [1, 5, 8] {
      var bar = 10 * thousandths * cells / 4
      while not is_round(bar) { bar -= 1 }
      expect bar_length(measure, cells) == F64.from_decimal(bar, -4)
    }
  }
}

test "the bar goes by the map's longer side, whichever that is" {
  scene = scene_of(each(List.filled(2, "........"), List.filled(8, "..")), [], [], 1)
  expect Scales.new(scene, simulation.survey(scene)).bar == 20.0
}

test "lakes and sea count as depths, but not land or a depth that the map doesn't use" {
  scene = Design {
    ..cove,
    depths: depths_of([
      (".", 40.0),
      ("s", 10.0),
      ("~", 60.0),
      ("l", 2.25),
      ("x", 300.0),
      ("y", 1.0),
    ]),
    map: cove.map[..4] + List.filled(2, "######lll#####"),
  }.scene()

  scales = Scales.new(scene, simulation.survey(scene))
  expect (scales.shallowest, scales.deepest) == (2.25, 60.0)
}
