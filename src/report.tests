import ./samples { Design, Ice, cove, marker_at }
import ./simulation

const two_arrivals = Survey {
  time_step: 2.5,
  traces: [
    Trace { heights: [0.0, -1.0, 0.0, 2.0], arrival: 3 },
    Trace { heights: [0.0, 3.0, -4.0, 0.0], arrival: 1 },
  ],
}

test "each marker's line has its own arrival, and its highest crest" {
  expect summary(cove.scene(), two_arrivals).lines() == [
    "Time step: 2.50 s",
    "Buoy: arrives at 7.50 s (step 3), highest 2.00 m",
    "Lake: arrives at 2.50 s (step 1), highest 3.00 m",
  ]
}

test "a marker's name can't add a line, or control the terminal" {
  var design = copy cove
  design.markers[0].name = "A\nB\u{1b}[2J"
  text = summary(design.scene(), two_arrivals)
  expect text.lines().size == 3 and not text.has(0x1b)
}

test "an arrival late in a scene isn't printed as coming before the ice fell" {
  late = Design {
    ..cove,
    cell_size: 1.0,
    duration: 101.0,
    splashes: [Ice { ..cove.splashes[0], time: 100.1, period: 0.5 }],
    markers: [marker_at("Buoy", 2, 1), cove.markers[1]],
  }.scene()

  line = summary(late, simulation.survey(late)).lines()[1]
  expect line.words().get(3)?.to_float() is some(time) and 100.1 < time < 100.3
}

test "the caption's numbers have no exponent and no needless zeros" {
  scales = Scales {
    height: 2e21,
    ticks: [0.0, 0.0002],
    bar: 1e12,
    shallowest: 0.001,
    deepest: 120.250,
  }

  expect caption(Screen { width: 801, height: 601 }, scales)
    == "Screen: 801 by 601, heights to 2000000000000000000000 m, ticks every 0.0002 s, bar of 1000000000000 m, depths 0.001 to 120.25 m\n"
}
