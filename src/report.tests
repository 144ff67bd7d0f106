import ./samples { cove }
import ./simulation

const two_arrivals = Survey {
  time_step: 2.5,
  traces: [
    Trace { heights: [0.0, -1.0, 0.0, 2.0], arrival: 3 },
    Trace { heights: [0.0, 3.0, -4.0, 0.0], arrival: 1 },
  ],
}

test "each marker's line has its own arrival, and its highest crest" {
  expect summary(Scene.parse(cove), two_arrivals).lines() == [
    "Time step: 2.50 s",
    "Buoy: arrives at 7.50 s (step 3), highest 2.00 m",
    "Lake: arrives at 2.50 s (step 1), highest 3.00 m",
  ]
}

test "a marker's name can't add a line, or control the terminal" {
  text = summary(Scene.parse(cove.replace("Buoy", `A\nB\u001b[2J`)), two_arrivals)
  expect text.lines().size == 3 and not text.has(0x1b)
}

test "an arrival late in a scene isn't printed as coming before the ice fell" {
  late = Scene.parse(
    cove
      .replace(`"cell_size": 10`, `"cell_size": 1`)
      .replace(`"duration": 12`, `"duration": 101`)
      .replace(`"time": 2`, `"time": 100.1`)
      .replace(`"period": 4`, `"period": 0.5`)
      .replace(`"column": 9`, `"column": 2`)
  )
  line = summary(late, simulation.survey(late)).lines()[1]
  expect line.words().get(3)?.to_float() is some(time) and 100.1 < time < 100.3
}

test "the caption's numbers have no exponent and no needless zeros" {
  scales = Scales {
    height: 2e21,
    ticks: [0.0, 0.0002],
    bar: 1e12,
    shallowest: 0.001,
    deepest: 120.250,
  }

  expect caption(Screen { width: 801, height: 601 }, scales)
    == "Screen: 801 by 601, heights to 2000000000000000000000 m, ticks every 0.0002 s, bar of 1000000000000 m, depths 0.001 to 120.25 m\n"
}
