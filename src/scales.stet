// Chooses the scales that every frame of a scene shares. A round number is 1, 2 or 5 times a power
// of ten.
import ./decimals { as_written, first_digit_only }
import ./fjord { Fjord, Measure }
import ./grid { Spot }
import ./scene { Scene }
import ./simulation { Survey, Trace }
import ./waves

// They rise from 0.0001, which is under any scale that a scene can have, to the end of an F64.
const round_numbers: List<F64> =
  List.filled_by(3 * 312, rank => F64.from_decimal([1, 2, 5][rank % 3], rank / 3 - 4))

fn least_round_from(limit: F64) -> F64 {
  claim result >= limit

  round_numbers.first_where(number => number >= limit) else panic("no wave is that high")
}

fn greatest_round_to(limit: F64) -> F64 {
  round_numbers.last_where(number => number <= limit) else panic("no map is that small")
}

spec fn stays_within(trace: Trace, reach: F64) -> Bool {
  every height in trace.heights { not (height.abs() > reach) }
}

// The trace's largest crest or trough, or `least` if that's more.
fn largest_swing(trace: Trace, least: F64) -> F64 {
  require least >= 0.0

  claim least <= result and stays_within(trace, result)

  var largest = least
  for height in trace.heights {
    if height.abs() > largest { largest = height.abs() }
  }

  largest
}

fn height_scale(arrival_height: Measure, traces: [Trace]) -> F64 {
  claim arrival_height <= result
  claim every trace in traces { stays_within(trace, result) }

  var largest: F64 = arrival_height
  for trace in traces {
    invariant arrival_height <= largest

    largest = largest_swing(trace, least: largest)
  }

  least_round_from(largest)
}

// Each is worked out in decimal, since three times 0.1 is just over 0.3 in binary.
fn ticks_over(duration: Measure) -> List<F64> {
  (digit, exponent) = as_written(least_round_from(duration / 8.0))
  List
    .filled_by(9, count => F64.from_decimal(count * digit, exponent))
    .filter(time => time <= duration)
}

// A quarter of the side is worked out in decimal, as 25 hundredths, so that a tie is exact. A round
// number has just one digit, so the rest are dropped before binary can round them up to a tie.
fn bar_length(cell_size: Measure, cells: Size) -> F64 {
  (digits, exponent) = as_written(cell_size)
  (quarter_digits, quarter_exponent) = (i128(digits) * i128(cells) * 25, exponent - 2)
  greatest_round_to(first_digit_only(quarter_digits, quarter_exponent))
}

fn shallowest_water(fjord: Fjord) -> Measure {
  claim every spot: Spot {
    if fjord.is_water(spot) { result <= fjord.terrain.at(spot).depth() }
  }

  var shallowest: Measure = 1e9
  for row in 0..fjord.terrain.rows() {
    for column in 0..fjord.terrain.columns {
      cell = fjord.terrain.at(Spot { column, row })
      if cell.is_water() and cell.depth() < shallowest { shallowest = cell.depth() }
    }
  }

  shallowest
}

// The ticks are in seconds, and the rest in meters.
pub data Scales {
  height: F64,       // how far each chart reaches above and below calm
  ticks: List<F64>,  // from 0, and at least four
  bar: F64,
  shallowest: F64,
  deepest: F64,
}

pub fn Scales.new(scene: Scene, survey: Survey) -> Scales {
  // No crest or trough is off the charts' scale, and nor is the arrival height.
  claim scene.arrival_height <= result.height
  claim every trace in survey.traces { stays_within(trace, result.height) }

  // No tick is past the axis's end.
  claim every tick in result.ticks { tick <= scene.duration }

  // All the water is within the key's depths.
  claim every spot: Spot {
    if scene.fjord.is_water(spot) {
      result.shallowest <= scene.fjord.terrain.at(spot).depth() <= result.deepest
    }
  }

  fjord = scene.fjord
  Scales {
    height: height_scale(scene.arrival_height, survey.traces),
    ticks: ticks_over(scene.duration),
    bar: bar_length(fjord.cell_size, max(fjord.terrain.columns, fjord.terrain.rows())),
    shallowest: shallowest_water(fjord),
    deepest: waves.deepest_water(fjord),
  }
}

pub fn Scales.tick_gap(self) -> F64 { @ticks[1] }
