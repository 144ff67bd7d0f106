// Chooses the scales that every frame of a scene shares. A round number is 1, 2 or 5 times a power
// of ten.
import ./fjord { Fjord, Measure }
import ./grid { Spot }
import ./scene { Scene }
import ./simulation { Survey, Trace }
import ./waves

// They rise from 0.0001, which is under any scale that a scene can have, to the end of an F64.
const round_numbers: List<F64> =
  List.filled_by(3 * 312, rank => F64.from_decimal([1, 2, 5][rank % 3], rank / 3 - 4))

fn least_round_from(limit: F64) -> F64 {
  round_numbers.first_where(number => number >= limit) else panic("no wave is that high")
}

fn greatest_round_to(limit: F64) -> F64 {
  round_numbers.last_where(number => number <= limit) else panic("no map is that small")
}

// The digits that the designer wrote, and their power of ten.
fn as_written(number: F64) -> (Int, Int) {
  number.decimal_digits() else panic("a scene's numbers are finite")
}

fn height_scale(arrival_height: Measure, traces: [Trace]) -> F64 {
  var largest: F64 = arrival_height
  for trace in traces {
    for height in trace.heights {
      if height.abs() > largest { largest = height.abs() }
    }
  }

  least_round_from(largest)
}

// Each is worked out in decimal, since three times 0.1 is just over 0.3 in binary.
fn ticks_over(duration: Measure) -> List<F64> {
  (digit, exponent) = as_written(least_round_from(duration / 8.0))
  List
    .filled_by(9, count => F64.from_decimal(count * digit, exponent))
    .filter(time => time <= duration)
}

// The quarter is worked out in decimal, so that a tie is exact. Only its first digit matters.
fn bar_length(cell_size: Measure, cells: Size) -> F64 {
  (digits, exponent) = as_written(cell_size)
  hundredths = "{i128(digits) * i128(cells) * 25}"
  greatest_round_to(F64.from_decimal(Int(hundredths[0] - '0'), exponent + hundredths.size - 3))
}

fn shallowest_water(fjord: Fjord) -> F64 {
  var shallowest = F64.max_value()
  for row in 0..fjord.terrain.rows() {
    for column in 0..fjord.terrain.columns {
      cell = fjord.terrain.at(Spot { column, row })
      if cell.is_water() and cell.depth() < shallowest { shallowest = cell.depth() }
    }
  }

  shallowest
}

// The ticks are in seconds, and the rest in meters.
pub data Scales {
  height: F64,       // how far each chart reaches above and below calm
  ticks: List<F64>,  // from 0, and at least four
  bar: F64,
  shallowest: F64,
  deepest: F64,
}

pub fn Scales.new(scene: Scene, survey: Survey) -> Scales {
  fjord = scene.fjord
  Scales {
    height: height_scale(scene.arrival_height, survey.traces),
    ticks: ticks_over(scene.duration),
    bar: bar_length(fjord.cell_size, max(fjord.terrain.columns, fjord.terrain.rows())),
    shallowest: shallowest_water(fjord),
    deepest: waves.deepest_water(fjord),
  }
}

pub fn Scales.tick_gap(self) -> F64 { @ticks[1] }
