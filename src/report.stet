// Puts a survey into words.
import printf
import ./scales { Scales }
import ./scene { Scene }
import ./screen { Screen }
import ./simulation { Survey, Trace }

// Rounds to three significant digits, or to more if the last would be worth more than `grain`. It
// never drops a whole unit.
fn rounded(value: F64, grain: F64 = 1.0) -> Text {
  if value == 0.0 { return "0" }
  last_place = min(value.abs().log10() - 2.0, grain.log10()).floor()
  value.to_fixed((-last_place).to_int_clamped(0, 12))
}

// It has enough digits to tell one step from the next.
pub fn seconds(time: F64, time_step: F64) -> Text { "{rounded(time, grain: time_step)} s" }

// In meters. A height that's less than this reads as none.
const least_height = 0.0005

// For a marker's highest, which reads 0 m while only the grid's faint ripple has reached it.
pub fn highest_meters(height: F64) -> Text {
  if height.abs() < least_height { "0 m" } else { "{rounded(height)} m" }
}

// For a scale, whose numbers aren't rounded, and have no exponent or needless zeros.
pub fn exact_meters(length: F64) -> Text { "{length.without_exponent()} m" }

// To the nearest millimeter.
pub fn signed_meters(height: F64) -> Text {
  "{if height <= -least_height { "-" } else { "+" }}{height.abs().to_fixed(3)} m"
}

fn arrival_in_words(trace: Trace, time_step: F64) -> Text {
  step = trace.arrival else return "no arrival"
  "arrives at {seconds(F64(step) * time_step, time_step)} (step {step})"
}

// A line about the time step, and then one for each marker.
pub fn summary(scene: Scene, survey: Survey) -> Text {
  var text = "Time step: {rounded(survey.time_step)} s\n"
  for index, trace in survey.traces {
    name = printf.replace_control_chars(scene.markers[index].name)
    highest = highest_meters(trace.highest_by(trace.heights.size - 1))
    text.add("{name}: {arrival_in_words(trace, survey.time_step)}, highest {highest}\n")
  }

  text
}

// A line for the caption on the exhibit's wall.
pub fn caption(screen: Screen, scales: Scales) -> Text {
  parts = [
    "{screen.width} by {screen.height}",
    "heights to {exact_meters(scales.height)}",
    "ticks every {scales.tick_gap().without_exponent()} s",
    "bar of {exact_meters(scales.bar)}",
    "depths {scales.shallowest.without_exponent()} to {exact_meters(scales.deepest)}",
  ]
  "Screen: {parts.join(", ")}\n"
}

expect [0.0, 0.0012345, 0.325, 6.825, 71.26, 1234.6].map(value => rounded(value))
  == ["0", "0.00123", "0.325", "6.83", "71.3", "1235"]

expect [-0.25, -0.0001, 0.0, 1.5].map(signed_meters)
  == ["-0.250 m", "+0.000 m", "+0.000 m", "+1.500 m"]
