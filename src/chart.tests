import ./samples { cove }

test "the label gives the arrival from its own step on" {
  reached = Trace { heights: [0.0, 0.0, 1.0, 0.0], arrival: 2 }
  expect arrival_label(reached, 1, 0.25) == ("waiting", "-")
  expect arrival_label(reached, each(2, 3), 0.25) == ("first arrival", "0.500 s")
  expect arrival_label(Trace { ..reached, arrival: none }, 3, 0.25) == ("no arrival", "-")
}

test "an arrival's time, printed or drawn, is nearer to its own step than to any other" (
  step: u16,
  steps_per_minute: u16,
) {
  time_step = 60.0 / (1.0 + F64(steps_per_minute))
  trace = Trace { heights: [0.0], arrival: Int(step) }
  (_, drawn) = arrival_label(trace, step, time_step)
  seconds = drawn.strip_suffix(" s")?.to_float() else panic("not a time")
  expect (seconds / time_step).is_near(F64(step), 0.500001)
  printed = report.summary(Scene.parse(cove), Survey { time_step, traces: [trace] })
  expect printed.contains("arrives at {drawn} (step {step})")
}
