// Plays a scene: drops the ice at its times, and measures how each marker bobs.
import math { pi, tau }
import ./scene { Scene, Splash }
import ./waves { Waves }

// How many times a block of ice bobs before it settles.
const bobs = 3.0

// The share of its volume that a block pushes aside, this many periods after it fell. It starts at
// 0, overshoots, and settles at 1. It's smooth throughout, since a jolt would make ripples that
// are too short for the grid to carry.
fn displaced_share(periods: F64) -> F64 {
  if periods <= 0.0 { return 0.0 }
  if periods >= bobs { return 1.0 }
  plunge = if periods < 1.0 { (0.5 * pi * periods).sin().powi(2) } else { 1.0 }
  fading = (0.5 * pi * periods / bobs).cos().powi(2)
  plunge * (1.0 - fading * (tau * periods).cos())
}

// In cubic meters.
fn displaced_by(splash: Splash, time: F64) -> F64 {
  splash.volume * displaced_share((time - splash.time) / splash.period)
}

// Moves the scene on by one step. A splash only ever raises its own cell, so it can't reach over a
// spit of land, however large it is.
pub fn advance(edit water: Waves, scene: Scene) {
  start = F64(water.step) * water.time_step
  water.advance()
  end = F64(water.step) * water.time_step
  cell_area = scene.fjord.cell_size * scene.fjord.cell_size
  for splash in scene.splashes {
    if end <= splash.time { continue }
    water.raise(
      splash.spot(),
      (displaced_by(splash, end) - displaced_by(splash, start)) / cell_area,
    )
  }
}

// The latest step that isn't after this time.
pub fn step_at(time: F64, time_step: F64) -> Int {
  (time / time_step).floor().to_int() else panic("a scene's ranges keep the steps within an Int")
}

// What one marker measured.
pub data Trace {
  heights: List<F64>,  // one for each step, from step 0
  arrival: Int?,       // a step
}

// The arrival, unless it's still to come at this step.
pub fn Trace.arrival_by(self, step: Int) -> Int? {
  claim if result is some(shown) { @arrival == shown and shown <= step }
  claim if result is none and @arrival is some(later) { later > step }

  if @arrival is some(arrival) and arrival <= step { arrival } else { none }
}

// The traces are in the order of the scene's markers.
pub data Survey { time_step: F64, traces: List<Trace> }

fn first_step_above(heights: [F64], level: F64) -> Int? {
  heights.find_where(height => height > level)
}

// The marker is above the level at its arrival, and at no earlier step. With no arrival, it never
// is.
spec fn has_true_arrival(trace: Trace, level: F64) -> Bool {
  match trace.arrival {
    some(step) => 0 <= step < trace.heights.size
      and trace.heights[step] > level
      and every earlier in 0..step { not (trace.heights[earlier] > level) }
    none => every height in trace.heights { not (height > level) }
  }
}

// Each marker's height at every step of the scene.
fn marker_heights(scene: Scene) -> List<List<F64>> {
  var water = Waves.calm(scene.fjord)
  var traces = List.filled(scene.markers.size, List<F64>())
  last_step = step_at(scene.duration, water.time_step)
  loop {
    for index, marker in scene.markers { traces[index].push(water.heights.at(marker.spot())) }
    if water.step >= last_step { return traces }
    advance(edit water, scene)
  }
}

pub fn survey(scene: Scene) -> Survey {
  claim result.traces.size == scene.markers.size
  claim every trace in result.traces { has_true_arrival(trace, scene.arrival_height) }

  traces = marker_heights(scene)
    .map(heights => Trace { heights, arrival: first_step_above(heights, scene.arrival_height) })
  Survey { time_step: waves.time_step(scene.fjord), traces }
}
