// Plays a scene: drops the ice at its times, and measures how each marker bobs.
import math { pi, tau }
import ./grid { Spot }
import ./scene { Scene, Splash }
import ./waves { Waves }

// How many times a block of ice bobs before it settles.
const bobs = 3.0

// The share of its volume that a block pushes aside, this many periods after it fell. It starts at
// 0, overshoots, and settles at 1. It's smooth throughout, since a jolt would make ripples that
// are too short for the grid to carry.
fn displaced_share(periods: F64) -> F64 {
  if periods <= 0.0 { return 0.0 }
  if periods >= bobs { return 1.0 }
  plunge = if periods < 1.0 { (0.5 * pi * periods).sin().powi(2) } else { 1.0 }
  fading = (0.5 * pi * periods / bobs).cos().powi(2)
  plunge * (1.0 - fading * (tau * periods).cos())
}

// In cubic meters.
fn displaced_by(splash: Splash, time: F64) -> F64 {
  splash.volume * displaced_share((time - splash.time) / splash.period)
}

spec fn gets_no_ice(scene: Scene, region: Set<Spot>) -> Bool {
  every splash in scene.splashes { not region.has(splash.spot()) }
}

spec fn is_before_any_ice(scene: Scene, step: Int, time_step: F64) -> Bool {
  every splash in scene.splashes { F64(step) * time_step <= splash.time }
}

// The indexes of the splashes that begin before both times. One that begins just at either is left
// out, since a block pushes no water aside in the instant that it falls.
fn splashes_under_way(ice: [Splash], end: F64, cutoff: F64) -> List<Int> {
  claim result
    == range_list(0, ice.size).filter(index => ice[index].time < end and ice[index].time < cutoff)

  var under_way = List<Int>()
  for index, splash in ice {
    if splash.time < end and splash.time < cutoff { under_way.push(index) }
  }

  under_way
}

// Adds what each block pushed aside during the step that the water has just taken, in equal shares
// over its footprint. `under_way` has the indexes of their splashes.
fn drop_ice(edit water: Waves, scene: Scene, under_way: [Int]) {
  start = F64(water.step - 1) * water.time_step
  end = F64(water.step) * water.time_step
  cell_area = scene.fjord.cell_size * scene.fjord.cell_size
  for index in under_way {
    splash = scene.splashes[index]
    volume = displaced_by(splash, end) - displaced_by(splash, start)
    if volume == 0.0 { continue }  // A wide block that has settled would slow every later step.
    footprint = scene.footprints[index]
    meters = volume / (cell_area * F64(footprint.size))
    for spot in footprint { water.raise(spot, meters) }
  }
}

// Moves the scene on by one step. Ice that falls at `cutoff` or later is left out.
pub fn advance(edit water: Waves, scene: Scene, cutoff: F64 = F64.max_value()) {
  claim water.step == old water.step + 1

  // No wave enters a sealed region, unless ice falls into it.
  claim every region: Set<Spot> {
    if (old water).shelters(scene.fjord, region) and gets_no_ice(scene, region) {
      water.shelters(scene.fjord, region)
    }
  }

  // Nothing moves before the first ice falls.
  claim if (old water).is_still() and is_before_any_ice(scene, water.step, water.time_step) {
    water.is_still()
  }

  // Nor does ice that's left out move anything.
  claim if (old water).is_still() and every splash in scene.splashes { cutoff <= splash.time } {
    water.is_still()
  }

  water.advance()
  end = F64(water.step) * water.time_step
  drop_ice(edit water, scene, splashes_under_way(scene.splashes, end, cutoff))
}

// `advance` in a form that a claim can call. To a proof, it's none if `advance` doesn't return.
pub fn advanced(water: Waves, scene: Scene, cutoff: F64 = F64.max_value()) -> Waves? {
  var next = copy water
  advance(edit next, scene, cutoff)
  next
}

// A cutoff changes nothing, unless ice falls between it and the step's end.
pub proof fn cutoff_only_leaves_out_ice(water: Waves, scene: Scene, cutoff: F64) {
  require every splash in scene.splashes {
    splash.time < cutoff or F64(water.step + 1) * water.time_step <= splash.time
  }

  claim identical(advanced(water, scene, cutoff), advanced(water, scene))

  spec end = F64(water.step + 1) * water.time_step
  spec ice = scene.splashes
  filter_same(
    range_list(0, ice.size),
    index => ice[index].time < end and ice[index].time < cutoff,
    index => ice[index].time < end and ice[index].time < F64.max_value(),
  )
}

fn calm_water(scene: Scene) -> Waves? { Waves.calm(scene.fjord) }

// The scene's water at a step: calm at step 0, and advanced once for each step after that.
pub spec fn water_at(scene: Scene, step: Int) -> Waves? {
  claim if result is some(water) {
    water.step == max(step, 0) and identical(water.time_step, waves.time_step(scene.fjord))
  }

  // Nothing moves before the first ice falls.
  claim if result is some(water) and is_before_any_ice(scene, water.step, water.time_step) {
    water.is_still()
  }

  // No wave ever enters a sealed region, unless ice falls into it.
  claim every region: Set<Spot> {
    if result is some(water) and scene.fjord.seals(region) and gets_no_ice(scene, region) {
      water.shelters(scene.fjord, region)
    }
  }

  if step <= 0 { return calm_water(scene) }
  before = try water_at(scene, step - 1)
  after = try advanced(before, scene)

  // If this step is before any ice, so was the last one.
  prove F64(before.step) * before.time_step <= F64(after.step) * after.time_step
  after
}

// The latest step that isn't after this time.
pub fn step_at(time: F64, time_step: F64) -> Int {
  claim F64(result) == (time / time_step).floor()

  (time / time_step).floor().to_int() else panic("a scene's ranges keep the steps within an Int")
}

pub proof fn steps_are_in_order(earlier: F64, later: F64, time_step: F64) {
  require 0.0 <= earlier <= later <= 1e9, 1e-9 <= time_step <= 1e10

  claim 0 <= step_at(earlier, time_step) <= step_at(later, time_step)

  prove 0.0 <= earlier / time_step <= later / time_step <= 2e18
}

// What one marker measured.
pub data Trace {
  heights: List<F64>,  // one for each step, from step 0
  arrival: Int?,       // a step
}

// The arrival, unless it's still to come at this step.
pub fn Trace.arrival_by(self, step: Int) -> Int? {
  claim if result is some(shown) { @arrival == shown and shown <= step }
  claim if result is none and @arrival is some(later) { later > step }

  if @arrival is some(arrival) and arrival <= step { arrival } else { none }
}

// The highest that the marker has been, up to this step.
pub fn Trace.highest_by(self, step: Int) -> F64 {
  // It has been that high already, and no higher.
  claim any past in 0..=step { identical(@heights[past], result) }
  claim every past in 0..=step { not (@heights[past] > result) }

  @heights[..step + 1].max() else panic("a trace has step 0")
}

// The traces are in the order of the scene's markers.
pub data Survey { time_step: F64, traces: List<Trace> }

fn first_step_above(heights: [F64], level: F64) -> Int? {
  heights.find_where(height => height > level)
}

// The marker is above the level at its arrival, and at no earlier step. With no arrival, it never
// is.
spec fn has_true_arrival(trace: Trace, level: F64) -> Bool {
  match trace.arrival {
    some(step) => 0 <= step < trace.heights.size
      and trace.heights[step] > level
      and every earlier in 0..step { not (trace.heights[earlier] > level) }
    none => every height in trace.heights { not (height > level) }
  }
}

// Each of the heights is the water's at this spot, at the step that's its index.
spec fn follows_water(heights: [F64], scene: Scene, spot: Spot) -> Bool {
  every step, height in heights {
    water_at(scene, step) is some(water)
      and water.heights.has(spot)
      and identical(height, water.heights.at(spot))
  }
}

// Land lies between this spot and every splash.
spec fn is_cut_off(scene: Scene, spot: Spot) -> Bool {
  any region: Set<Spot> {
    region.has(spot) and scene.fjord.seals(region) and gets_no_ice(scene, region)
  }
}

spec fn region_of_one(spot: Spot) -> Set<Spot> {
  var region = Set<Spot>()
  region.add(spot)
  region
}

// Land stays dry, and water that's cut off stays flat, whether or not a marker is there.
pub proof fn no_wave_crosses_land(scene: Scene, step: Int, spot: Spot) {
  require not scene.fjord.is_water(spot) or is_cut_off(scene, spot)

  claim if water_at(scene, step) is some(water) and water.heights.has(spot) {
    water.heights.at(spot) == 0.0
  }

  // A cell of land is a sealed region by itself.
  spec alone = region_of_one(spot)
  prove if not scene.fjord.is_water(spot) {
    alone.has(spot) and scene.fjord.seals(alone) and gets_no_ice(scene, alone)
  }
}

fn record_heights(edit traces: [List<F64>], scene: Scene, water: Waves) {
  require traces.size == scene.markers.size

  claim every index, marker in scene.markers {
    identical(traces[index], (old traces)[index] + [water.heights.at(marker.spot())])
  }

  for index, marker in scene.markers { traces[index].push(water.heights.at(marker.spot())) }
}

// Each marker's height at every step of the scene.
fn marker_heights(scene: Scene) -> List<List<F64>> {
  claim result.size == scene.markers.size
  claim every index, marker in scene.markers { follows_water(result[index], scene, marker.spot()) }
  claim every heights in result {
    heights.size == step_at(scene.duration, waves.time_step(scene.fjord)) + 1
  }

  var water = Waves.calm(scene.fjord)
  var traces = List.filled(scene.markers.size, List<F64>())
  last_step = step_at(scene.duration, water.time_step)
  loop {
    invariant 0 <= water.step <= last_step
    invariant identical(water_at(scene, water.step), some(water))
    invariant every heights in traces { heights.size == water.step }
    invariant every index, marker in scene.markers {
      follows_water(traces[index], scene, marker.spot())
    }

    record_heights(edit traces, scene, water)
    if water.step >= last_step { return traces }
    advance(edit water, scene)
  }
}

pub fn survey(scene: Scene) -> Survey {
  claim result.traces.size == scene.markers.size
  claim identical(result.time_step, waves.time_step(scene.fjord))
  claim every trace in result.traces { has_true_arrival(trace, scene.arrival_height) }

  // Each trace is the water's height at its own marker, at every step to the scene's end.
  claim every index, marker in scene.markers {
    follows_water(result.traces[index].heights, scene, marker.spot())
  }

  claim every trace in result.traces {
    trace.heights.size == step_at(scene.duration, result.time_step) + 1
  }

  // A marker in a sealed lake never moves, and never reports an arrival. Its trace follows the
  // water, which `water_at` says is flat there.
  claim every index, marker in scene.markers {
    if is_cut_off(scene, marker.spot()) {
      result.traces[index].arrival is none
        and every height in result.traces[index].heights { height == 0.0 }
    }
  }

  traces = marker_heights(scene)
    .map(heights => Trace { heights, arrival: first_step_above(heights, scene.arrival_height) })
  Survey { time_step: waves.time_step(scene.fjord), traces }
}
