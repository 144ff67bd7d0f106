// Picks the moments that the frames show, and finds the water's heights at each.
import ./grid { Grid, Spot }
import ./scene { Scene }
import ./simulation
import ./waves { Waves }

pub data Snapshot {
  time: F64,  // in seconds
  step: Int,  // the latest one that isn't after `time`
  heights: Grid<F64>,
}

// In every cell, the height that's shown has gone this share of the way from `before` to `after`.
spec fn is_blend(shown: Grid<F64>, before: Grid<F64>, after: Grid<F64>, share: F64) -> Bool {
  every spot: Spot {
    if before.has(spot) {
      after.has(spot)
        and shown.has(spot)
        and identical(shown.at(spot), before.at(spot) + share * (after.at(spot) - before.at(spot)))
    }
  }
}

// The snapshot has the water of its own step, blended with the next step's as far as its time says.
// Until the first ice falls, it isn't blended.
spec fn Snapshot.shows_water_of(self, scene: Scene) -> Bool {
  before = simulation.water_at(scene, @step) else return false
  after = simulation.water_at(scene, @step + 1) else return false
  steps = @time / before.time_step
  is_early = every splash in scene.splashes { @time <= splash.time }
  share = if is_early { 0.0 } else { steps - steps.floor() }
  steps.floor().to_int() == @step and is_blend(@heights, before.heights, after.heights, share)
}

spec fn are_heights_at(scene: Scene, step: Int, heights: Grid<F64>) -> Bool {
  simulation.water_at(scene, step) is some(water) and identical(heights, water.heights)
}

// The share of the scene that has passed at a frame. They're numbered from 1 and evenly spaced.
fn progress(number: Int, frames: Int) -> F64 {
  require 1 <= number <= frames

  claim 0.0 <= result <= 1.0
  claim if number == frames { result == 1.0 }

  F64(number) / F64(frames)
}

// In seconds.
fn frame_time(scene: Scene, number: Int) -> F64 {
  require 1 <= number <= scene.frames

  claim 0.0 <= result <= scene.duration
  claim if number == scene.frames { result == scene.duration }

  prove scene.duration * progress(number, scene.frames) <= scene.duration * 1.0
  scene.duration * progress(number, scene.frames)
}

// Rounding never puts a frame before the one that it follows.
proof fn frames_are_in_order(scene: Scene, number: Int) {
  require 1 < number <= scene.frames

  claim frame_time(scene, number - 1) <= frame_time(scene, number)
}

// A claim can't name the calls of a closure, so each frame is handed over here.
fn hand_over<E>(number: Int, snapshot: Snapshot, show: fn(Int, Snapshot) fails E) {
  show(number, snapshot)
}

// A frame that falls between two steps gets a blend of them, since the nearest step would make the
// waves judder. Until the first ice falls it gets none of the next step, which may come after that.
pub fn for_each_frame<E>(scene: Scene, show: fn(Int, Snapshot) fails E) {
  // Each frame has the same water that the markers measured, at the frame's own time.
  claim before hand_over(number, snapshot, _) {
    snapshot.time == frame_time(scene, number) and snapshot.shows_water_of(scene)
  }

  // No frame is past the end of the traces.
  claim before hand_over(_, snapshot, _) {
    0 <= snapshot.step <= simulation.step_at(scene.duration, waves.time_step(scene.fjord))
  }

  // The frames come in order, and none is left out.
  claim before hand_over(number, _, _) { number == hand_over.calls.size + 1 }
  claim if succeeds { hand_over.calls.size == scene.frames }

  var water = Waves.calm(scene.fjord)
  var before = water.heights
  for number in 1..=scene.frames {
    invariant water.step >= 0 and identical(simulation.water_at(scene, water.step), some(water))
    invariant if water.step > 0 {
      number > 1
        and water.step - 1 == simulation.step_at(frame_time(scene, number - 1), water.time_step)
        and are_heights_at(scene, water.step - 1, before)
    }

    time = frame_time(scene, number)
    step = simulation.step_at(time, water.time_step)
    prove if water.step > 0 { water.step <= step + 1 } by {
      frames_are_in_order(scene, number)
      simulation.steps_are_in_order(frame_time(scene, number - 1), time, water.time_step)
    }

    while water.step <= step {
      invariant identical(simulation.water_at(scene, water.step), some(water))
      invariant 0 <= water.step <= step + 1
      invariant if water.step > step { are_heights_at(scene, step, before) }

      if water.step == step { before = water.heights }
      simulation.advance(edit water, scene)
    }

    // The time isn't past the scene's end, so nor is the step.
    proof simulation.steps_are_in_order(time, scene.duration, water.time_step)

    steps = time / water.time_step
    has_ice_fallen = scene.splashes.any(splash => splash.time < time)
    share = if has_ice_fallen { steps - steps.floor() } else { 0.0 }
    heights = before.map((spot, height) => height + share * (water.heights.at(spot) - height))
    prove (time / water.time_step).floor().to_int() == step
    prove is_blend(heights, before, water.heights, share)
    hand_over(number, Snapshot { time, step, heights }, show)
  }
}
