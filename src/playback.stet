// Picks the moments that the frames show, and finds the water's heights at each.
import ./grid { Grid, Spot }
import ./scene { Scene, Splash }
import ./simulation
import ./timetable { FrameIce, Timetable }
import ./waves { Waves }

pub data Snapshot {
  time: F64,  // in seconds
  step: Int,  // the latest one that isn't after `time`
  heights: Grid<F64>,
  fallen: List<Splash>,  // as the timetable gives it
}

// In every cell, the height that's shown has gone this share of the way from `before` to `after`.
spec fn is_blend(shown: Grid<F64>, before: Grid<F64>, after: Grid<F64>, share: F64) -> Bool {
  every spot: Spot {
    if before.has(spot) {
      after.has(spot)
        and shown.has(spot)
        and identical(shown.at(spot), before.at(spot) + share * (after.at(spot) - before.at(spot)))
    }
  }
}

// The snapshot has the water of its own step, blended with the next step's as far as its time says.
// That next step is worked out without the ice that falls at `cutoff` or later.
spec fn Snapshot.shows_water_of(self, scene: Scene, cutoff: F64) -> Bool {
  before = simulation.water_at(scene, @step) else return false
  after = simulation.advanced(before, scene, cutoff) else return false
  steps = @time / before.time_step
  steps.floor().to_int() == @step
    and is_blend(@heights, before.heights, after.heights, steps - steps.floor())
}

// The share of the scene that has passed at a frame. They're numbered from 1 and evenly spaced.
fn progress(number: Int, frames: Int) -> F64 {
  require 1 <= number <= frames

  claim 0.0 <= result <= 1.0
  claim if number == frames { result == 1.0 }

  F64(number) / F64(frames)
}

// In seconds.
fn frame_time(scene: Scene, number: Int) -> F64 {
  require 1 <= number <= scene.frames

  claim 0.0 <= result <= scene.duration
  claim if number == scene.frames { result == scene.duration }

  prove scene.duration * progress(number, scene.frames) <= scene.duration * 1.0
  scene.duration * progress(number, scene.frames)
}

// Rounding never puts a frame before the one that it follows.
proof fn frames_are_in_order(scene: Scene, number: Int) {
  require 1 < number <= scene.frames

  claim frame_time(scene, number - 1) <= frame_time(scene, number)
}

// It's the scene's water at the latest step that isn't after this time.
spec fn is_water_at(water: Waves, scene: Scene, time: F64) -> Bool {
  water.step >= 0
    and (time / water.time_step).floor().to_int() == water.step
    and identical(simulation.water_at(scene, water.step), some(water))
}

// It's as the previous frame left it, or else at the calm start.
spec fn is_water_before_frame(water: Waves, scene: Scene, number: Int) -> Bool {
  if number > 1 {
    return is_water_at(water, scene, frame_time(scene, number - 1))
  }

  water.step == 0 and identical(simulation.water_at(scene, 0), some(water))
}

// Moves the water on to the latest step that isn't after this frame.
fn advance_to_frame(edit water: Waves, scene: Scene, number: Int) {
  require 1 <= number <= scene.frames
  proved require is_water_before_frame(water, scene, number)

  claim is_water_at(water, scene, frame_time(scene, number))
  claim water.step <= simulation.step_at(scene.duration, water.time_step)

  time = frame_time(scene, number)
  step = simulation.step_at(time, water.time_step)
  prove if number > 1 { water.step <= step } by {
    frames_are_in_order(scene, number)
    simulation.steps_are_in_order(frame_time(scene, number - 1), time, water.time_step)
  }

  // The time isn't past the scene's end, so nor is the step.
  proof simulation.steps_are_in_order(time, scene.duration, water.time_step)

  while water.step < step {
    invariant identical(simulation.water_at(scene, water.step), some(water))

    simulation.advance(edit water, scene)
  }
}

// A frame that falls between two steps gets a blend of them, since the nearest step would make the
// waves judder. The later step leaves out the ice from the cutoff on, or its waves would show
// early.
fn blended_snapshot(water: Waves, scene: Scene, time: F64, take ice: FrameIce) -> Snapshot {
  proved require is_water_at(water, scene, time)

  claim identical(result.time, time) and result.step == water.step
  claim result.shows_water_of(scene, ice.cutoff)

  var next = copy water
  simulation.advance(edit next, scene, ice.cutoff)
  steps = time / water.time_step
  share = steps - steps.floor()
  heights = water.heights.map((spot, height) => height + share * (next.heights.at(spot) - height))
  prove is_blend(heights, water.heights, next.heights, share)
  Snapshot { time, step: water.step, heights, fallen: ice.fallen }
}

// A claim can't name the calls of a closure, so each frame is handed over here.
fn hand_over<E>(number: Int, snapshot: Snapshot, show: fn(Int, Snapshot) fails E) {
  show(number, snapshot)
}

// Plays the scene, and shows each frame in turn.
pub fn for_each_frame<E>(scene: Scene, show: fn(Int, Snapshot) fails E) {
  // Each frame has the same water that the markers measured, at the frame's own time.
  claim before hand_over(number, snapshot, _) {
    snapshot.time == frame_time(scene, number)
      and snapshot.shows_water_of(scene, Timetable.new(scene).ice_at(number, snapshot.time).cutoff)
  }

  // No frame is past the end of the traces.
  claim before hand_over(_, snapshot, _) {
    0 <= snapshot.step <= simulation.step_at(scene.duration, waves.time_step(scene.fjord))
  }

  // The frames come in order, and none is left out.
  claim before hand_over(number, _, _) { number == hand_over.calls.size + 1 }
  claim if succeeds { hand_over.calls.size == scene.frames }

  timetable = Timetable.new(scene)
  var water = Waves.calm(scene.fjord)
  for number in 1..=scene.frames {
    invariant is_water_before_frame(water, scene, number)

    advance_to_frame(edit water, scene, number)
    time = frame_time(scene, number)
    ice = timetable.ice_at(number, time)
    hand_over(number, blended_snapshot(water, scene, time, ice), show)
  }
}
