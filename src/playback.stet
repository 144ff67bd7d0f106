// Picks the moments that the frames show, and finds the water's heights at each.
import ./fjord { written_ratio }
import ./grid { Grid, Spot }
import ./scene { Scene, Splash }
import ./simulation
import ./waves { Waves }

pub data Snapshot {
  time: F64,  // in seconds
  step: Int,  // the latest one that isn't after `time`
  heights: Grid<F64>,
  fallen: List<Splash>,  // the ice that shows by now
}

// In every cell, the height that's shown has gone this share of the way from `before` to `after`.
spec fn is_blend(shown: Grid<F64>, before: Grid<F64>, after: Grid<F64>, share: F64) -> Bool {
  every spot: Spot {
    if before.has(spot) {
      after.has(spot)
        and shown.has(spot)
        and identical(shown.at(spot), before.at(spot) + share * (after.at(spot) - before.at(spot)))
    }
  }
}

// The snapshot has the water of its own step, blended with the next step's as far as its time says.
// That next step is worked out without the ice that has yet to fall.
spec fn Snapshot.shows_water_of(self, scene: Scene, cutoff: F64) -> Bool {
  before = simulation.water_at(scene, @step) else return false
  after = simulation.advanced(before, scene, cutoff) else return false
  steps = @time / before.time_step
  steps.floor().to_int() == @step
    and is_blend(@heights, before.heights, after.heights, steps - steps.floor())
}

// The share of the scene that has passed at a frame. They're numbered from 1 and evenly spaced.
fn progress(number: Int, frames: Int) -> F64 {
  require 1 <= number <= frames

  claim 0.0 <= result <= 1.0
  claim if number == frames { result == 1.0 }

  F64(number) / F64(frames)
}

// In seconds.
fn frame_time(scene: Scene, number: Int) -> F64 {
  require 1 <= number <= scene.frames

  claim 0.0 <= result <= scene.duration
  claim if number == scene.frames { result == scene.duration }

  prove scene.duration * progress(number, scene.frames) <= scene.duration * 1.0
  scene.duration * progress(number, scene.frames)
}

// Rounding never puts a frame before the one that it follows.
proof fn frames_are_in_order(scene: Scene, number: Int) {
  require 1 < number <= scene.frames

  claim frame_time(scene, number - 1) <= frame_time(scene, number)
}

// A splash, and the first frame that's at or after its time. That may be past the last.
data Fall { splash: Splash, frame: i128 }

// It's worked out in decimal so that a tie is exact, since `frame_time` may be just under or over.
fn falls_of(scene: Scene) -> List<Fall> {
  scene.splashes.map(splash => {
    (time, duration) = written_ratio(splash.time, scene.duration)
    frame = time.mul_int(scene.frames).div_rounded(duration, :ceiling) else panic("a scene lasts")
    Fall { splash, frame: frame.to_i128() else panic("ice falls within a trillion durations") }
  })
}

// Ice that falls from this time on is left out of a frame's water. It's the frame's own time,
// unless rounding has put that just after some ice that belongs to a later frame.
fn ice_cutoff(falls: [Fall], number: Int, time: F64) -> F64 {
  claim identical(result, time)
    or any fall in falls { fall.frame > number and result == fall.splash.time < time }

  var cutoff = time
  for fall in falls {
    if fall.frame > number and fall.splash.time < cutoff { cutoff = fall.splash.time }
  }

  cutoff
}

// A claim can't name the calls of a closure, so each frame is handed over here.
fn hand_over<E>(number: Int, snapshot: Snapshot, show: fn(Int, Snapshot) fails E) {
  show(number, snapshot)
}

// A frame that falls between two steps gets a blend of them, since the nearest step would make the
// waves judder. Ice that falls after the frame is left out of the later step, or it would show
// early.
pub fn for_each_frame<E>(scene: Scene, show: fn(Int, Snapshot) fails E) {
  // Each frame has the same water that the markers measured, at the frame's own time.
  claim before hand_over(number, snapshot, _) {
    snapshot.time == frame_time(scene, number)
      and snapshot.shows_water_of(scene, ice_cutoff(falls_of(scene), number, snapshot.time))
  }

  // No frame is past the end of the traces.
  claim before hand_over(_, snapshot, _) {
    0 <= snapshot.step <= simulation.step_at(scene.duration, waves.time_step(scene.fjord))
  }

  // The frames come in order, and none is left out.
  claim before hand_over(number, _, _) { number == hand_over.calls.size + 1 }
  claim if succeeds { hand_over.calls.size == scene.frames }

  falls = falls_of(scene)
  var water = Waves.calm(scene.fjord)
  for number in 1..=scene.frames {
    invariant water.step >= 0 and identical(simulation.water_at(scene, water.step), some(water))
    invariant if water.step > 0 {
      number > 1
        and water.step == simulation.step_at(frame_time(scene, number - 1), water.time_step)
    }

    time = frame_time(scene, number)
    step = simulation.step_at(time, water.time_step)
    prove if water.step > 0 { water.step <= step } by {
      frames_are_in_order(scene, number)
      simulation.steps_are_in_order(frame_time(scene, number - 1), time, water.time_step)
    }

    // The time isn't past the scene's end, so nor is the step.
    proof simulation.steps_are_in_order(time, scene.duration, water.time_step)

    while water.step < step {
      invariant identical(simulation.water_at(scene, water.step), some(water))
      invariant 0 <= water.step <= step

      simulation.advance(edit water, scene)
    }

    var next = copy water
    simulation.advance(edit next, scene, cutoff: ice_cutoff(falls, number, time))
    steps = time / water.time_step
    share = steps - steps.floor()
    heights = water.heights.map((spot, height) => height + share * (next.heights.at(spot) - height))
    prove is_blend(heights, water.heights, next.heights, share)
    fallen = falls.filter(fall => fall.frame <= number).map(fall => fall.splash)
    hand_over(number, Snapshot { time, step, heights, fallen }, show)
  }
}
