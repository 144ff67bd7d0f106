// Picks the moments that the frames show, and finds the water's heights at each.
import ./grid { Grid }
import ./scene { Scene }
import ./simulation
import ./waves { Waves }

pub data Snapshot {
  time: F64,  // in seconds
  step: Int,  // the latest one that isn't after `time`
  heights: Grid<F64>,
}

// The frames are numbered from 1 and evenly spaced, and the last is at the scene's end. One that
// falls between two steps gets a blend of them, since the nearest step would make the waves judder.
pub fn for_each_frame<E>(scene: Scene, show: fn(Int, Snapshot) fails E) {
  var water = Waves.calm(scene.fjord)
  var before = water.heights
  for number in 1..=scene.frames {
    time = scene.duration * (F64(number) / F64(scene.frames))
    step = simulation.step_at(time, water.time_step)
    while water.step <= step {
      if water.step == step { before = water.heights }
      simulation.advance(edit water, scene)
    }

    share = time / water.time_step - F64(step)
    heights = before.map((spot, height) => height + share * (water.heights.at(spot) - height))
    show(number, Snapshot { time, step, heights })
  }
}
