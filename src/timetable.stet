// Decides which ice has fallen by each frame.
import ./decimals { written_ratio }
import ./scene { Scene, Splash }

// A splash, and the first frame that's at or after its time. That may be past the last.
data Entry { splash: Splash, first_frame: i128 }

pub type Timetable { entries: List<Entry> }

// It's worked out in decimal so that a tie is exact, since a frame's time in binary may be just
// under or over.
fn first_frame_of(splash: Splash, scene: Scene) -> i128 {
  (time, duration) = written_ratio(splash.time, scene.duration)
  frame = time.mul_int(scene.frames).div_rounded(duration, :ceiling) else panic("a scene lasts")
  frame.to_i128() else panic("ice falls within a trillion durations")
}

pub fn Timetable.new(scene: Scene) -> Timetable {
  entries =
    scene.splashes.map(splash => Entry { splash, first_frame: first_frame_of(splash, scene) })
  Timetable { entries }
}

// What one frame shows of the ice. The two fields differ at a tie: a block that falls just at the
// frame's time has fallen, but has had no time to move the water.
pub data FrameIce {
  fallen: List<Splash>,  // Each of these is drawn, with its triangle.
  cutoff: F64,           // Only ice that falls before this time makes waves in the frame.
}

// The ice of the frame with this number and time.
pub fn Timetable.ice_at(self, number: Int, time: F64) -> FrameIce {
  // The cutoff is the frame's own time, unless rounding has put that just after some ice that has
  // yet to fall.
  claim identical(result.cutoff, time) or any entry in @entries {
    entry.first_frame > number and result.cutoff == entry.splash.time < time
  }

  var fallen = List<Splash>(), cutoff = time
  for entry in @entries {
    if entry.first_frame <= number {
      fallen.push(entry.splash)
    } else if entry.splash.time < cutoff {
      cutoff = entry.splash.time
    }
  }

  FrameIce { fallen, cutoff }
}
