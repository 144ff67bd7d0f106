// Ways to draw a whole frame and read its pixels, for the tests in display_*.tests.
import shading { Rgb, Vec2, vec2 }
import ./canvas { Canvas }
import ./display { Display }
import ./grid { Grid, Spot }
import ./layout { Layout, Width }
import ./lettering
import ./palette { night }
import ./playback { Snapshot }
import ./samples { Design, depths_of, marker_at, spot }
import ./scene { Scene }
import ./simulation { Survey, Trace }

pub fn picture(scene: Scene, survey: Survey, snapshot: Snapshot, width: Width = 320) -> Canvas {
  Display.new(scene, survey, Layout.of_width(scene, width)).frame(snapshot)
}

// A made-up moment, with flat water and no ice. A test of ice gets its moment from `snapshot_of`.
pub fn calm_moment(scene: Scene, time: F64, step: Int) -> Snapshot {
  Snapshot { time, step, heights: scene.fjord.terrain.map((_, _) => 0.0), fallen: [] }
}

// A crest can be as bright as ice.
pub fn without_waves(snapshot: Snapshot) -> Snapshot {
  Snapshot { ..snapshot, heights: snapshot.heights.map((_, _) => 0.0) }
}

pub fn pixel_at(point: Vec2) -> Spot { spot(point.x.to_int_clamped(), point.y.to_int_clamped()) }

// Whether the pixels from `start` on show this text, and nothing else.
pub fn reads(
  frame: Grid<Rgb>,
  start: Spot,
  size: Int,
  paint: Rgb,
  text: Str,
  width: Int = 170,
) -> Bool {
  reach = size / 2 + 2
  var label = Canvas.filled(min(width, frame.columns - start.column), 2 * reach, night)
  lettering.write(edit label, text, vec2(0.0, F32(reach)), F32(size), paint)
  var is_same = true
  label.pixels.for_each((at, pixel) => {
    shown = frame.at(spot(start.column + at.column, start.row - reach + at.row))
    if (shown.r - pixel.r).abs() + (shown.g - pixel.g).abs() > 0.001 { is_same = false }
  })

  is_same
}

// In this scene's frames, each step is 120 pixels wide, from column 260 on, and the charts' calm
// levels are at `calm_rows`.
const three_floats = Design {
  title: "Three floats",
  duration: 10.0,
  frames: 1,
  arrival_height: 1.0,
  markers: [marker_at("Pier", 9, 0), marker_at("Kayak", 2, 0), marker_at("Cove", 20, 0)],
  depths: depths_of([(".", 1.0)]),
  map: [".".repeat(24)],
}

pub const calm_rows = [144, 192, 240]

// The middle of one of its cells, in pixels. The map is 934 wide, 13 from the frame's left and 48
// from its top.
pub fn middle_of_cell(column: Int) -> Vec2 {
  vec2(13.0, 48.0) + vec2(F32(column) + 0.5, 0.5) * (934.0 / 24.0)
}

// The frame that's 1 s after this step.
pub fn frame_of_three_floats(step: Int) -> Grid<Rgb> {
  scene = three_floats.scene()
  survey = Survey {
    time_step: 2.5,
    traces: [
      Trace { heights: [0.0, -1.0, 0.8, 2.0, -0.5], arrival: 3 },
      Trace { heights: [0.0, 3.0, -4.0, -2.0, 2.0], arrival: 1 },
      Trace { heights: [0.0, 0.45, -0.6, -1.2, -0.9], arrival: none },
    ],
  }

  picture(scene, survey, calm_moment(scene, 2.5 * F64(step) + 1.0, step), width: 960).pixels
}
