// Which frames show each block of ice, and its triangle on the time axis.
import shading { vec2 }
import ./chart { Chart }
import ./display { Display }
import ./layout { Layout }
import ./palette { night }
import ./pictures { picture, pixel_at, without_waves }
import ./playback { Snapshot }
import ./samples { Design, Ice, depths_of, marker_at, snapshot_of, splash_at, spot, timed_scene_of }
import ./scales { Scales }
import ./scene { Scene }
import ./simulation { Survey, Trace }

test "a block of ice shows from the time that it falls" {
  scene = timed_scene_of(["...."], [splash_at(spot(1, 0), 1.0)], [], 10, frames: 100)
  survey = simulation.survey(scene)
  (before, then) = (snapshot_of(scene, 9), snapshot_of(scene, 10))  // at 0.9 s and 1 s
  expect picture(scene, survey, before).pixels.at(spot(121, 55)).r < 0.2
  expect picture(scene, survey, then).pixels.at(spot(121, 55)).r > 0.8
}

test "every block of ice shows over its own cell from its own time, in any order" {
  // The map is 240 pixels square, 40 from the frame's left and 16 from its top.
  ice = [splash_at(spot(0, 2), 7.5), splash_at(spot(2, 1), 2.5)]
  scene = timed_scene_of(["...", "...", "..."], ice, [], 10)
  survey = simulation.survey(scene)
  display = Display.new(scene, survey, Layout.of_width(scene, 320))
  playback.for_each_frame(scene, (number, snapshot) => {
    pixels = display.frame(without_waves(snapshot)).pixels
    expect (pixels.at(spot(80, 216)).r > 0.8) == (number >= 3)  // The frames are 2.5 s apart.
    expect pixels.at(spot(240, 136)).r > 0.8
  })
}

test "a wide splash is drawn as the same block of ice, with the same mark on the axis" {
  block = splash_at(spot(1, 0), 1.0)
  wide = Ice { ..block, radius: 20.0 }
  [plain, spread] = [block, wide].map(
    splash => timed_scene_of(["...."], [splash], [spot(3, 0)], 10)
  ) else panic("two scenes")
  survey = simulation.survey(plain)
  expect picture(spread, survey, without_waves(snapshot_of(spread, 2))).ppm()
    == picture(plain, survey, without_waves(snapshot_of(plain, 2))).ppm()
}

test "a frame marks a splash on the axis by its own time, even between two steps" {
  ice = [splash_at(spot(0, 0), 6.0)]
  scene = timed_scene_of([".".repeat(24)], ice, [spot(9, 0)], 10, frames: 100)
  survey = Survey {
    time_step: 2.5,
    traces: [Trace { heights: List.filled(5, 0.0), arrival: none }],
  }

  number = each(59, 60)
  snapshot = Snapshot { ..snapshot_of(scene, number), step: 2 }
  frame = Display.new(scene, survey, Layout.of_width(scene, 960)).frame(snapshot).pixels

  // The plot is from column 284 to 740.
  expect (frame.at(spot(557, 172)) != night) == (number == 60)
}

// One row of water, with a buoy in column 4. Each fall is a column and a time.
fn film_of(duration: F64, frames: Int, columns: Size, falls: [(Int, F64)]) -> Scene {
  Design {
    duration,
    frames,
    arrival_height: 0.05,
    splashes: falls.map(((column, time)) => Ice { column, row: 0, time, volume: 400.0 }),
    markers: [marker_at("Buoy", 4, 0)],
    depths: depths_of([(".", 40.0)]),
    map: [".".repeat(columns)],
  }.scene()
}

// A splash's block and its triangle are both on this frame, and neither is on the one before.
fn check_first_frame(scene: Scene, index: Int, first: Int) {
  survey = simulation.survey(scene)
  (layout, scales) = (Layout.of_width(scene, 320), Scales.new(scene, survey))
  display = Display.new(scene, survey, layout)
  axis = Chart { scene, survey, scales, index: 0, area: layout.chart(0) }.axis()
  splash = scene.splashes[index]
  block = layout.place_of(splash.spot())
  triangle = axis.start + vec2(F32(splash.time / scene.duration) * axis.length, 4.5)
  playback.for_each_frame(scene, (number, snapshot) => if first - 1 <= number <= first {
    pixels = display.frame(without_waves(snapshot)).pixels
    for place in [block, triangle] {
      // The triangle's place is off the frame for ice that falls long after the end.
      is_shown = pixels.get(pixel_at(place * layout.unit)) is some(pixel) and pixel.r > 0.5
      expect (number, is_shown) == (number, number == first)
    }
  })
}

test "ice that falls exactly at a frame's time is on that frame, and ice just after it isn't" {
  check_first_frame(film_of(100.0, 100, 5, [(1, 29.0)]), 0, first: 29)
  scene = film_of(6.3, 9, 9, [(1, 2.1), (7, 4.201)])
  check_first_frame(scene, 0, first: 3)
  check_first_frame(scene, 1, first: 7)
}

// A lone splash first shows on this frame, and no earlier frame has any of its waves.
fn check_lone_splash(duration: F64, frames: Int, time: F64, first: Int) {
  scene = film_of(duration, frames, 12, [(1, time)])
  check_first_frame(scene, 0, first)
  playback.for_each_frame(scene, (number, snapshot) => if number < first {
    snapshot.heights.for_each((_, height) => { expect height == 0.0 })
  })
}

type Few = Int where 1 <= it <= 12
type Hundredths = Int where 1 <= it <= 300

test "ice and its triangle first show on the first frame at or after its time" (
  beat: Hundredths,
  beats: Few,
  fall: Few,
  frames_per_beat: Few,
) {
  set_time_limit(120s)

  // The scene is so many beats long, and the ice falls on one of them or just after the end.
  fall_beat = 1 + fall % (beats + 1)
  (duration, time) = (F64.from_decimal(beats * beat, -2), F64.from_decimal(fall_beat * beat, -2))
  (frames, tie) = (beats * frames_per_beat, fall_beat * frames_per_beat)
  check_lone_splash(duration, frames, time, first: tie)

  // The nearest times on either side, and frames that aren't on the beat.
  check_lone_splash(duration, frames, F64.from_bits(time.bits() - 1), first: tie)
  check_lone_splash(duration, frames, F64.from_bits(time.bits() + 1), first: tie + 1)
  check_lone_splash(duration, frames + 1, time, first: (fall_beat * (frames + 1)).ceil_div(beats))
}

test "ice is on the right frame at the start, at the end, and where a frame's decimals never end" {
  (time, first) = each(
    (0.0, 1),
    (5e-324, 1),
    (0.909090909090909, 1),
    (0.9090909090909091, 2),  // In binary this is before the first frame, at 10 / 11 s.
    (10.0, 11),
    (10.000000000000002, 12),
    (1e9, 12),
  )
  check_lone_splash(10.0, 11, time, first)
}
