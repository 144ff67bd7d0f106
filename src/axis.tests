import shading { Rgb }
import ./canvas { Canvas }
import ./grid { Grid }
import ./palette { night }
import ./samples { snapshot_of, splash_at, spot, timed_scene_of }
import ./scales { Scales }
import ./simulation { Survey }

fn scene_lasting(duration: Int, falls: [F64]) -> Scene {
  timed_scene_of(["."], falls.map(time => splash_at(spot(0, 0), time)), [], duration)
}

fn ticks_of(scene: Scene) -> List<F64> {
  Scales.new(scene, Survey { time_step: 1.0, traces: [] }).ticks
}

// The axis runs through the middles of the pixels from column 10 to column 230.
fn drawn(scene: Scene, fallen: [Splash]) -> Grid<Rgb> {
  var pen = Pen { canvas: Canvas.filled(300, 28, night), unit: 1.0 }
  ticks = ticks_of(scene)
  Axis { scene, ticks, start: vec2(10.5, 0.0), length: 220.0 }.draw(edit pen, fallen)
  pen.canvas.pixels
}

fn lit_columns(pixels: Grid<Rgb>, row: Int) -> List<Int> {
  List
    .filled_by(pixels.columns, column => column)
    .filter(column => pixels.at(spot(column, row)).g > 0.3)
}

test "the line runs from 0 to the duration, and each tick is at its own time" {
  pixels = drawn(scene_lasting(220, []), [])
  expect lit_columns(pixels, 9) == List.filled_by(221, time => 10 + time)
  expect lit_columns(pixels, 12) == [10, 60, 110, 160, 210]
}

test "each splash is marked at its own time, from then on, and never if it's after the end" {
  ice = [110.0, 0.0, 220.0, 221.0].map(time => splash_at(spot(0, 0), time))
  scene = timed_scene_of(["."], ice, [], 220, frames: 2200)
  (frame, marked) = each((1, 1), (1099, 1), (1100, 2), (2199, 2), (2200, 3))
  expect lit_columns(drawn(scene, snapshot_of(scene, frame).fallen), 7)
    == [9, 10, 11, 119, 120, 121, 229, 230, 231][..3 * marked]
}

fn numbers_on(duration: Int, length: F32) -> List<(Text, F32)> {
  scene = scene_lasting(duration, [])
  ticks = ticks_of(scene)
  Axis { scene, ticks, start: vec2(0.0, 0.0), length }.labels()
    .filter(label => label.text.to_float() is not none)
    .map(label => (label.text, (label.start.x + label.width / 2.0).round()))
}

test "each label is under its own tick, and the end has one if there's room" {
  expect numbers_on(41, 205.0)
    == [("0", 0.0), ("10", 50.0), ("20", 100.0), ("30", 150.0), ("40", 200.0)]
  expect numbers_on(45, 225.0).last_items(2) == [("40", 200.0), ("45", 225.0)]
  expect numbers_on(40, 200.0).map(label => label.0).join(" ") == "0 5 10 15 20 25 30 35 40"
}

test "where the labels would crowd, only every second or third tick has one" {
  expect numbers_on(8000, 200.0).map(label => label.0).join(" ") == "0 2000 4000 6000 8000"
  expect numbers_on(8_000_000, 200.0).map(label => label.0).join(" ") == "0 3000000 6000000"
}
