// What a frame shows above its charts: the title, the clock, the map and its legend.
import ./display { Display }
import ./layout { Layout }
import ./map_view
import ./palette { bright, muted }
import ./pictures { calm_moment, frame_of_three_floats, picture, reads }
import ./playback { Snapshot }
import ./samples { scene_of, spot }
import ./simulation

test "a frame has the scene's title, and its own time" {
  frame = frame_of_three_floats(2)
  expect reads(frame, spot(16, 24), 18, bright, "Three floats")
  expect reads(frame, spot(816, 24), 18, muted, "6.00 s")
  expect not reads(frame, spot(816, 24), 18, muted, "8.00 s")
}

test "the clock tells steps apart too, late in a scene" {
  scene = scene_of(["...."], [], [], 200)
  survey = simulation.survey(scene)
  frame = picture(scene, survey, calm_moment(scene, 150.3, step: 462), width: 960).pixels
  expect reads(frame, spot(816, 24), 18, muted, "150.3 s")
}

test "a frame shows a crest or a trough over its own cell, and the other cells calm" {
  // The map is 240 pixels square, 40 from the frame's left and 16 from its top.
  scene = scene_of(List.filled(6, "......"), [], [], 10)
  survey = simulation.survey(scene)
  display = Display.new(scene, survey, Layout.of_width(scene, 320))
  var heights = scene.fjord.terrain.map((_, _) => 0.0)
  calm = display.frame(Snapshot { time: 0.0, step: 0, heights, fallen: [] }).pixels
  (crest, trough, faint_crest) = (spot(1, 2), spot(4, 1), spot(3, 4))
  heights.set(crest, 10.0 * scene.arrival_height)
  heights.set(trough, -10.0 * scene.arrival_height)
  heights.set(faint_crest, scene.arrival_height)
  wavy = display.frame(Snapshot { time: 0.0, step: 0, heights, fallen: [] }).pixels
  lightened = heights.map((cell, _) => {
    pixel = spot(60 + 40 * cell.column, 36 + 40 * cell.row)
    wavy.at(pixel).g - calm.at(pixel).g
  })

  expect lightened.at(crest) > 0.3
  expect lightened.at(trough) < -0.08
  expect 0.04 < lightened.at(faint_crest) < 0.08  // A wave of the arrival height just shows.
  heights.for_each((cell, height) => {
    is_beside_wave = cell.neighbors().any(other => [crest, trough, faint_crest].has(other))
    if height == 0.0 and not is_beside_wave { expect lightened.at(cell).abs() < 0.02 }
  })
}

test "a frame has the bar and the key under its map" {
  frame = frame_of_three_floats(0)
  expect List.filled_by(220, column => frame.at(spot(column, 107))).count(pixel => pixel == bright)
    == 195
  expect (frame.at(spot(880, 107)).b - map_view.trough.b).abs() < 0.001
}
