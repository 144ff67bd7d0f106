// Where a frame has its time axis. The splashes' triangles are in display_ice.tests.
import ./palette { muted, night }
import ./pictures { frame_of_three_floats, picture, reads }
import ./samples { scene_of, snapshot_of, spot }
import ./simulation

test "the time axis is under the last chart, with its ticks in line with the traces" {
  frame = frame_of_three_floats(0)
  for seconds in 0..=10 {
    expect (frame.at(spot(260 + 48 * seconds, 276)) != night) == (seconds % 2 == 0)
  }

  expect reads(frame, spot(448, 284), 8, muted, "4", width: 80)
}

test "a scene with no markers has no charts and no axis" {
  scene = scene_of([".".repeat(24)], [spot(0, 0)], [], 10)
  picture(scene, simulation.survey(scene), snapshot_of(scene, 4)).pixels.for_each((at, pixel) => {
    if at.row >= 39 { expect pixel == night }  // The legend ends there.
  })
}
