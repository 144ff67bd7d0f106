import ./samples { Design, Draft, Ice, cove, splash_at, spot, timed_scene_of }

test "frames are evenly spaced, and show the water that the markers measured" {
  frames = each(1, 3, 100)  // 100 is more than there are steps.
  scene = Design { ..cove, frames }.scene()
  survey = simulation.survey(scene)
  measured = survey.traces[0].heights
  var shown = 0
  for_each_frame(scene, (number, snapshot) => {
    shown += 1
    expect number == shown
    expect snapshot.time.is_near(12.0 * F64(number) / F64(frames), 1e-9)
    share = snapshot.time / survey.time_step - F64(snapshot.step)
    expect 0.0 <= share < 1.0
    if number == frames { expect snapshot.step == measured.size - 1 }
    if measured.get(snapshot.step + 1) is some(next) {
      expected = (1.0 - share) * measured[snapshot.step] + share * next
      expect snapshot.heights.at(spot(9, 1)).is_near(expected, 1e-9)
    }
  })

  expect shown == frames
}

test "no frame shows a wave before the first ice falls, even within the same step" {
  // The frames are 0.25 s apart, and the steps 0.325 s. The second frame comes just before the
  // fall.
  ice = [splash_at(spot(1, 0), 0.9), Ice { ..splash_at(spot(0, 0), 0.55), period: 0.1 }]
  var has_waves = List<Bool>()
  for_each_frame(timed_scene_of([".."], ice, [], 1), (_, snapshot) => {
    has_waves.push(snapshot.heights.at(spot(0, 0)) != 0.0)
  })

  expect has_waves == [false, false, true, true]
}

test "on any scene, every frame up to the first fall is flat" (draft: Draft) {
  scene = draft.scene()
  for_each_frame(scene, (_, snapshot) => {
    if scene.splashes.all(splash => snapshot.time <= splash.time) {
      snapshot.heights.for_each((_, height) => { expect height == 0.0 })
    }
  })
}

test "a lake is flat until its own ice falls, though ice has fallen elsewhere" {
  // The second frame is at 0.5 s, between the steps at 0.325 s and 0.65 s.
  ice = [splash_at(spot(0, 0), 0.0), Ice { ..splash_at(spot(2, 0), 0.55), period: 0.1 }]
  var has_waves = List<Bool>()
  for_each_frame(timed_scene_of([".#."], ice, [], 1), (_, snapshot) => {
    has_waves.push(snapshot.heights.at(spot(2, 0)) != 0.0)
  })

  expect has_waves == [false, false, true, true]
}

fn snapshots_of(scene: Scene) -> List<Snapshot> {
  var snapshots = List<Snapshot>()
  for_each_frame(scene, (_, snapshot) => snapshots.push(snapshot))
  snapshots
}

test "each frame is just as it would be without the ice that has yet to fall" (draft: Draft) {
  // These fall between the steps: before a frame, at one and after one.
  ice = draft.splashes.map(splash => Ice {
    column: splash.place.column,
    row: splash.place.row,
    time: [0.1, 0.3, 0.5, 0.6, 0.8][splash.lateness],
    period: F64(1 + splash.size),
    radius: splash.radius(),
  })

  scene = timed_scene_of(draft.lines(), ice, [], 1)
  for index, snapshot in snapshots_of(scene) {
    earlier = ice.filter(splash => splash.time < snapshot.time)
    without = snapshots_of(timed_scene_of(draft.lines(), earlier, [], 1))[index]

    // Ice that falls just at the frame is drawn, though it hasn't moved the water yet.
    fallen = scene.splashes.filter(splash => splash.time <= snapshot.time)
    expect snapshot == Snapshot { ..without, fallen }
  }
}
