import ./samples { cove, spot }

test "frames are evenly spaced, and show the water that the markers measured" {
  frames = each(1, 3, 100)  // 100 is more than there are steps.
  scene = Scene.parse(cove.replace(`"frames": 3`, "\"frames\": {frames}"))
  survey = simulation.survey(scene)
  measured = survey.traces[0].heights
  var shown = 0
  for_each_frame(scene, (number, snapshot) => {
    shown += 1
    expect number == shown
    expect snapshot.time.is_near(12.0 * F64(number) / F64(frames), 1e-9)
    share = snapshot.time / survey.time_step - F64(snapshot.step)
    expect 0.0 <= share < 1.0
    if number == frames { expect snapshot.step == measured.size - 1 }
    if measured.get(snapshot.step + 1) is some(next) {
      expected = (1.0 - share) * measured[snapshot.step] + share * next
      expect snapshot.heights.at(spot(9, 1)).is_near(expected, 1e-9)
    }
  })

  expect shown == frames
}
