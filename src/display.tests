import ./playback
import ./samples { cove, scene_of, spot }
import ./simulation

fn picture(scene: Scene, survey: Survey, step: Int) -> Canvas {
  calm = scene.fjord.terrain.map((_, _) => 0.0)
  Display.new(scene, survey, 320).frame(Snapshot { time: F64(step), step, heights: calm })
}

test "the label gives the arrival from its own step on" {
  reached = Trace { heights: [0.0, 0.0, 1.0, 0.0], arrival: 2 }
  expect arrival_label(reached, 1, 0.25) == ("waiting", "-")
  expect arrival_label(reached, each(2, 3), 0.25) == ("first arrival", "0.500 s")
  expect arrival_label(Trace { ..reached, arrival: none }, 3, 0.25) == ("no arrival", "-")
}

test "a frame shows no arrival before its step, and shows it at that step" {
  scene = Scene.parse(cove)
  survey = simulation.survey(scene)
  arrival = survey.traces[0].arrival else panic("the buoy is reached")
  var without = copy survey
  without.traces[0].arrival = none
  expect picture(scene, survey, arrival - 1).ppm() == picture(scene, without, arrival - 1).ppm()
  expect picture(scene, survey, arrival).ppm() != picture(scene, without, arrival).ppm()
}

test "a trace is drawn with crests up, as far as the frame's step and no further" {
  scene = scene_of(["...."], [], [spot(1, 0)], 10)
  survey = Survey {
    time_step: 2.5,
    traces: [Trace { heights: [0.0, 2.0, -2.0, 2.0, 0.0], arrival: 1 }],
  }

  screen = Display.new(scene, survey, 960)
  pixels = screen.frame(Snapshot {
    time: 5.0,
    step: 2,
    heights: scene.fjord.terrain.map((_, _) => 0.0),
  }).pixels

  // The map ends at 48 + 240, so the chart's calm level is at 320. A step is 145 pixels wide.
  expect pixels.at(spot(366, 300)).r > 0.7
  expect pixels.at(spot(510, 339)).r > 0.7
  expect pixels.at(spot(655, 300)) == panel

  // The marker's badge is over the middle of its cell.
  expect pixels.at(spot(360 - 7, 48 + 120)).r > 0.9
}

test "every frame has the same even height, whatever the map's shape and the number of markers" {
  (columns, rows) = each((1, 1), (900, 1), (1, 900))
  lines = List.filled(rows, ".".repeat(columns))
  scene = scene_of(lines, [spot(0, 0)], List.filled(each(0, 11), spot(0, 0)), 2)
  survey = simulation.survey(scene)
  screen = Display.new(scene, survey, 321)
  playback.for_each_frame(scene, (_, snapshot) => {
    pixels = screen.frame(snapshot).pixels
    expect pixels.columns == 321 and pixels.rows() == screen.height() and pixels.rows() % 2 == 0
  })
}

test "a block of ice shows from the time that it falls" {
  scene = scene_of(["...."], [spot(1, 0)], [], 10)
  survey = simulation.survey(scene)
  expect picture(scene, survey, 0).pixels.at(spot(120, 56)).r < 0.2
  expect picture(scene, survey, 1).pixels.at(spot(120, 56)).r > 0.8
}
