// These tests run the real main on a simulated machine, to see what it prints and saves. Those in
// main_splashes.tests, main_screens.tests and main_warnings.tests share the helpers at the top.
import server/scenarios { CommandResult, read_file, read_file_bytes, run_command, write_file }
import ./samples { Design, Ice, cove, depths_of, marker_at }
import ./warnings { too_quick }

pub fn with_tool(commands: fn()) {
  scenarios.run(main, autostart: false, files: [("cove.json", cove.json())], commands)
}

pub fn run_scene(design: Design, options: Str = "") -> CommandResult {
  write_file("scene.json", design.json())
  run_command("scene.json {options}")
}

pub const filming = "--out film --width 320"

// What standard error gets for these warnings.
pub fn warned_of(troubles: [Text]) -> Text {
  troubles.map(trouble => "ripples: warning: {trouble}\n").join("")
}

pub fn saved_frames(count: Size) -> List<List<u8>> {
  List.filled_by(
    count,
    index => read_file_bytes("film/frame-000{index + 1}.ppm") else panic("a frame is missing"),
  )
}

// Each saved frame is the one that's drawn for its number.
pub fn check_saved_frames(scene: Scene, layout: Layout) {
  survey = simulation.survey(scene)
  display = Display.new(scene, survey, layout)
  frames = saved_frames(scene.frames)
  playback.for_each_frame(scene, (number, snapshot) => {
    expect frames[number - 1] == display.frame(snapshot).ppm()
  })
}

const cove_summary = """
  Time step: 0.328 s
  Buoy: arrives at 6.89 s (step 21), highest 0.390 m
  Lake: no arrival, highest 0 m

  """

// The cove's waves are eight cells long.
const cove_warning = warned_of([too_quick(0, "5.05")])

test "it prints each marker's arrival" with scenarios {
  with_tool(() => {
    expect run_command("cove.json") == CommandResult { stdout: cove_summary, stderr: cove_warning }
  })
}

const one_row = Design {
  duration: 30.0,
  frames: 2,
  arrival_height: 0.05,
  splashes: [Ice { column: 0, row: 0, time: 0.0, volume: 400.0 }],
  markers: [marker_at("Buoy", 3, 0)],
  depths: depths_of([(".", 40.0)]),
  map: ["....."],
}

test "a sealed lake sets the time step if it's the deepest water" with scenarios {
  design = Design {
    ..one_row,
    markers: [marker_at("Buoy", 12, 0), marker_at("Deep lake", 4, 2)],
    depths: depths_of([(".", 40.0), ("d", 360.0)]),
    map: [
      "................",
      "################",
      "####dd##########",
    ],
  }

  stdout = """
    Time step: 0.109 s
    Buoy: arrives at 7.00 s (step 64), highest 1.05 m
    Deep lake: no arrival, highest 0 m

    """
  with_tool(() => { expect run_scene(design) == CommandResult { stdout } })
}

test "a highest that's under half a millimeter is printed as 0 m" with scenarios {
  design = Design {
    duration: 10.0,
    frames: 10,
    arrival_height: 0.05,
    splashes: [
      Ice { column: 0, row: 0, time: 0.0, volume: 600.0 },
      Ice { column: 0, row: 2, time: 0.0, volume: 540.0 },
    ],
    markers: [
      marker_at("Near", 12, 0),
      marker_at("Just over", 21, 0),
      marker_at("Just under", 21, 2),
      marker_at("Far", 29, 0),
    ],
    depths: depths_of([(".", 40.0)]),
    map: [".".repeat(40), "#".repeat(40), ".".repeat(40)],
  }

  stdout = """
    Time step: 0.328 s
    Near: arrives at 6.89 s (step 21), highest 1.41 m
    Just over: no arrival, highest 0.000540 m
    Just under: no arrival, highest 0 m
    Far: no arrival, highest 0 m
    Screen: 1280 by 720, heights to 2 m, ticks every 2 s, bar of 100 m, depths 40 to 40 m

    """
  with_tool(() => {
    expect run_scene(design, "--screen 1280x720") == CommandResult { stdout }
  })
}

test "a missing or mistaken scene, or a bad option, ends it with 2" with scenarios {
  var on_land = copy cove
  on_land.markers[1].row = 3
  with_tool(() => {
    expect run_command("x")
      == CommandResult { exit_code: 2, stderr: "ripples: \"x\": no such file or folder\n" }
    expect run_scene(on_land)
      == CommandResult { exit_code: 2, stderr: "ripples: markers[1]: column 6, row 3 is on land\n" }
    expect run_command("").exit_code == 2
    expect run_command("cove.json --width {each(319, 7681)}").exit_code == 2
  })
}

test "rows of unequal width end it with 2" with scenarios {
  stderr = "ripples: map: row 1 is 4 wide, but row 0 is 5 wide\n"
  with_tool(() => {
    expect run_scene(Design { ..one_row, map: [".....", "...."] })
      == CommandResult { exit_code: 2, stderr }
  })
}

test "it saves the frames in place of old ones, and leaves other files alone" with scenarios {
  others = ["frame-0004.png", "frame-best.ppm", "frame-1.ppm", "my-frame-0004.ppm"]
  with_tool(() => {
    expect run_scene(Design { ..cove, frames: 4 }, filming).exit_code == 0
    expect read_file_bytes("film/frame-0004.ppm") is not none
    for name in others { write_file("film/{name}", "mine") }

    expect run_scene(cove, filming) == CommandResult { stdout: cove_summary, stderr: cove_warning }
    for number in 1..=3 {
      expect read_file_bytes("film/frame-000{number}.ppm") is some(ppm)
        and ppm.starts_with("P6\n320 ")
    }

    expect read_file_bytes("film/frame-0004.ppm") is none
    for name in others { expect read_file("film/{name}") == "mine" }
  })
}

test "frames that can't be saved end it with 3" with scenarios {
  with_tool(() => {
    result = run_command("cove.json --out cove.json --width 320")
    expect (result.exit_code, result.stdout) == (3, "")
    expect read_file("cove.json") == cove.json()
  })
}

test "a file that's in the way of the frames' folder is named" with scenarios {
  with_tool(() => {
    write_file("film", "This is a file, and not a folder.\n")
    result = run_scene(one_row, "--out film")
    expect (result.exit_code, result.stdout) == (3, "") and result.stderr.contains("film")
  })
}

test "each file holds the frame of its own number, drawn from the survey that's printed"
    with scenarios {
  scene = cove.scene()
  summary = report.summary(scene, simulation.survey(scene))
  with_tool(() => {
    expect run_scene(cove, filming).stdout == summary
    check_saved_frames(scene, Layout.of_width(scene, 320))
  })
}

// The color in the middle of one of the cove's cells, in a frame that's 432 pixels wide. Its
// map is 420 wide, 6 from its left and 21 from its top.
fn color_of_cell(ppm: [u8], column: Int, row: Int) -> List<u8> {
  header_size = (ppm.find_bytes("\n255\n") else panic("not a PPM")) + 5
  at = header_size + 3 * (432 * (21 + 30 * row + 15) + 6 + 30 * column + 15)
  copy ppm[at..at + 3]
}

test "the film shows moving waves once the ice has fallen, and none on land or in the lake"
    with scenarios {
  late = Design { ..cove, frames: 4, splashes: [Ice { ..cove.splashes[0], time: 7.0 }] }
  with_tool(() => {
    expect run_scene(late, "--out film --width 432").exit_code == 0
    frames = saved_frames(4)  // at 3, 6, 9 and 12 s
    water = frames.map(frame => color_of_cell(frame, 3, 1))
    expect water[0] == water[1] and water[1] != water[2] and water[2] != water[3]
    for (column, row) in [(6, 3), (6, 4)] {
      expect Set.of(frames.map(frame => color_of_cell(frame, column, row))).size == 1
    }
  })
}

test "badges and ice in the map's first and last columns stay clear of the frame's sides"
    with scenarios {
  set_time_limit(120s)
  design = Design {
    duration: 20.0,
    frames: 2,
    arrival_height: 0.05,
    splashes: [Ice { column: 0, row: 30, time: 0.0, volume: 4000.0 }],
    markers: [marker_at("East", 239, 10), marker_at("West", 0, 50)],
    depths: depths_of([(".", 40.0)]),
    map: List.filled(60, ".".repeat(240)),
  }

  stdout = """
    Time step: 0.328 s
    East: no arrival, highest 0 m
    West: arrives at 10.8 s (step 33), highest 0.594 m

    """
  with_tool(() => {
    expect run_scene(design, "--out film") == CommandResult { stdout }
    ppm = saved_frames(2)[1]
    expect ppm.starts_with("P6\n960 ")
    pixels = ppm.cut_bytes("\n255\n").1 else panic("not a PPM")

    // Only the badges' rings and the ice have this much red.
    for column in [0, 959] {
      expect not pixels.chunks(3 * 960).any(row => row[3 * column] > 240)
    }
  })
}

test "markers whose badges overlap are filmed with no warning" with scenarios {
  design = Design {
    ..one_row,
    duration: 90.0,
    markers: [marker_at("Buoy", 96, 0), marker_at("Next to it", 97, 0)],
    depths: depths_of([(".", 40.0), ("~", 40.0)]),
    map: [".".repeat(100) + "~".repeat(100)],
  }

  // These heights include the sea's echo, since the map is one row high.
  stdout = """
    Time step: 0.328 s
    Buoy: arrives at 49.2 s (step 150), highest 1.36 m
    Next to it: arrives at 49.5 s (step 151), highest 1.55 m

    """
  with_tool(() => {
    expect run_scene(design, "--out film") == CommandResult { stdout }
  })
}
