// These tests run the real main on a simulated machine.
import json
import server/scenarios { CommandResult, read_file, read_file_bytes, run_command, write_file }
import ./samples { Design }

const cove = scene.cove_text

pub fn with_tool(commands: fn()) {
  scenarios.run(main, autostart: false, files: [("cove.json", cove)], commands)
}

const cove_summary = """
  Time step: 0.328 s
  Buoy: arrives at 6.89 s (step 21), highest 0.390 m
  Lake: no arrival, highest 0 m

  """

// The cove's waves are eight cells long.
const cove_warning =
  "ripples: warning: splashes[0]: too quick for the grid, use a period of 5.05 s or more\n"

test "it prints each marker's arrival" with scenarios {
  with_tool(() => {
    expect run_command("cove.json") == CommandResult { stdout: cove_summary, stderr: cove_warning }
  })
}

test "a missing or mistaken scene, or a bad option, ends it with 2" with scenarios {
  with_tool(() => {
    expect run_command("x")
      == CommandResult { exit_code: 2, stderr: "ripples: \"x\": no such file or folder\n" }
    write_file("x", cove.replace(`"row": 4`, `"row": 3`))
    expect run_command("x")
      == CommandResult { exit_code: 2, stderr: "ripples: markers[1]: column 6, row 3 is on land\n" }
    expect run_command("").exit_code == 2
    expect run_command("cove.json --width {each(319, 7681)}").exit_code == 2
  })
}

test "it saves the frames in place of old ones, and leaves other files alone" with scenarios {
  others = ["frame-0004.png", "frame-best.ppm", "frame-1.ppm", "my-frame-0004.ppm"]
  with_tool(() => {
    write_file("long.json", cove.replace(`"frames": 3`, `"frames": 4`))
    expect run_command("long.json --out film --width 320").exit_code == 0
    expect read_file_bytes("film/frame-0004.ppm") is not none
    for name in others { write_file("film/{name}", "mine") }

    expect run_command("cove.json --out film --width 320")
      == CommandResult { stdout: cove_summary, stderr: cove_warning }
    for number in 1..=3 {
      expect read_file_bytes("film/frame-000{number}.ppm") is some(ppm)
        and ppm.starts_with("P6\n320 ")
    }

    expect read_file_bytes("film/frame-0004.ppm") is none
    for name in others { expect read_file("film/{name}") == "mine" }
  })
}

pub fn saved_frames(count: Size) -> List<List<u8>> {
  List.filled_by(
    count,
    index => read_file_bytes("film/frame-000{index + 1}.ppm") else panic("a frame is missing"),
  )
}

// Each saved frame is the one that's drawn for its number.
pub fn check_saved_frames(scene: Scene, layout: Layout) {
  survey = simulation.survey(scene)
  display = Display.new(scene, survey, layout)
  frames = saved_frames(scene.frames)
  playback.for_each_frame(scene, (number, snapshot) => {
    expect frames[number - 1] == display.frame(snapshot).ppm()
  })
}

// The color in the middle of one of the cove's cells, in a frame that's 432 pixels wide. Its
// map is 420 wide, 6 from its left and 21 from its top.
fn color_of_cell(ppm: [u8], column: Int, row: Int) -> List<u8> {
  header_size = (ppm.find_bytes("\n255\n") else panic("not a PPM")) + 5
  at = header_size + 3 * (432 * (21 + 30 * row + 15) + 6 + 30 * column + 15)
  copy ppm[at..at + 3]
}

test "the film shows moving waves once the ice has fallen, and none on land or in the lake"
    with scenarios {
  with_tool(() => {
    write_file(
      "late.json",
      cove.replace(`"frames": 3`, `"frames": 4`).replace(`"time": 2`, `"time": 7`),
    )
    expect run_command("late.json --out film --width 432").exit_code == 0
    frames = saved_frames(4)  // at 3, 6, 9 and 12 s
    water = frames.map(frame => color_of_cell(frame, 3, 1))
    expect water[0] == water[1] and water[1] != water[2] and water[2] != water[3]
    for (column, row) in [(6, 3), (6, 4)] {
      expect Set.of(frames.map(frame => color_of_cell(frame, column, row))).size == 1
    }
  })
}

test "each file holds the frame of its own number, drawn from the survey that's printed"
    with scenarios {
  scene = Scene.parse(cove)
  summary = report.summary(scene, simulation.survey(scene))
  with_tool(() => {
    expect run_command("cove.json --out film --width 320").stdout == summary
    check_saved_frames(scene, Layout.of_width(scene, 320))
  })
}

test "frames that can't be saved end it with 3" with scenarios {
  with_tool(() => {
    result = run_command("cove.json --out cove.json --width 320")
    expect (result.exit_code, result.stdout) == (3, "")
    expect read_file("cove.json") == cove
  })
}

// A channel from a glacier to the sea, with nothing to warn of.
const channel = """
  \{
    "title": "A channel", "cell_size": 10, "duration": 30, "frames": 2, "arrival_height": 0.1,
    "splashes": [\{"column": 1, "row": 1, "time": 0, "volume": 500, "period": 8}],
    "markers": [\{"name": "Buoy", "column": 12, "row": 1}],
    "depths": \{".": 40, "~": 40, "s": 10},
    "map": ["######################", "*...................~~", "######################"]
  }
  """

const channel_summary = "Time step: 0.328 s\nBuoy: arrives at 6.89 s (step 21), highest 1.27 m\n"

pub fn run_scene(design: Design, options: Str = "") -> CommandResult {
  play(design.json(), options)
}

// What standard error gets for these warnings.
pub fn warned_of(troubles: [Text]) -> Text {
  troubles.map(trouble => "ripples: warning: {trouble}\n").join("")
}

fn play(scene: Str, options: Str = "") -> CommandResult {
  write_file("scene.json", scene)
  run_command("scene.json {options}")
}

pub const filming = "--out film --width 320"

fn too_quick(index: Int, period: Str) -> Text {
  "ripples: warning: splashes[{index}]: too quick for the grid, use a period of {period} s or more\n"
}

test "real names get no warning, and one with a box does, with or without frames" with scenarios {
  (first, second, stderr) = each(
    ("Porsáŋgu", "Buoy #2", ""),
    ("Guođđu", "Pier жук", "ripples: warning: markers[1]: U+0436 is drawn as a box\n"),
  )
  scene = channel
    .replace("A channel", "Øksfjordjøkelen “Jiehkki” 70° N")
    .replace(
      `"Buoy", "column": 12`,
      "\"{first}\", \"column\": 8, \"row\": 1}, \{\"name\": \"{second}\", \"column\": 15",
    )
  stdout = """
    Time step: 0.328 s
    {first}: arrives at 4.92 s (step 15), highest 1.29 m
    {second}: arrives at 8.53 s (step 26), highest 1.30 m

    """
  with_tool(() => {
    expect play(scene, each("", filming)) == CommandResult { stdout, stderr }
  })
}

test "a title with a box gets a warning" with scenarios {
  with_tool(() => {
    expect play(channel.replace("A channel", "Ice 🧊 氷"), each("", filming)) == CommandResult {
      stdout: channel_summary,
      stderr: "ripples: warning: title: U+1F9CA is drawn as a box\n",
    }
  })
}

test "a splash that's too quick gets a warning, until it has the period that's given"
    with scenarios {
  coarse = channel
    .replace(`"cell_size": 10, "duration": 30`, `"cell_size": 50, "duration": 60`)
    .replace(": 40", ": 100")
    .replace("500", "5000")
  with_tool(() => {
    expect play(coarse.replace(`"period": 8`, `"period": 6.39`)) == CommandResult {
      stdout: "Time step: 1.04 s\nBuoy: arrives at 18.7 s (step 18), highest 1.22 m\n",
      stderr: "ripples: warning: splashes[0]: too quick for the grid, use a period of 15.97 s or more\n",
    }

    expect play(coarse.replace(`"period": 8`, `"period": 15.97`)).stderr == ""
  })
}

test "a splash in the shallows gets a warning, and so does a deep one with a marker there"
    with scenarios {
  scene = channel
    .replace("######################", "####################")
    .replace(".........~~", "sssssssss")
    .replace(`8}]`, `8}, {"column": 18, "row": 1, "time": 5, "volume": 500, "period": 8}]`)
  with_tool(() => {
    expect play(scene) == CommandResult {
      stdout: "Time step: 0.328 s\nBuoy: arrives at 7.55 s (step 23), highest 2.32 m\n",
      stderr: too_quick(0, "10.10") + too_quick(1, "10.10"),
    }
  })
}

// The channel, with this many cells of sea and then a cliff.
fn closed_channel(sea_cells: Size) -> Text {
  channel
    .replace("~~", "{"~".repeat(sea_cells)}#")
    .replace("#".repeat(22), "#".repeat(21 + sea_cells))
}

test "15 cells of sea before a cliff get a warning, and 16 don't" with scenarios {
  stdout = channel_summary.replace("1.27", "1.28")
  stderr = "ripples: warning: map: the sea at column 20, row 1 is too thin to soak waves up\n"
  with_tool(() => {
    expect play(closed_channel(15)) == CommandResult { stdout, stderr }
    expect play(closed_channel(16)) == CommandResult { stdout }
  })
}

fn channel_with_every_trouble() -> Text {
  closed_channel(5)
    .replace("A channel", "氷")
    .replace("Buoy", "ж")
    .replace(`"period": 8`, `"period": 2`)
}

test "the warnings come in order, and change no frame and nothing that's printed" with scenarios {
  scene = Scene.parse(channel_with_every_trouble())
  survey = simulation.survey(scene)
  screen = Display.new(scene, survey, Layout.of_width(scene, 320))
  stderr = """
    ripples: warning: title: U+6C37 is drawn as a box
    ripples: warning: markers[0]: U+0436 is drawn as a box
    ripples: warning: splashes[0]: too quick for the grid, use a period of 5.05 s or more
    ripples: warning: map: the sea at column 20, row 1 is too thin to soak waves up

    """
  with_tool(() => {
    for options in ["", filming] {
      expect play(channel_with_every_trouble(), options)
        == CommandResult { stdout: report.summary(scene, survey), stderr }
    }

    frames = saved_frames(2)
    playback.for_each_frame(scene, (number, snapshot) => {
      expect frames[number - 1] == screen.frame(snapshot).ppm()
    })
  })
}

test "a scene that's refused gets only its refusal" with scenarios {
  scene = channel_with_every_trouble().replace(`"column": 12`, `"column": 0`)
  with_tool(() => {
    expect play(scene)
      == CommandResult { exit_code: 2, stderr: "ripples: markers[0]: column 0, row 1 is on land\n" }
  })
}

test "a screen changes no arrival, height or warning" with scenarios {
  with_tool(() => {
    plain = play(channel_with_every_trouble())
    shown = play(channel_with_every_trouble(), "--screen 480x480 {each("", "--out film")}")
    expect (shown.exit_code, shown.stderr) == (0, plain.stderr)
    expect shown.stdout.strip_prefix(plain.stdout) is some(rest) and rest.lines().size == 1
  })
}

test "a splash is judged by the shallowest marker in its water, and not by one in a tarn"
    with scenarios {
  scene = """
    \{
      "cell_size": 10, "duration": 20, "frames": 2, "arrival_height": 0.05,
      "splashes": [
        \{"column": 1, "row": 0, "time": 0, "volume": 400, "period": 8},
        \{"column": 2, "row": 1, "time": 5, "volume": 400, "period": 10.1}
      ],
      "markers": [
        \{"name": "Buoy", "column": 8, "row": 1},
        \{"name": "Pier", "column": 16, "row": 0},
        \{"name": "Tarn", "column": 4, "row": 3}
      ],
      "depths": \{".": 40, "s": 10, "t": 4},
      "map": ["..............ssss", "..............ssss", "##################", "###tttt###########"]
    }
    """
  stdout = """
    Time step: 0.328 s
    Buoy: arrives at 5.25 s (step 16), highest 0.709 m
    Pier: arrives at 10.5 s (step 32), highest 0.546 m
    Tarn: no arrival, highest 0 m

    """
  with_tool(() => {
    expect play(scene) == CommandResult { stdout, stderr: too_quick(0, "10.10") }
  })
}

test "a highest that's under half a millimeter is printed as 0 m" with scenarios {
  scene = """
    \{
      "cell_size": 10, "duration": 10, "frames": 10, "arrival_height": 0.05,
      "splashes": [
        \{"column": 0, "row": 0, "time": 0, "volume": 600, "period": 8},
        \{"column": 0, "row": 2, "time": 0, "volume": 540, "period": 8}
      ],
      "markers": [
        \{"name": "Near", "column": 12, "row": 0},
        \{"name": "Just over", "column": 21, "row": 0},
        \{"name": "Just under", "column": 21, "row": 2},
        \{"name": "Far", "column": 29, "row": 0}
      ],
      "depths": \{".": 40}, "map": ["{".".repeat(40)}", "{"#".repeat(40)}", "{".".repeat(40)}"]
    }
    """
  stdout = """
    Time step: 0.328 s
    Near: arrives at 6.89 s (step 21), highest 1.41 m
    Just over: no arrival, highest 0.000540 m
    Just under: no arrival, highest 0 m
    Far: no arrival, highest 0 m
    Screen: 1280 by 720, heights to 2 m, ticks every 2 s, bar of 100 m, depths 40 to 40 m

    """
  with_tool(() => {
    expect play(scene, "--screen 1280x720") == CommandResult { stdout }
  })
}

fn in_open_sea(index: Int) -> Text {
  "ripples: warning: splashes[{index}]: falls in the open sea, which soaks its waves up\n"
}

test "ice that falls where all the water is open sea gets a warning" with scenarios {
  scene = """
    \{
      "cell_size": 10, "duration": 20, "frames": 2, "arrival_height": 0.05,
      "splashes": [\{"column": 1, "row": 2, "time": 1, "volume": 400, "period": 8}],
      "markers": [\{"name": "Buoy", "column": 15, "row": 2}],
      "depths": \{"~": 40},
      "map": [
        "####################",
        "*~~~~~~~~~~~~~~~~~~~",
        "*~~~~~~~~~~~~~~~~~~~",
        "*~~~~~~~~~~~~~~~~~~~",
        "####################"
      ]
    }
    """
  stdout = "Time step: 0.328 s\nBuoy: no arrival, highest 0.00474 m\n"
  with_tool(() => {
    expect play(scene, each("", filming)) == CommandResult { stdout, stderr: in_open_sea(0) }
  })
}

test "a splash in the sea is warned of even after the end, and one that only covers sea isn't"
    with scenarios {
  scene = """
    \{
      "cell_size": 10, "duration": 20, "frames": 2, "arrival_height": 0.05,
      "splashes": [
        \{"column": 9, "row": 1, "time": 0, "volume": 400, "period": 8, "radius": 20},
        \{"column": 10, "row": 1, "time": 50, "volume": 400, "period": 4}
      ],
      "markers": [\{"name": "Buoy", "column": 2, "row": 1}],
      "depths": \{".": 40, "~": 40},
      "map": ["..........~~~~~~~~~~", "..........~~~~~~~~~~", "..........~~~~~~~~~~"]
    }
    """
  with_tool(() => {
    expect play(scene) == CommandResult {
      stdout: "Time step: 0.328 s\nBuoy: arrives at 5.25 s (step 16), highest 0.145 m\n",
      stderr: too_quick(1, "5.05") + in_open_sea(1),
    }
  })
}

test "badges and ice in the map's first and last columns stay clear of the frame's sides"
    with scenarios {
  set_time_limit(120s)
  scene = """
    \{
      "cell_size": 10, "duration": 20, "frames": 2, "arrival_height": 0.05,
      "splashes": [\{"column": 0, "row": 30, "time": 0, "volume": 4000, "period": 8}],
      "markers": [
        \{"name": "East", "column": 239, "row": 10},
        \{"name": "West", "column": 0, "row": 50}
      ],
      "depths": \{".": 40}, "map": {json.encode(List.filled(60, ".".repeat(240)))}
    }
    """
  stdout = """
    Time step: 0.328 s
    East: no arrival, highest 0 m
    West: arrives at 10.8 s (step 33), highest 0.594 m

    """
  with_tool(() => {
    expect play(scene, "--out film") == CommandResult { stdout }
    ppm = saved_frames(2)[1]
    expect ppm.starts_with("P6\n960 ")
    pixels = ppm.cut_bytes("\n255\n").1 else panic("not a PPM")

    // Only the badges' rings and the ice have this much red.
    for column in [0, 959] {
      expect not pixels.chunks(3 * 960).any(row => row[3 * column] > 240)
    }
  })
}
