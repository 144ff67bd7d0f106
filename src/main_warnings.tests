// What the command warns of, and that a warning changes nothing else.
import server/scenarios { CommandResult }
import ./layout { Layout }
import ./main { check_saved_frames, filming, run_scene, warned_of, with_tool }
import ./report
import ./samples { Design, Ice, depths_of, marker_at }
import ./simulation
import ./warnings { in_open_sea, too_quick, too_thin }

const block = Ice { column: 1, row: 1, time: 0.0, volume: 500.0, period: 8.0 }

// A channel from a glacier to the sea, with nothing to warn of.
const channel = Design {
  title: "A channel",
  duration: 30.0,
  frames: 2,
  arrival_height: 0.1,
  splashes: [block],
  markers: [marker_at("Buoy", 12, 1)],
  depths: depths_of([(".", 40.0), ("~", 40.0), ("s", 10.0)]),
  map: between_cliffs(["*...................~~"]),
}

fn between_cliffs(lines: List<Text>) -> List<Text> {
  cliff: List<Text> = ["#".repeat(lines[0].size)]
  cliff + lines + cliff
}

test "real names get no warning, and one with a box does, with or without frames" with scenarios {
  (first, second, stderr) = each(
    ("Porsáŋgu", "Buoy #2", ""),
    ("Guođđu", "Pier жук", "ripples: warning: markers[1]: U+0436 is drawn as a box\n"),
  )
  design = Design {
    ..channel,
    title: "Øksfjordjøkelen “Jiehkki” 70° N",
    markers: [marker_at(first, 8, 1), marker_at(second, 15, 1)],
  }

  stdout = """
    Time step: 0.328 s
    {first}: arrives at 4.92 s (step 15), highest 1.29 m
    {second}: arrives at 8.53 s (step 26), highest 1.30 m

    """
  with_tool(() => {
    expect run_scene(design, each("", filming)) == CommandResult { stdout, stderr }
  })
}

test "a title with a box gets a warning" with scenarios {
  design = Design { ..channel, title: "Ice 🧊 氷" }
  with_tool(() => {
    expect run_scene(design, each("", filming)) == CommandResult {
      stdout: "Time step: 0.328 s\nBuoy: arrives at 6.89 s (step 21), highest 1.27 m\n",
      stderr: warned_of(["title: U+1F9CA is drawn as a box"]),
    }
  })
}

test "a splash that's too quick gets a warning, until it has the period that's given"
    with scenarios {
  coarse = Design {
    ..channel,
    cell_size: 50.0,
    duration: 60.0,
    splashes: [Ice { ..block, volume: 5000.0, period: 6.39 }],
    depths: depths_of([(".", 100.0), ("~", 100.0), ("s", 10.0)]),
  }

  var slowed = copy coarse
  slowed.splashes[0].period = 15.97
  with_tool(() => {
    expect run_scene(coarse) == CommandResult {
      stdout: "Time step: 1.04 s\nBuoy: arrives at 18.7 s (step 18), highest 1.22 m\n",
      stderr: warned_of([too_quick(0, "15.97")]),
    }

    expect run_scene(slowed).stderr == ""
  })
}

test "a splash in the shallows gets a warning, and so does a deep one with a marker there"
    with scenarios {
  design = Design {
    ..channel,
    splashes: [block, Ice { ..block, column: 18, time: 5.0 }],
    map: between_cliffs(["*..........sssssssss"]),
  }

  with_tool(() => {
    expect run_scene(design) == CommandResult {
      stdout: "Time step: 0.328 s\nBuoy: arrives at 7.55 s (step 23), highest 2.32 m\n",
      stderr: warned_of([too_quick(0, "10.10"), too_quick(1, "10.10")]),
    }
  })
}

test "a splash is judged by the shallowest marker in its water, and not by one in a tarn"
    with scenarios {
  design = Design {
    duration: 20.0,
    frames: 2,
    arrival_height: 0.05,
    splashes: [
      Ice { column: 1, row: 0, time: 0.0, volume: 400.0, period: 8.0 },
      Ice { column: 2, row: 1, time: 5.0, volume: 400.0, period: 10.1 },
    ],
    markers: [marker_at("Buoy", 8, 1), marker_at("Pier", 16, 0), marker_at("Tarn", 4, 3)],
    depths: depths_of([(".", 40.0), ("s", 10.0), ("t", 4.0)]),
    map: [
      "..............ssss",
      "..............ssss",
      "##################",
      "###tttt###########",
    ],
  }

  stdout = """
    Time step: 0.328 s
    Buoy: arrives at 5.25 s (step 16), highest 0.709 m
    Pier: arrives at 10.5 s (step 32), highest 0.546 m
    Tarn: no arrival, highest 0 m

    """
  stderr = warned_of([too_quick(0, "10.10")])
  with_tool(() => { expect run_scene(design) == CommandResult { stdout, stderr } })
}

test "a splash is judged by a marker that only the sea joins to it" with scenarios {
  design = Design {
    duration: 30.0,
    frames: 2,
    arrival_height: 0.05,
    splashes: [Ice { column: 1, row: 1, time: 0.0, volume: 900.0, period: 8.0 }],
    markers: [marker_at("Over the sea", 12, 1)],
    depths: depths_of([(".", 40.0), ("~", 40.0), ("s", 10.0)]),
    map: List.filled(3, "......~~~~ssss"),
  }

  with_tool(() => {
    expect run_scene(design) == CommandResult {
      stdout: "Time step: 0.328 s\nOver the sea: arrives at 8.86 s (step 27), highest 0.264 m\n",
      stderr: warned_of([too_quick(0, "10.10")]),
    }
  })
}

test "ice that falls where all the water is open sea gets a warning" with scenarios {
  design = Design {
    duration: 20.0,
    frames: 2,
    arrival_height: 0.05,
    splashes: [Ice { column: 1, row: 2, time: 1.0, volume: 400.0 }],
    markers: [marker_at("Buoy", 15, 2)],
    depths: depths_of([("~", 40.0)]),
    map: between_cliffs(List.filled(3, "*~~~~~~~~~~~~~~~~~~~")),
  }

  with_tool(() => {
    expect run_scene(design, each("", filming)) == CommandResult {
      stdout: "Time step: 0.328 s\nBuoy: no arrival, highest 0.00474 m\n",
      stderr: warned_of([in_open_sea(0)]),
    }
  })
}

test "a splash in the sea is warned of even after the end, and one that only covers sea isn't"
    with scenarios {
  design = Design {
    duration: 20.0,
    frames: 2,
    arrival_height: 0.05,
    splashes: [
      Ice { column: 9, row: 1, time: 0.0, volume: 400.0, period: 8.0, radius: 20.0 },
      Ice { column: 10, row: 1, time: 50.0, volume: 400.0, period: 4.0 },
    ],
    markers: [marker_at("Buoy", 2, 1)],
    depths: depths_of([(".", 40.0), ("~", 40.0)]),
    map: List.filled(3, "..........~~~~~~~~~~"),
  }

  with_tool(() => {
    expect run_scene(design) == CommandResult {
      stdout: "Time step: 0.328 s\nBuoy: arrives at 5.25 s (step 16), highest 0.145 m\n",
      stderr: warned_of([too_quick(1, "5.05"), in_open_sea(1)]),
    }
  })
}

// The channel, with this many cells of sea and then a cliff.
fn closed_channel(sea_cells: Size) -> Design {
  Design { ..channel, map: between_cliffs(["*...................{"~".repeat(sea_cells)}#"]) }
}

test "15 cells of sea before a cliff get a warning, and 16 don't" with scenarios {
  stdout = "Time step: 0.328 s\nBuoy: arrives at 6.89 s (step 21), highest 1.28 m\n"
  stderr = warned_of([too_thin(20, 1)])
  with_tool(() => {
    expect run_scene(closed_channel(sea_cells: 15)) == CommandResult { stdout, stderr }
    expect run_scene(closed_channel(sea_cells: 16)) == CommandResult { stdout }
  })
}

const troubled_channel = Design {
  ..closed_channel(sea_cells: 5),
  title: "氷",
  splashes: [Ice { ..block, period: 2.0 }],
  markers: [marker_at("ж", 12, 1)],
}

test "the warnings come in order, and change no frame and nothing that's printed" with scenarios {
  scene = troubled_channel.scene()
  stdout = report.summary(scene, simulation.survey(scene))
  stderr = warned_of([
    "title: U+6C37 is drawn as a box",
    "markers[0]: U+0436 is drawn as a box",
    too_quick(0, "5.05"),
    too_thin(20, 1),
  ])
  with_tool(() => {
    for options in ["", filming] {
      expect run_scene(troubled_channel, options) == CommandResult { stdout, stderr }
    }

    check_saved_frames(scene, Layout.of_width(scene, 320))
  })
}

test "a screen changes no arrival, height or warning" with scenarios {
  with_tool(() => {
    plain = run_scene(troubled_channel)
    shown = run_scene(troubled_channel, "--screen 480x480 {each("", "--out film")}")
    expect (shown.exit_code, shown.stderr) == (0, plain.stderr)
    expect shown.stdout.strip_prefix(plain.stdout) is some(rest) and rest.lines().size == 1
  })
}

test "a scene that's refused gets only its refusal" with scenarios {
  var on_land = copy troubled_channel
  on_land.markers[0].column = 0
  with_tool(() => {
    expect run_scene(on_land)
      == CommandResult { exit_code: 2, stderr: "ripples: markers[0]: column 0, row 1 is on land\n" }
  })
}
