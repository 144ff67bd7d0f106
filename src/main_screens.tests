// What the command prints, saves and refuses with --screen.
import server/scenarios { CommandResult }
import ./main { check_saved_frames, run_scene, saved_frames, warned_of, with_tool }
import ./samples { Design, Ice, depths_of, marker_at }
import ./screen { Screen }
import ./warnings { too_quick }

// The scene that README.md shows, with fewer frames.
const readme_scene = Design {
  title: "A small cove",
  duration: 30.0,
  frames: 3,
  arrival_height: 0.05,
  splashes: [Ice { column: 2, row: 2, time: 1.0, volume: 400.0 }],
  markers: [marker_at("Buoy", 15, 2), marker_at("Lake", 9, 6)],
  depths: depths_of([(".", 40.0), ("s", 10.0), ("~", 40.0)]),
  map: [
    "##################~~",
    "**................~~",
    "**................~~",
    "**....sssss.......~~",
    "###sssssssssss####~~",
    "####################",
    "#######sssss########",
  ],
}

test "a screen's frames have its size, and the scales of the caption that's printed last"
    with scenarios {
  set_time_limit(120s)
  scene = readme_scene.scene()
  stdout = """
    Time step: 0.328 s
    Buoy: arrives at 9.52 s (step 29), highest 0.394 m
    Lake: no arrival, highest 0 m
    Screen: 1920 by 1080, heights to 0.5 m, ticks every 5 s, bar of 50 m, depths 10 to 40 m

    """
  with_tool(() => {
    expect run_scene(readme_scene, "--screen 1920x1080 --out film") == CommandResult { stdout }
    expect saved_frames(3).all(frame => frame.starts_with("P6\n1920 1080\n255\n"))
    check_saved_frames(scene, Screen { width: 1920, height: 1080 }.layout_for(scene))
  })
}

test "the caption is printed without frames too, and its heights allow for a deep trough"
    with scenarios {
  design = Design {
    ..readme_scene,
    duration: 40.0,
    splashes: [Ice { column: 2, row: 2, time: 0.0, volume: 1200.0, period: 6.0 }],
    markers: [marker_at("Buoy", 14, 1)],
  }

  stdout = """
    Time step: 0.328 s
    Buoy: arrives at 6.89 s (step 21), highest 0.919 m
    Screen: 801 by 601, heights to 2 m, ticks every 5 s, bar of 50 m, depths 10 to 40 m

    """
  with_tool(() => {
    expect run_scene(design, "--screen 801x601") == CommandResult { stdout }
  })
}

test "the caption is printed without markers too, and an exact tie meets each limit"
    with scenarios {
  design = Design {
    cell_size: 0.1,
    duration: 0.8,
    frames: 1,
    arrival_height: 0.05,
    depths: depths_of([(".", 0.3)]),
    map: List.filled(2, ".".repeat(20)),
  }

  stdout = """
    Time step: 0.0379 s
    Screen: 1440 by 480, heights to 0.05 m, ticks every 0.1 s, bar of 0.5 m, depths 0.3 to 0.3 m

    """
  with_tool(() => {
    expect run_scene(design, "--screen 1440x480 --out film") == CommandResult { stdout }
    expect saved_frames(1)[0].starts_with("P6\n1440 480\n")
  })
}

// A channel that runs down the map, with twelve floats in it and a tarn beside it.
const long_channel = Design {
  cell_size: 12.5,
  duration: 41.0,
  frames: 2,
  arrival_height: 0.1,
  splashes: [
    Ice { column: 1, row: 1, time: 0.0, volume: 3000.0, period: 9.0 },
    Ice { column: 1, row: 1, time: 20.0, volume: 1000.0, period: 9.0 },
  ],
  markers: List.filled_by(12, index => marker_at("Float {index + 1}", 1, 3 + 2 * index)),
  depths: depths_of([(".", 40.0), ("s", 12.5), ("~", 60.0), ("l", 2.25), ("x", 300.0)]),
  map: ["#*###"]
    + List.filled(14, "#.###")
    + List.filled(2, "#s#l#")
    + List.filled(13, "#.###")
    + List.filled(2, "#~###"),
}

const long_channel_summary = """
  Time step: 0.335 s
  Float 1: arrives at 2.34 s (step 7), highest 5.47 m
  Float 2: arrives at 3.35 s (step 10), highest 5.50 m
  Float 3: arrives at 4.69 s (step 14), highest 6.05 m
  Float 4: arrives at 6.03 s (step 18), highest 6.92 m
  Float 5: arrives at 7.03 s (step 21), highest 5.04 m
  Float 6: arrives at 8.37 s (step 25), highest 5.86 m
  Float 7: arrives at 9.71 s (step 29), highest 9.25 m
  Float 8: arrives at 12.1 s (step 36), highest 5.48 m
  Float 9: arrives at 13.1 s (step 39), highest 5.50 m
  Float 10: arrives at 14.4 s (step 43), highest 5.52 m
  Float 11: arrives at 15.7 s (step 47), highest 5.26 m
  Float 12: arrives at 16.7 s (step 50), highest 5.11 m

  """

// The seventh float is in the shallows. The tarn is shallower still, but it's sealed off.
const long_channel_warnings = warned_of([too_quick(0, "11.29"), too_quick(1, "11.29")])

test "a screen holds twelve markers" with scenarios {
  set_time_limit(120s)
  caption =
    "Screen: 1080 by 1920, heights to 10 m, ticks every 10 s, bar of 100 m, depths 2.25 to 60 m\n"
  with_tool(() => {
    expect run_scene(long_channel, "--screen 1080x1920 --out film")
      == CommandResult { stdout: long_channel_summary + caption, stderr: long_channel_warnings }
    expect saved_frames(2).all(frame => frame.starts_with("P6\n1080 1920\n"))
  })
}

fn with_marker_in_tarn(name: Str) -> Design {
  Design { ..long_channel, markers: long_channel.markers + [marker_at(name, 3, 15)] }
}

test "thirteen markers are refused on a screen, with no warning, and old frames are left alone"
    with scenarios {
  with_tool(() => {
    expect run_scene(with_marker_in_tarn("Tarn"), "--out film") == CommandResult {
      stdout: long_channel_summary + "Tarn: no arrival, highest 0 m\n",
      stderr: long_channel_warnings,
    }

    frames = saved_frames(2)
    for design in [with_marker_in_tarn("Tarn"), with_marker_in_tarn("ж")] {
      for options in ["--screen 1920x1080 --out film", "--screen 1920x1080"] {
        expect run_scene(design, options)
          == CommandResult { exit_code: 2, stderr: "ripples: markers: a screen holds 12 at most\n" }
      }
    }

    expect saved_frames(2) == frames
  })
}

test "a screen that's out of range or misspelled is refused by name, and so is a width beside one"
    with scenarios {
  with_tool(() => {
    for value in [
      "1441x480",
      "480x1441",
      "479x480",
      "480x479",
      "4097x4096",
      "4096x4097",
      "1920",
      "1920x",
      "x1080",
      "1920X1080",
      "1920x1080x1",
      "1920.0x1080",
      "+1920x1080",
      "-1920x1080",
      "99999999999999999999x1080",
      "1920x1080 --width 960",
    ] {
      result = run_scene(readme_scene, "--screen {value}")
      expect (result.exit_code, result.stdout) == (2, "") and result.stderr.contains("--screen")
    }
  })
}
