// What the command prints for splashes of any radius and at any time.
import server/scenarios { CommandResult }
import ./main { filming, run_scene, warned_of, with_tool }
import ./samples { Design, Ice, depths_of, marker_at }
import ./warnings { too_quick }

const open_water = Design {
  duration: 30.0,
  frames: 2,
  arrival_height: 0.1,
  markers: [marker_at("Under the ice", 6, 6), marker_at("Rim", 9, 10), marker_at("Buoy", 18, 6)],
  depths: depths_of([(".", 40.0), ("s", 10.0), ("~", 40.0)]),
  map: List.filled(13, "....................~~"),
}

fn wide_splash(radius: F64) -> Design {
  Design { ..open_water, splashes: [Ice { column: 6, row: 6, time: 0.0, volume: 9000.0, radius }] }
}

test "a wide splash is spread as far as its radius, and exactly that far counts" with scenarios {
  stdout = """
    Time step: 0.328 s
    Under the ice: arrives at 1.97 s (step 6), highest 1.81 m
    Rim: arrives at 2.30 s (step 7), highest 1.07 m
    Buoy: arrives at 6.23 s (step 19), highest 1.05 m

    """
  narrower = """
    Time step: 0.328 s
    Under the ice: arrives at 1.97 s (step 6), highest 2.08 m
    Rim: arrives at 2.30 s (step 7), highest 1.23 m
    Buoy: arrives at 6.23 s (step 19), highest 1.22 m

    """
  with_tool(() => {
    expect run_scene(wide_splash(radius: 50.0)) == CommandResult { stdout }
    expect run_scene(wide_splash(radius: 49.9)) == CommandResult { stdout: narrower }
  })
}

test "a radius that's 0, under a cell's width or left out covers one cell" with scenarios {
  design = Design {
    ..open_water,
    splashes: [
      Ice { column: 6, row: 6, time: 0.0, volume: 9000.0, radius: 0.0 },
      Ice { column: 9, row: 10, time: 6.0, volume: 3000.0, radius: 9.9 },
      Ice { column: 2, row: 2, time: 12.0, volume: 2000.0, radius: none },
    ],
  }

  stdout = """
    Time step: 0.328 s
    Under the ice: arrives at 0.656 s (step 2), highest 6.25 m
    Rim: arrives at 3.61 s (step 11), highest 1.06 m
    Buoy: arrives at 7.22 s (step 22), highest 2.47 m

    """
  with_tool(() => { expect run_scene(design) == CommandResult { stdout } })
}

const ice_front: List<Text> = List.filled(7, "**..................~~")

test "the glacier and what's off the map take no share of a splash" with scenarios {
  design = Design {
    ..open_water,
    splashes: [Ice { column: 2, row: 0, time: 0.0, volume: 3000.0, radius: 25.0 }],
    markers: [marker_at("Ice front", 2, 0), marker_at("Pier", 15, 6)],
    map: ice_front + ["#".repeat(22)],
  }

  stdout = """
    Time step: 0.328 s
    Ice front: arrives at 1.31 s (step 4), highest 3.54 m
    Pier: arrives at 7.88 s (step 24), highest 1.91 m
    Screen: 640 by 480, heights to 5 m, ticks every 5 s, bar of 50 m, depths 40 to 40 m

    """
  with_tool(() => {
    expect run_scene(design, "--out film --screen 640x480") == CommandResult { stdout }
  })
}

test "wide splashes add up where they overlap, and the shallows that they cover get no warning"
    with scenarios {
  design = Design {
    ..open_water,
    splashes: [
      Ice { column: 11, row: 3, time: 4.0, volume: 2000.0, radius: 20.0 },
      Ice { column: 8, row: 3, time: 0.0, volume: 4000.0, radius: 30.0 },
    ],
    markers: [marker_at("Between", 10, 3), marker_at("Cove", 0, 0), marker_at("Sea", 13, 3)],
    map: List.filled(7, "......sss...~~~~"),
  }

  stdout = """
    Time step: 0.328 s
    Between: arrives at 1.97 s (step 6), highest 0.951 m
    Cove: arrives at 5.25 s (step 16), highest 1.44 m
    Sea: arrives at 3.28 s (step 10), highest 0.528 m

    """
  stderr = warned_of([too_quick(1, "10.10")])
  with_tool(() => {
    expect run_scene(design) == CommandResult { stdout, stderr }

    // Now the first one covers shallows too.
    var wider = copy design
    wider.splashes[0].radius = 50.0
    expect run_scene(wider).stderr == stderr
  })
}

test "the largest radius raises a whole pool as one" with scenarios {
  design = Design {
    ..open_water,
    splashes: [Ice { column: 1, row: 1, time: 2.0, volume: 1000.0, radius: 1e9 }],
    markers: [marker_at("Near", 1, 1), marker_at("Far", 5, 4)],
    map: ["#######", "#.....#", "#.....#", "#.....#", "#.....#", "#######"],
  }

  stdout = """
    Time step: 0.328 s
    Near: arrives at 4.27 s (step 13), highest 0.753 m
    Far: arrives at 4.27 s (step 13), highest 0.753 m

    """
  with_tool(() => { expect run_scene(design) == CommandResult { stdout } })
}

test "a tie with the radius goes by the scene's decimals" with scenarios {
  design = Design {
    cell_size: 0.1,
    duration: 3.0,
    frames: 2,
    arrival_height: 0.005,
    splashes: [Ice { column: 4, row: 4, time: 0.0, volume: 0.01, period: 1.0, radius: 0.3 }],
    markers: [marker_at("Third cell", 7, 4), marker_at("Fourth cell", 8, 4)],
    depths: depths_of([(".", 0.4)]),
    map: List.filled(9, "..........."),
  }

  stdout = """
    Time step: 0.0328 s
    Third cell: arrives at 0.361 s (step 11), highest 0.0184 m
    Fourth cell: arrives at 0.427 s (step 13), highest 0.0202 m

    """
  with_tool(() => { expect run_scene(design) == CommandResult { stdout } })
}

test "a wide splash in a lake stays in it, though only a diagonal line seals it" with scenarios {
  design = Design {
    duration: 30.0,
    frames: 2,
    arrival_height: 0.05,
    splashes: [Ice { column: 1, row: 1, time: 1.0, volume: 60.0, radius: 100.0 }],
    markers: [marker_at("Lake", 2, 0), marker_at("Fjord", 2, 2)],
    depths: depths_of([(".", 40.0), ("l", 20.0)]),
    map: [
      "lll#......",
      "ll#.......",
      "l#........",
      "#.........",
    ],
  }

  stdout = """
    Time step: 0.328 s
    Lake: arrives at 4.27 s (step 13), highest 0.151 m
    Fjord: no arrival, highest 0 m

    """
  with_tool(() => { expect run_scene(design) == CommandResult { stdout } })
}

test "a marker behind a spit waits for the waves, though it's within the radius" with scenarios {
  water = ".".repeat(30)
  design = Design {
    duration: 40.0,
    frames: 2,
    arrival_height: 0.05,
    splashes: [Ice { column: 4, row: 4, time: 1.0, volume: 4000.0, radius: 40.0 }],
    markers: [marker_at("Before the spit", 4, 4), marker_at("Behind the spit", 4, 6)],
    depths: depths_of([(".", 40.0)]),
    map: List.filled(5, water) + ["######################........"] + List.filled(4, water),
  }

  stdout = """
    Time step: 0.328 s
    Before the spit: arrives at 2.63 s (step 8), highest 0.966 m
    Behind the spit: arrives at 21.7 s (step 66), highest 1.06 m

    """
  with_tool(() => { expect run_scene(design) == CommandResult { stdout } })
}

test "a negative radius is refused, and so is a splash on land whose radius reaches water"
    with scenarios {
  on_land = Design {
    ..open_water,
    splashes: [Ice { column: 1, row: 3, time: 0.0, volume: 9000.0, radius: 30.0 }],
    markers: [marker_at("Pier", 15, 6)],
    map: ice_front,
  }

  with_tool(() => {
    expect run_scene(wide_splash(radius: -1.0)) == CommandResult {
      exit_code: 2,
      stderr: "ripples: \"splashes[0].radius\": must be from 0 to 1000000000\n",
    }

    expect run_scene(on_land) == CommandResult {
      exit_code: 2,
      stderr: "ripples: splashes[0]: column 1, row 3 is on land\n",
    }
  })
}

test "ice at a frame's time, or just after one, arrives as any other does" with scenarios {
  one_block = Design {
    duration: 100.0,
    frames: 100,
    arrival_height: 0.05,
    splashes: [Ice { column: 1, row: 0, time: 29.0, volume: 400.0 }],
    markers: [marker_at("Buoy", 4, 0)],
    depths: depths_of([(".", 40.0)]),
    map: ["....."],
  }

  two_blocks = Design {
    ..one_block,
    duration: 6.3,
    frames: 9,
    splashes: [
      Ice { column: 1, row: 0, time: 2.1, volume: 400.0 },
      Ice { column: 7, row: 0, time: 4.201, volume: 400.0 },
    ],
    map: ["........."],
  }

  with_tool(() => {
    expect run_scene(one_block) == CommandResult {
      stdout: "Time step: 0.328 s\nBuoy: arrives at 31.8 s (step 97), highest 2.46 m\n",
    }

    expect run_scene(two_blocks, filming) == CommandResult {
      stdout: "Time step: 0.328 s\nBuoy: arrives at 4.92 s (step 15), highest 0.471 m\n",
    }
  })
}
