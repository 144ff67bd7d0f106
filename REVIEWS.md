# Reviews

## 2027-01-08, at 8f90839

One small bug, in the frames. No wrong arrival, wave across land, panic or lost data was found.

### Tried, on the built program
- About 600 random scenes against a separate rewrite of the same model, with lakes, spits, seas,
  overlapping splashes, and radii at exact ties. All 4,792 markers agreed in arrival and highest.
- 500 scenes with numbers from 0.001 to a billion, maps one cell thin and up to 12 markers, on screens
  of many shapes. Frame sizes and the caption's ticks, bar and depths were right, nothing touched a
  frame's edge, no screen changed an answer, and each period that a warning gave, up to a billion,
  ended it. I looked at five other frames by eye.
- Odd radii and names, repeated fields, and a scene that's cut short, doubled, piped or not UTF-8.
- Links and lookalike names in the frames' folder, a killed run, two runs at once and a full output.
- 900,000 steps, a million cells, 100,000 splashes, 1,000 markers and the largest frames. The heights
  stayed bounded, and no run took over 15 s.

### Bug
1. **Ice that falls exactly at a frame's time is sometimes drawn a frame late.** Run this with `--out`:

   ```json
   {"cell_size": 10, "duration": 100, "frames": 100, "arrival_height": 0.05,
    "splashes": [{"column": 1, "row": 0, "time": 29, "volume": 400, "period": 8}],
    "markers": [{"name": "Buoy", "column": 4, "row": 0}], "depths": {".": 40}, "map": ["....."]}
   ```

   frame-0029.ppm, whose clock reads 29.0 s, should have the block of ice and its triangle. README.md
   marks a splash "once its ice has fallen", and ice at 27, 28 or 30 s is on frame 27, 28 or 30. But
   both first show on frame 30. Ice at 57 or 58 s is a frame late too. No arrival is affected.

### For the owner to decide
The cells here are 10 m wide and 40 m deep unless it says otherwise, and places are (column, row).
None of these gets a warning.

1. **A thin sea at the map's edge echoes waves that meet it at a slant,** though NOTES.md says that it
   "works fully" there. Take 400 by 200 cells with one row of `~` below them, and 20,000 m³ at
   (150, 189) with a period of 8 s. By 85 s, a marker at (250, 194) has reached 0.421 m. If the water
   goes on for 200 more rows instead, it's 0.718 m, and with 16 rows of sea it's 0.855 m.
2. **One cell on the map's edge silences the thin-sea warning.** In a channel 40 cells wide, a wave
   reads 1.37 m before open sea, and 2.46 m before five cells of sea and a cliff, which is warned of.
   Add one `~` that joins that sea to the edge, and the warning goes, but the wave is still 2.42 m.
3. **Shallows that are too coarse for the waves give quite wrong heights,** and not just a ragged
   look. Take 161 by 161 cells that are 4 m deep, with one of 40 m at (80, 80), and 4,000 m³ there
   with a period of 5.05 s. Markers at (130, 80) and (110, 120) are both 500 m away, and by 110 s
   they read 0.138 m and 0.535 m.
4. **A wide splash that gets around a spit's tip lifts all the water behind it at once.** This bears
   on the open question in NOTES.md. Take 30 by 10 cells with rock from (0, 5) to (21, 5), and
   4,000 m³ at (4, 4) at 1 s with a period of 8 s. A marker at (4, 6) passes 0.05 m at 16.4 s with a
   radius of 181, and at 3.61 s with 182.
5. **The example shows visitors `HIGHEST 0.000000000000 M`,** in shrunken digits, while the faint
   ripple is ahead of the wave. By the printed heights, that's on 62 of its 275 frames: 48 to 64, and
   81 to 125. With a duration of 80 it's printed too, for the pier and the buoy.
6. **Land that's thinner than a pixel can vanish.** On a map of 3,000 by 300, a wall down column 1500
   isn't drawn at the default width, though it stops the waves. One down column 1501 is drawn.
7. **Two runs at once into one folder both exit with 0, and leave one mixed film.** Mine had 100
   frames of one scene, and then 32 of the other.

## 2027-01-08, at 810c616

No new bug was found. The code hasn't changed since the review above, so its bug and gaps still stand.

### Tried, on the built program
- The model against itself and against physics: slanting channels, waves that meet the sea head on,
  a much deeper lake, and the example on finer grids. In 200 random scenes, no answer changed when a
  splash and a marker swapped places, or when a wide splash was split into two halves.
- Pixels: no wave showed beyond a diagonal wall, at 0.7 to 9.6 pixels to a cell. A frame was the same
  on one core, and in a film with three times the frames. By eye, I checked the letters and signs,
  water that touches at a corner, 12 markers, badges at each edge and small frames.
- About 30 command lines, with options reordered or repeated, and odd folders for `--out`. About 30
  scene files, with a byte order mark, UTF-16, repeated depths, odd numbers and control characters.
- Scenes of an hour or more, 10,001 frames, 200 wide splashes on a million cells, and a failed save.

### For the owner to decide
The cells are 10 m wide and 40 m deep, places are (column, row), and the arrival height is 0.05 m,
except in the example. The first five exit with 0 and get no warning.

1. **Waves are late in a narrow channel that runs at a slant.** Make row `r` water in just columns
   `r` to `r + 2`, which is 21 m wide, and drop 1,200 m³ at (21, 20) at 0 s with a period of 16 s. A
   marker at (162, 161), 1,994 m away, arrives at 125.3 s. Along a straight channel 20 m wide, 1,990 m
   takes 103.0 s. With seven cells to a row the slant takes 112.2 s, and with two it takes 144.1 s.
2. **The example's heights depend on its grid.** Split each of its cells into 5 by 5 cells of 4 m.
   The cove's highest goes from 1.85 m to 1.46 m, and the buoy's from 0.183 m to 0.300 m. A split into
   3 by 3 gives 1.43 m and 0.291 m. The arrivals move by 2.3 s at most.
3. **Without `--screen`, a badge at the map's side is cut off.** On 240 by 60 cells at the default
   width, a marker at (239, 10) loses nearly half its badge and part of its number. Ice in column 0 is
   cut too. NOTES.md promises that nothing is cut off only on a screen.
4. **A map whose water is all `~` swallows its waves,** and `~` is an easy choice for water. With all
   the example's water as `~`, no marker has an arrival. Such a scene also gets slow once it's calm.
   On 400 by 400 cells, with 4,000 m³ in the middle and a period of 8 s, a duration of 3,600 s takes
   114 s to run, against 11 s with `.`. Maps with some other water beside the sea weren't slow.
5. **On a map of only a few rows, even a wide sea echoes waves that meet it head on.** Take one row of
   100 `.` and 100 `~`, and 400 m³ at (0, 0) with a period of 8 s. A marker at (96, 0) reaches 1.36 m.
   With a row of rock on each side it's 1.09 m, as it is if the water goes on.
6. **A save that fails leaves no film.** I saved the example's 275 frames, and ran it again with files
   limited to less than a frame. It exits with 3, and the folder is empty. README.md does say that
   old frames are removed.
7. **A scene that's a link is refused if `--out` is the link's own folder.** With `scene.json` a link
   to a file elsewhere, `scene.json --out .` exits with 2 and "access is denied", after advice about
   package.stet. With `--out film` it plays.
