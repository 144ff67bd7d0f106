# Reviews

## 2027-01-08, at 8f90839

One small bug, in the frames. No wrong arrival, wave across land, panic or lost data was found.

### Tried, on the built program
- About 600 random scenes against a separate rewrite of the same model, with lakes, spits, seas,
  overlapping splashes, and radii at exact ties. All 4,792 markers agreed in arrival and highest.
- 500 scenes with numbers from 0.001 to a billion, maps one cell thin and up to 12 markers, on screens
  of many shapes. Frame sizes and the caption's ticks, bar and depths were right, nothing touched a
  frame's edge, no screen changed an answer, and each period that a warning gave, up to a billion,
  ended it. I looked at five other frames by eye.
- Odd radii and names, repeated fields, and a scene that's cut short, doubled, piped or not UTF-8.
- Links and lookalike names in the frames' folder, a killed run, two runs at once and a full output.
- 900,000 steps, a million cells, 100,000 splashes, 1,000 markers and the largest frames. The heights
  stayed bounded, and no run took over 15 s.

### Bug
1. **Ice that falls exactly at a frame's time is sometimes drawn a frame late.** Run this with `--out`:

   ```json
   {"cell_size": 10, "duration": 100, "frames": 100, "arrival_height": 0.05,
    "splashes": [{"column": 1, "row": 0, "time": 29, "volume": 400, "period": 8}],
    "markers": [{"name": "Buoy", "column": 4, "row": 0}], "depths": {".": 40}, "map": ["....."]}
   ```

   frame-0029.ppm, whose clock reads 29.0 s, should have the block of ice and its triangle. README.md
   marks a splash "once its ice has fallen", and ice at 27, 28 or 30 s is on frame 27, 28 or 30. But
   both first show on frame 30. Ice at 57 or 58 s is a frame late too. No arrival is affected.

### For the owner to decide
The cells here are 10 m wide and 40 m deep unless it says otherwise, and places are (column, row).
None of these gets a warning.

1. **A thin sea at the map's edge echoes waves that meet it at a slant,** though NOTES.md says that it
   "works fully" there. Take 400 by 200 cells with one row of `~` below them, and 20,000 m³ at
   (150, 189) with a period of 8 s. By 85 s, a marker at (250, 194) has reached 0.421 m. If the water
   goes on for 200 more rows instead, it's 0.718 m, and with 16 rows of sea it's 0.855 m.
2. **One cell on the map's edge silences the thin-sea warning.** In a channel 40 cells wide, a wave
   reads 1.37 m before open sea, and 2.46 m before five cells of sea and a cliff, which is warned of.
   Add one `~` that joins that sea to the edge, and the warning goes, but the wave is still 2.42 m.
3. **Shallows that are too coarse for the waves give quite wrong heights,** and not just a ragged
   look. Take 161 by 161 cells that are 4 m deep, with one of 40 m at (80, 80), and 4,000 m³ there
   with a period of 5.05 s. Markers at (130, 80) and (110, 120) are both 500 m away, and by 110 s
   they read 0.138 m and 0.535 m.
4. **A wide splash that gets around a spit's tip lifts all the water behind it at once.** This bears
   on the open question in NOTES.md. Take 30 by 10 cells with rock from (0, 5) to (21, 5), and
   4,000 m³ at (4, 4) at 1 s with a period of 8 s. A marker at (4, 6) passes 0.05 m at 16.4 s with a
   radius of 181, and at 3.61 s with 182.
5. **The example shows visitors `HIGHEST 0.000000000000 M`,** in shrunken digits, while the faint
   ripple is ahead of the wave. By the printed heights, that's on 62 of its 275 frames: 48 to 64, and
   81 to 125. With a duration of 80 it's printed too, for the pier and the buoy.
6. **Land that's thinner than a pixel can vanish.** On a map of 3,000 by 300, a wall down column 1500
   isn't drawn at the default width, though it stops the waves. One down column 1501 is drawn.
7. **Two runs at once into one folder both exit with 0, and leave one mixed film.** Mine had 100
   frames of one scene, and then 32 of the other.
