# Notes

## Open questions about the spec
- **What should a warning say if no allowed period would do?** With cells some 10,000 km wide or
  more, the least period can be over a billion seconds. Here the warning still gives it, though a
  scene that uses it is refused.

## Rules that must always hold
1. Waves never cross land, and never enter a sealed lake. A sealed lake has no effect on the waves
   outside it, except that its depth may set the time step. Water doesn't connect at a corner, so a
   diagonal line of land seals a lake. Ice may fall into a lake, and those waves stay in it.
2. The calculation never blows up: the time step is short enough for the deepest water.
3. A marker's arrival is the first step at which it's above the chosen height. If it never is, it
   has no arrival. A trough isn't an arrival, and nor is exactly reaching the height. An arrival is
   never held back, however small the height.
4. Waves slow down in shallows, bounce off cliffs and die away in the open sea. A cliff reflects,
   even behind sea.
5. Nothing moves before the first ice falls, and no frame shows a splash before its own ice falls.
6. A frame shows the same traces and arrivals that were measured, and none before its time.
7. A warning never changes standard output, a frame or the exit code. Only a box, a splash that's
   too quick or a thin sea gets one, and a scene that's refused gets only its refusal.
8. A title or a name is warned of exactly when it's drawn with a box.
9. Using the period that a warning gives ends that warning.

## Other rules that a user would notice
- Sizes, depths, volumes, periods, the duration and the arrival height must be from 0.001 to a
  billion. A splash's time may also be 0. A splash after the scene's end never happens.
- A scene is refused if it has an unknown field, rows of unequal width or no water. It may have no
  splashes or no markers.
- The time step lets a wave cross 0.65 of a cell in the deepest water, even if that's in a lake. The
  number of frames and their width never change an arrival.
- Step 0 is the calm start. The last frame is at the scene's end, and no arrival is after that.
  A frame that falls between two steps shows a blend of them, without the ice that has yet to fall.
- Only the open sea takes energy from the waves, so a closed basin never calms down. Its damping
  builds up over 16 cells from the nearest other water, counted by sea and never across land. A
  thinner sea works fully only at the map's edge.
- The waves are linear: they never break, and a trough may be lower than the bed.
- A time is printed and drawn with three significant digits, or as many more as it takes to tell one
  step from the next.
- Each marker's chart has its own scale. The water's shading is scaled to the arrival height.
- The slash in ≠, ≮ or ≯ isn't left off as an accent, so those are drawn as boxes. One that's
  written as an accent of its own, U+0338, is left off.
- Warnings come before the scene plays: the title, the markers in order, the splashes in order, and
  then the thin seas by their first cells, reading row by row.
- A splash that's too quick is warned of even if it falls after the scene's end. Waves of exactly ten
  cells aren't too quick.
- On a map with more cells than the frame has pixels, a thin strip of land may not show, though it
  still stops the waves.
- The hills and the ice are decoration, and don't affect the waves.
- The frames that are removed from the folder are the files named `frame-`, four or more digits and
  `.ppm`. The arrivals are printed only after every new frame is saved.
