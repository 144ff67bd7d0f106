# Notes

## Rules that must always hold
1. Waves never cross land, and never enter a sealed lake. A sealed lake has no effect on the waves
   outside it, except that its depth may set the time step, and a marker in it never affects the
   warning for a splash outside it. Water doesn't connect at a corner, so a diagonal line of land
   seals a lake. Ice may fall into a lake, and those waves stay in it. All this holds whatever a
   splash's radius.
2. The calculation never blows up: the time step is short enough for the deepest water.
3. A marker's arrival is the first step at which it's above the chosen height. If it never is, it
   has no arrival. A trough isn't an arrival, and nor is exactly reaching the height. An arrival is
   never held back, however small the height.
4. Waves slow down in shallows, bounce off cliffs and die away in the open sea. A cliff reflects,
   even behind sea.
5. A splash pushes aside its whole volume, no more and no less, whatever its radius. With no radius,
   it raises only its own cell.
6. Nothing moves before the first ice falls, and no frame shows a splash's waves before its own ice
   falls. Ice and its triangle first show on the first frame at or after its time. Frame n is at
   n × duration ÷ frames, and a tie goes by the decimals in the scene.
7. A frame shows the same traces and arrivals that were measured. It shows no trace, arrival or
   highest height before its time.
8. The number of frames, their width and a screen never change an arrival, a height or a warning.
9. The scales tell the truth, to a pixel: equal heights are drawn equal on every chart, no trace
   leaves its chart, and the bar and the ticks measure what they say. On a screen, each frame has the
   size and the scales that the `Screen:` line gives.
10. A frame's edge never cuts a badge or a block of ice, at any width, and on a screen it cuts nothing
    at all. Each badge and block is over its own cell, so a badge may cover ice or an earlier badge.
11. On a screen the whole map shows, with square cells, never turned. On 1920x1080 and 1080x1920, it's
    at least three fifths as wide as it would be with the screen to itself.
12. On a screen the title, clock, map, charts, axis, bar and key never overlap, and nor do their
    labels. Only badges and ice are drawn over the map.
13. On a screen, capitals are at least a ninetieth of the shorter side high. Only a title over 40
    characters, a name over 20 or a number over seven digits may shrink further.
14. A warning never changes standard output, a frame or the exit code. A title or a name gets one
    exactly when it's drawn with a box. The only others are for a splash that's too quick or in the
    open sea, and for a thin sea. A scene that's refused gets only its refusal.
15. Using the period that a warning gives ends that warning. The exception is a period of over a
    billion seconds, as with cells some 10,000 km wide: the warning still gives it, though a scene
    that uses it is refused.

## Other rules that a user would notice
- Sizes, depths, volumes, periods, the duration and the arrival height must be from 0.001 to a
  billion. A splash's time is from 0 to a billion. A splash after the scene's end never happens.
- A tie with a splash's radius or with a round number goes by the decimals in the scene. With cells
  of 0.1 m, a radius of 0.3 m reaches the third cell, and 20 cells get a bar of 0.5 m. A number with
  over 15 significant digits may be rounded as it's read, before any tie is judged.
- A scene is refused if it has an unknown field, rows of unequal width or no water. It may have no
  splashes or no markers.
- The time step lets a wave cross 0.65 of a cell in the deepest water.
- Step 0 is the calm start, and no arrival is after the scene's end.
- A frame that falls between two steps shows a blend of them, without the ice that has yet to fall.
- The sea's damping builds up over 16 cells from the nearest other water, counted by sea and never
  across land. A thinner sea at the map's edge lets most of a wave out only if it comes head on.
- A time is printed and drawn with three significant digits, or as many more as it takes to tell one
  step from the next.
- The water's shading is scaled to the arrival height.
- Where the ticks' labels would crowd, only every second or third tick has one. The axis's end is
  labelled with the duration if there's room.
- On a screen, the charts go below the map if that leaves it just as large as beside. They grow into
  the room that the map can't use.
- A character that's drawn as several letters, as ß is, counts as one. A text with those is made
  narrower to fit, and not lower.
- Over 12 markers is refused with `--screen` even if no frames are saved.
- The slash in ≠, ≮ or ≯ isn't left off as an accent, so those are drawn as boxes. One that's
  written as an accent of its own, U+0338, is left off.
- Warnings come before the scene plays: the title, the markers in order, the splashes in order, and
  then the thin seas by their first cells, reading row by row. A splash's warning for being too
  quick comes just before its warning for falling in the open sea.
- A splash that's too quick is warned of even if it falls after the scene's end. A marker that water
  joins to it counts even if the waves don't get there in time.
- On a map with more cells than the frame has pixels, a thin strip of land may not show, though it
  still stops the waves.
- The hills and the ice are decoration, and don't affect the waves.
- The frames that are removed from the folder are the files named `frame-`, four or more digits and
  `.ppm`. The arrivals are printed only after every new frame is saved.
