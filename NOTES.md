# Notes

## Open questions about the spec
- **Does a trough count as passing the chosen height?** Here it doesn't. A marker has to rise above
  the height, and exactly reaching it isn't enough.
- **Does water that touches only at a corner connect?** Here it doesn't, so a diagonal line of land
  seals a lake.
- **May ice fall into a sealed lake?** Here it may, and those waves stay in the lake.
- **Should a thin sea that ends at a cliff still soak waves up?** Here the cliff wins. Five cells of
  sea let a wave reach it at 94% of its height, ten at 64% and sixteen at 17%. The alternative is to
  treat such a cliff as more sea, or to refuse the map.
- **Should a splash that's too quick for the grid be refused?** Here it's played with no warning. With
  waves two cells long, two markers at the same distance read 0.12 m and 1.25 m.
- **Should an arrival be held back until a real wave could be there?** Here it isn't, since the spec
  says the first step. With an arrival height of 1 mm and a wave of 16 m, it's 2.7 s early in 40 s.
- **Should names have more characters?** Here Ŋ, Đ, Ŧ, Ł, Œ, double quotes, `;`, `#`, `%` and `°` are
  among those drawn as boxes, with no warning.

## Rules that must always hold
1. Waves never cross land, and never enter a sealed lake. A sealed lake has no effect on the waves
   outside it, except that its depth may set the time step.
2. The calculation never blows up: the time step is short enough for the deepest water.
3. A marker's arrival is the first step at which it's above the chosen height. If it never is, it
   has no arrival.
4. Waves slow down in shallows, bounce off cliffs and die away in the open sea.
5. Nothing moves before the first ice falls, and no frame shows a splash before its own ice falls.
6. A frame shows the same traces and arrivals that were measured, and none before its time.

## Other rules that a user would notice
- Sizes, depths, volumes, periods, the duration and the arrival height must be from 0.001 to a
  billion. A splash's time may also be 0. A splash after the scene's end never happens.
- A scene is refused if it has an unknown field, rows of unequal width or no water. It may have no
  splashes or no markers.
- The time step lets a wave cross 0.65 of a cell in the deepest water, even if that's in a lake. The
  number of frames and their width never change an arrival.
- Step 0 is the calm start. The last frame is at the scene's end, and no arrival is after that.
  A frame that falls between two steps shows a blend of them, without the ice that has yet to fall.
- Only the open sea takes energy from the waves, so a closed basin never calms down. Its damping
  builds up over 16 cells from the nearest other water, counted by sea and never across land. A
  thinner sea works fully only at the map's edge.
- The waves are linear: they never break, and a trough may be lower than the bed.
- A time is printed and drawn with three significant digits, or as many more as it takes to tell one
  step from the next.
- Each marker's chart has its own scale. The water's shading is scaled to the arrival height.
- Names are drawn in Latin capitals, with the common accents. A rarer accent is left off. Any other
  character is drawn as a box.
- On a map with more cells than the frame has pixels, a thin strip of land may not show, though it
  still stops the waves.
- The hills and the ice are decoration, and don't affect the waves.
- The frames that are removed from the folder are the files named `frame-`, four or more digits and
  `.ppm`. The arrivals are printed only after every new frame is saved.
