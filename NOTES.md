# Notes

## Open questions about the spec
- **Does a trough count as passing the chosen height?** Here it doesn't. A marker has to rise above
  the height, and exactly reaching it isn't enough.
- **Does water that touches only at a corner connect?** Here it doesn't, so a diagonal line of land
  seals a lake.
- **May ice fall into a sealed lake?** Here it may, and those waves stay in the lake.

## Rules that must always hold
1. Waves never cross land, and never enter a sealed lake.
2. The calculation never blows up: the time step is short enough for the deepest water.
3. A marker's arrival is the first step at which it's above the chosen height. If it never is, it
   has no arrival.
4. Waves slow down in shallows, bounce off cliffs and die away in the open sea.
5. Nothing moves before the first ice falls.
6. A frame shows the same traces and arrivals that were measured, and none before its time.
