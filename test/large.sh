#!/bin/sh
# Plays a map of a million cells, with a wall down its middle, through the built program.
set -eu

awk 'BEGIN {
  for (i = 0; i < 499; i++) half = half "."
  print "{\"cell_size\": 10, \"duration\": 100, \"frames\": 2, \"arrival_height\": 0.5,"
  print "\"splashes\": [{\"column\": 498, \"row\": 500, \"time\": 0, \"volume\": 50000, \"period\": 8}],"
  print "\"markers\": [{\"name\": \"Open\", \"column\": 338, \"row\": 500},"
  print "{\"name\": \"Walled\", \"column\": 500, \"row\": 500}],"
  print "\"depths\": {\".\": 40.775, \"~\": 40.775}, \"map\": ["
  for (i = 1; i <= 1000; i++) print "\"" half "#" half "~\"" (i < 1000 ? "," : "]}")
}' > large.json

"$PROGRAM" large.json --out frames --width 1920 > printed

# 1600 m at 20 m/s takes 80 s, and then the water has to rise.
grep -Eq '^Open: arrives at 8[0-2]\.' printed
grep -q '^Walled: no arrival, highest 0 m$' printed
[ -s frames/frame-0002.ppm ]

# The largest screen changes no arrival, and its frames are whole.
"$PROGRAM" large.json --out frames --screen 4096x4096 > captioned
sed '$d' captioned | cmp - printed
tail -n 1 captioned | grep -q '^Screen: 4096 by 4096, .* every 20 s, bar of 2000 m, depths 40.775 to 40.775 m$'
[ "$(head -n 2 frames/frame-0002.ppm | tail -n 1)" = "4096 4096" ]
[ "$(wc -c < frames/frame-0002.ppm)" -eq $((17 + 3 * 4096 * 4096)) ]

# The largest radius shares the ice among all 499,000 cells on its own side of the wall. That's 1 m
# for each, and the highest bob, at 12 s, overshoots it by half.
sed -e 's/"volume": 50000/"volume": 49900000, "radius": 1000000000/' \
  -e 's/"duration": 100/"duration": 15/' large.json > wide.json
"$PROGRAM" wide.json > printed
grep -q '^Open: arrives at 3\.25 s (step 10), highest 1\.51 m$' printed
grep -q '^Walled: no arrival, highest 0 m$' printed
