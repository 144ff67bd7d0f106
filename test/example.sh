#!/bin/sh
# Plays the README's example through the built program, and checks the frames that it saves.
set -eu

"$PROGRAM" "$(dirname "$0")/../examples/fjord.json" --out frames --width 320 > printed 2> warned
[ ! -s warned ]
diff - printed <<'END'
Time step: 0.379 s
Kayak cove: arrives at 41.7 s (step 110), highest 1.85 m
Tour boat: arrives at 63.3 s (step 167), highest 1.33 m
Sandvika pier: arrives at 114.0 s (step 301), highest 0.975 m
Sea buoy: arrives at 137.2 s (step 362), highest 0.183 m
Blåvatn lake: no arrival, highest 0 m
END
[ "$(ls frames | wc -l)" -eq 275 ]

# Each frame is a whole PPM of the same size, and no two are alike.
header=$(head -n 3 frames/frame-0001.ppm)
set -- $header
[ "$1 $2 $4" = "P6 320 255" ]
for frame in frames/*; do
  [ "$(head -n 3 "$frame")" = "$header" ]
  [ "$(wc -c < "$frame")" -eq $((${#header} + 1 + 3 * $2 * $3)) ]
done
[ "$(cksum frames/* | cut -d ' ' -f 1 | sort -u | wc -l)" -eq 275 ]
