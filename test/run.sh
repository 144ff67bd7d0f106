#!/bin/sh
# Runs the built program, $PROGRAM, in an empty folder.
set -eu

cat > channel.json <<'END'
{
  "cell_size": 10, "duration": 10, "frames": 2, "arrival_height": 0.1,
  "splashes": [{"column": 1, "row": 0, "time": 0, "volume": 500, "period": 4}],
  "markers": [{"name": "Near", "column": 8, "row": 0}, {"name": "Lake", "column": 12, "row": 0}],
  "depths": {".": 40},
  "map": ["*..........#.."]
}
END

"$PROGRAM" channel.json > printed 2> warned
grep -q '^Near: arrives at 3\.[0-9]* s' printed
grep -q '^Lake: no arrival, highest 0 m$' printed

# A warning comes first, and one that can't be written changes nothing.
grep -q '^ripples: warning: splashes\[0\]: too quick' warned
"$PROGRAM" channel.json > both 2>&1
cat warned printed | cmp - both
if [ -w /dev/full ]; then
  "$PROGRAM" channel.json > unwarned 2> /dev/full
  cmp unwarned printed
fi

code=0
"$PROGRAM" missing.json 2> error || code=$?
[ "$code" = 2 ]
grep -q 'no such file or folder' error

# A frame is 960 pixels wide by default, and a longer film's frames are removed too.
mkdir frames
touch frames/frame-10000.ppm
"$PROGRAM" channel.json --out frames | cmp - printed
[ "$(echo frames/*)" = "frames/frame-0001.ppm frames/frame-0002.ppm" ]
head -n 2 frames/frame-0001.ppm | grep -q '^960 '

# Arrivals that can't be printed end it with 3.
if [ -w /dev/full ]; then
  code=0
  "$PROGRAM" channel.json > /dev/full 2> error || code=$?
  [ "$code" = 3 ]
fi
