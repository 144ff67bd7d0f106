#!/bin/sh
# Runs the built program, $PROGRAM, in an empty folder.
set -eu

cat > channel.json <<'END'
{
  "cell_size": 10, "duration": 10, "frames": 2, "arrival_height": 0.1,
  "splashes": [{"column": 1, "row": 0, "time": 0, "volume": 500, "period": 4}],
  "markers": [{"name": "Near", "column": 8, "row": 0}, {"name": "Lake", "column": 12, "row": 0}],
  "depths": {".": 40},
  "map": ["*..........#.."]
}
END

"$PROGRAM" channel.json > printed
grep -q '^Near: arrives at 3\.[0-9]* s' printed
grep -q '^Lake: no arrival, highest 0 m$' printed

code=0
"$PROGRAM" missing.json 2> error || code=$?
[ "$code" = 2 ]
grep -q 'no such file or folder' error
