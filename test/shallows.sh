#!/bin/sh
# Drops ice into one deep cell amid shallows, where two markers 500 m away should read alike.
set -eu

awk 'BEGIN {
  for (i = 0; i < 80; i++) half = half "s"
  print "{\"cell_size\": 10, \"duration\": 110, \"frames\": 2, \"arrival_height\": 0.05,"
  print "\"splashes\": [{\"column\": 80, \"row\": 80, \"time\": 0, \"volume\": 4000, \"period\": 5.05}],"
  print "\"markers\": [{\"name\": \"East\", \"column\": 130, \"row\": 80},"
  print "{\"name\": \"Southeast\", \"column\": 110, \"row\": 120}],"
  print "\"depths\": {\".\": 40, \"s\": 4}, \"map\": ["
  for (i = 0; i <= 160; i++) print "\"" half (i == 80 ? "." : "s") half "\"" (i < 160 ? "," : "]}")
}' > quick.json

"$PROGRAM" quick.json > printed 2>&1
diff - printed <<'END'
ripples: warning: splashes[0]: too quick for the grid, use a period of 15.97 s or more
Time step: 0.328 s
East: arrives at 78.1 s (step 238), highest 0.138 m
Southeast: arrives at 78.4 s (step 239), highest 0.535 m
END

# That period ends the warning, and the markers then nearly agree.
sed 's/5\.05/15.97/' quick.json > slow.json
"$PROGRAM" slow.json > printed 2> warned
[ ! -s warned ]
grep -q '^East: .* highest 0\.442 m$' printed
grep -q '^Southeast: .* highest 0\.480 m$' printed
