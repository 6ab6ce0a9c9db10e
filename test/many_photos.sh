#!/bin/sh
# Previews a whole shoot of 5,000 photos. They're tiny, so that should take about a second of the
# processor's time. It runs in an empty folder.
set -eu

printf 'from_r,from_g,from_b,to_r,to_g,to_b\n9,8,7,9,8,7\n' > pairs.csv
for number in $(seq 5000); do printf 'P6 1 1 255\nddd' > "$number.ppm"; done
(ulimit -t 30; exec "$PROGRAM" pairs.csv out $(seq -f '--preview %g.ppm' 5000))
cmp out/preview-1.png out/preview-5000.png

"$PROGRAM" pairs.csv out --preview 1.ppm > summary
grep -qxF "Warning: 4,999 previews in the folder weren't made by this run." summary
