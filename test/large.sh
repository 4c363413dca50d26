#!/bin/sh
# Plans two thousand head in far more groups than a real muster has, with fewer pens than groups.
set -eu
. "$(dirname "$0")/yards.sh"

{
  three_lanes 600
  pens 1 3 1200
  pens 4 20 200
  echo 'muster Holding'
  for group in $(seq 40); do
    echo "group g$group $((9 + 2 * group))"
    if [ $((group % 3)) -ne 0 ]; then
      echo "truck day $((2 + group % 4)) $((10 + group % 5)):00 takes 100 g$group"
    fi
  done
} > job

"$PROGRAM" job > plan
grep -q '^  2,000 head: 1,337 on trucks' plan || { tail plan; exit 1; }

# The same job always gets the same plan.
"$PROGRAM" < job | cmp - plan
