#!/bin/sh
# Plans two thousand head in forty groups, each sent to a pen of its own, with four pens to spare.
set -eu
. "$(dirname "$0")/yards.sh"

{
  three_lanes 600
  pens 1 40 200
  pens 41 44 1200
  echo 'muster Holding'
  for group in $(seq 40); do
    echo "group g$group $((9 + 2 * group)) to P$((group * 7 % 40 + 1))"
  done
} > job

"$PROGRAM" job > plan
sed -n '/, and after$/,$p' plan > last_night
for group in $(seq 40); do
  grep -q "^  g$group .* P$((group * 7 % 40 + 1))\$" last_night || { cat last_night; exit 1; }
done

grep -q 'with 6,575 head through the gate' plan || { tail plan; exit 1; }
