#!/bin/sh
# Gives up in reasonable time on a job with many pens, whose trucks all come too soon.
set -eu
. "$(dirname "$0")/yards.sh"

{
  three_lanes 28
  pens 1 40 200
  echo 'muster Holding'
  for group in $(seq 12); do
    echo "group g$group $((9 + 2 * group))"
    if [ $((group % 3)) -ne 0 ]; then echo "truck day 1 09:00 takes 100 g$group"; fi
  done
} > job

code=0
timeout 120 "$PROGRAM" job 2> err || code=$?
[ "$code" = 1 ] || { echo "expected exit code 1, but got $code"; exit 1; }
grep -q 'there is one with longer hours, or with every truck a day later$' err
