#!/bin/sh
# Plans two thousand sorted head in two hundred pens. Those in the dry half are walked to ten pens
# with water, where one pass could take them all, and the others stay.
set -eu

{
  printf 'margin 10%%\njunction In\njunction Out\nlane gate In Out left\n'
  for pen in $(seq 10); do printf 'pen W%s 230 water\nlane Out W%s\n' "$pen" "$pen"; done

  muster=muster
  for pen in $(seq 200); do
    if [ "$pen" -le 100 ]; then water=; else water=water; fi
    printf 'pen M%s 11 %s\nlane M%s In\n' "$pen" "$water" "$pen"
    muster="$muster M$pen 10"
  done

  printf '%s\ngroup steers 2000\n' "$muster"
} > job

"$PROGRAM" job > plan
grep -q '0 passes and 100 walks, with 0 head through the gate' plan || { tail plan; exit 1; }
