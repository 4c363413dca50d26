#!/bin/sh
# Plans two thousand head in yards that have far more dry pens than pens with water, and needs none.
set -eu

{
  printf 'pen Holding 2000 water\n'
  printf 'junction %s\n' J0 J1 J2 Back
  printf 'lane %s\n' 'Holding Back gate' 'left J0' 'middle J1' 'right J2'
  for pen in $(seq 11); do
    printf 'pen W%s 600 water\nlane J%s W%s Back\n' "$pen" "$((pen % 3))" "$pen"
  done

  for pen in $(seq 60); do
    printf 'pen D%s 200\nlane J%s D%s Back\n' "$pen" "$((pen % 3))" "$pen"
  done

  echo 'muster Holding'
  for head in 55 111 166 222 277 333 388 444; do echo "group g$head $head"; done
} > job

"$PROGRAM" job > plan
grep -q '4 passes and 0 walks, with 3,714 head through the gate' plan || { tail plan; exit 1; }
grep -q '^Night 1, and after$' plan || { tail -20 plan; exit 1; }
