#!/bin/sh
# Plans two thousand head in forty mixed musters of the same four groups, with six spare pens.
set -eu

{
  printf 'margin 10%%\nnow day 2 09:10\npace gate 600\n'
  printf 'junction %s\n' In J0 J1 J2
  printf 'lane %s\n' 'gate In ramp' 'left J0' 'middle J1' 'right J2'
  for pen in $(seq 6); do
    printf 'pen P%s 900 water\nlane J%s P%s In\n' "$pen" "$((pen % 3))" "$pen"
  done

  for pen in $(seq 40); do
    printf 'pen M%s 60 water\nlane M%s In\nmuster M%s\n' "$pen" "$pen" "$pen"
    printf 'group %s\n' 'steers 20' 'cows 15' 'heifers 10' 'bulls 5'
  done

  echo 'truck day 4 12:00 takes 400 steers'
} > job

"$PROGRAM" job > plan
grep -q '^  2,000 head: 400 on trucks' plan || { tail plan; exit 1; }
grep -q 'with 2,600 head through the gate' plan || { tail plan; exit 1; }
