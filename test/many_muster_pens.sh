#!/bin/sh
# Plans two thousand head that are mustered in a hundred pens, each with room to spare.
set -eu

{
  printf 'margin 10%%\n'
  printf 'junction %s\n' In J0 J1 J2
  printf 'lane %s\n' 'In gate' 'left J0' 'middle J1' 'right J2'
  muster=muster
  for pen in $(seq 100); do
    printf 'pen M%s 40 water\nlane M%s In\n' "$pen" "$pen"
    muster="$muster M$pen $((pen % 2 == 1 ? 10 : 30))"
  done

  for pen in $(seq 9); do
    printf 'pen P%s 900 water\nlane J%s P%s In\n' "$pen" "$((pen % 3))" "$pen"
  done

  echo "$muster"
  for group in $(seq 8); do echo "group g$group 250"; done
} > job

"$PROGRAM" job > plan
grep -qF 'among 10 (up to 11) in M99, among 30 (up to 33) in M100, mixed' plan
grep -q '^  2,000 head: 0 on trucks' plan || { tail plan; exit 1; }
