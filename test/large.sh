#!/bin/sh
# Plans two thousand head in far more groups than a real muster has, with fewer pens than groups.
set -eu

groups=40
pens=20

{
  printf 'margin 10%%\npace gate 600\npen Holding 2600 water\n'
  printf 'junction %s\n' In Back J0 J1 J2
  printf 'lane %s\n' 'Holding In gate' 'In Back ramp' 'left J0' 'middle J1' 'right J2'
  for pen in $(seq "$pens"); do
    if [ "$pen" -le 3 ]; then capacity=1200; else capacity=200; fi
    echo "pen P$pen $capacity water"
    echo "lane J$((pen % 3)) P$pen Back"
  done

  echo 'muster Holding'
  for group in $(seq "$groups"); do
    echo "group g$group $((9 + 2 * group))"
    if [ $((group % 3)) -ne 0 ]; then
      echo "truck day $((2 + group % 4)) $((10 + group % 5)):00 takes 100 g$group"
    fi
  done
} > job

"$PROGRAM" job > plan
grep -q '^  2,000 head: 1,337 on trucks' plan || { tail plan; exit 1; }

# The same job always gets the same plan.
"$PROGRAM" < job | cmp - plan
