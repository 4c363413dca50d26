#!/bin/sh
# Plans two thousand head in forty groups, each sent to a pen of its own, with four pens to spare.
set -eu

{
  printf 'margin 10%%\npace gate 600\npen Holding 2600 water\n'
  printf 'junction %s\n' In Back J0 J1 J2
  printf 'lane %s\n' 'Holding In gate' 'In Back ramp' 'left J0' 'middle J1' 'right J2'
  for pen in $(seq 44); do
    if [ "$pen" -gt 40 ]; then capacity=1200; else capacity=200; fi
    printf 'pen P%s %s water\nlane J%s P%s Back\n' "$pen" "$capacity" "$((pen % 3))" "$pen"
  done

  echo 'muster Holding'
  for group in $(seq 40); do
    echo "group g$group $((9 + 2 * group)) to P$((group * 7 % 40 + 1))"
  done
} > job

"$PROGRAM" job > plan
sed -n '/, and after$/,$p' plan > last_night
for group in $(seq 40); do
  grep -q "^  g$group .* P$((group * 7 % 40 + 1))\$" last_night || { cat last_night; exit 1; }
done

grep -q 'with 6,575 head through the gate' plan || { tail plan; exit 1; }
