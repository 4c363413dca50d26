# Prints the lines of the yards that several scripts plan in. They read this in, and it isn't a test.

# Takes the gate's pace. Each exit has a lane of its own, and a back lane joins the gate, the ramp
# and the Holding pen.
three_lanes() {
  printf 'margin 10%%\npace gate %s\npen Holding 2600 water\n' "$1"
  printf 'junction %s\n' In Back J0 J1 J2
  printf 'lane %s\n' 'Holding In gate' 'In Back ramp' 'left J0' 'middle J1' 'right J2'
}

# Takes the first and last of their numbers, and their capacity. Each has water, and is between one
# exit's lane and the back lane.
pens() {
  for pen in $(seq "$1" "$2"); do
    printf 'pen P%s %s water\nlane J%s P%s Back\n' "$pen" "$3" "$((pen % 3))" "$pen"
  done
}
