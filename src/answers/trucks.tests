// How trucks are loaded.
import server/scenarios
import /src/main { plan_for }

with scenarios

test "cattle that a truck leaves behind stay in their pen, if it has water" {
  job = """
    margin 10%
    pen Holding 700 water
    pen North 500 water
    pen Small 100 water
    pen Bull 40 water
    junction Back
    lane Holding gate
    lane left North Back ramp
    lane right Small Back Holding
    lane Bull Back
    lane Back gate
    muster North
    group steers 400
    muster Bull
    group bulls 30
    truck day 1 09:00 takes 400 steers
    truck day 2 09:00 takes 40 bulls
    """
  expect plan_for(job) == """
    Counts are estimates, with room and time for 10% more.

    At the muster
      steers  400 (up to 440)  North
      bulls   30 (up to 33)    Bull

    Day 1
      09:00-10:20  Load the 09:00 truck with steers: 400
          North > Back > ramp

    Night 1
      steers  0 (up to 40)   North
      bulls   30 (up to 33)  Bull

    Day 2
      09:00-09:07  Load the 09:00 truck with bulls: 30 (up to 33)
          Bull > Back > ramp

    Night 2, and after
      steers  0 (up to 40)  North
      bulls                 trucked

    In all
      430 head: 430 on trucks, and 0 in pens and paddocks.
      0 passes and 0 walks, with 0 head through the gate.
      The fewest that could sort this herd, in any yards, is 0.

    """
}

test "a truck empties a dry pen first, if there's no time to walk its cattle to water" {
  job = """
    pen Dry 100
    pen Wet 100 water
    junction Lane
    lane Dry Lane Wet
    lane Lane ramp
    muster Dry 100 Wet 50
    group steers 150
    truck day 1 17:40 takes 100 steers
    """
  expect plan_for(job) == """
    Counts are taken as exact.

    At the muster
      steers  150  100 in Dry, 50 in Wet

    Day 1
      17:40-18:00  Load the 17:40 truck with steers: 100
          Dry > Lane > ramp
          then Wet > Lane > ramp

    Night 1, and after
      steers  50  Wet

    In all
      150 head: 100 on trucks, and 50 in pens and paddocks.
      0 passes and 0 walks, with 0 head through the gate.
      The fewest that could sort this herd, in any yards, is 0.

    """
}

test "a truck empties a dry pen first, if that saves a walk" {
  job = """
    margin 10%
    pen Dry 110
    pen Wet 100 water
    junction Lane
    lane Dry Lane Wet
    lane Lane ramp
    muster Dry 100 Wet 50
    group steers 150
    truck day 1 09:00 takes 110 steers
    """
  expect plan_for(job) == """
    Counts are estimates, with room and time for 10% more.

    At the muster
      steers  150 (up to 165)  100 (up to 110) in Dry, 50 (up to 55) in Wet

    Day 1
      09:00-09:22  Load the 09:00 truck with steers: 110
          Dry > Lane > ramp
          then Wet > Lane > ramp

    Night 1, and after
      steers  40 (up to 55)  Wet

    In all
      150 head: 110 on trucks, and 40 in pens and paddocks.
      0 passes and 0 walks, with 0 head through the gate.
      The fewest that could sort this herd, in any yards, is 0.

    """
}
