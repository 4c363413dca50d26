// How trucks are loaded.
import server/scenarios
import /src/main { answer_to, plan_for, refusal }

with scenarios

test "cattle that a truck leaves behind stay in their pen, if it has water" {
  job = """
    margin 10%
    pen Holding 700 water
    pen North 500 water
    pen Small 100 water
    pen Bull 40 water
    junction Back
    lane Holding gate
    lane left North Back ramp
    lane right Small Back Holding
    lane Bull Back
    lane Back gate
    muster North
    group steers 400
    muster Bull
    group bulls 30
    truck day 1 09:00 takes 400 steers
    truck day 2 09:00 takes 40 bulls
    """
  expect plan_for(job) == """
    Counts are estimates, with room and time for 10% more.

    At the muster
      steers  400 (up to 440)  North
      bulls   30 (up to 33)    Bull

    Day 1
      09:00-10:20  Load the 09:00 truck with steers: 400
          North > Back > ramp

    Night 1
      steers  0 (up to 40)   North
      bulls   30 (up to 33)  Bull

    Day 2
      09:00-09:07  Load the 09:00 truck with bulls: 30 (up to 33)
          Bull > Back > ramp

    Night 2, and after
      steers  0 (up to 40)  North
      bulls                 trucked

    In all
      430 head: 430 on trucks, and 0 in pens and paddocks.
      0 passes and 0 walks, with 0 head through the gate.
      The fewest that could sort this herd, in any yards, is 0.

    """
}

test "a truck empties a dry pen first, if there's no time to walk its cattle to water" {
  job = """
    pen Dry 100
    pen Wet 100 water
    junction Lane
    lane Dry Lane Wet
    lane Lane ramp
    muster Dry 100 Wet 50
    group steers 150
    truck day 1 17:40 takes 100 steers
    """
  expect plan_for(job) == """
    Counts are taken as exact.

    At the muster
      steers  150  100 in Dry, 50 in Wet

    Day 1
      17:40-18:00  Load the 17:40 truck with steers: 100
          Dry > Lane > ramp
          then Wet > Lane > ramp

    Night 1, and after
      steers  50  Wet

    In all
      150 head: 100 on trucks, and 50 in pens and paddocks.
      0 passes and 0 walks, with 0 head through the gate.
      The fewest that could sort this herd, in any yards, is 0.

    """
}

test "a truck empties a dry pen first, if that saves a walk" {
  job = """
    margin 10%
    pen Dry 110
    pen Wet 100 water
    junction Lane
    lane Dry Lane Wet
    lane Lane ramp
    muster Dry 100 Wet 50
    group steers 150
    truck day 1 09:00 takes 110 steers
    """
  expect plan_for(job) == """
    Counts are estimates, with room and time for 10% more.

    At the muster
      steers  150 (up to 165)  100 (up to 110) in Dry, 50 (up to 55) in Wet

    Day 1
      09:00-09:22  Load the 09:00 truck with steers: 110
          Dry > Lane > ramp
          then Wet > Lane > ramp

    Night 1, and after
      steers  40 (up to 55)  Wet

    In all
      150 head: 110 on trucks, and 40 in pens and paddocks.
      0 passes and 0 walks, with 0 head through the gate.
      The fewest that could sort this herd, in any yards, is 0.

    """
}

test "trucks that arrive together are loaded in turn, and a later one isn't needed" {
  job = """
    pace ramp 120
    pen A 200 water
    lane A ramp
    muster A
    group steers 150
    truck day 3 10:00 takes 100 steers
    truck day 3 10:00 takes 60 steers
    truck day 4 09:00 takes 100 steers
    """
  expect plan_for(job) == """
    Counts are taken as exact.

    At the muster
      steers  150  A

    Nights 1 to 2
      steers  150  A

    Day 3
      10:00-10:50  Load the 10:00 truck (1 of 2, room for 100) with steers: 100
          A > ramp
      10:50-11:15  Load the 10:00 truck (2 of 2, room for 60) with steers: 50
          A > ramp

    Night 3, and after
      steers    trucked

    In all
      150 head: 150 on trucks, and 0 in pens and paddocks.
      0 passes and 0 walks, with 0 head through the gate.
      The fewest that could sort this herd, in any yards, is 0.
      The truck for steers on day 4 at 09:00 isn't needed.

    """
}

// There are up to 165 cows and young calves.
fn cows_for_truck(room: Int) -> Text {
  """
    margin 10%
    pace gate 300
    pen Holding 220
    pen Front 165
    pen Weaning 55 water
    lane Holding gate
    lane left Front ramp
    lane right Weaning
    muster Holding
    group cows 100
    group calves 50 mothers cows
    group weaners 50 mothers cows wean
    truck day 1 11:00 takes {room} cows
    """
}

test "a truck takes cows with their young calves, and leaves the weaners" {
  expect plan_for(cows_for_truck(165)) == """
    Counts are estimates, with room and time for 10% more.

    At the muster
      cows     100 (up to 110)  Holding, mixed
      calves   50 (up to 55)    Holding, mixed
      weaners  50 (up to 55)    Holding, mixed

    Day 1
      06:00-06:44  Pass 1: 200 (up to 220) head through the gate
          Holding > gate
          LEFT    cows, calves: 150 (up to 165)
                  left > Front
          RIGHT   weaners: 50 (up to 55)
                  right > Weaning
      11:00-11:33  Load the 11:00 truck with cows, calves: 150 (up to 165)
          Front > ramp

    Night 1, and after
      cows                    trucked
      calves                  trucked
      weaners  50 (up to 55)  Weaning

    In all
      200 head: 150 on trucks, and 50 in pens and paddocks.
      1 pass and 0 walks, with 200 head through the gate.
      The fewest that could sort this herd, in any yards, is 200.

    """
}

test "a truck that's one short for cows and their young calves leaves the job with no plan" {
  expect answer_to(cows_for_truck(164)) == refusal(
    1,
    "there's no plan: the truck for cows on day 1 at 11:00 has to take all 165 of cows, calves, or calves could be parted from their mothers",
  )
}
