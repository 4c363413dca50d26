// Groups that are sent to pens.
import server/scenarios
import /src/main { answer_to, plan_for, refusal }

with scenarios

test "weaners are drafted straight into the pen that they're sent to" {
  job = """
    margin 10%
    pen Holding 250
    pen North 150 water
    pen Weaning 150 water
    lane Holding gate
    lane left Weaning
    lane right North
    muster Holding
    group cows 120
    group weaners 100 mothers cows wean to Weaning
    """
  expect plan_for(job) == """
    Counts are estimates, with room and time for 10% more.

    At the muster
      cows     120 (up to 132)  Holding, mixed
      weaners  100 (up to 110)  Holding, mixed

    Day 1
      06:00-06:37  Pass 1: 220 (up to 242) head through the gate
          Holding > gate
          LEFT    weaners: 100 (up to 110)
                  left > Weaning
          RIGHT   cows: 120 (up to 132)
                  right > North

    Night 1, and after
      cows     120 (up to 132)  North
      weaners  100 (up to 110)  Weaning

    In all
      220 head: 0 on trucks, and 220 in pens and paddocks.
      1 pass and 0 walks, with 220 head through the gate.
      The fewest that could sort this herd, in any yards, is 220.

    """
}

test "a group is walked to the pen that it's sent to" {
  job = """
    pen North 100 water
    pen South 100 water
    junction Back
    lane North Back South
    muster South
    group bulls 40 to North
    """
  expect plan_for(job) == """
    Counts are taken as exact.

    At the muster
      bulls  40  South

    Day 1
      06:00-06:02  Walk bulls: 40
          South > Back > North

    Night 1, and after
      bulls  40  North

    In all
      40 head: 0 on trucks, and 40 in pens and paddocks.
      0 passes and 1 walk, with 0 head through the gate.
      The fewest that could sort this herd, in any yards, is 0.

    """
}

test "a group that's in its pen already needs no step" {
  job = """
    pen North 100 water
    pen South 100 water
    junction Back
    lane North Back South
    muster South
    group bulls 40 to South
    """
  expect plan_for(job) == """
    Counts are taken as exact.

    At the muster
      bulls  40  South

    Night 1, and after
      bulls  40  South

    In all
      40 head: 0 on trucks, and 40 in pens and paddocks.
      0 passes and 0 walks, with 0 head through the gate.
      The fewest that could sort this herd, in any yards, is 0.

    """
}

test "a group waits in another pen while its own is the muster's" {
  job = """
    pen Weaning 200 water
    pen North 120 water
    pen South 80 water
    junction Back
    lane Weaning gate
    lane left North
    lane right South Back Weaning
    muster Weaning
    group cows 120
    group weaners 80 mothers cows wean to Weaning
    """
  expect plan_for(job) == """
    Counts are taken as exact.

    At the muster
      cows     120  Weaning, mixed
      weaners  80   Weaning, mixed

    Day 1
      06:00-06:30  Pass 1: 200 head through the gate
          Weaning > gate
          LEFT    cows: 120
                  left > North
          RIGHT   weaners: 80
                  right > South
      06:30-06:33  Walk weaners: 80
          South > Back > Weaning

    Night 1, and after
      cows     120  North
      weaners  80   Weaning

    In all
      200 head: 0 on trucks, and 200 in pens and paddocks.
      1 pass and 1 walk, with 200 head through the gate.
      The fewest that could sort this herd, in any yards, is 200.

    """
}

test "a group waits for a truck to empty its pen" {
  job = """
    pen Cooler 150 water
    pen South 100 water
    junction Back
    lane South Back Cooler ramp
    muster Cooler
    group steers 150
    muster South
    group heifers 100 to Cooler
    truck day 1 10:00 takes 150 steers
    """
  expect plan_for(job) == """
    Counts are taken as exact.

    At the muster
      steers   150  Cooler
      heifers  100  South

    Day 1
      10:00-10:30  Load the 10:00 truck with steers: 150
          Cooler > ramp
      10:30-10:33  Walk heifers: 100
          South > Back > Cooler

    Night 1, and after
      steers        trucked
      heifers  100  Cooler

    In all
      250 head: 150 on trucks, and 100 in pens and paddocks.
      0 passes and 1 walk, with 0 head through the gate.
      The fewest that could sort this herd, in any yards, is 0.

    """
}

test "a group's parts and their young calves all end in its pen" {
  job = """
    margin 10%
    pen North 129 water
    pen South 200 water
    junction Back
    lane North Back South
    now day 2 10:30
    muster North counted
    group cows 30 to North
    muster South
    group cows 50 to North
    group calves 40 mothers cows
    """
  expect plan_for(job) == """
    Counts are estimates, with room and time for 10% more.

    Now, day 2 at 10:30
      cows    80 (up to 85)  30 in North, among 90 (up to 99) in South
      calves  40 (up to 44)  South

    Day 2
      10:30-10:33  Walk cows, calves: 90 (up to 99)
          South > Back > North

    Night 2, and after
      cows    80 (up to 85)  North
      calves  40 (up to 44)  North

    In all
      120 head: 0 on trucks, and 120 in pens and paddocks.
      0 passes and 1 walk, with 0 head through the gate.
      The fewest that could sort this herd, in any yards, is 0.

    """
}

test "a pen that's too small for the group that's sent to it is named" {
  job = """
    margin 10%
    pen Weaning 109 water
    pen South 200 water
    junction Back
    lane Weaning Back South
    muster South
    group weaners 100 to Weaning
    """
  expect answer_to(job)
    == refusal(1, "there's no plan: 110 head may go to Weaning, which has room for 109")
}

test "a truck for a group that's sent to a pen is a mistake" {
  job = """
    pen North 100 water
    pen South 100 water
    junction Back
    lane North Back South
    lane Back ramp
    muster South
    group bulls 40 to North
    truck day 1 09:00 takes 40 bulls
    """
  expect answer_to(job) == refusal(2, "line 8: 'bulls' are going to a pen")
}

test "two groups can't be sent to one pen" {
  job = """
    pen North 200 water
    pen South 200 water
    lane North South
    muster North
    group cows 50 to North
    muster South
    group bulls 20 to North
    """
  expect answer_to(job)
    == refusal(1, "there's no plan: cows, bulls are sent to North, and a pen keeps only one group")
}
