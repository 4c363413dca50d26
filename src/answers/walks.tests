// When sorted cattle are walked, and when they take the gate.
import server/scenarios
import /src/main { plan_for }

with scenarios

test "a few bulls are walked to water, and don't go through the gate" {
  job = """
    pen North 500 water
    pen South 250
    junction Back
    lane left North Back gate
    lane right South Back ramp
    muster South
    group bulls 10
    """
  expect plan_for(job) == """
    Counts are taken as exact.

    At the muster
      bulls  10  South

    Day 1
      06:00-06:01  Walk bulls: 10
          South > Back > North

    Night 1, and after
      bulls  10  North

    In all
      10 head: 0 on trucks, and 10 in pens and paddocks.
      0 passes and 1 walk, with 0 head through the gate.
      The fewest that could sort this herd, in any yards, is 0.

    """
}

test "leftovers are walked to water" {
  job = """
    margin 10%
    pen North 50 water
    pen South 250
    junction Back
    lane left North Back gate
    lane right South Back ramp
    muster South
    group steers 200
    truck day 1 09:00 takes 200 steers
    """
  expect plan_for(job) == """
    Counts are estimates, with room and time for 10% more.

    At the muster
      steers  200 (up to 220)  South

    Day 1
      09:00-09:40  Load the 09:00 truck with steers: 200
          South > Back > ramp
      09:40-09:41  Walk steers: 0 (up to 20)
          South > Back > North

    Night 1, and after
      steers  0 (up to 20)  North

    In all
      200 head: 200 on trucks, and 0 in pens and paddocks.
      0 passes and 1 walk, with 0 head through the gate.
      The fewest that could sort this herd, in any yards, is 0.

    """
}

test "a small part is walked in with its group" {
  job = """
    now day 2 14:00
    pen North 500 water
    pen South 250
    junction Back
    lane left North Back gate
    lane right South Back ramp
    muster North counted
    group steers 300
    muster South counted
    group steers 12
    """
  expect plan_for(job) == """
    Counts are taken as exact.

    Now, day 2 at 14:00
      steers  312  300 in North, 12 in South

    Day 2
      14:00-14:01  Walk steers: 12
          South > Back > North

    Night 2, and after
      steers  312  North

    In all
      312 head: 0 on trucks, and 312 in pens and paddocks.
      0 passes and 1 walk, with 0 head through the gate.
      The fewest that could sort this herd, in any yards, is 0.

    """
}

test "a small mob is walked to its paddock" {
  job = """
    pen Holding 300 water
    paddock River 500 water
    junction Back
    lane Holding Back gate
    lane left River
    lane Back River
    muster Holding
    group cows 12 to River
    group calves 8 mothers cows
    """
  expect plan_for(job) == """
    Counts are taken as exact.

    At the muster
      cows    12  Holding
      calves  8   Holding

    Day 1
      06:00-06:01  Walk cows, calves: 20
          Holding > Back > River

    Night 1, and after
      cows    12  River
      calves  8   River

    In all
      20 head: 0 on trucks, and 20 in pens and paddocks.
      0 passes and 1 walk, with 0 head through the gate.
      The fewest that could sort this herd, in any yards, is 0.

    """
}

test "cattle go through the gate if it's the only way" {
  job = """
    pen North 500 water
    pen South 250
    lane South gate
    lane left North
    muster South
    group bulls 10
    """
  expect plan_for(job) == """
    Counts are taken as exact.

    At the muster
      bulls  10  South

    Day 1
      06:00-06:02  Pass 1: 10 head through the gate
          South > gate
          LEFT    bulls: 10
                  left > North

    Night 1, and after
      bulls  10  North

    In all
      10 head: 0 on trucks, and 10 in pens and paddocks.
      1 pass and 0 walks, with 10 head through the gate.
      The fewest that could sort this herd, in any yards, is 0.

    """
}

test "cattle go through the gate if there's no time to walk them" {
  job = """
    pace walk 10
    now day 1 17:00
    pen North 500 water
    pen South 250
    junction Back
    lane left North Back gate
    lane right South Back ramp
    muster South
    group bulls 20
    """
  expect plan_for(job) == """
    Counts are taken as exact.

    Now, day 1 at 17:00
      bulls  20  South

    Day 1
      17:00-17:03  Pass 1: 20 head through the gate
          South > Back > gate
          LEFT    bulls: 20
                  left > North

    Night 1, and after
      bulls  20  North

    In all
      20 head: 0 on trucks, and 20 in pens and paddocks.
      1 pass and 0 walks, with 20 head through the gate.
      The fewest that could sort this herd, in any yards, is 0.

    """
}

test "a walk that fits in the last minutes of the day isn't left for the morning" {
  job = """
    pen A 100 water
    pen B 100 water
    lane gate A B left
    now day 1 17:58
    muster A
    group bulls 21 to B
    """
  expect plan_for(job) == """
    Counts are taken as exact.

    Now, day 1 at 17:58
      bulls  21  A

    Day 1
      17:58-17:59  Walk bulls: 21
          A > B

    Night 1, and after
      bulls  21  B

    In all
      21 head: 0 on trucks, and 21 in pens and paddocks.
      0 passes and 1 walk, with 0 head through the gate.
      The fewest that could sort this herd, in any yards, is 0.

    """
}
