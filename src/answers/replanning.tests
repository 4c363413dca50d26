// A job that starts partway through the work.
import server/scenarios
import /src/main { answer_to, plan_for, refusal }

with scenarios

test "a truck for a day that's over ends with 2" {
  job = """
    pen A 100 water
    lane A ramp
    muster A
    group steers 80
    truck day 1 14:00 takes 80 steers
    now day 2 07:00
    """
  expect answer_to(job) == refusal(2, "line 5: this truck was for day 1, and it's now day 2")
}

test "counted cattle wait for the morning, if their pass doesn't fit in what's left of the day" {
  job = """
    margin 10%
    now day 2 17:45
    pen H 120 water
    pen S 70
    pen F 50 water
    lane H gate
    lane left S ramp
    lane middle F
    muster H counted
    group steers 70
    group heifers 50
    truck day 3 08:00 takes 70 steers
    """
  expect plan_for(job) == """
    Counts are taken as exact.

    Now, day 2 at 17:45
      steers   70  H, mixed
      heifers  50  H, mixed

    Night 2
      steers   70  H, mixed
      heifers  50  H, mixed

    Day 3
      06:00-06:18  Pass 1: 120 head through the gate
          H > gate
          LEFT    steers: 70
                  left > S
          MIDDLE  heifers: 50
                  middle > F
      08:00-08:14  Load the 08:00 truck with steers: 70
          S > ramp

    Night 3, and after
      steers       trucked
      heifers  50  F

    In all
      120 head: 70 on trucks, and 50 in pens and paddocks.
      1 pass and 0 walks, with 120 head through the gate.
      The fewest that could sort this herd, in any yards, is 120.

    """
}

test "cattle in a dry pen after hours have no plan, and the pen is named" {
  job = """
    now day 1 18:30
    pen Cooler 100
    pen Trough 100 water
    lane Cooler Trough
    muster Cooler counted
    group steers 80
    """
  reason = "the hours of day 1 are over, and the cattle in Cooler have no water"
  expect answer_to(job) == refusal(1, "there's no plan: {reason}")
}

test "cattle that are in their paddock are joined there by the rest of their group" {
  job = """
    now day 3 05:15
    pen H 200
    pen W 50 water
    paddock River 250 water
    lane H gate
    lane left River
    lane right W
    muster River
    group cows 100 to River
    group calves 40 mothers cows
    muster H
    group cows 80 to River
    group calves 30 mothers cows
    group weaners 50 mothers cows wean
    """
  expect plan_for(job) == """
    Counts are taken as exact.

    Now, day 3 at 05:15
      cows     180  among 160 in H, some in River, mixed
      calves   70   among 160 in H, some in River, mixed
      weaners  50   H, mixed

    Day 3
      06:00-06:24  Pass 1: 160 head through the gate
          H > gate
          LEFT    cows, calves: 110
                  left > River
          RIGHT   weaners: 50
                  right > W

    Night 3, and after
      cows     180  River
      calves   70   River
      weaners  50   W

    In all
      300 head: 0 on trucks, and 300 in pens and paddocks.
      1 pass and 0 walks, with 160 head through the gate.
      The fewest that could sort this herd, in any yards, is 160.

    """
}

test "a group's lines that disagree end with 2" {
  job = """
    pen A 100 water
    pen B 100 water
    paddock River 200 water
    lane A River B
    muster A
    group cows 60 to River
    muster B
    group cows 40
    """
  reason = "the lines for 'cows' have to agree, and the first has 'to River' after its count"
  expect answer_to(job) == refusal(2, "line 8: {reason}")
}

test "a pass puts steers in with those that are already sorted, for a truck that's waiting" {
  job = """
    margin 10%
    pen H 200
    pen S 144 water
    pen F 80 water
    lane H gate
    lane left S ramp
    lane middle F
    muster S counted
    group steers 100
    muster H
    group steers 40
    group heifers 60
    truck day 1 07:00 takes 144 steers
    now day 1 08:00
    """
  expect plan_for(job) == """
    Counts are estimates, with room and time for 10% more.

    Now, day 1 at 08:00
      steers   140 (up to 144)  among 100 (up to 110) in H, 100 in S, mixed
      heifers  60 (up to 66)    H, mixed

    Day 1
      08:00-08:17  Pass 1: 100 (up to 110) head through the gate
          H > gate
          LEFT    steers: 40 (up to 44)
                  left > S
          MIDDLE  heifers: 60 (up to 66)
                  middle > F
      08:17-08:46  Load the 07:00 truck with steers: 140 (up to 144)
          S > ramp

    Night 1, and after
      steers                  trucked
      heifers  60 (up to 66)  F

    In all
      200 head: 140 on trucks, and 60 in pens and paddocks.
      1 pass and 0 walks, with 100 head through the gate.
      The fewest that could sort this herd, in any yards, is 100.

    """
}

test "steers can't join those that are sorted, if their pen is one short of the margin" {
  job = """
    margin 10%
    pen H 200
    pen S 143 water
    pen F 80 water
    lane H gate
    lane left S ramp
    lane middle F
    muster S counted
    group steers 100
    muster H
    group steers 40
    group heifers 60
    truck day 1 07:00 takes 144 steers
    now day 1 08:00
    """
  expect answer_to(job) == refusal(
    1,
    "found no plan, but there is one with a margin of 0%, or with pens twice the size",
  )
}

test "a part in a dry pen is walked in with the rest of its group" {
  job = """
    pen A 100 water
    pen B 50
    lane A B
    muster A
    group steers 60
    muster B
    group steers 40
    """
  expect plan_for(job) == """
    Counts are taken as exact.

    At the muster
      steers  100  60 in A, 40 in B

    Day 1
      06:00-06:02  Walk steers: 40
          B > A

    Night 1, and after
      steers  100  A

    In all
      100 head: 0 on trucks, and 100 in pens and paddocks.
      0 passes and 1 walk, with 0 head through the gate.
      The fewest that could sort this herd, in any yards, is 0.

    """
}

test "weaners can't name their mothers once those have left" {
  job = """
    now day 2 07:00
    pen Weaning 100 water
    muster Weaning counted
    group weaners 80 mothers cows wean
    """
  expect answer_to(job) == refusal(2, "line 4: no group named 'cows' is declared above this line")
  expect plan_for(job.replace(" mothers cows wean", "")).contains("  weaners  80  Weaning\n")
}
