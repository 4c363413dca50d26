// How a muster's pens are counted.
import server/scenarios
import /src/main { answer_to, plan_for, refusal }

with scenarios

test "larger pens are advised for a muster in several pens" {
  job = """
    pen A 100 water
    pen B 100 water
    pen C 40 water
    pen D 40 water
    junction F
    lane A F gate
    lane B F
    lane left C
    lane middle D
    muster A 70 B 70
    group a 70
    group b 70
    """
  expect answer_to(job) == refusal(1, "found no plan, but there is one with pens twice the size")
}

// B has no water, and only leads to C, which holds 40.
fn steers_in(muster: Str) -> Text {
  "pen A 100 water\npen B 100\npen C 40 water\nlane B C\nmuster {muster}\ngroup steers 140\n"
}

test "a muster's pen isn't walked into one that's too small for its count" {
  expect answer_to(steers_in("A 70 B 70")) == refusal(
    1,
    "found no plan, but there is one with water in every pen, or with pens twice the size",
  )
  expect plan_for(steers_in("A 100 B 40")).contains("Walk steers: 40\n")
}

test "a mistake in a muster's counts ends with 2, and gives its line" {
  expect answer_to(steers_in("A B"))
    == refusal(2, "line 5: expected: muster PEN COUNT PEN COUNT..., or muster PEN for just one pen")
  expect answer_to(steers_in("A 70 B 80"))
    == refusal(2, "line 5: this muster's counts come to 150, but its groups come to 140")
  expect answer_to(steers_in("A 110 B 30"))
    == refusal(2, "line 5: 'A' has room for 100, and its count is 110")
}

test "the margin covers each pen of a muster" {
  job = """
    margin 10%
    pen A 100 water
    pen B 100
    pen C 77 water
    lane B C
    muster A 70 B 70
    group steers 140
    """
  expect plan_for(job) == """
    Counts are estimates, with room and time for 10% more.

    At the muster
      steers  140 (up to 154)  70 (up to 77) in A, 70 (up to 77) in B

    Day 1
      06:00-06:03  Walk steers: 70 (up to 77)
          B > C

    Night 1, and after
      steers  140 (up to 154)  70 (up to 77) in A, 70 (up to 77) in C

    In all
      140 head: 0 on trucks, and 140 in pens and paddocks.
      0 passes and 1 walk, with 0 head through the gate.
      The fewest that could sort this herd, in any yards, is 0.

    """
}

test "the margin that a full pen has no room for is allowed for in the next" {
  job = """
    margin 10%
    pen A 100 water
    pen B 100
    pen C 54 water
    lane B C
    muster A 100 B 40
    group steers 140
    """
  expect plan_for(job) == """
    Counts are estimates, with room and time for 10% more.

    At the muster
      steers  140 (up to 154)  100 in A, 40 (up to 54) in B

    Day 1
      06:00-06:02  Walk steers: 40 (up to 54)
          B > C

    Night 1, and after
      steers  140 (up to 154)  100 in A, 40 (up to 54) in C

    In all
      140 head: 0 on trucks, and 140 in pens and paddocks.
      0 passes and 1 walk, with 0 head through the gate.
      The fewest that could sort this herd, in any yards, is 0.

    """
}

test "any of a muster's groups may be in any of its pens" {
  job = """
    pen A 100 water
    pen B 100 water
    pen C 80 water
    pen D 60 water
    junction F
    lane A F gate
    lane B F
    lane left C
    lane middle D
    muster A 50 B 90
    group steers 80
    group heifers 60
    """
  expect plan_for(job) == """
    Counts are taken as exact.

    At the muster
      steers   80  among 50 in A, among 90 in B, mixed
      heifers  60  among 50 in A, among 90 in B, mixed

    Day 1
      06:00-06:21  Pass 1: 140 head through the gate
          A > F > gate
          then B > F > gate
          LEFT    steers: 80
                  left > C
          MIDDLE  heifers: 60
                  middle > D

    Night 1, and after
      steers   80  C
      heifers  60  D

    In all
      140 head: 0 on trucks, and 140 in pens and paddocks.
      1 pass and 0 walks, with 140 head through the gate.
      The fewest that could sort this herd, in any yards, is 140.

    """
}

test "a muster's pen needs room for the top of the margin, unless it's counted" {
  job = """
    margin 10%
    pen North 300 water
    muster North
    group steers 280
    """
  expect answer_to(job)
    == refusal(1, "there's no plan: the muster in North may be 308 head, and has room for 300")
  expect plan_for(job.replace("muster North", "muster North counted")).contains("  280  North\n")
}
