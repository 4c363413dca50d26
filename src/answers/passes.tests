// How a pass fits its groups into the pens.
import server/scenarios
import /src/main { plan_for }

with scenarios

test "a group is spread over the pens that leave room for the other" {
  job = """
    pen Holding 190 water
    pen A 80 water
    pen B 80 water
    pen C 30 water
    lane Holding gate
    lane right B A
    lane middle A C
    muster Holding
    group steers 80
    group heifers 110
    """
  expect plan_for(job) == """
    Counts are taken as exact.

    At the muster
      steers   80   Holding, mixed
      heifers  110  Holding, mixed

    Day 1
      06:00-06:29  Pass 1: 190 head through the gate
          Holding > gate
          MIDDLE  heifers: 110
                  middle > A > C, until it holds 30
                  then middle > A
          RIGHT   steers: 80
                  right > B

    Night 1, and after
      steers   80   B
      heifers  110  80 in A, 30 in C

    In all
      190 head: 0 on trucks, and 190 in pens and paddocks.
      1 pass and 0 walks, with 190 head through the gate.
      The fewest that could sort this herd, in any yards, is 190.

    """
}

test "the largest of three groups is spread over the pens that leave room for the others" {
  job = """
    pen Holding 270 water
    pen A 100 water
    pen B 50 water
    pen C 50 water
    pen D 80 water
    lane Holding gate
    lane left C A
    lane middle D
    lane right A B
    muster Holding
    group steers 140
    group heifers 80
    group bulls 50
    """
  expect plan_for(job) == """
    Counts are taken as exact.

    At the muster
      steers   140  Holding, mixed
      heifers  80   Holding, mixed
      bulls    50   Holding, mixed

    Day 1
      06:00-06:41  Pass 1: 270 head through the gate
          Holding > gate
          LEFT    bulls: 50
                  left > C
          MIDDLE  heifers: 80
                  middle > D
          RIGHT   steers: 140
                  right > A > B, until it holds 50
                  then right > A

    Night 1, and after
      steers   140  90 in A, 50 in B
      heifers  80   D
      bulls    50   C

    In all
      270 head: 0 on trucks, and 270 in pens and paddocks.
      1 pass and 0 walks, with 270 head through the gate.
      The fewest that could sort this herd, in any yards, is 270.

    """
}

test "a pass sends cattle straight to water, past dry pens that fit them better" {
  job = """
    pen Holding 740
    pen Wet1 2000 water
    pen Wet2 590 water
    pen Wet3 110 water
    pen L1 600
    pen L2 600
    pen M1 120
    pen M2 120
    pen R1 20
    pen R2 20
    junction L
    junction M
    junction R
    lane Holding gate
    lane left L Wet1
    lane middle M Wet2
    lane right R Wet3
    lane L1 L L2
    lane M1 M M2
    lane R1 R R2
    muster Holding
    group cows 600
    group steers 120
    group bulls 20
    """
  expect plan_for(job) == """
    Counts are taken as exact.

    At the muster
      cows    600  Holding, mixed
      steers  120  Holding, mixed
      bulls   20   Holding, mixed

    Day 1
      06:00-07:51  Pass 1: 740 head through the gate
          Holding > gate
          LEFT    cows: 600
                  left > L > Wet1
          MIDDLE  steers: 120
                  middle > M > Wet2
          RIGHT   bulls: 20
                  right > R > Wet3

    Night 1, and after
      cows    600  Wet1
      steers  120  Wet2
      bulls   20   Wet3

    In all
      740 head: 0 on trucks, and 740 in pens and paddocks.
      1 pass and 0 walks, with 740 head through the gate.
      The fewest that could sort this herd, in any yards, is 740.

    """
}
