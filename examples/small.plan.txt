Counts are estimates, with room and time for 10% more.

At the muster
  cows     300 (up to 330)  Holding, mixed
  calves   120 (up to 132)  Holding, mixed
  steers   200 (up to 220)  Holding, mixed
  weaners  90 (up to 99)    Holding, mixed
  bulls    20 (up to 22)    Holding, mixed

Day 1
  06:00-08:01  Pass 1: 730 (up to 803) head through the gate
      Holding > gate
      LEFT    cows, calves: 420 (up to 462)
              left > River
      MIDDLE  steers: 200 (up to 220)
              middle > Middle
      RIGHT   weaners, bulls: 110 (up to 121)
              right > South > Lane > North
  08:01-08:05  Walk weaners, bulls: 110 (up to 121)
      North > Lane > Holding
  10:00-10:44  Load the 10:00 truck with steers: 200 (up to 220)
      Middle > North > Lane > ramp
  10:44-11:03  Pass 2: 110 (up to 121) head through the gate
      Holding > gate
      MIDDLE  weaners: 90 (up to 99)
              middle > Middle
      RIGHT   bulls: 20 (up to 22)
              right > South > Lane > North

Night 1, and after
  cows     300 (up to 330)  River
  calves   120 (up to 132)  River
  steers                    trucked
  weaners  90 (up to 99)    Middle
  bulls    20 (up to 22)    North

In all
  730 head: 200 on trucks, and 530 in pens and paddocks.
  2 passes and 1 walk, with 840 head through the gate.
  The fewest that could sort this herd, in any yards, is 840.
