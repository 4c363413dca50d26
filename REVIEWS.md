# Reviews

## 2027-01-09, at 3b58b6b
**Tried:** 23,000 made-up jobs, in random yards and in those of the examples, with trucks, margins,
`now`, several musters and `to`. A separate crew followed each of the 20,000 printed plans animal by
animal, with the estimates, the top of the margin and short herds. It found no wrong count, overfull
pen, blocked route, dry night, parted calf or group short of its pen, and nothing panicked. The
slowest job took 18 s. Also tried: 100 groups, 60 groups sent to pens, 60 trucks, a million head, a
truck on day 1000000, the edges of the day, CRLF, non-ASCII names, keywords as names, a file cut
short or given twice, a link, a plan as input and a full disk.

### Bug 1: cattle are held for days while the crew is given minutes of work, or none

    pen P0 178 water
    pen P1 507 water
    pen P3 287 water
    pen P4 240 water
    pen P5 672 water
    pen P6 278 water
    pen P7 767 water
    junction J1
    junction J2
    lane P4 P3 P1 J1 P0 middle
    lane P7 P1 gate
    lane P3 P6 P5 J2
    lane J1 left J2
    muster P0 29 P5 131 P4 38
    group bulls 9
    group cows 135
    group strays 7
    group steers 47
    muster P7 counted
    group strays 10

**Right:** a plan that ends on day 1. There's no truck to wait for, and the plan's own eight steps
keep every rule if they're done back to back, from 06:00 to 06:53. README.md says that after the
least handling it looks for the fewest days.

**Got:** those steps over five days, with exit 0 and no warning. Day 1 has no work at all, and day 2
has one walk of two minutes. (`--effort 10` ends on day 1.)

Of 9,099 plans in random yards with no truck, 46 ran into later days though all of their steps
fitted in the first. The worst spread 275 minutes over 37 days, and began its idle spells with
`Nights 1 to 7`. None of 611 such plans in the examples' yards did. A small case:

    pen A 100 water
    pen B 100 water
    lane gate A B left
    now day 1 17:58
    muster A
    group bulls 21 to B

**Right:** `17:58-17:59  Walk bulls`, as it prints with just `lane A B`. **Got:** no work on day 1,
and that same walk at 06:00 on day 2.

### Bug 2: a truck that could empty a dry pen gets a needless walk, or no plan

    pen Dry 100
    pen Wet 100 water
    pen Trough 100 water
    junction Lane
    lane Dry Lane Wet
    lane Trough Lane ramp
    muster Dry 56 Wet 55 Trough 18
    group steers 129
    truck day 1 09:00 takes 79 steers

**Right:** no walk. The truck loads from Dry, then Wet, then Trough, and the 50 that are left have
water where they are. Rule 9 in NOTES.md rules out a move that could be left out, and NOTES.md and
README.md both say that the truck then loads the cattle where they were.

**Got:** `06:00-06:01  Walk steers: 18` from Trough to Wet, and then the load from Dry and Wet. It's
the same with `--effort 100`. With no time for a walk, a job like it is refused:

    pen Dry 100
    pen Wet 100 water
    junction Lane
    lane Dry Lane Wet
    lane Lane ramp
    muster Dry 100 Wet 50
    group steers 150
    truck day 1 17:40 takes 100 steers

**Right:** one step, which loads the 100 in Dry from 17:40 to 18:00. The 50 in Wet stay there.

**Got:** exit 1, `found no plan, but there is one with water in every pen, or with longer hours, or
with pens twice the size`. With the truck at 09:00, it loads the 50 that had water first, and then
walks 50 from Dry to Wet.

### For the owner to decide
README.md or NOTES.md names the rule behind each of these, so they aren't counted as bugs.
- **A muster that needs over a day at the gate gets no plan,** since a pass takes a whole mob. The
  example station with `pace gate 180` is refused, for 734 minutes against 720. A crew could stop
  and go on the next morning.
- **One unusable truck loses the whole plan.** A first truck that's too small for cows and their
  young calves gives exit 1, even if the next has room for them all. So does a needed truck that
  comes too late in the day to load.
- **Two groups can't be sent to one pen.** This is the open question in NOTES.md.
- **The advice "longer hours" is tried as 00:00 to 23:59,** and doesn't say so. The hours that a
  crew could really work may not be enough.
- **The search can miss a plan in tight yards.** Of 3,755 jobs whose groups were then sent to the
  pens that their own plan ended in, one got no plan, and 14 got over 20% more handling.

## 2027-01-09, at 8794bd3
The review above followed the plans that were printed. This one asked whether a better plan, or any
plan, was missed. The code is the same, so bugs 1 and 2 are still open.

**Tried:** 2,271 small jobs that a separate exhaustive search could plan, with up to seven pens,
four groups, trucks and `to`. The program missed one of them, and had more handling in 58. Then 452
stations with their lines shuffled and, if they had a plan, with dry pens added, and about 140 roomy
yards with more and more dry pens. Also a hundred small pens, grids of pens, a month of trucks, a
pen or a paddock that no route reaches, planning again after cattle have left, and bad options.
Nothing panicked, and the slowest job took 46 s at the usual effort.

### Bug 3: spare dry pens turn an easy job into needless walks, weeks of work or no plan
This script writes a job with five groups of 100, and nine pens with water that each hold the whole
herd. It also lists twelve dry pens, which no route has to go through.

    printf 'pen Holding 500 water\n'
    printf 'junction %s\n' J0 J1 J2 Back
    printf 'lane %s\n' 'Holding Back gate' 'left J0' 'middle J1' 'right J2'
    for n in $(seq 9); do printf "pen W$n 500 water\nlane J$((n % 3)) W$n Back\n"; done
    for n in $(seq 12); do printf "pen D$n 120\nlane J$((n % 3)) D$n Back\n"; done
    printf 'muster Holding\n'
    printf 'group %s 100\n' cows steers heifers bulls strays

**Right:** two passes and no walks, done by 08:00. The program prints that plan at once if the dry
pens are left out of the file, and it keeps every rule with them there. README.md only warns of a
missed plan "in very tight yards", and says that plans have the least handling with pens to spare.

**Got:** exit 1 after 8 s, with `found no plan, but there is one with water in every pen`. So the
owner is told to water twelve pens that the job doesn't need. With three dry pens the plan has three
needless walks, and with six it has five. With twelve and `--effort 100` it still has five.

It's the same at the size in SPEC.md. In yards of that shape, take a Holding of 2000, eleven pens of
600 with water, and groups of 55, 111, 166, 222, 277, 333, 388 and 444. They're sorted on day 1,
with no walks and 3,714 head through the gate. Add eight dry pens of 200, and there's no plan. With
`--effort 10` there's one of 21 days, with 19 walks and 5,654 head through the gate.

A small case of the needless walks:

    pen Holding 300
    pen Wet1 500 water
    pen Wet2 500 water
    pen Wet3 500 water
    pen Dry1 100
    pen Dry2 100
    pen Dry3 100
    lane Holding gate
    lane left Dry1 Wet1
    lane middle Dry2 Wet2
    lane right Dry3 Wet3
    muster Holding
    group cows 100
    group steers 100
    group bulls 100

**Right:** one pass, with each group going on through its dry pen to the water. **Got:** the cows
and steers are stopped in Dry1 and Dry2, and then walked to Wet1 and Wet2.

### For the owner to decide
These follow from a gap or a rule that README.md or NOTES.md names, so they aren't counted as bugs.
- **The order of the `lane` lines can cost a whole pass, even with `--effort 100`.** This job gets
  two passes and three walks, with 1,413 head through the gate. With `lane left ...` moved below the
  other lanes, it gets one pass of 998 and no walks.

      margin 10%
      pen Holding 1250
      pen A 600 water
      pen B 300 water
      pen C 300 water
      pen D 300 water
      pen E 100 water
      junction L
      junction M
      junction Back
      lane Holding gate
      lane left L A Back Holding
      lane middle M B
      lane right C Back
      lane L D Back
      lane M E Back
      muster Holding
      group steers 387
      group cows 583
      group bulls 28

- **A job of two groups and one pass can be refused, even with `--effort 100`.** Here the heifers
  could go left to C, D and A, and the steers by the middle to E and B. It prints that plan if the
  lanes from B and E to Back are taken away. As it stands, it advises `pens twice the size`.

      pen Holding 270 water
      pen A 30 water
      pen B 50 water
      pen C 80 water
      pen D 50 water
      pen E 80 water
      junction L
      junction M
      junction R
      junction Back
      lane Holding gate
      lane left L A
      lane middle M B Back
      lane right R C Back
      lane L D Back
      lane M E Back
      muster Holding
      group steers 120
      group heifers 150

- **A truck can't be filled with sorted cattle while any of their group are still mixed** (rule 6).
  At 17:00, with 200 steers sorted, their truck for 200 waiting and 20 more in a mob of 300, there's
  no plan. A crew would load the truck, and sort the rest afterwards.
- **A nearly full muster pen gets no plan, even if there's nothing to do.** 280 steers in a pen of
  300 with water, at a margin of 10%, are refused since they "may be 308 head". They're in the pen
  already, so they can't be. The message doesn't suggest `counted`.
- **Weaners' lines stop being accepted once their mothers have left.** "Planning again" says to
  leave out the cattle that have gone, and `mothers cows wean` then exits with 2. Those words have
  to be deleted too, which README.md doesn't say.
- **A paddock or a pen whose lane leads nowhere isn't named.** If a group is sent there, the search
  takes 15 to 35 s in yards of 20 to 80 pens, and says `Try more pens or lanes, or a higher
  --effort`. One with no lane at all is named at once.
