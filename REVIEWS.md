# Reviews

## 2027-01-09, at 3b58b6b
**Tried:** 23,000 made-up jobs, in random yards and in those of the examples, with trucks, margins,
`now`, several musters and `to`. A separate crew followed each of the 20,000 printed plans animal by
animal, with the estimates, the top of the margin and short herds. It found no wrong count, overfull
pen, blocked route, dry night, parted calf or group short of its pen, and nothing panicked. The
slowest job took 18 s. Also tried: 100 groups, 60 groups sent to pens, 60 trucks, a million head, a
truck on day 1000000, the edges of the day, CRLF, non-ASCII names, keywords as names, a file cut
short or given twice, a link, a plan as input and a full disk.

### Bug 1: cattle are held for days while the crew is given minutes of work, or none

    pen P0 178 water
    pen P1 507 water
    pen P3 287 water
    pen P4 240 water
    pen P5 672 water
    pen P6 278 water
    pen P7 767 water
    junction J1
    junction J2
    lane P4 P3 P1 J1 P0 middle
    lane P7 P1 gate
    lane P3 P6 P5 J2
    lane J1 left J2
    muster P0 29 P5 131 P4 38
    group bulls 9
    group cows 135
    group strays 7
    group steers 47
    muster P7 counted
    group strays 10

**Right:** a plan that ends on day 1. There's no truck to wait for, and the plan's own eight steps
keep every rule if they're done back to back, from 06:00 to 06:53. README.md says that after the
least handling it looks for the fewest days.

**Got:** those steps over five days, with exit 0 and no warning. Day 1 has no work at all, and day 2
has one walk of two minutes. (`--effort 10` ends on day 1.)

Of 9,099 plans in random yards with no truck, 46 ran into later days though all of their steps
fitted in the first. The worst spread 275 minutes over 37 days, and began its idle spells with
`Nights 1 to 7`. None of 611 such plans in the examples' yards did. A small case:

    pen A 100 water
    pen B 100 water
    lane gate A B left
    now day 1 17:58
    muster A
    group bulls 21 to B

**Right:** `17:58-17:59  Walk bulls`, as it prints with just `lane A B`. **Got:** no work on day 1,
and that same walk at 06:00 on day 2.

### Bug 2: a truck that could empty a dry pen gets a needless walk, or no plan

    pen Dry 100
    pen Wet 100 water
    pen Trough 100 water
    junction Lane
    lane Dry Lane Wet
    lane Trough Lane ramp
    muster Dry 56 Wet 55 Trough 18
    group steers 129
    truck day 1 09:00 takes 79 steers

**Right:** no walk. The truck loads from Dry, then Wet, then Trough, and the 50 that are left have
water where they are. Rule 9 in NOTES.md rules out a move that could be left out, and NOTES.md and
README.md both say that the truck then loads the cattle where they were.

**Got:** `06:00-06:01  Walk steers: 18` from Trough to Wet, and then the load from Dry and Wet. It's
the same with `--effort 100`. With no time for a walk, a job like it is refused:

    pen Dry 100
    pen Wet 100 water
    junction Lane
    lane Dry Lane Wet
    lane Lane ramp
    muster Dry 100 Wet 50
    group steers 150
    truck day 1 17:40 takes 100 steers

**Right:** one step, which loads the 100 in Dry from 17:40 to 18:00. The 50 in Wet stay there.

**Got:** exit 1, `found no plan, but there is one with water in every pen, or with longer hours, or
with pens twice the size`. With the truck at 09:00, it loads the 50 that had water first, and then
walks 50 from Dry to Wet.

### For the owner to decide
README.md or NOTES.md names the rule behind each of these, so they aren't counted as bugs.
- **A muster that needs over a day at the gate gets no plan,** since a pass takes a whole mob. The
  example station with `pace gate 180` is refused, for 734 minutes against 720. A crew could stop
  and go on the next morning.
- **One unusable truck loses the whole plan.** A first truck that's too small for cows and their
  young calves gives exit 1, even if the next has room for them all. So does a needed truck that
  comes too late in the day to load.
- **Two groups can't be sent to one pen.** This is the open question in NOTES.md.
- **The advice "longer hours" is tried as 00:00 to 23:59,** and doesn't say so. The hours that a
  crew could really work may not be enough.
- **The search can miss a plan in tight yards.** Of 3,755 jobs whose groups were then sent to the
  pens that their own plan ended in, one got no plan, and 14 got over 20% more handling.
