# yardplan

After a muster, a crew has to sort a mixed herd into many groups, with few pens and a gate that only
sends cattle three ways at a time. yardplan works out how to do that with little repeat handling.
You give it a job file that lists your pens, lanes, estimated counts and trucks. It prints gate
instructions for each pass, and says where every group spends the night.

Every plan is checked before it's printed. It loses no animal, overfills no pen, uses only clear
routes, leaves nobody without water overnight and keeps young calves with their mothers. It's proved
that this check is enough, but it's only tested that the program finds a plan, and a good one.
["What's proved, checked and tested"](#whats-proved-checked-and-tested) has the details.

## A first plan
This job is in [examples/small.txt](examples/small.txt). It has five groups, four pens, a paddock
and one truck.

    margin 10%

    pen Holding 900 water
    pen North 350 water
    pen Middle 250 water
    pen South 200
    paddock River 600 water
    junction Lane

    lane gate Holding Lane ramp
    lane left River
    lane middle Middle North Lane
    lane right South Lane

    muster Holding
    group cows 300 to River
    group calves 120 mothers cows
    group steers 200
    group weaners 90 mothers cows wean
    group bulls 20

    truck day 1 10:00 takes 220 steers

Build the program and run it on that file, from the top of this project:

    stet build
    tmp/main examples/small.txt

It prints this plan:

    Counts are estimates, with room and time for 10% more.

    At the muster
      cows     300 (up to 330)  Holding, mixed
      calves   120 (up to 132)  Holding, mixed
      steers   200 (up to 220)  Holding, mixed
      weaners  90 (up to 99)    Holding, mixed
      bulls    20 (up to 22)    Holding, mixed

    Day 1
      06:00-08:01  Pass 1: 730 (up to 803) head through the gate
          Holding > gate
          LEFT    cows, calves: 420 (up to 462)
                  left > River
          MIDDLE  steers: 200 (up to 220)
                  middle > Middle
          RIGHT   weaners, bulls: 110 (up to 121)
                  right > South > Lane > North
      08:01-08:05  Walk weaners, bulls: 110 (up to 121)
          North > Lane > Holding
      10:00-10:44  Load the 10:00 truck with steers: 200 (up to 220)
          Middle > North > Lane > ramp
      10:44-11:03  Pass 2: 110 (up to 121) head through the gate
          Holding > gate
          MIDDLE  weaners: 90 (up to 99)
                  middle > Middle
          RIGHT   bulls: 20 (up to 22)
                  right > South > Lane > North

    Night 1, and after
      cows     300 (up to 330)  River
      calves   120 (up to 132)  River
      steers                    trucked
      weaners  90 (up to 99)    Middle
      bulls    20 (up to 22)    North

    In all
      730 head: 200 on trucks, and 530 in pens and paddocks.
      2 passes and 1 walk, with 840 head through the gate.
      The fewest that could sort this herd, in any yards, is 840.

A plan has three kinds of step. A *pass* takes a mob through the gate, a *walk* empties a pen into
other places without the gate, and a *load* fills a truck. The lines under a step are its routes.
Each count is the estimate, followed by the most that the margin allows for.

In a table, `among 100 in A` means that pen A has 100 head in all, and other groups are there too.
Trucks that arrive together for one group are numbered, as in `10:00 truck (1 of 2, room for 100)`.

[examples/station.txt](examples/station.txt) is a larger job, with two thousand head. If you name no
file, the program reads standard input. It exits with 1 if it has no plan, with 2 for a mistake in
the input, and with 3 if the plan couldn't be written.

## The job file
Each line is one of these, and `#` begins a comment. A name is one word, and is declared before it's
used. Numbers run from 1 to 1000000, with no commas.

| Line | Meaning |
|-|-|
| `pen North 900 water` | A pen and its capacity. Leave out `water` if it's dry. |
| `paddock River 1200 water` | Takes only the groups that are sent `to` it, and they stay there. |
| `junction BackLane` | A stretch of lane that routes share. Cattle can't stop there. |
| `lane North BackLane ramp` | Joins each place to the next, both ways. |
| `muster Holding` | The groups below start out mixed in this pen. A job can have several musters. |
| `muster North 70 South 70` | The same in several pens, with the estimated head in each. Any of the groups may be in any of the pens. |
| `muster River` | The groups below are already in this paddock, and stay there. They have to be bound for it. |
| `muster Cooler counted` | Any muster's line can end in `counted`. Its groups and pens then have no margin. |
| `group steers 420` | A group and its estimated count. It can be listed once in each muster. |
| `group cows 620 to River` | A group that has to end up in a paddock. |
| `group bulls 55 to North` | A group that has to end up in a pen. |
| `group calves 280 mothers cows` | Young calves, which go wherever their mothers do. |
| `group weaners 260 mothers cows wean` | Calves to be parted from their mothers. `to` can follow. |
| `truck day 1 12:00 takes 240 steers` | When a truck arrives, its room and its group. |
| `margin 10%` | How far over its count any group, or any pen of a muster, may be. The default is 0%. |
| `hours 06:00 18:00` | The working day. These are the defaults. |
| `pace gate 400` | Head an hour. The defaults are `gate 400`, `ramp 300` and `walk 2000`. |
| `now day 2 10:30` | When the cattle stand as the musters say. It's given once at most, anywhere in the file. |

Five places are always there for lanes to join: `gate`, where cattle enter the sorting gate, its
exits `left`, `middle` and `right`, and the loading `ramp`. A route can't go through one of them, so
use a junction where lanes meet.

A muster's pens need room for all of its groups at the top of the margin, unless it's `counted`. So
280 steers in a pen of 300 have no plan at a margin of 10%, since they may be 308. If you know their
number, add `counted` to the muster's line.

A muster's counts have to add up to the estimates of its groups, and each has to fit its pen. Only a
muster in one place may leave its count out. At the top of the margin, a pen has its count plus the
margin, rounded down, or its capacity if that's less. If the groups then come to more than the pens
have, the rest are allowed for in the pens in the order listed, as each has room. So with a margin
of 10%, `muster A 100 B 40` in two pens of 100 is shown as `100 in A, 40 (up to 54) in B`.

**A plan is only safe while no group is over its margin in any muster, and no muster pen is.** Any
of them may have fewer, whatever the others have.

## Sending a group to a pen
`to` can name a pen wherever it can name a paddock. Without it the plan picks the pens, and may
spread a group over several. To finish with the weaners at the example station in Cooler, write:

    group weaners 260 mothers breeders wean to Cooler

- When the plan ends, the whole group is in that pen, from every muster that lists it, with its
  young calves. If it's sorted and there already, it needs no step, unless it's in others' way.
- The pen is still a pen. Until the group is in it, other cattle may be mustered there, wait there
  or go through it, and the group may wait in other pens.
- The pen needs water, and room for the group and its young calves at the top of the margin. Unlike
  a paddock, it keeps only one group. Otherwise there's no plan, and the message names the pen.
- The mistakes are as for a paddock. The group can't have a truck, and weaners can't be sent to
  their mothers' pen.

## Planning again
If a truck is late, a group runs over its margin or a second muster comes in, write down where the
cattle are. Give the time, and leave out the cattle and trucks that have gone.

Finish a pass before you plan again, if you can. Mixed mobs never join, so mixed cattle that have
been through the gate would be sorted apart from those still to come, with more pens and passes.

Once the mothers have left, delete `mothers cows wean` from the weaners' line. It would name a group
that's no longer in the file, which is a mistake.

A pass that can't be finished is written down like this. Say that the crew at
[examples/station.txt](examples/station.txt) is halfway through its first pass, and hears that the
12:00 truck won't come until 15:00. They change that truck's line, and put these in place of the
herd, as in [examples/station_again.txt](examples/station_again.txt):

    now day 1 08:15

    # Still to go through the gate
    muster Holding
    group breeders 310 to River
    group calves 140 mothers breeders
    group steers 210
    group weaners 130 mothers breeders wean
    group heifers 95
    group cull-cows 70
    group bulls 25
    group strays 20

    # Out by the left exit
    muster River counted
    group breeders 310 to River
    group calves 140 mothers breeders

    # Out by the middle exit
    muster Cooler counted
    group steers 210

    # Out by the right exit, and still mixed
    muster Sick 60 Trough 250 South 30
    group weaners 130 mothers breeders wean
    group heifers 95
    group cull-cows 70
    group bulls 30
    group strays 15

The plan's first table is headed `Now, day 1 at 08:15`, and its passes put the rest of the steers in
with those in Cooler. "In all" covers the cattle in the file and the work that's still to do.

- Work begins at `now`, or when the hours next start. If that day's hours are over and cattle are in
  a dry pen, there's no plan.
- A truck that came earlier that day is waiting. One for an earlier day is a mistake.
- A group has a *part* in each muster that lists it, with its own count and margin. Its lines have
  to agree after the count. Tables add its parts up, and a step counts only the cattle that it
  moves.
- A part is sorted once it's with no other group but its own mothers or young calves. Sorted parts
  of a group may share a pen, and the plan joins them where pens or water are short. Mixed mobs
  never join, so list a mob that's in several pens as one muster.
- Young calves stay with the mothers in their own muster, and that part is never split.
- A group's trucks take from all of its parts, once all are sorted. A truck for cows with young
  calves needs room for all of their parts.

## When there's no plan
The program gives the reason if it can see one, such as a missing lane or a pen that's too small.
Two reasons are easy to miss:
- A mixed muster that needs over a day at the gate has no plan, since a pass takes a whole mob and
  ends on the day that it starts.
- One needed truck that can't be loaded leaves the whole job with no plan. It may come too late in
  the day, or be too small for all of the cows and their young calves, even if a later truck has
  room for them.

Otherwise it says that it found no plan, and advises any of these changes that gives it one: a
margin of 0%, water in every pen, longer hours, every truck a day later, or pens twice the size.
"Longer hours" means the whole day, from 00:00 to 23:59, so a shorter day may not do. Put the hours
that you could work in the file, and run it again.

The program can refuse a job that has a plan. `--effort 10` makes it search about ten times as long,
and the effort can be from 1 to 100.

## What to expect of a plan
The program looks for the least handling, then the fewest days, and then the least waiting by
trucks. Handling is the head through the gate, and a walk between pens counts as a quarter of its
head, plus 20. Each plan ends by comparing itself with the least that any yards would allow.

Whatever those rates say, a plan keeps these rules:
- A move of sorted cattle between pens is left out if the rest of the plan keeps every rule without
  it. A truck that comes for them later loads them from where they stayed.
- A truck loads the emptiest pen first, unless taking dry pens first saves a move or gives the job
  its plan.
- A pass that sends all of its cattle one way becomes a walk from each of its pens, to the same
  places. It stays if there's no clear route, or if walks would break a rule or add a day. Where
  many pens are emptied into several others, not every order of walks is tried.
- Each day takes as many of the steps, in their order, as the hours, the water and the trucks allow.

A mixed herd that one pass and no walks can finish gets such a plan, whatever the order of the
file's lines, and whether its trucks are loaded before or after the pass. There's a limit on that
search, which has been enough for every job that was tried with up to a dozen pens. Larger yards can
reach it if they're tight or their lanes form a grid, and so can many trucks on one day. A herd
that's already sorted may be walked instead.

For a job that needs a walk or a second pass, the program doesn't try everything. It can miss the
best plan, even with pens to spare, and cattle may be walked twice where once would have done. What
it finds can depend on the order of the file's lines.

Empty dry pens never cost a job its plan. They add no handling either, with two exceptions. Once
there's a plan, the program takes no more than about as long again to look for a better one without
them, and in rare jobs that's too short. And a dry pen may open a route for walks in place of a
small pass, as above.

Two thousand head take about a second in a dozen groups, and a few seconds in forty, or in forty
mixed musters. Sending each of twenty or more groups to a pen can take ten or fifteen seconds, and
giving up on a job can take half a minute. Empty dry pens can double those times.

## What's proved, checked and tested
The planner isn't proved. Its plan is **checked on every run,** by separate code that replays it
with the estimates, and again with every part and muster pen at the top of its margin. If either
replay fails, the program panics and prints no plan. What's proved is that this check is enough.

**Proved** of any plan that passes. This holds for any real herd in which no part of a group and no
muster pen is over its margin, however the groups are shared between those pens, and whatever order
the cattle come in:
- No animal is lost, is counted twice or changes its group, and no pen or paddock is over its
  capacity.
- Every route follows lanes, and goes only through junctions and pens that are empty when it's used.
  Every animal that a step moves has somewhere to go.
- A pass has three ways at most, each by a different one of the gate's exits. Its streams share no
  place, and no group is sent two ways in one pass.
- Steps are in order and within the working hours, and none starts before `now`. At every midnight
  from then on, during the work and after it, each animal that isn't on a truck has water.
- At the muster and after each step, young calves are in one place with all of the mothers that they
  were mustered with, or they're all on trucks.
- A pen that has cattle from two musters has only one group, with their young calves.
- A truck takes only its own group and their young calves, and as many of them as it has room for,
  from all of their parts. It's loaded at most once, after it arrives and on that day, and not until
  those are all sorted. It goes away unloaded only if all of its cattle leave on other trucks.
- At the end, each animal is on a truck, in its group's paddock, or in a pen with only its own
  group. Cows and their young calves count as one group for this, and weaners as another.
- A group that's sent to a pen or a paddock ends there, every head of it, from every muster and with
  its young calves. None of it leaves on a truck.
- The replay at the top of the margin lists every place where a group's animals are, and its count
  for a pen or a group is never too low. The replay with the estimates has the exact counts, if
  every part and muster pen turns out as estimated.

[src/rules.stet](src/rules.stet) states those rules. They're about a crew that follows the plan
animal by animal, as [src/herd.stet](src/herd.stet) describes, and the claims are on `replay`.

**Also proved:**
- Apart from `--help`, a run that succeeds prints just the report on such a plan, for the job
  that it read. One that refuses the job prints nothing on standard output.
- At the top of the margin, a muster is shared between its pens as "The job file" says. That the
  tables show those numbers is only tested.
- When there's no plan, a change is only advised if the changed job was tried, and got a plan that
  passes both replays.

**Where the proofs stop:**
- They're about the plan and the advice, and not the words that they're printed in, and about the
  job as it was read.
- They take it that no part or muster pen is over its margin, and that no pen or paddock is already
  over its capacity at the muster.
- They take a pass's streams one after another. That this comes to the same as all at once rests on
  the streams sharing no place.
- They don't say that a plan is found, or how much handling or how many days it takes, and they
  don't rule out a panic.

**Checked on every run,** with no proof that the check is enough: each step has time for its head,
different mobs of one muster aren't put in one pen along the way, a pass takes one mob or else
sorted parts of one group, and a paddock has only the groups that are sent to it.

**Only tested:**
- That the printed routes, head counts and tables match the plan. A simulated crew follows the text
  animal by animal, at made-up stations, some with tangled yards, with groups that are sent to pens
  or partway through their work.
- That plans are found, even with short days or extra lanes or after another plan was stopped, and
  have the least handling when every pen has water and holds the herd, and there's one to spare.
- That empty dry pens cost a job no plan, and add no handling but for the two exceptions above.
- That a job which one pass and no walks can finish gets such a plan, in tight yards of up to ten
  pens with their lines in any order.
- That plans are found for groups that are sent to pens, even if they have to swap pens, step aside
  or fill a row from its far end.
- That no move of sorted cattle could be left out, that no walks could take the place of a pass, and
  that tidying adds no day and no head through the gate. A tidied plan is checked like any other.
- That no step could be done sooner, with the steps in the same order.
- That a truck loads dry pens first where that saves a move, and otherwise the emptiest first.
- That a group's trucks are loaded in order of arrival, and that the search's work is bounded.
- Reading the job file, which includes checking a muster's counts, matching a group's parts and
  their calves, and refusing to wean calves into their mothers' pen or paddock.
- The reasons given when there's no plan, which include naming a group that no lanes would take to
  its pen, paddock or truck, and that a crew which takes the advice gets a plan.

## Inside the planner
This section is for programmers, and a crew doesn't need it. The top of [src/job.stet](src/job.stet)
explains the code's words, such as part, family, lot and mob. [NOTES.md](NOTES.md) has the rules
that must always hold, and the smaller ones that this page leaves out.

With pens to spare, the best order of passes is a Huffman tree, which takes the largest groups off
first. With few pens, a beam search trades that against room, water and trucks. It takes the
shortest routes at first, and then searches again with detours. If that doesn't reach the least
handling, another search tries every choice of exits, pens and routes for a plan with one pass. Its
limit is 1,200,000 tries of a pen, a route or a load, times `--effort`.

If the plan might still be bettered, or there's none, the job is planned again as if its empty dry
pens weren't in the file, and more briefly with them as mere lanes. The best plan is kept. Each is
tidied first, which takes out needless moves and waiting but doesn't choose other pens.

| To see how it | Start in src/ with |
|-|-|
| reads a job | job_file.stet |
| refuses a job without a search | obstacles.stet |
| decides which searches run, and for how long | planner.stet |
| searches | search.stet and one_pass.stet, which both take their steps from moves.stet |
| compares plans | score.stet, and outlook.stet for those that aren't finished |
| tidies a plan | tidy.stet |
| checks a plan | replay.stet |
| prints a plan, or advice | report.stet and advice.stet |

`stet prove` proves the claims, and `stet test --scripts` runs the tests. Those in src/answers/ each
show one job and its whole answer. The others share the small jobs in src/samples.tests, the made-up
stations in src/stations.tests and the helpers in src/planning.tests.
