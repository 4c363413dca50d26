# yardplan

Plans how to sort a mixed herd into many groups, with a three-way gate and few pens. Give it your
pens, lanes, estimated counts and trucks. It prints gate instructions for each pass, and where every
group spends the night.

    stet build
    tmp/main examples/station.txt

A plan begins like this one, for [examples/small.txt](examples/small.txt), which goes on in
[examples/small.plan.txt](examples/small.plan.txt):

    Day 1
      06:00-08:01  Pass 1: 730 (up to 803) head through the gate
          Holding > gate
          LEFT    cows, calves: 420 (up to 462)
                  left > River
          MIDDLE  steers: 200 (up to 220)
                  middle > Middle
          RIGHT   weaners, bulls: 110 (up to 121)
                  right > South > Lane > North

With no file, it reads standard input. It exits with 1 if it has no plan, and says why or what would
help, with 2 for a mistake in the input, and with 3 if the plan couldn't be written.

## The job file
Each line is one of these, and `#` begins a comment. A name is one word, and is declared before it's
used. Numbers run from 1 to 1000000, with no commas.

| Line | Meaning |
|-|-|
| `pen North 900 water` | A pen and its capacity. Leave out `water` if it's dry. |
| `paddock River 1200 water` | Takes only the groups that are sent `to` it, and they stay there. |
| `junction BackLane` | A stretch of lane that routes share. Cattle can't stop there. |
| `lane North BackLane ramp` | Joins each place to the next, both ways. |
| `muster Holding` | The groups below start out mixed in this pen. With several pens, each is taken to be full before the next has any. A job can have several musters. |
| `group steers 420` | A group and its estimated count. |
| `group cows 620 to River` | A group that has to end up in a paddock. |
| `group calves 280 mothers cows` | Young calves, which go wherever their mothers do. |
| `group weaners 260 mothers cows wean` | Calves to be parted from their mothers. `to` can follow. |
| `truck day 1 12:00 takes 240 steers` | When a truck arrives, its room and its group. |
| `margin 10%` | How far over its estimate any group may be. The default is 0%. |
| `hours 06:00 18:00` | The working day. These are the defaults. |
| `pace gate 400` | Head an hour. The defaults are `gate 400`, `ramp 300` and `walk 2000`. |

Five places are always there for lanes to join: `gate`, where cattle enter the sorting gate, its
exits `left`, `middle` and `right`, and the loading `ramp`. A route can't go through one of them, so
use a junction where lanes meet.

## How it plans
It looks for the least handling, then the fewest days, and then the least waiting by trucks.
Handling is the head through the gate, and a walk between pens counts as a quarter of its head, plus
20. With pens to spare, the best order is a Huffman tree, which takes the largest groups off first.
With few pens, a beam search trades that against room, water and trucks.

The search doesn't try everything, so it can miss the best plan, or in very tight yards the only
one. Each plan ends by comparing itself with the least that any yards would allow. Two thousand head
take about a second in a dozen groups, and a few seconds in forty. `--effort 10` searches about ten
times as long.

## What's proved, checked and tested
The planner itself isn't proved. Every plan is replayed by separate code, once with the estimates
and once with every group at the top of its margin.

**Proved:**
- No plan is printed unless both replays succeed.
- In a replay, the head in the yards and on trucks always add up to the muster, and no pen or paddock
  is ever over its capacity.
- The operation by which a replay moves cattle takes them only along lanes, and through junctions
  and empty pens.

**Checked on every run,** by the replays:
- Every pen or paddock that has cattle overnight has water, and young calves are in one place with
  their mothers. It's proved that a replay succeeds only if these hold. Which steps end a day, and
  the record of which groups are in each pen, are only tested.
- Every animal that a step moves has room, a pass's streams never meet, steps fit the working day,
  trucks get their own cattle on their own day, and every group ends up sorted.

**Only tested:**
- That the printed words match the plan, and that it works for any counts below the top of the
  margin. A simulated crew follows the text animal by animal, at made-up stations.
- That plans are found, and have the least handling when there are pens to spare.
- Reading the job file, and the reasons given when there's no plan.
