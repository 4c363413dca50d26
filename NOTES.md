# Notes

## Rules that must always hold
These hold for any real herd in which no part of a group, and no pen of a muster, is more than its
margin over its count. A counted muster has no margin. Any of those pens may have fewer, whatever
the others have.

1. No animal is lost or counted twice: those in pens and on trucks add up to the musters, however
   many of them its group is in.
2. No pen ever holds more than its capacity.
3. Cattle move only along lanes and through pens that are clear. A pass has three ways at most, and
   its streams never meet.
4. Nobody spends a night without water, from the day of `now` to the night after the work ends.
5. Young calves stay with the mothers in their own muster, unless they're marked for weaning. So a
   mob with young calves is never spread over pens, mustered in several or split between trucks.
6. A finished plan leaves every group sorted. One that's sent to a pen ends in that pen, every head
   of it, from every muster and with its young calves.
7. Each truck takes only its own group, after it has arrived and all of the group's parts are
   sorted.
8. Different mobs are never put in one pen, even to share water, unless they're sorted parts of one
   group. That goes for cattle from two musters as well.
9. No plan has a move of sorted cattle between pens that could just be left out, even if their
   estimate is 0. Moves of the same cattle that are only needed because of each other, such as out
   to a dry pen and back, are left out together.
10. No pass sends all of its cattle one way where there's a clear route and time to walk them to
    the same place. There's time if the plan still keeps every rule and ends on the same day. Later
    steps may be held back for it, even to the next morning, and a truck may wait longer.
11. No step starts before `now`, and none starts later than it has to, with the same steps in the
    same order and every rule kept. Steps that leave cattle in a dry pen wait for a day that has
    time to get them out again, and any truck that they need.

## Other rules
### The job file
- A muster's words are read as pen, count, pen, count, even if pens have numbers for names. So
  `muster 1 2` is two head in pen 1. `counted` ends the line only if a place comes before it, and is
  otherwise the name of a pen.
- A paddock is in one muster at most, and may be given a count as a lone pen may. It needs no lane
  if all of its cattle are already there.
- A group's lines are compared word for word after the count. Young calves are listed below their
  mothers in each muster.

### The work
- There's one crew, which does one thing at a time. A pass, a walk or a load ends on the day that it
  starts, and is timed for the top of the margin. A day's hours are over from the minute that they
  end.
- A pass takes a whole mob, from all of its pens, and none of those pens is refilled during it. A
  walk empties one whole pen.
- Parts that share a pen are one mob, and the gate never parts them again.
- Groups that are bound for the same paddock needn't be sorted from each other. While they're
  together in a pen, no other part joins them.
- A mob that's sent where no one pen holds it is spread over several, each filled before the next.
  That includes a part with no young calves whose other parts have some, until it's in a pen with
  them.

### Trucks
- A truck waits until the end of the day that it arrives, and no longer.
- Every pen of a trucked group needs a clear route to the ramp, even one whose cattle may stay
  behind. A pen that's behind another waits for it, and a truck that takes dry pens first also takes
  any that are in their way.
- A group's trucks are loaded in order of arrival. One that the earlier trucks leave nothing for is
  reported as not needed. If they don't cover the top of the group's margin, it keeps a pen with
  water for those that may be left over.

### The answer
- The same job and `--effort` always give the same plan.
- A step names each group once, in the order of the tables.
- A group that can't get from a pen of its muster to where it's sent, or to the ramp for its truck,
  is named with that place before any search, after any other reason that there's no plan. That's
  judged in empty yards. Sorted cattle may walk or take the gate, and mixed ones have to take it.
- A piece of advice changes only what it names, as "pens twice the size" doubles every pen's
  capacity. It's given only if a job file could say that.
