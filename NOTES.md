# Notes

## Open questions
- Which matters more where they clash: that empty dry pens add no handling, or that planning takes
  at most about twice as long as it would with one search? For now it's the time. About one tight
  job in 600 gets more handling than it would without those pens.

## Rules that must always hold
A group has a *part* in each muster that lists it. These rules hold for any real herd in which no
part, and no pen of a muster, is more than its margin over its count. A counted muster has no
margin. Any of those pens may have fewer, whatever the others have.

1. No animal is lost or counted twice: those in pens and on trucks add up to the musters, however
   many of them its group is in.
2. No pen ever holds more than its capacity.
3. Cattle move only along lanes and through pens that are clear. A pass has three ways at most, and
   its streams never meet.
4. Nobody spends a night without water, from the day of `now` to the night after the work ends.
5. Young calves stay with the mothers in their own muster, unless they're marked for weaning.
6. A finished plan leaves every group sorted, and each truck takes only its own group, after it has
   arrived and all of the group's parts are sorted.
7. No step starts before `now`.
8. A pen takes cattle from two musters only if both are sorted parts of one group.
9. No plan has a move of sorted cattle between pens that could just be left out, even if their
   estimate is 0.
10. No pass sends all of its cattle one way where there's a clear route and time to walk them to
    the same place.
11. A group that's sent to a pen ends the plan in that pen, every head of it, from every muster and
    with its young calves.
12. No step is left for a later day if the same steps, in the same order, could do it sooner and
    keep every rule.

## Other rules
- A muster in several pens gives a count for each, of all its groups together, and any of its groups
  may be in any of its pens. The counts have to add up to the groups' estimates, and fit their pens.
- At the top of the margin, a muster's pen has its count plus the margin, rounded down, or its
  capacity if that's less. If the groups then come to more, the rest are allowed for in the pens in
  the order listed, as each has room.
- A muster's words are read as pen, count, pen, count, even if pens have numbers for names. So
  `muster 1 2` is two head in pen 1.
- `counted` only ends a muster's line if a place comes before it, so a pen can still have that name.
- A paddock is in one muster at most, and may be given a count as a lone pen may. It needs no lane
  if all of its cattle are already there.
- Two groups may not be sent to one pen. That job has no plan, and exits with 1.
- A pen that a group is sent to needs water, since the group spends the last night there.
- A group that's in the pen it's sent to may be moved out and back, if it's in the way.
- Calves that are being weaned can't be sent to their mothers' pen. That's a mistake in the file.
- A group's lines have to agree word for word after the count. Young calves are listed below their
  mothers in each muster.
- A day's hours are over from the minute that they end. A truck that's still needed that day then
  leaves the job with no plan.
- There's one crew, which does one thing at a time. A pass, a walk or a load ends on the day that it
  starts, and is timed for the top of the margin.
- A pass takes a whole mob, from all of its pens, and none of those pens is refilled during it.
  Parts that share a pen are one mob, and the gate never parts them again.
- A walk empties one whole pen. It counts as handling, at the lower rate that README.md gives.
- Moves of the same cattle that are only needed because of each other, such as out to a dry pen and
  back, are left out together.
- Every step starts as soon as it can. Steps that leave cattle in a dry pen wait for a day that has
  time to get them out again, and any truck that they need.
- A move is left out too if the truck that comes for those cattle can load them where they were.
- There's time to walk, in place of a pass, if the plan still keeps every rule and ends on the same
  day. Later steps may be held back for it, even to the next morning, and a truck may wait longer.
  If walks would need another day, the pass stays.
- Different mobs are never put in one pen, even to share water, unless they're sorted parts of one
  group. Groups that are bound for the same paddock do share it, and needn't be sorted from each
  other. While they're together in a pen, no other part joins them.
- A job that gets a plan with its empty dry pens left out gets one with them. It has no more
  handling, unless rule 10 turns a pass into walks, or finding that plan would take over about twice
  the time.
- A mixed herd that one pass and no walks can finish gets such a plan, with its trucks loaded before
  or after the pass, within README.md's limit. A herd that's already sorted may be walked instead.
- A mob that's sent where no one pen holds it is spread over several, each filled before the next.
- A mob with young calves is never spread over pens, or mustered in several, or split between
  trucks. So a truck for their mothers has to have room for all of their parts and their calves. A
  part of the same cows that has no young calves may be spread, until it's in a pen with some.
- A step names each group once, in the order of the tables.
- A truck waits until the end of the day that it arrives, and no longer.
- Every pen of a trucked group needs a clear route to the ramp, even one whose cattle may stay
  behind. A truck doesn't leave with room to spare while its cattle are in the yards.
- A truck loads the emptiest pen first. It takes dry pens first, with any that are in their way,
  only where that saves a move or gives the job a plan. A pen that's behind another waits for it.
- A group's trucks are loaded in order of arrival. One that the earlier trucks leave nothing for is
  reported as not needed.
- If a group's trucks don't cover the top of its margin, it keeps a pen with water for those that
  may be left over.
- A group with no truck or paddock ends in pens of its own, which the plan picks unless `to` does.
- A group that can't get from a pen of its muster to where it's sent, or to the ramp for its truck,
  is named with that place before any search, after any other reason that there's no plan. That's
  judged in empty yards. Sorted cattle may walk or take the gate, and mixed ones have to take it.
- A change is only advised if the changed job would be accepted and get a plan. "Pens twice the
  size" doubles every pen, and leaves a muster's counts alone. No advice changes `now` or `counted`.
- The same job and `--effort` always give the same plan.
