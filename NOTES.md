# Notes

## Open questions
- How far out may an estimate be? The spec doesn't say, so the job file gives a margin, which is 0%
  if it's left out. The plan has room for every group to be that much over at once.
- How long will a truck wait? Here it waits until the end of the day that it arrives, and no longer.
- May a mob with young calves be spread over two pens? Here it may not, since a calf and its mother
  don't reach the gate together, and could end up on either side of a fence.
- Does walking cattle between pens count as handling? Here only going through the gate does. Walks
  are kept short as a lesser aim.
- How is a muster shared between its pens? Here each is taken to be full before the next has any.
  The plan's first table shows that. A crew whose pens differ could overfill a pen by following it.
  They can list separate musters, but a group can only be in one, so its parts would need their own
  names, pens and trucks. The alternative is a count for each pen in the job file.
- Does every pen of a group need a clear route to the ramp, even one that its truck would fill up
  too soon to use? Here it does, since the other pens may have fewer cattle than expected. So
  there's no plan if the cattle that stay behind can't reach the ramp. The alternative is to let the
  truck leave with room to spare.
- Should advice say which pens to enlarge? Here it doubles them all or none, so a muster that fills
  several pens in order often gets only "Try more pens or lanes", where larger sorting pens would
  do.

## Rules that must always hold
1. No animal is lost or counted twice: those in pens and on trucks add up to the muster.
2. No pen ever holds more than its capacity.
3. Cattle move only along lanes and through pens that are clear. A pass has three ways at most, and
   its streams never meet.
4. Nobody spends a night without water, including the night after the work ends.
5. Young calves stay with their mothers, unless they're marked for weaning.
6. A finished plan leaves every group sorted, and each truck takes only its own group, after it has
   arrived.

## Other rules
- There's one crew, which does one thing at a time. A pass, a walk or a load ends on the day that it
  starts, and is timed for the top of the margin.
- A pass takes a whole mob, from all of its pens, and none of those pens is refilled during it.
- A walk empties one whole pen.
- Different mobs are never put in one pen, even to share water, and nor are two musters. Groups that
  are bound for the same paddock do share it, and needn't be sorted from each other.
- A mob that no one pen holds is spread over several, each filled before the next.
- Young calves have to be mustered with their mothers in one pen, and a truck for those mothers has
  to have room for all of them and their calves.
- A group's trucks are loaded in order of arrival. One that the earlier trucks leave nothing for is
  reported as not needed.
- If a group's trucks don't cover the top of its margin, it keeps a pen with water for those that
  may be left over.
- A group with no truck or paddock ends in pens of its own.
- A change is only advised if the changed job would be accepted and get a plan. So larger pens or no
  margin aren't advised if they'd leave one of a muster's pens empty.
- The same job and `--effort` always give the same plan.
