# Notes

## Open questions
- How far out may an estimate be? The spec doesn't say, so the job file gives a margin, which is 0%
  if it's left out. The plan has room for every group to be that much over at once.
- How long will a truck wait? Here it waits until the end of the day that it arrives, and no longer.
- May a mob with young calves be spread over two pens? Here it may not, since a calf and its mother
  don't reach the gate together, and could end up on either side of a fence.
- Does walking cattle between pens count as handling? Here only going through the gate does. Walks
  are kept short as a lesser aim.

## Rules that must always hold
1. No animal is lost or counted twice: those in pens and on trucks add up to the muster.
2. No pen ever holds more than its capacity.
3. Cattle move only along lanes and through pens that are clear, and the streams of one pass never
   meet.
4. Nobody spends a night without water, including the night after the work ends.
5. Young calves stay with their mothers, unless they're marked for weaning.
6. A finished plan leaves every group sorted, and each truck takes only its own group, after it has
   arrived.
