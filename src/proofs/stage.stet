// Terms and lemmas that only the proofs in stage.stet use.
part of stage

// A muster's pen has its share of the head, and lists the muster's groups.
spec fn Stage.has_share(self, yards: Yards, muster: Muster, at: Size) -> Bool {
  pen = muster.pens.get(at) else return false
  head = @stock.heads.get(pen) else return false
  pen > ramp
    and head == min(overflow(yards, muster, @on_hand, at), capacity(yards, pen))
    and (head == 0 or @groups.get(pen) == muster.groups)
}

spec fn has_only(herd: Herd, place: PlaceId, groups: [GroupId]) -> Bool {
  every animal in herd.animals { animal.place != place or groups.has(animal.group) }
}

// Only animals from `source` have moved, and only to pens and paddocks.
spec fn is_penned_from(source: PlaceId, before: Herd, after: Herd) -> Bool {
  after.follows(before, (animal, place) => animal.place == source and place > ramp)
}

spec fn stays_in_yards(before: Herd, after: Herd) -> Bool {
  after.follows(before, (animal, place) => animal.place != ramp and place != ramp)
}
