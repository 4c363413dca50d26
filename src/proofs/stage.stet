// Terms and lemmas that only the proofs in stage.stet use.
part of stage

// A muster's pen has its share of the head, and lists the muster's groups.
spec fn Stage.has_share(self, yards: Yards, muster: Muster, at: Size) -> Bool {
  pen = muster.pens.get(at) else return false
  head = @stock.heads.get(pen) else return false
  pen > ramp
    and head == min(overflow(yards, muster, @on_hand, at), capacity(yards, pen))
    and (head == 0 or @groups.get(pen) == muster.groups)
}

spec fn has_only(herd: Herd, place: PlaceId, groups: [GroupId]) -> Bool {
  every animal in herd.animals { animal.place != place or groups.has(animal.group) }
}

// Only animals from `source` have moved, and only to pens and paddocks.
spec fn is_penned_from(source: PlaceId, before: Herd, after: Herd) -> Bool {
  after.follows(before, (animal, place) => animal.place == source and place > ramp)
}

spec fn stays_in_yards(before: Herd, after: Herd) -> Bool {
  after.follows(before, (animal, place) => animal.place != ramp and place != ramp)
}

// Only animals of these groups have moved, and only from pens to the gate or the ramp.
spec fn is_let_out(groups: [GroupId], fixture: PlaceId, before: Herd, after: Herd) -> Bool {
  after.follows(
    before,
    (animal, place) => groups.has(animal.group) and animal.place > ramp and place == fixture,
  )
}

spec fn has_left_gate(groups: [GroupId], before: Herd, after: Herd) -> Bool {
  after.follows(
    before,
    (animal, place) => groups.has(animal.group) and animal.place == gate and place > ramp,
  )
}

// How many animals of these groups aren't on a truck.
spec fn in_yards(herd: Herd, groups: [GroupId]) -> Int {
  herd.animals.count(animal => groups.has(animal.group) and animal.place != ramp)
}

spec fn are_at_gate(herd: Herd, groups: [GroupId]) -> Bool {
  every animal in herd.animals {
    if groups.has(animal.group) { animal.place == gate or animal.place == ramp }
  }
}

// As `describes`, but partway through a pass, when there may be animals in the gate.
spec fn Stage.is_midway(self, herd: Herd) -> Bool {
  @locates(herd)
    and @tallies(herd)
    and every animal in herd.animals { animal.place == gate or animal.place >= ramp }
}

proof fn drafting_keeps_count(herd: Herd, way: Way) {
  require way.exit != gate, are_at_gate(herd, way.groups)
  decreases herd.animals.size
  claim in_yards(herd, way.groups) <= herd.head_at(gate)
  claim every place: PlaceId {
    gone = in_yards(herd, way.groups)
    herd.drafted(way).head_at(place) - herd.head_at(place)
      == if place == gate { -gone } else if place == way.exit { gone } else { 0 }
  }

  if herd.animals.size > 0 {
    drafting_keeps_count(Herd { animals: herd.animals[..herd.animals.size - 1] }, way)
  }
}

// If the gate has only these groups, and as many as there are, then none was left behind.
proof fn all_have_come(herd: Herd, groups: [GroupId]) {
  require has_only(herd, gate, groups)
  decreases herd.animals.size
  claim herd.head_at(gate) <= in_yards(herd, groups)
  claim if herd.head_at(gate) == in_yards(herd, groups) { are_at_gate(herd, groups) }

  if herd.animals.size > 0 {
    all_have_come(Herd { animals: herd.animals[..herd.animals.size - 1] }, groups)
  }
}

// What's left of one group, once some animals of `groups` have gone on a truck.
proof fn loading_keeps_count(groups: [GroupId], group: GroupId, before: Herd, after: Herd) {
  require is_let_out(groups, ramp, before, after)
  decreases before.animals.size
  claim in_yards(before, groups) - in_yards(after, groups)
    == after.head_at(ramp) - before.head_at(ramp)
  claim if groups.has(group) {
    after.left_of(group) <= in_yards(after, groups)
  } else {
    after.left_of(group) == before.left_of(group)
  }

  claim if groups.has(group) and groups.all(other => other == group) {
    after.left_of(group) == in_yards(after, groups)
      and before.left_of(group) == in_yards(before, groups)
  }

  if before.animals.size > 0 {
    rest = before.animals.size - 1
    loading_keeps_count(
      groups,
      group,
      Herd { animals: before.animals[..rest] },
      Herd { animals: after.animals[..rest] },
    )
  }
}
