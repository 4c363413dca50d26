// Terms and lemmas that only the proofs in stage.stet use.
part of stage

// A muster's pen has at least its own share, or all that it can of the muster if it's the only one.
// It lists the muster's groups.
spec fn Stage.has_share(self, job: Job, muster: Muster, at: Size, margin_percent: Size) -> Bool {
  pen = muster.pens.get(at) else return false
  head = @stock.heads.get(pen) else return false
  whole = muster.groups.sum(group => @counts.get(group) else 0)
  pen > ramp
    and head >= job.own_share(muster, at, margin_percent)
    and (muster.pens.size > 1 or head == min(whole, capacity(job.yards, pen)))
    and (head == 0 or @groups.get(pen) == muster.groups)
}

spec fn has_only(herd: Herd, place: PlaceId, groups: [GroupId]) -> Bool {
  every animal in herd.animals { animal.place != place or groups.has(animal.group) }
}

// Only animals from `source` have moved, and only to pens and paddocks.
spec fn is_penned_from(source: PlaceId, before: Herd, after: Herd) -> Bool {
  after.follows(before, (animal, place) => animal.place == source and place > ramp)
}

spec fn stays_in_yards(before: Herd, after: Herd) -> Bool {
  after.follows(before, (animal, place) => animal.place != ramp and place != ramp)
}

// Only animals of these groups have moved, and only from pens to the gate or the ramp.
spec fn is_let_out(groups: [GroupId], fixture: PlaceId, before: Herd, after: Herd) -> Bool {
  after.follows(
    before,
    (animal, place) => groups.has(animal.group) and animal.place > ramp and place == fixture,
  )
}

// How many animals of these groups aren't on a truck.
spec fn in_yards(herd: Herd, groups: [GroupId]) -> Int {
  herd.animals.count(animal => groups.has(animal.group) and animal.place != ramp)
}

// The list has all of a group's parts, or none of them.
spec fn has_whole_groups(parts: [GroupId], wholes: [GroupId]) -> Bool {
  every part, whole in wholes { parts.has(part) == parts.has(whole) }
}

spec fn at_gate(herd: Herd, groups: [GroupId]) -> Int {
  herd.animals.count(animal => groups.has(animal.group) and animal.place == gate)
}

// As `covers`, but partway through a pass, when there may be animals in the gate.
spec fn Stage.is_midway(self, herd: Herd) -> Bool {
  @locates(herd)
    and @tallies(herd)
    and every animal in herd.animals { animal.place == gate or animal.place >= ramp }
}

spec fn Stage.has_tallies_of(self, other: Stage) -> Bool {
  @counts == other.counts
    and @wholes == other.wholes
    and @totals == other.totals
    and @on_hand == other.on_hand
}

spec fn Stage.holds_only(self, pen: PlaceId, groups: [GroupId]) -> Bool {
  ramp < pen < @groups.size and every group in @groups[pen] { groups.has(group) }
}

spec fn leads_out(route: [PlaceId], fixture: PlaceId) -> Bool {
  route.size >= 2 and route[0] > ramp and route[route.size - 1] == fixture
}

// The muster

proof fn groups_add_up(herd: Herd, groups: [GroupId], most: [Size]) {
  require every animal in herd.animals { animal.group < most.size }
  require every group, count in most {
    herd.animals.count(animal => animal.group == group) <= count
  }

  decreases groups.size
  claim herd.animals.count(animal => groups.has(animal.group))
    <= groups.sum(group => most.get(group) else 0)

  if groups.size > 0 { groups_add_up(herd, groups[..groups.size - 1], most) }
}

// The head in those of a group's parts that come before `limit`.
spec fn total_below(counts: [Size], wholes: [GroupId], group: GroupId, limit: Size) -> Int {
  decreases limit

  if limit == 0 { return 0 }
  own = if wholes.get(limit - 1) == group { counts.get(limit - 1) else 0 } else { 0 }
  total_below(counts, wholes, group, limit - 1) + own
}

proof fn parts_add_up(herd: Herd, counts: [Size], wholes: [GroupId], group: GroupId, limit: Size) {
  require limit <= counts.size, herd.has_at_most(counts)
  decreases limit

  spec head =
    herd.animals.count(animal => animal.group < limit and wholes.get(animal.group) == group)
  claim head <= total_below(counts, wholes, group, limit)
  claim if herd.has_counts(counts) { head == total_below(counts, wholes, group, limit) }

  if limit > 0 { parts_add_up(herd, counts, wholes, group, limit - 1) }
}

proof fn totals_add_up(totals: [Size], counts: [Size], wholes: [GroupId]) {
  require every group, total in totals { total == total_below(counts, wholes, group, counts.size) }
  claim every herd: Herd {
    every group, total in totals {
      head = herd.animals.count(animal => wholes.get(animal.group) == group)
      (not herd.has_at_most(counts) or head <= total)
        and (not herd.has_counts(counts) or head == total)
    }
  } by {
    if herd.has_at_most(counts) { parts_add_up(herd, counts, wholes, group, counts.size) }
  }
}

proof fn muster_is_covered(job: Job, stage: Stage, margin_percent: Size) {
  require job.has_separate_musters()
  require are_totals(stage.totals, stage.counts, stage.wholes)
  require stage.totals == stage.on_hand, stage.groups.size == stage.stock.heads.size
  require every muster in job.musters {
    every at in 0..muster.pens.size { stage.has_share(job, muster, at, margin_percent) }
  }

  claim every herd: Herd {
    if herd.is_mustered_within(job, stage.counts, margin_percent) { stage.covers(herd) }
  } by {
    prove every muster in job.musters {
      every at, pen in muster.pens { herd.head_at(pen) <= stage.stock.heads[pen] }
    } by {
      groups_add_up(herd, muster.groups, stage.counts)
      prove has_only(herd, pen, muster.groups)
    }
  }
}

// Emptying pens
//
// Each `tracks_` function says that part of a step has kept up with any herd that it began with.

// A smaller herd may have more room ahead of it, and so a higher limit.
spec fn tracks_letting_out(
  before: Stage,
  route: [PlaceId],
  groups: [GroupId],
  limit: Int,
  after: Stage,
) -> Bool {
  route.size >= 2 and every herd: Herd {
    every wanted: Int {
      if before.locates(herd) and wanted >= min(limit, herd.head_at(route[0])) {
        herd.driven(before.stock.yards, route, wanted) is some(next)
          and after.locates(next)
          and is_let_out(groups, route[route.size - 1], herd, next)
          and next.head_at(route[route.size - 1])
            <= herd.head_at(route[route.size - 1]) + herd.head_at(route[0])
      }
    }
  }
}

proof fn letting_out_is_tracked(
  before: Stage,
  route: [PlaceId],
  groups: [GroupId],
  limit: Int,
  after: Stage,
) {
  require before.stock.is_clear_route(route), before.holds_only(route[0], groups)
  require leads_out(route, gate) or leads_out(route, ramp)
  require after.stock.heads.size == before.stock.heads.size, after.groups.size == before.groups.size
  require every place, head in before.stock.heads {
    place == gate
      or place == ramp
      or after.stock.heads[place] == if place == route[0] { head - min(limit, head) } else { head }
  }

  require every place, held in before.groups {
    after.groups[place] == held or (place == route[0] and after.stock.heads[place] == 0)
  }

  claim tracks_letting_out(before, route, groups, limit, after)

  (from, to) = (route[0], route[route.size - 1])
  prove every herd: Herd {
    every wanted: Int {
      if before.locates(herd) and wanted >= min(limit, herd.head_at(from)) {
        herd.is_clear(before.stock.yards, route)
          and after.locates(herd.moved(from, to, wanted))
          and is_let_out(groups, to, herd, herd.moved(from, to, wanted))
          and herd.moved(from, to, wanted).head_at(to) <= herd.head_at(to) + herd.head_at(from)
      }
    }
  } by {
    next = herd.moved(from, to, wanted)
    moving_keeps_count(herd, from, to, wanted)
    prove every animal in next.animals { next.head_at(animal.place) > 0 }
  }
}

spec fn tracks_emptying(
  before: Stage,
  routes: [Route],
  fixture: PlaceId,
  groups: [GroupId],
  head: Int,
  after: Stage,
) -> Bool {
  every herd: Herd {
    if before.locates(herd) {
      herd.emptying(before.stock.yards, routes) is some(next)
        and after.locates(next)
        and is_let_out(groups, fixture, herd, next)
        and next.head_at(fixture) <= herd.head_at(fixture) + head
    }
  }
}

// Filling pens

spec fn tracks_one_fill(
  before: Stage,
  source: PlaceId,
  route: [PlaceId],
  groups: [GroupId],
  after: Stage,
) -> Bool {
  pen = route.last() else return false
  every herd: Herd {
    if before.locates(herd) and has_only(herd, source, groups) {
      herd.driven(before.stock.yards, route, capacity(before.stock.yards, pen) - herd.head_at(pen))
          is some(next)
        and after.locates(next)
        and is_penned_from(source, herd, next)
    }
  }
}

proof fn one_fill_is_tracked(before: Stage, route: [PlaceId], groups: [GroupId], after: Stage) {
  require before.stock.is_clear_route(route), route[0] != gate, route[0] != ramp
  require route[route.size - 1] > ramp, route[route.size - 1] != route[0]
  require after.stock.heads.size == before.stock.heads.size, after.groups.size == before.groups.size
  require every place, head in before.stock.heads {
    pen = route[route.size - 1]
    gone =
      min(before.stock.heads[route[0]], capacity(before.stock.yards, pen) - before.stock.heads[pen])
    after.stock.heads[place]
      == if place == route[0] { head - gone } else if place == pen { head + gone } else { head }
  }

  require every place, held in before.groups {
    every group in held { after.groups[place].has(group) }
  }

  require before.stock.heads[route[0]] == 0
    or every group in groups { after.groups.get(route[route.size - 1])?.has(group) == true }
  claim tracks_one_fill(before, route[0], route, groups, after)

  (from, to) = (route[0], route[route.size - 1])
  prove every herd: Herd {
    if before.locates(herd) and has_only(herd, from, groups) {
      herd.driven(before.stock.yards, route, capacity(before.stock.yards, to) - herd.head_at(to))
          is some(next)
        and after.locates(next)
        and is_penned_from(from, herd, next)
    }
  } by {
    room = capacity(before.stock.yards, to) - herd.head_at(to)
    moving_keeps_count(herd, from, to, room)
    prove herd.is_clear(before.stock.yards, route)
    prove every animal in herd.animals { herd.head_at(animal.place) > 0 }
    prove after.locates(herd.moved(from, to, room))
  }
}

spec fn tracks_filling(
  before: Stage,
  source: PlaceId,
  routes: [Route],
  groups: [GroupId],
  after: Stage,
) -> Bool {
  every herd: Herd {
    if before.locates(herd) and has_only(herd, source, groups) {
      herd.filling(before.stock.yards, routes) is some(next)
        and after.locates(next)
        and is_penned_from(source, herd, next)
        and has_only(next, source, groups)
    }
  }
}

proof fn walk_is_tracked(before: Stage, pen: PlaceId, walk: Walk, filled: Stage, after: Stage) {
  require before.holds_only(pen, walk.groups),
    tracks_filling(before, pen, walk.routes, walk.groups, filled)
  require filled.stock.heads.get(pen) == 0, filled.stock.heads[ramp] == before.stock.heads[ramp]
  require after.stock.heads == filled.stock.heads, after.groups.size == filled.groups.size
  require every place, held in filled.groups { place == pen or after.groups[place] == held }
  require after.has_tallies_of(before)
  claim every herd: Herd {
    if before.covers(herd) {
      herd.penned(before.stock.yards, pen, walk.routes) is some(next)
        and after.covers(next)
        and stays_in_yards(herd, next)
    }
  } by {
    if herd.filling(before.stock.yards, walk.routes) is some(walked) {
      tallies_are_kept(before, herd, walked)
    }
  }
}

// Passes

spec fn has_none_at_gate(herd: Herd, groups: [GroupId]) -> Bool {
  every animal in herd.animals { animal.place != gate or not groups.has(animal.group) }
}

spec fn tracks_way(before: Stage, way: Way, fed: Int, after: Stage) -> Bool {
  every herd: Herd {
    if before.is_midway(herd) and herd.head_at(gate) <= fed {
      herd.drafted(way).penned(before.stock.yards, way.exit, way.routes) is some(next)
        and next.head_at(gate) <= fed
        and after.is_midway(next)
        and is_penned_from(gate, herd, next)
        and has_none_at_gate(next, way.groups)
    }
  }
}

proof fn way_is_tracked(
  before: Stage,
  way: Way,
  fed: Int,
  head: Int,
  drafted: Stage,
  after: Stage,
) {
  require gate < way.exit < ramp
  require every herd: Herd {
    if before.tallies(herd) and herd.head_at(gate) <= fed { at_gate(herd, way.groups) <= head }
  }

  require drafted.stock.yards.places == before.stock.yards.places, drafted.groups == before.groups
  require every place, was in before.stock.heads {
    place == gate or drafted.stock.heads[place] == if place == way.exit { was + head } else { was }
  }

  require tracks_filling(drafted, way.exit, way.routes, way.groups, after),
    after.stock.heads[way.exit] == 0
  require after.has_tallies_of(before)
  claim tracks_way(before, way, fed, after)

  prove every herd: Herd {
    if before.is_midway(herd) and herd.head_at(gate) <= fed {
      herd.drafted(way).penned(before.stock.yards, way.exit, way.routes) is some(next)
        and next.head_at(gate) <= fed
        and after.is_midway(next)
        and is_penned_from(gate, herd, next)
        and has_none_at_gate(next, way.groups)
    }
  } by {
    prove drafted.locates(herd.drafted(way)) and has_only(herd.drafted(way), way.exit, way.groups)
    if herd.drafted(way).filling(before.stock.yards, way.routes) is some(filled) {
      prove filled.head_at(way.exit) == 0
      prove is_penned_from(gate, herd, filled)
      tallies_are_kept(before, herd, filled)
    }
  }
}

proof fn tallies_are_kept(stage: Stage, before: Herd, after: Herd) {
  require stage.tallies(before), stays_in_yards(before, after)
  claim stage.tallies(after) and after.head_at(ramp) == before.head_at(ramp)
}

spec fn tracks_sorting(before: Stage, ways: [Way], fed: Int, after: Stage) -> Bool {
  every herd: Herd {
    if before.is_midway(herd) and herd.head_at(gate) <= fed {
      herd.sorting(before.stock.yards, ways) is some(next)
        and next.head_at(gate) <= fed
        and after.is_midway(next)
        and is_penned_from(gate, herd, next)
        and every way in ways { has_none_at_gate(next, way.groups) }
    }
  }
}

proof fn pass_is_tracked(
  job: Job,
  before: Stage,
  pass: Pass,
  groups: [GroupId],
  head: Int,
  fed: Stage,
  after: Stage,
) {
  require before.stock.yards.places == job.yards.places, fed.stock.yards.places == job.yards.places
  require fed.has_tallies_of(before), after.stock.heads[ramp] == before.stock.heads[ramp]
  require every group in groups {
    any way in pass.ways { way.groups.has(group) }
  }

  require tracks_emptying(before, pass.feeds, gate, groups, head, fed),
    tracks_sorting(fed, pass.ways, head, after)
  claim every herd: Herd {
    if before.covers(herd) {
      herd.after_pass(job.yards, pass) is some(next)
        and after.covers(next)
        and stays_in_yards(herd, next)
    }
  } by {
    if herd.emptying(job.yards, pass.feeds) is some(in_gate) {
      prove fed.is_midway(in_gate) and has_only(in_gate, gate, groups)
      if in_gate.sorting(job.yards, pass.ways) is some(sorted) {
        prove has_only(sorted, gate, groups)
        prove every animal in sorted.animals { animal.place != gate }
        tallies_are_kept(before, herd, sorted)
      }
    }
  }
}

// Loads

spec fn tracks_loading(
  before: Stage,
  routes: [Route],
  room: Int,
  loaded: Int,
  after: Stage,
) -> Bool {
  every herd: Herd {
    if before.locates(herd) and herd.loading(before.stock.yards, routes, room) is some(next) {
      after.locates(next) and 0 <= next.head_at(ramp) - herd.head_at(ramp) <= loaded
    }
  }
}

// A smaller herd has taken no more of the truck's room, so it leaves no more in the next pen.
proof fn loading_goes_on(
  start: Stage,
  routes: [Route],
  groups: [GroupId],
  room: Size,
  before: Stage,
  was_loaded: Size,
  after: Stage,
  loaded: Int,
) {
  require routes.size > 0, leads_out(routes[routes.size - 1], ramp), was_loaded <= room
  require before.stock.yards.places == start.stock.yards.places
  require tracks_loading(start, routes[..routes.size - 1], room, was_loaded, before)
  require if was_loaded < room {
    route = routes[routes.size - 1]
    tracks_letting_out(before, route, groups, room - was_loaded, after)
      and route[0] < before.stock.heads.size
      and loaded == min(room, was_loaded + before.stock.heads[route[0]])
  } else {
    identical(after, before) and loaded == room
  }

  claim every herd: Herd {
    if start.locates(herd) and herd.loading(start.stock.yards, routes, room) is some(next) {
      after.locates(next) and 0 <= next.head_at(ramp) - herd.head_at(ramp) <= loaded
    }
  } by {
    route = routes[routes.size - 1]
    if herd.loading(start.stock.yards, routes[..routes.size - 1], room) is some(earlier) {
      room_left = room - (earlier.head_at(ramp) - herd.head_at(ramp))
      moving_keeps_count(earlier, route[0], ramp, room_left)
    }
  }
}

proof fn any_high_limit_moves_all(herd: Herd, from: PlaceId, to: PlaceId, limit: Int, other: Int) {
  require limit >= herd.head_at(from), other >= herd.head_at(from)
  decreases herd.animals.size
  claim herd.moved(from, to, limit).animals == herd.moved(from, to, other).animals

  if herd.animals.size > 0 {
    any_high_limit_moves_all(
      Herd { animals: herd.animals[..herd.animals.size - 1] },
      from,
      to,
      limit,
      other,
    )
  }
}

// Until the truck is full, loading it is the same as emptying the pens.
proof fn loading_is_part_of_emptying(herd: Herd, yards: Yards, routes: [Route], room: Size) {
  require every route in routes { leads_out(route, ramp) }
  decreases routes.size
  claim if herd.emptying(yards, routes) is some(all) {
    herd.loading(yards, routes, room) is some(part)
      and part.head_at(ramp) == min(herd.head_at(ramp) + room, all.head_at(ramp))
      and (part.head_at(ramp) == herd.head_at(ramp) + room or identical(part, all))
      and part.follows(herd, (_, place) => place == ramp)
      and all.follows(part, (_, place) => place == ramp)
  }

  if routes.last() is some(route) {
    earlier = routes[..routes.size - 1]
    loading_is_part_of_emptying(herd, yards, earlier, room)
    if herd.emptying(yards, earlier) is some(emptied)
        and herd.loading(yards, earlier, room) is some(loaded) {
      room_left = room - (loaded.head_at(ramp) - herd.head_at(ramp))
      waiting = emptied.head_at(route[0])
      moving_keeps_count(emptied, route[0], ramp, waiting)
      moving_keeps_count(loaded, route[0], ramp, room_left)
      prove every animal in emptied.moved(route[0], ramp, waiting).animals {
        animal.place != route[0]
      }

      if room_left >= waiting {
        any_high_limit_moves_all(emptied, route[0], ramp, room_left, waiting)
      }
    }
  }
}

// What's left of one group, once some animals of `groups` have gone on a truck.
proof fn loading_keeps_count(
  wholes: [GroupId],
  groups: [GroupId],
  group: GroupId,
  before: Herd,
  after: Herd,
) {
  require is_let_out(groups, ramp, before, after)
  require has_whole_groups(groups, wholes)
  decreases before.animals.size
  claim in_yards(before, groups) - in_yards(after, groups)
    == after.head_at(ramp) - before.head_at(ramp)
  claim after.left_of(wholes, group) + after.trucked_of(wholes, group)
    == before.left_of(wholes, group) + before.trucked_of(wholes, group)
  claim if groups.has(group) {
    after.left_of(wholes, group) <= in_yards(after, groups)
  } else {
    after.left_of(wholes, group) == before.left_of(wholes, group)
  }

  claim if groups.has(group) and groups.all(part => wholes.get(part) == group) {
    after.left_of(wholes, group) == in_yards(after, groups)
      and before.left_of(wholes, group) == in_yards(before, groups)
  }

  if before.animals.size > 0 {
    rest = before.animals.size - 1
    loading_keeps_count(
      wholes,
      groups,
      group,
      Herd { animals: before.animals[..rest] },
      Herd { animals: after.animals[..rest] },
    )
  }
}

proof fn load_is_tracked(
  job: Job,
  before: Stage,
  load: Load,
  groups: [GroupId],
  head: Size,
  tried: Size,
  trial: Stage,
  after: Stage,
) {
  require before.stock.yards.places == job.yards.places, load.truck < job.trucks.size
  require every group: GroupId {
    groups.has(group) == may_ride(job, job.trucks[load.truck], group)
  }

  require every herd: Herd {
    if before.tallies(herd) { in_yards(herd, groups) <= head }
  }

  require every route in load.routes { leads_out(route, ramp) }
  require has_whole_groups(groups, before.wholes)
  require every held in before.groups {
    (every part in held { groups.has(part) }) or every part in held { not groups.has(part) }
  }

  require tracks_emptying(before, load.routes, ramp, groups, tried, trial)
  require every held in trial.groups {
    every group in held { not groups.has(group) }
  }

  require tracks_loading(
    before,
    load.routes,
    job.trucks[load.truck].room,
    min(head, job.trucks[load.truck].room),
    after,
  )
  require after.stock.heads[ramp]
    == before.stock.heads[ramp] + min(head, job.trucks[load.truck].room)
  require after.counts == before.counts,
    after.wholes == before.wholes,
    after.totals == before.totals
  require after.on_hand.size == before.on_hand.size
  require every group, had in before.on_hand {
    room = job.trucks[load.truck].room
    if not groups.has(group) {
      after.on_hand[group] == had
    } else if head <= room {
      after.on_hand[group] == 0
    } else {
      cows = job.trucks[load.truck].group
      groups.all(part => before.wholes.get(part) == cows)
        and after.on_hand[group] == if group == cows { had - room } else { had }
    }
  }

  claim every herd: Herd {
    if before.covers(herd) {
      herd.after_load(job, load) is some(next)
        and after.covers(next)
        and trucks_take_their_own(job, :load(load), herd, next)
    }
  } by {
    truck = job.trucks[load.truck]
    loading_is_part_of_emptying(herd, job.yards, load.routes, truck.room)
    if herd.emptying(job.yards, load.routes) is some(all)
        and herd.loading(job.yards, load.routes, truck.room) is some(part) {
      prove is_let_out(groups, ramp, herd, part)
      prove every animal in all.animals { animal.place == ramp or not groups.has(animal.group) }
      prove part.head_at(ramp) - herd.head_at(ramp) == min(truck.room, in_yards(herd, groups))
      prove in_yards(herd, groups)
        == herd.animals.count(animal => may_ride(job, truck, animal.group) and animal.place != ramp)
      prove is_ready_for(job, truck, herd)
      prove every group, left in after.on_hand {
        part.left_of(after.wholes, group) <= left
          and part.trucked_of(after.wholes, group) <= after.totals[group] - left
      } by {
        loading_keeps_count(after.wholes, groups, group, herd, part)
      }
    }
  }
}
