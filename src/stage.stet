// Carries out a plan's work on paper, and refuses any that the crew couldn't or mustn't do. It
// shares no code with the planner, whose mistakes it's there to catch.
part proofs/stage

import ./herd { Herd, capacity, moving_keeps_count, overflow }
import ./job { GroupId, Job, Muster, minutes_for }
import ./plan { Load, Pass, Walk, Way, Work }
import ./rules { has_one_way_for_each_group, may_ride, streams_never_meet, trucks_take_their_own }
import ./stock { Stock }
import ./yards { PlaceId, Route, Yards, exits, gate, ramp }

pub table Breach   | message: Str {
  blocked_route    | "a route has no lane, or goes through cattle"
  wrong_route      | "a route begins or ends in the wrong place"
  streams_meet     | "two streams of a pass share a place"
  wrong_cattle     | "a pen doesn't hold the groups that a step takes from it"
  mobs_mixed       | "cattle are sent in with others, or to the wrong paddock"
  miscounted       | "the head that leave the gate aren't those that enter it"
  overfull         | "cattle are sent to pens that can't hold them"
  truck_not_filled | "a truck has room for cattle that it leaves behind"
  calves_parted    | "young calves could be parted from their mothers"
  dry_night        | "cattle spend a night without water"
  bad_timing       | "a step is hurried, out of hours or overlaps another"
  truck_missed     | "a truck isn't loaded exactly once, on its day and after it arrives"
  unfinished       | "a group is left mixed, or short of its paddock"
}

// The yards between two steps.
pub data Stage {
  stock: Stock,
  // The groups in each pen or paddock, in order. If a mixed mob is spread over several pens, any of
  // them may hold any of its groups.
  groups: List<List<GroupId>>,
  // How many of each group haven't left on a truck.
  on_hand: List<Size>,
}

// The head counts are this herd's, and each animal in a pen or paddock has its group listed there.
spec fn Stage.locates(self, herd: Herd) -> Bool {
  @stock.counts(herd) and @groups.size == @stock.heads.size and every animal in herd.animals {
    animal.place <= ramp or @groups[animal.place].has(animal.group)
  }
}

// Each group's count is the number of its animals that aren't on a truck.
spec fn Stage.tallies(self, herd: Herd) -> Bool {
  (every animal in herd.animals { animal.group < @on_hand.size })
    and every group, head in @on_hand { herd.left_of(group) == head }
}

// All that the stage records is true of this herd, and no animal is in the gate or its exits.
pub spec fn Stage.describes(self, herd: Herd) -> Bool {
  @locates(herd) and @tallies(herd) and every animal in herd.animals { animal.place >= ramp }
}

fn Stage.bring_in(edit self, yards: Yards, muster: Muster) {
  proved require @stock.yards.places == yards.places
  proved require every at, pen in muster.pens {
    not muster.pens[..at].has(pen) and (@stock.heads.get(pen) else 0) == 0
  }

  claim @stock.yards.places == yards.places
    and @on_hand == old @on_hand
    and @groups.size == old @groups.size
  claim if succeeds {
    every at in 0..muster.pens.size { @has_share(yards, muster, at) }
  }

  claim if succeeds {
    every place in 0..@stock.heads.size {
      muster.pens.has(place)
        or (@stock.heads[place] == (old @stock.heads)[place]
          and @groups.get(place) == (old @groups).get(place))
    }
  }

  var waiting = muster.groups.sum(group => @on_hand[group])
  for done, pen in muster.pens {
    invariant waiting == overflow(yards, muster, @on_hand, done)
    invariant every at in 0..done { @has_share(yards, muster, at) }
    invariant every place in 0..@stock.heads.size {
      muster.pens[..done].has(place)
        or (@stock.heads[place] == (old @stock.heads)[place]
          and @groups.get(place) == (old @groups).get(place))
    }

    if yards.places[pen].kind is not :pen { fail Breach.wrong_route }
    if waiting > 0 { @groups[pen] = muster.groups }
    waiting -= @stock.bring_in(pen, waiting)
  }
}

// `counts` has the number of head in each group.
pub fn Stage.at_muster(job: Job, counts: [Size]) -> Stage {
  require job.has_separate_musters()
  claim if succeeds { result.stock.yards.places == job.yards.places }
  claim if succeeds { result.stock.mustered == counts.sum() }
  claim if succeeds {
    every herd: Herd {
      if herd.is_mustered(job, counts) { result.describes(herd) }
    }
  }

  var stage = Stage {
    stock: Stock.empty(job.yards),
    groups: List.filled(job.yards.places.size, List<GroupId>()),
    on_hand: copy counts,
  }

  for done, muster in job.musters {
    invariant stage.stock.yards.places == job.yards.places
      and stage.on_hand == counts
      and stage.groups.size == job.yards.places.size
    invariant every earlier in job.musters[..done] {
      every at in 0..earlier.pens.size { stage.has_share(job.yards, earlier, at) }
    }

    invariant every place, head in stage.stock.heads {
      head == 0 or any earlier in job.musters[..done] { earlier.pens.has(place) }
    }

    stage.bring_in(job.yards, muster)
  }

  if stage.stock.mustered != counts.sum() { fail Breach.overfull }
  prove every herd: Herd {
    if herd.is_mustered(job, counts) { stage.describes(herd) }
  } by {
    prove every animal in herd.animals {
      ramp < animal.place < stage.stock.heads.size and herd.head_at(animal.place) > 0
    }

    prove stage.stock.counts(herd)
    prove stage.locates(herd)
    prove stage.tallies(herd)
  }

  stage
}

pub fn Stage.head_of(self, groups: [GroupId]) -> Size {
  claim every herd: Herd {
    if @tallies(herd) { result == in_yards(herd, groups) }
  }

  var total = 0
  for group, head in @on_hand {
    invariant every herd: Herd {
      if @tallies(herd) {
        total == herd.animals.count(
          animal => animal.group < group and groups.has(animal.group) and animal.place != ramp
        )
      }
    }

    if groups.has(group) { total += head }
  }

  total
}

pub fn Stage.places_of(self, group: GroupId) -> List<PlaceId> {
  List.filled_by(@groups.size, at => PlaceId(at)).filter(place => @groups[place].has(group))
}

// The stock has already refused any route with fewer than two places.
fn ends_of(route: [PlaceId]) -> (PlaceId, PlaceId) { (route[0], route[route.size - 1]) }

fn Stage.drive(edit self, route: [PlaceId], limit: Size) -> Size {
  @stock.drive(route, limit) catch _ { fail Breach.blocked_route }
}

// Drives up to `limit` of these groups out of their pen, to the gate or the ramp.
fn Stage.let_out(
  edit self,
  route: [PlaceId],
  fixture: PlaceId,
  groups: [GroupId],
  limit: Size,
) -> Size {
  proved require fixture <= ramp
  claim if succeeds {
    result <= limit and @stock.heads[fixture] == (old @stock.heads)[fixture] + result
  }

  claim if succeeds {
    every herd: Herd {
      if (old self).locates(herd) {
        herd.driven(@stock.yards, route, limit) is some(next)
          and @locates(next)
          and is_let_out(groups, fixture, herd, next)
      }
    }
  }

  moved = @drive(route, limit)
  (from, to) = ends_of(route)
  if to != fixture { fail Breach.wrong_route }
  @check_holds(from, groups)
  @note_departure(from)
  prove every herd: Herd {
    if (old self).locates(herd) {
      herd.driven(@stock.yards, route, limit) is some(next)
        and @locates(next)
        and is_let_out(groups, fixture, herd, next)
    }
  } by {
    spec after = herd.moved(from, to, limit)
    moving_keeps_count(herd, from, to, limit)
    prove has_only(herd, from, groups)
    prove @stock.counts(after)
    prove every animal in after.animals { after.head_at(animal.place) > 0 }
    prove @locates(after)
  }

  moved
}

// Empties the pen at the start of each route, and returns how many head that came to.
fn Stage.empty_pens(edit self, routes: [Route], fixture: PlaceId, groups: [GroupId]) -> Int {
  proved require fixture <= ramp
  claim if succeeds {
    @stock.heads[fixture] == (old @stock.heads)[fixture] + result
  }

  claim if succeeds {
    every herd: Herd {
      if (old self).locates(herd) {
        herd.emptying(@stock.yards, routes) is some(next)
          and @locates(next)
          and is_let_out(groups, fixture, herd, next)
      }
    }
  }

  var head = 0
  for done, route in routes {
    invariant @stock.heads[fixture] == (old @stock.heads)[fixture] + head
    invariant every herd: Herd {
      if (old self).locates(herd) {
        herd.emptying(@stock.yards, routes[..done]) is some(next)
          and @locates(next)
          and is_let_out(groups, fixture, herd, next)
      }
    }

    pen = route.first() else fail Breach.blocked_route
    head += @let_out(route, fixture, groups, @stock.heads.get(pen) else fail Breach.blocked_route)
  }

  head
}

fn Stage.check_holds(self, pen: PlaceId, groups: [GroupId]) {
  if @stock.yards.places.get(pen)?.kind is not some(:pen) { fail Breach.wrong_route }
  if not @groups[pen].is_empty() and @groups[pen] != groups { fail Breach.wrong_cattle }
}

fn Stage.note_departure(edit self, pen: PlaceId) {
  if @stock.heads[pen] == 0 { @groups[pen].clear() }
}

fn Stage.note_arrival(edit self, place: PlaceId, groups: [GroupId]) {
  claim @groups.size == old @groups.size
  claim every at, held in old @groups {
    every group in held { @groups[at].has(group) }
  }

  claim every group in groups { @groups[place].has(group) }

  for group in groups { @groups[place].push_unique(group) }
  @groups[place].sort()
}

// Drives cattle of these groups from `source`, until the pen at the end of the route is full.
fn Stage.fill(edit self, job: Job, source: PlaceId, route: [PlaceId], groups: [GroupId]) {
  proved require @stock.yards.places == job.yards.places
  claim if succeeds {
    every herd: Herd {
      if (old self).locates(herd) and has_only(herd, source, groups) {
        route.last() is some(pen)
          and herd.driven(job.yards, route, capacity(job.yards, pen) - herd.head_at(pen))
            is some(next)
          and @locates(next)
          and is_penned_from(source, herd, next)
      }
    }
  }

  moved = @drive(route, @stock.heads[source])
  (from, to) = ends_of(route)
  if from != source { fail Breach.wrong_route }
  is_welcome = match job.yards.places[to].kind {
    :pen => @groups[to].is_empty() or @groups[to] == groups
    :paddock => groups.all(group => job.groups[group].paddock == to)
    :junction | :fixture => fail Breach.wrong_route
  }

  if not is_welcome { fail Breach.mobs_mixed }
  if moved > 0 { @note_arrival(to, groups) }
  prove every herd: Herd {
    if (old self).locates(herd) and has_only(herd, source, groups) {
      herd.driven(job.yards, route, capacity(job.yards, to) - herd.head_at(to)) is some(next)
        and @locates(next)
        and is_penned_from(source, herd, next)
    }
  } by {
    spec room = capacity(job.yards, to) - herd.head_at(to)
    spec after = herd.moved(from, to, room)
    moving_keeps_count(herd, from, to, room)
    prove herd.is_clear(job.yards, route)
    prove is_penned_from(source, herd, after)
    prove @stock.counts(after)
    prove @locates(after)
  }
}

// Drives all the cattle at `source` along the routes, filling each one's pen in turn.
fn Stage.let_in(edit self, job: Job, source: PlaceId, routes: [Route], groups: [GroupId]) {
  proved require @stock.yards.places == job.yards.places
  claim if succeeds {
    every herd: Herd {
      if (old self).locates(herd) and has_only(herd, source, groups) {
        herd.penned(job.yards, source, routes) is some(next)
          and @locates(next)
          and is_penned_from(source, herd, next)
      }
    }
  }

  for done, route in routes {
    invariant @stock.yards.places == job.yards.places
    invariant every herd: Herd {
      if (old self).locates(herd) and has_only(herd, source, groups) {
        herd.filling(job.yards, routes[..done]) is some(next)
          and @locates(next)
          and is_penned_from(source, herd, next)
          and has_only(next, source, groups)
      }
    }

    @fill(job, source, route, groups)
  }

  if @stock.heads[source] > 0 { fail Breach.overfull }
}

fn share_a_place(some_routes: [Route], others: [Route]) -> Bool {
  some_routes.any(route => route.any(place => others.any(other => other.has(place))))
}

// Cattle use all of a pass's routes at once, so those of different streams mustn't touch.
fn check_ways(pass: Pass) {
  claim succeeds == (streams_never_meet(pass) and has_one_way_for_each_group(pass))

  for at, way in pass.ways {
    if share_a_place(way.routes, pass.feeds) { fail Breach.streams_meet }
    for earlier in pass.ways[..at] {
      if share_a_place(way.routes, earlier.routes) { fail Breach.streams_meet }
      if way.groups.any(group => earlier.groups.has(group)) { fail Breach.wrong_cattle }
    }
  }
}

// Sends all of a way's groups from the gate to their pens.
fn Stage.run_way(edit self, job: Job, way: Way) {
  proved require @stock.yards.places == job.yards.places
  claim if succeeds {
    every herd: Herd {
      if (old self).is_midway(herd) and are_at_gate(herd, way.groups) {
        herd.drafted(way).penned(job.yards, way.exit, way.routes) is some(next)
          and @is_midway(next)
          and has_left_gate(way.groups, herd, next)
      }
    }
  }

  if not exits.has(way.exit) { fail Breach.wrong_route }
  head = @head_of(way.groups)
  _ = @drive([gate, way.exit], head)
  prove every herd: Herd {
    if (old self).is_midway(herd) and are_at_gate(herd, way.groups) {
      @locates(herd.drafted(way)) and has_only(herd.drafted(way), way.exit, way.groups)
    }
  } by {
    drafting_keeps_count(herd, way)
  }

  spec drafted = self
  @let_in(job, way.exit, way.routes, way.groups)
  prove every herd: Herd {
    if (old self).is_midway(herd) and are_at_gate(herd, way.groups) {
      herd.drafted(way).penned(job.yards, way.exit, way.routes) is some(next)
        and @is_midway(next)
        and has_left_gate(way.groups, herd, next)
    }
  } by {
    prove drafted.locates(herd.drafted(way))
    if herd.drafted(way).penned(job.yards, way.exit, way.routes) is some(after) {
      prove every animal in after.animals { animal.place != way.exit }
      prove has_left_gate(way.groups, herd, after)
      prove stays_in_yards(herd, after)
      prove @tallies(after)
    }
  }
}

fn Stage.run_pass(edit self, job: Job, pass: Pass) -> Size {
  proved require @stock.yards.places == job.yards.places
  claim if succeeds {
    streams_never_meet(pass) and has_one_way_for_each_group(pass)
  }

  claim if succeeds {
    every herd: Herd {
      if (old self).describes(herd) {
        herd.after_pass(job.yards, pass) is some(next)
          and @describes(next)
          and stays_in_yards(herd, next)
      }
    }
  }

  check_ways(pass)
  groups = pass.groups()
  head = @head_of(groups)
  if @empty_pens(pass.feeds, gate, groups) != head { fail Breach.miscounted }
  prove every herd: Herd {
    if (old self).describes(herd) {
      herd.emptying(job.yards, pass.feeds) is some(fed)
        and @is_midway(fed)
        and stays_in_yards(herd, fed)
        and are_at_gate(fed, groups)
        and has_only(fed, gate, groups)
    }
  } by {
    if herd.emptying(job.yards, pass.feeds) is some(after) {
      prove stays_in_yards(herd, after)
      prove has_only(after, gate, groups)
      prove @tallies(after)
      prove after.head_at(gate) == in_yards(after, groups)
      all_have_come(after, groups)
    }
  }

  for done, way in pass.ways {
    invariant @stock.yards.places == job.yards.places
    invariant every herd: Herd {
      if (old self).describes(herd) {
        herd.emptying(job.yards, pass.feeds) is some(fed)
          and fed.sorting(job.yards, pass.ways[..done]) is some(next)
          and @is_midway(next)
          and stays_in_yards(herd, next)
          and every later in pass.ways[done..] { are_at_gate(next, later.groups) }
      }
    }

    @run_way(job, way)
  }

  if @stock.heads[gate] > 0 { fail Breach.miscounted }
  head
}

fn Stage.run_walk(edit self, job: Job, walk: Walk) -> Size {
  proved require @stock.yards.places == job.yards.places
  claim if succeeds {
    every herd: Herd {
      if (old self).describes(herd) {
        herd.after_walk(job.yards, walk) is some(next)
          and @describes(next)
          and stays_in_yards(herd, next)
      }
    }
  }

  pen = walk.routes.first()?.first() else fail Breach.wrong_route
  @check_holds(pen, walk.groups)
  head = @stock.heads[pen]
  @let_in(job, pen, walk.routes, walk.groups)
  @note_departure(pen)
  head
}

// Fills a truck from the pen at the start of each route, and returns how many head it took.
fn Stage.fill_truck(edit self, routes: [Route], groups: [GroupId], room: Size) -> Size {
  claim if succeeds { @stock.heads[ramp] == (old @stock.heads)[ramp] + result }
  claim if succeeds {
    every herd: Herd {
      if (old self).locates(herd) {
        herd.loading(@stock.yards, routes, room) is some(next)
          and @locates(next)
          and is_let_out(groups, ramp, herd, next)
      }
    }
  }

  var head = 0
  for done, route in routes {
    invariant 0 <= head <= room and @stock.heads[ramp] == (old @stock.heads)[ramp] + head
    invariant every herd: Herd {
      if (old self).locates(herd) {
        herd.loading(@stock.yards, routes[..done], room) is some(next)
          and @locates(next)
          and is_let_out(groups, ramp, herd, next)
      }
    }

    if head < room { head += @let_out(route, ramp, groups, room - head) }
  }

  head
}

fn Stage.run_load(edit self, job: Job, load: Load) -> Size {
  proved require @stock.yards.places == job.yards.places
  claim if succeeds {
    every herd: Herd {
      if (old self).describes(herd) {
        herd.after_load(job, load) is some(next)
          and @describes(next)
          and trucks_take_their_own(job, :load(load), herd, next)
      }
    }
  }

  truck = job.trucks[load.truck]
  if job.has_young_calves([truck.group]) { fail Breach.calves_parted }
  groups = job.family_members(truck.group)
  head = @head_of(groups)

  // With fewer cattle than expected, the truck reaches pens that it otherwise wouldn't. So try all
  // the routes, as if it had room for the whole group.
  var trial = copy self
  if trial.empty_pens(load.routes, ramp, groups) != head { fail Breach.truck_not_filled }

  loaded = @fill_truck(load.routes, groups, truck.room)
  if loaded != min(head, truck.room) { fail Breach.truck_not_filled }
  if loaded == head {
    @on_hand =
      List.filled_by(@on_hand.size, group => if groups.has(group) { 0 } else { @on_hand[group] })
  } else if job.has_young_calves(groups) {
    fail Breach.calves_parted
  } else {
    @on_hand[truck.group] -= loaded
  }

  prove every group: GroupId { groups.has(group) == may_ride(job, truck, group) }
  prove loaded == head or every group in groups { group == truck.group }
  prove every herd: Herd {
    if (old self).describes(herd) {
      herd.loading(job.yards, load.routes, truck.room) is some(next) and @tallies(next)
    }
  } by {
    if herd.loading(job.yards, load.routes, truck.room) is some(after) {
      prove every group, count in @on_hand { after.left_of(group) == count } by {
        loading_keeps_count(groups, group, herd, after)
      }
    }
  }

  loaded
}

// Does the work, and returns how many minutes it needs.
pub fn Stage.run(edit self, job: Job, work: Work) -> Int {
  proved require @stock.yards.places == job.yards.places
  claim @stock.mustered == old @stock.mustered
  claim @stock.yards.places == old @stock.yards.places
  claim if succeeds and work is :pass(pass) {
    streams_never_meet(pass) and has_one_way_for_each_group(pass)
  }

  claim if succeeds {
    every herd: Herd {
      if (old self).describes(herd) {
        herd.after(job, work) is some(next)
          and @describes(next)
          and trucks_take_their_own(job, work, herd, next)
      }
    }
  }

  match work {
    :pass(pass) => minutes_for(@run_pass(job, pass), job.pace.gate)
    :walk(walk) => minutes_for(@run_walk(job, walk), job.pace.walk)
    :load(load) => minutes_for(@run_load(job, load), job.pace.ramp)
  }
}
