// Carries out a plan's work on paper, and refuses any that the crew couldn't or mustn't do. It
// calls none of the code that chooses steps, whose mistakes it's there to catch. Tidying and the
// timetable do run it, to learn where the cattle are, so a slip here could reach both a plan and
// its check. Its claims guard against that, by tying it to the animals of herd.stet.
part proofs/stage

import ./herd { Herd, capacity, moving_keeps_count }
import ./job { GroupId, Job, Muster, minutes_for }
import ./plan { Load, Pass, Walk, Way, Work }
import ./rules { is_orderly, is_ready_for, may_ride, trucks_take_their_own, whole_of }
import ./stock { Stock }
import ./yards { PlaceId, Route, Yards, exits, gate, ramp }

pub table Breach   | message: Str {
  blocked_route    | "a route has no lane, or goes through cattle"
  wrong_route      | "a route begins or ends in the wrong place"
  too_many_ways    | "a pass has more ways than the gate"
  streams_meet     | "two streams of a pass share a place"
  wrong_cattle     | "a pen doesn't hold the groups that a step takes from it"
  mobs_mixed       | "cattle are sent in with others, or to the wrong paddock"
  miscounted       | "the head that leave the gate aren't those that enter it"
  overfull         | "cattle are sent to pens that can't hold them"
  truck_not_filled | "a truck has room for cattle that it leaves behind"
  calves_parted    | "young calves could be parted from their mothers"
  dry_night        | "cattle spend a night without water"
  bad_timing       | "a step is hurried, out of hours or overlaps another"
  truck_missed     | "a truck isn't loaded exactly once, on its day and after it arrives"
  unfinished       | "a group is left mixed, or short of the place that it's sent to"
}

// The yards between two steps.
pub data Stage {
  stock: Stock,
  // The parts in each pen or paddock, in order. If a mob is spread over several pens, any of them
  // may hold any of its parts.
  groups: List<List<GroupId>>,
  // How many of each part were mustered, and the group that it belongs to.
  counts: List<Size>,
  wholes: List<GroupId>,
  // How many of each whole group were mustered, and how many of those haven't left on a truck.
  // There's no telling which parts a truck has taken.
  totals: List<Size>,
  on_hand: List<Size>,
}

// No pen, paddock or exit has more of this herd than its head count, and each animal in a pen or
// paddock has its group listed there.
spec fn Stage.locates(self, herd: Herd) -> Bool {
  @groups.size == @stock.heads.size
    and (every place, head in @stock.heads {
      place == gate or place == ramp or herd.head_at(place) <= head
    })
    and every animal in herd.animals {
      animal.place <= ramp
        or (animal.place < @groups.size and @groups[animal.place].has(animal.group))
    }
}

// No part is larger than the stage says, and no group has more in the yards or more on trucks.
spec fn Stage.tallies(self, herd: Herd) -> Bool {
  @totals.size == @on_hand.size
    and @wholes.size == @counts.size
    and (every whole in @wholes { whole < @on_hand.size })
    and herd.has_at_most(@counts)
    and every group, head in @on_hand {
      herd.left_of(@wholes, group) <= head
        and herd.trucked_of(@wholes, group) <= @totals[group] - head
    }
}

// The stage allows for this herd, which may be smaller than the one that was replayed. No animal is
// in the gate or its exits.
pub spec fn Stage.covers(self, herd: Herd) -> Bool {
  @locates(herd)
    and @tallies(herd)
    and herd.head_at(ramp) <= @stock.heads[ramp]
    and every animal in herd.animals { animal.place >= ramp }
}

// Each place's count and each group's count is exactly this herd's.
pub spec fn Stage.is_exact(self, herd: Herd) -> Bool {
  (every place, head in @stock.heads { herd.head_at(place) == head })
    and every group, head in @on_hand { herd.left_of(@wholes, group) == head }
}

// The stage counts each part with the group that the job gives it.
pub spec fn Stage.has_parts_of(self, job: Job) -> Bool {
  every part, whole in @wholes { whole == whole_of(job, part) }
}

// Each total is that of a whole group, in any herd that has these counts for its parts.
pub spec fn are_totals(totals: [Size], counts: [Size], wholes: [GroupId]) -> Bool {
  wholes.size == counts.size
    and (every whole in wholes { whole < totals.size })
    and every herd: Herd {
      every group, total in totals {
        head = herd.animals.count(animal => wholes.get(animal.group) == group)
        (not herd.has_at_most(counts) or head <= total)
          and (not herd.has_counts(counts) or head == total)
      }
    }
}

fn Stage.check_welcome(self, job: Job, place: PlaceId, groups: [GroupId]) {
  is_welcome = match @stock.yards.places[place].kind {
    :pen => @groups[place].is_empty()
      or @groups[place] == groups
      or job.is_one_family(@groups[place] + groups)
    :paddock => groups.all(group => job.groups[group].sent_to == place)
    :junction | :fixture => fail Breach.wrong_route
  }

  if not is_welcome { fail Breach.mobs_mixed }
}

fn Stage.bring_in(edit self, job: Job, muster: Muster, margin_percent: Size) {
  proved require @stock.yards.places == job.yards.places
  proved require every at, pen in muster.pens {
    not muster.pens[..at].has(pen) and (@stock.heads.get(pen) else 0) == 0
  }

  claim @stock.yards.places == job.yards.places
    and @counts == old @counts
    and @groups.size == old @groups.size
  claim if succeeds {
    every at in 0..muster.pens.size { @has_share(job, muster, at, margin_percent) }
  }

  claim if succeeds {
    every place in 0..@stock.heads.size {
      muster.pens.has(place)
        or (@stock.heads[place] == (old @stock.heads)[place]
          and @groups.get(place) == (old @groups).get(place))
    }
  }

  shares = job.shares(muster, muster.groups.sum(group => @counts[group]), margin_percent)
  for done, pen in muster.pens {
    invariant every at in 0..done { @has_share(job, muster, at, margin_percent) }
    invariant every place in 0..@stock.heads.size {
      muster.pens[..done].has(place)
        or (@stock.heads[place] == (old @stock.heads)[place]
          and @groups.get(place) == (old @groups).get(place))
    }

    @check_welcome(job, pen, muster.groups)
    if @stock.bring_in(pen, shares[done]) > 0 { @groups[pen] = muster.groups }
  }
}

// The head in each whole group, from those in its parts.
fn totals_of(counts: [Size], wholes: [GroupId]) -> List<Size> {
  proved require wholes.size == counts.size
  claim are_totals(result, counts, wholes)

  var totals = List.filled(counts.size, Size(0))
  for part, count in counts {
    // Each total has its group's parts so far.
    invariant totals.size == counts.size
      and every group, total in totals { total == total_below(counts, wholes, group, part) }

    totals[wholes[part]] += count
  }

  proof totals_add_up(totals, counts, wholes)
  totals
}

// `counts` has the number of head in each part, and a pen may be the margin over its own count.
pub fn Stage.at_muster(job: Job, counts: [Size], margin_percent: Size) -> Stage {
  require job.has_separate_musters()
  claim if succeeds { result.stock.yards.places == job.yards.places }
  claim if succeeds { result.stock.mustered == counts.sum() }
  claim if succeeds {
    result.has_parts_of(job) and are_totals(result.totals, counts, result.wholes)
  }

  claim if succeeds {
    result.counts == counts and result.on_hand == result.totals and result.stock.heads[ramp] == 0
  }

  claim if succeeds {
    every herd: Herd {
      if herd.is_mustered_within(job, counts, margin_percent) { result.covers(herd) }
    }
  }

  wholes = List.filled_by(counts.size, part => job.whole(part))
  totals = totals_of(counts, wholes)
  var stage = Stage {
    stock: Stock.empty(job.yards),
    groups: List.filled(job.yards.places.size, List<GroupId>()),
    counts: copy counts,
    wholes,
    totals,
    on_hand: totals,
  }

  for done, muster in job.musters {
    invariant stage.stock.yards.places == job.yards.places
      and stage.counts == counts
      and stage.groups.size == job.yards.places.size
    invariant every earlier in job.musters[..done] {
      every at in 0..earlier.pens.size { stage.has_share(job, earlier, at, margin_percent) }
    }

    invariant every place, head in stage.stock.heads {
      head == 0 or any earlier in job.musters[..done] { earlier.pens.has(place) }
    }

    stage.bring_in(job, muster, margin_percent)
  }

  if stage.stock.mustered != counts.sum() { fail Breach.overfull }
  proof muster_is_covered(job, stage, margin_percent)
  stage
}

// How many of these whole groups aren't on a truck.
pub fn Stage.head_of(self, groups: [GroupId]) -> Size {
  claim every herd: Herd {
    if @tallies(herd) and has_whole_groups(groups, @wholes) { in_yards(herd, groups) <= result }
  }

  var total = 0
  for group, head in @on_hand {
    invariant every herd: Herd {
      if @tallies(herd) and has_whole_groups(groups, @wholes) {
        total >= herd.animals.count(
          animal => (@wholes.get(animal.group) else 0) < group
            and groups.has(animal.group)
            and animal.place != ramp
        )
      }
    }

    if groups.has(group) { total += head }
  }

  total
}

// How many take this way, in a pass of `fed` head. Only sorted cattle are ever loaded, and they all
// take one way. Any other way has all that were mustered of its parts.
pub fn Stage.head_for(self, way: Way, fed: Size) -> Size {
  claim every herd: Herd {
    if @tallies(herd) and herd.head_at(gate) <= fed { at_gate(herd, way.groups) <= result }
  } by {
    groups_add_up(herd, way.groups, @counts)
  }

  min(way.groups.sum(group => @counts[group]), fed)
}

// Where any part of a group may be.
pub fn Stage.places_of(self, group: GroupId) -> List<PlaceId> {
  List
    .filled_by(@groups.size, at => PlaceId(at))
    .filter(place => @groups[place].any(part => @wholes[part] == group))
}

fn Stage.has_any(self, groups: [GroupId]) -> Bool {
  @groups.any(held => held.any(group => groups.has(group)))
}

// The stock has already refused any route with fewer than two places.
fn ends_of(route: [PlaceId]) -> (PlaceId, PlaceId) { (route[0], route[route.size - 1]) }

fn Stage.drive(edit self, route: [PlaceId], limit: Size) -> Size {
  @stock.drive(route, limit) catch _ { fail Breach.blocked_route }
}

// Drives up to `limit` of these groups out of their pen, to the gate or the ramp.
fn Stage.let_out(
  edit self,
  job: Job,
  route: [PlaceId],
  fixture: PlaceId,
  groups: [GroupId],
  limit: Size,
) -> Size {
  proved require fixture == gate or fixture == ramp
  claim if succeeds {
    leads_out(route, fixture) and result == min(limit, (old @stock.heads)[route[0]])
  }

  claim if succeeds {
    @stock.heads[fixture] == (old @stock.heads)[fixture] + result
  }

  claim if succeeds and fixture == gate { @stock.heads[ramp] == (old @stock.heads)[ramp] }
  claim if succeeds { tracks_letting_out(old self, route, groups, limit, self) }

  moved = @drive(route, limit)
  (from, to) = ends_of(route)
  if to != fixture { fail Breach.wrong_route }
  @check_holds(job, from, groups)
  @note_departure(from)
  proof letting_out_is_tracked(old self, route, groups, limit, self)
  moved
}

// Empties the pen at the start of each route, and returns how many head that came to.
fn Stage.empty_pens(
  edit self,
  job: Job,
  routes: [Route],
  fixture: PlaceId,
  groups: [GroupId],
) -> Size {
  proved require fixture == gate or fixture == ramp
  claim if succeeds {
    every route in routes { leads_out(route, fixture) }
  }

  claim if succeeds {
    @stock.heads[fixture] == (old @stock.heads)[fixture] + result
  }

  claim if succeeds and fixture == gate { @stock.heads[ramp] == (old @stock.heads)[ramp] }
  claim if succeeds {
    tracks_emptying(old self, routes, fixture, groups, result, self)
  }

  var head = 0
  for done, route in routes {
    invariant tracks_emptying(old self, routes[..done], fixture, groups, head, self)

    pen = route.first() else fail Breach.blocked_route
    head += @let_out(
      job,
      route,
      fixture,
      groups,
      @stock.heads.get(pen) else fail Breach.blocked_route,
    )
  }

  head
}

// Each pen of a mixed mob lists all of its groups, but a pen of sorted cattle needn't have every
// part.
fn Stage.check_holds(self, job: Job, pen: PlaceId, groups: [GroupId]) {
  if @stock.yards.places.get(pen)?.kind is not some(:pen) { fail Breach.wrong_route }
  held = @groups[pen]
  if held.is_empty() or held == groups { return }
  if not job.is_one_family(groups) or held.any(part => not groups.has(part)) {
    fail Breach.wrong_cattle
  }
}

fn Stage.note_departure(edit self, pen: PlaceId) {
  if @stock.heads[pen] == 0 { @groups[pen].clear() }
}

fn Stage.note_arrival(edit self, place: PlaceId, groups: [GroupId]) {
  claim @groups.size == old @groups.size
  claim every at, held in old @groups {
    every group in held { @groups[at].has(group) }
  }

  claim every group in groups { @groups[place].has(group) }

  for group in groups { @groups[place].push_unique(group) }
  @groups[place].sort()
}

// Drives cattle of these groups from `source`, until the pen at the end of the route is full.
fn Stage.fill(edit self, job: Job, source: PlaceId, route: [PlaceId], groups: [GroupId]) {
  proved require source != gate and source != ramp
  claim if succeeds { @stock.heads[ramp] == (old @stock.heads)[ramp] }
  claim if succeeds { tracks_one_fill(old self, source, route, groups, self) }

  waiting = @stock.heads.get(source) else fail Breach.wrong_route
  _ = @drive(route, waiting)
  (from, to) = ends_of(route)
  if from != source { fail Breach.wrong_route }
  @check_welcome(job, to, groups)

  // Even if the place was too full to take any, it might not have been with fewer cattle.
  if waiting > 0 { @note_arrival(to, groups) }
  proof one_fill_is_tracked(old self, route, groups, self)
}

// Drives all the cattle at `source` along the routes, filling each one's pen in turn.
fn Stage.let_in(edit self, job: Job, source: PlaceId, routes: [Route], groups: [GroupId]) {
  proved require source != gate and source != ramp
  claim if succeeds {
    @stock.heads[source] == 0 and @stock.heads[ramp] == (old @stock.heads)[ramp]
  }

  claim if succeeds { tracks_filling(old self, source, routes, groups, self) }

  for done, route in routes {
    invariant tracks_filling(old self, source, routes[..done], groups, self)

    @fill(job, source, route, groups)
  }

  if @stock.heads[source] > 0 { fail Breach.overfull }
}

fn share_a_place(some_routes: [Route], others: [Route]) -> Bool {
  some_routes.any(route => route.any(place => others.any(other => other.has(place))))
}

// Cattle use all of a pass's routes at once, so those of different streams mustn't touch.
fn check_ways(job: Job, pass: Pass) {
  claim succeeds == is_orderly(job, pass)

  if pass.ways.size > exits.size { fail Breach.too_many_ways }
  for at, way in pass.ways {
    if not exits.has(way.exit) { fail Breach.wrong_route }
    if share_a_place(way.routes, pass.feeds) { fail Breach.streams_meet }
    for earlier in pass.ways[..at] {
      if way.exit == earlier.exit or share_a_place(way.routes, earlier.routes) {
        fail Breach.streams_meet
      }

      if way.groups.any(part => earlier.groups.any(other => job.whole(other) == job.whole(part))) {
        fail Breach.wrong_cattle
      }
    }
  }
}

// Sends all of a way's groups from the gate to their pens.
fn Stage.run_way(edit self, job: Job, way: Way, fed: Size) {
  proved require exits.has(way.exit)
  claim if succeeds { @stock.heads[ramp] == (old @stock.heads)[ramp] }
  claim if succeeds { tracks_way(old self, way, fed, self) }

  head = @head_for(way, fed)
  if @drive([gate, way.exit], head) != head { fail Breach.miscounted }
  spec drafted = self
  @let_in(job, way.exit, way.routes, way.groups)
  proof way_is_tracked(old self, way, fed, head, drafted, self)
}

fn Stage.run_pass(edit self, job: Job, pass: Pass) -> Size {
  proved require @stock.yards.places == job.yards.places
  claim if succeeds { is_orderly(job, pass) }

  claim if succeeds { @stock.heads[ramp] == (old @stock.heads)[ramp] }
  claim if succeeds { leads_to(job, old self, :pass(pass), self) }

  check_ways(job, pass)
  groups = pass.groups()
  head = @empty_pens(job, pass.feeds, gate, groups)
  if @has_any(groups) { fail Breach.miscounted }
  spec fed = self
  for done, way in pass.ways {
    invariant @stock.heads[ramp] == (old @stock.heads)[ramp]
    invariant tracks_sorting(fed, pass.ways[..done], head, self)

    @run_way(job, way, head)
  }

  proof pass_is_tracked(job, old self, pass, groups, head, fed, self)
  head
}

fn Stage.run_walk(edit self, job: Job, walk: Walk) -> Size {
  proved require @stock.yards.places == job.yards.places
  claim if succeeds { @stock.heads[ramp] == (old @stock.heads)[ramp] }
  claim if succeeds { leads_to(job, old self, :walk(walk), self) }

  pen = walk.routes.first()?.first() else fail Breach.wrong_route
  @check_holds(job, pen, walk.groups)
  head = @stock.heads[pen]
  @let_in(job, pen, walk.routes, walk.groups)
  spec filled = self
  @note_departure(pen)
  proof walk_is_tracked(old self, pen, walk, filled, self)
  head
}

// Fills a truck from the pen at the start of each route, and returns how many head it took.
fn Stage.fill_truck(edit self, job: Job, routes: [Route], groups: [GroupId], room: Size) -> Size {
  proved require every route in routes { leads_out(route, ramp) }
  claim if succeeds { @stock.heads[ramp] == (old @stock.heads)[ramp] + result }
  claim if succeeds { tracks_loading(old self, routes, room, result, self) }

  var head = 0
  for done, route in routes {
    // A smaller herd may go on down routes that this one fills the truck too soon to use.
    invariant tracks_loading(old self, routes[..done], room, head, self)

    spec was = self
    spec loaded = head
    if head < room { head += @let_out(job, route, ramp, groups, room - head) }
    proof loading_goes_on(old self, routes[..done + 1], groups, room, was, loaded, self, head)
  }

  head
}

fn Stage.run_load(edit self, job: Job, load: Load) -> Size {
  proved require @stock.yards.places == job.yards.places
  claim if succeeds { leads_to(job, old self, :load(load), self) }

  truck = job.trucks[load.truck]
  if job.has_young_calves([truck.group]) { fail Breach.calves_parted }
  groups = job.family_members(truck.group)
  head = @head_of(groups)
  for part, whole in @wholes {
    if groups.has(part) != groups.has(whole) { fail Breach.wrong_cattle }
  }

  if @groups.any(
    held => held.any(part => groups.has(part)) and held.any(part => not groups.has(part))
  ) {
    fail Breach.wrong_cattle
  }

  // With fewer cattle than expected, the truck reaches pens that it otherwise wouldn't. So try all
  // the routes, as if it had room for the whole group.
  var trial = copy self
  _tried = trial.empty_pens(job, load.routes, ramp, groups)
  if trial.has_any(groups) { fail Breach.truck_not_filled }

  loaded = @fill_truck(job, load.routes, groups, truck.room)
  if loaded != min(head, truck.room) { fail Breach.miscounted }
  if loaded == head {
    @on_hand =
      List.filled_by(@on_hand.size, group => if groups.has(group) { 0 } else { @on_hand[group] })
  } else if groups.any(part => @wholes[part] != truck.group) {
    fail Breach.calves_parted
  } else {
    @on_hand[truck.group] -= loaded
  }

  proof load_is_tracked(job, old self, load, groups, head, _tried, trial, self)
  loaded
}

// Take any herd that `before` covers, in any order. The crew can do this work with it, and `after`
// covers the outcome.
pub spec fn leads_to(job: Job, before: Stage, work: Work, after: Stage) -> Bool {
  every herd: Herd {
    if before.covers(herd) {
      herd.after(job, work) is some(next)
        and after.covers(next)
        and trucks_take_their_own(job, work, herd, next)
    }
  }
}

// Does the work, and returns how many minutes it needs.
pub fn Stage.run(edit self, job: Job, work: Work) -> Int {
  proved require @stock.yards.places == job.yards.places
  claim @stock.mustered == old @stock.mustered and @counts == old @counts
  claim @wholes == old @wholes and @totals == old @totals
  claim @stock.yards.places == old @stock.yards.places
  claim if succeeds { leads_to(job, old self, work, self) }
  claim if succeeds and work is :pass(pass) { is_orderly(job, pass) }

  match work {
    :pass(pass) => minutes_for(@run_pass(job, pass), job.pace.gate)
    :walk(walk) => minutes_for(@run_walk(job, walk), job.pace.walk)
    :load(load) => minutes_for(@run_load(job, load), job.pace.ramp)
  }
}
