// What the planner knows about each mob that it considers. A lot is the groups of one muster that
// end up together, such as cows and their calves, and a mob is one or more lots.
import ./job { GroupId, Job, Time, day_of }
import ./splits
import ./yards { PlaceId }

pub type LotId = Size
pub type MobId = Size

// The time at which cattle leave the pens, if they never do.
const never_leaves: Time = Int.max_value()

pub data Lot {
  groups: List<GroupId>,
  family: GroupId?,  // unless it has several, which are bound for one paddock
  estimate: Size,
  most: Size,
  paddock: PlaceId?,
  first_truck: Time?,
  leaves: Time,  // the earliest that all of it can be out of the pens
}

fn Lot.of(job: Job, take groups: List<GroupId>) -> Lot {
  most = groups.sum(group => job.most(group))
  paddock = job.groups[groups[0]].paddock
  var first_truck: Time? = none
  var leaves = if paddock is none { never_leaves } else { 0 }
  family: GroupId? = if job.is_one_family(groups) { job.family(groups[0]) } else { none }

  // A truck may take the other parts first.
  var left: Int = job.family_most(groups[0])
  for truck in job.trucks {
    if left <= 0 or family != truck.group { continue }
    if first_truck is none { first_truck = truck.arrives }
    left -= truck.room
    if left <= 0 { leaves = truck.arrives }
  }

  estimate = groups.sum(group => job.groups[group].estimate)
  Lot { groups, family, estimate, most, paddock, first_truck, leaves }
}

pub fn Lot.stays(self) -> Bool { @leaves == never_leaves }

pub data Mob {
  lots: List<LotId>,
  groups: List<GroupId>,
  families: List<GroupId>,
  estimate: Size,
  most: Size,
  has_young_calves: Bool,
  paddock: PlaceId?,  // only once it's sorted
  leaves: Time,
  least_handling: Int,
  tasks: Int,  // lots still to part from the rest, and to put in their paddocks
}

pub fn Mob.is_mixed(self) -> Bool { @lots.size > 1 }
pub fn Mob.stays_the_night(self, now: Time) -> Bool { day_of(@leaves) > day_of(now) }

// The lots for each way of a pass, the largest way first.
pub type Parts = List<List<LotId>>

// A mob's splits. Each ranking lists their positions, from the best for one aim to the worst.
pub data Splits { all: List<Parts>, rankings: [List<Size>; 3] }

pub type Catalog {
  pub readonly lots: List<Lot> = [],
  pub readonly mobs: List<Mob> = [],
  pub readonly mustered: List<MobId> = [],  // the mob of each muster
  ids: Map<List<LotId>, MobId> = Map(),
  known_splits: Map<MobId, Frozen<Splits>> = Map(),
}

pub fn Catalog.new(job: Job) -> Catalog {
  var catalog = Catalog {}
  for muster in job.musters {
    var lots = List<LotId>()
    for group in muster.groups {
      together = muster.groups.filter(other => job.go_together(group, other))
      if together[0] != group { continue }
      lots.push(catalog.lots.size)
      catalog.lots.push(Lot.of(job, together))
    }

    mob = catalog.mob_of(job, lots)
    catalog.mustered.push(mob)
  }

  catalog
}

// `lots` has to be in order.
pub fn Catalog.mob_of(edit self, job: Job, lots: [LotId]) -> MobId {
  if @ids.get(lots) is some(known) { return known }
  groups = lots.flat_map(lot => @lots[lot].groups).sorted()
  mob = Mob {
    lots: copy lots,
    groups,
    families: Set.of(groups.map(group => job.family(group))).keys(),
    estimate: lots.sum(lot => @lots[lot].estimate),
    most: lots.sum(lot => @lots[lot].most),
    has_young_calves: job.has_young_calves(groups),
    paddock: if lots is [only] { @lots[only].paddock } else { none },
    leaves: @last_to_leave(lots),
    least_handling: @least_handling(lots),
    tasks: lots.size - 1 + lots.count(lot => @lots[lot].paddock is not none),
  }

  @ids[copy lots] = @mobs.size
  @mobs.push(mob)
  @mobs.size - 1
}

fn Catalog.least_handling(self, lots: [LotId]) -> Int {
  splits.least_handling(lots.map(lot => @lots[lot].estimate))
}

fn Catalog.last_to_leave(self, lots: [LotId]) -> Time {
  lots.map(lot => @lots[lot].leaves).max() else panic("a mob has a lot")
}

// The fewest head through the gate that could sort the whole herd, in any yards.
pub fn Catalog.least_possible(self) -> Int { @mustered.sum(mob => @mobs[mob].least_handling) }

// How long a split ties up pens: a part that stays counts most, and one for a paddock not at all.
fn Catalog.pens_tied(self, parts: Parts) -> Int {
  parts.sum(lots => match @last_to_leave(lots) {
    0 if lots.size == 1 => 0
    0 => 1
    _ if @last_to_leave(lots) == never_leaves => 3
    else => 2
  })
}

// How many head are still mixed with the lots that trucks come for, counting earlier trucks more.
fn Catalog.truck_delay(self, parts: Parts, trucked: [LotId]) -> Int {
  var delay = 0
  for rank, lot in trucked {
    lots = parts.first_where(part => part.has(lot)) else panic("each lot is in a part")
    if lots.size > 1 { delay += lots.sum(other => @lots[other].most) / (rank + 1) }
  }

  delay
}

// The splits of a mob, ranked by handling, by the pens that they tie up and by delay to trucks.
pub fn Catalog.splits_of(edit self, mob: MobId) -> Frozen<Splits> {
  if @known_splits.get(mob) is some(known) { return known }
  lots = @mobs[mob].lots
  leaving_order = positions(lots.size).sorted_by(at => @lots[lots[at]].leaves)
  all = splits.candidates(lots.map(lot => @lots[lot].estimate), leaving_order).map(split => {
    parts = split.map(part => part.map(at => lots[at]))
    parts.sorted_by(part => -part.sum(lot => @lots[lot].most))
  })

  trucked = lots
    .filter(lot => @lots[lot].first_truck is not none)
    .sorted_by(lot => @lots[lot].first_truck else never_leaves)
  handling = all.map(parts => parts.sum(part => @least_handling(part)))
  tied = all.map(parts => @pens_tied(parts))
  delay = all.map(parts => @truck_delay(parts, trucked))
  thriftiest = positions(all.size).sorted_by(at => (handling[at], tied[at]))

  // A pass that parts nothing ties up few pens, but is a last resort.
  roomiest = thriftiest.sorted_by(at => (all[at].size == 1, tied[at]))
  promptest = thriftiest.sorted_by(at => delay[at])
  found = Frozen.of(Splits { all, rankings: [thriftiest, roomiest, promptest] })
  @known_splits[mob] = found
  found
}

fn positions(count: Size) -> List<Size> { List.filled_by(count, at => Size(at)) }
