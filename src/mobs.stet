// What the planner knows about each lot, and each mob that it considers. job.stet explains those
// words.
import ./job { GroupId, Job, Time, day_of }
import ./routing
import ./splits
import ./yards { PlaceId, exits }

pub type LotId = Size
pub type MobId = Size

// The time at which cattle leave the pens, if they never do.
const never_leaves: Time = Int.max_value()

pub data Lot {
  groups: List<GroupId>,
  has_other_parts: Bool,  // in other musters
  estimate: Size,
  most: Size,
  paddock: PlaceId?,
  home: PlaceId?,
  first_truck: Time?,
  leaves: Time,  // the earliest that all of it can be out of the pens
}

fn Lot.of(job: Job, take groups: List<GroupId>) -> Lot {
  most = groups.sum(group => job.most(group))
  paddock = job.bound_for(groups[0], :paddock)
  home = job.bound_for(groups[0], :pen)
  var first_truck: Time? = none
  var leaves = if paddock is none { never_leaves } else { 0 }

  // A lot only has several families if they're bound for a paddock, and so have no truck.
  family = job.family(groups[0])
  has_other_parts = job.family_members(family).any(part => not groups.has(part))

  // A truck may take the other parts first.
  var left: Int = job.family_most(family)
  for truck in job.trucks {
    if left <= 0 or family != truck.group { continue }
    if first_truck is none { first_truck = truck.arrives }
    left -= truck.room
    if left <= 0 { leaves = truck.arrives }
  }

  estimate = groups.sum(group => job.groups[group].estimate)
  Lot { groups, has_other_parts, estimate, most, paddock, home, first_truck, leaves }
}

pub fn Lot.stays(self) -> Bool { @leaves == never_leaves }

pub data Mob {
  lots: List<LotId>,
  groups: List<GroupId>,
  families: List<GroupId>,
  estimate: Size,
  most: Size,
  has_young_calves: Bool,
  paddock: PlaceId?,  // only once it's sorted
  home: PlaceId?,     // the same
  leaves: Time,
  least_handling: Int,
  can_join: Bool,  // whether it's sorted, and its family has parts in several musters
}

pub fn Mob.is_mixed(self) -> Bool { @lots.size > 1 and not @can_join }
pub fn Mob.stays_the_night(self, now: Time) -> Bool { day_of(@leaves) > day_of(now) }

// The lots for each way of a pass, the largest way first.
pub type LotsByWay = List<List<LotId>>

// A mob's splits. Each ranking lists their positions, from the best for one aim to the worst.
pub data Splits { all: List<LotsByWay>, rankings: [List<Size>; 3] }

pub type Catalog {
  pub readonly lots: List<Lot> = [],
  pub readonly mobs: List<Mob> = [],
  pub readonly mustered: List<MobId> = [],  // the mob of each muster
  pub readonly homes: List<PlaceId> = [],   // the farthest from the gate first
  ids: Map<List<LotId>, MobId> = Map(),
  known_splits: Map<MobId, Frozen<Splits>> = Map(),
}

// How many places are on the shortest route from an exit to a pen, or 0 if there's none.
fn distance_from_gate(job: Job, pen: PlaceId) -> Int {
  reached = routing.reach_when_empty(job.yards, pen)
  nearest = reached.nearest_first.first_where(place => exits.has(place)) else return 0
  reached.route_to(nearest).size
}

pub fn Catalog.new(job: Job) -> Catalog {
  var catalog = Catalog {}
  for muster in job.musters {
    var lots = List<LotId>()
    for group in muster.groups {
      together = muster.groups.filter(other => job.go_together(group, other))
      if together[0] != group { continue }
      lots.push(catalog.lots.size)
      catalog.lots.push(Lot.of(job, together))
    }

    mob = catalog.mob_of(job, lots)
    catalog.mustered.push(mob)
  }

  homes = Set.of(catalog.lots.filter_map(lot => lot.home)).keys()
  catalog.homes = homes.sorted_by(home => -distance_from_gate(job, home))
  catalog
}

// `lots` has to be in order.
pub fn Catalog.mob_of(edit self, job: Job, lots: [LotId]) -> MobId {
  if @ids.get(lots) is some(known) { return known }
  groups = lots.flat_map(lot => @lots[lot].groups).sorted()
  families = Set.of(groups.map(group => job.family(group))).keys()
  is_mixed = lots.size > 1 and families.size > 1
  mob = Mob {
    lots: copy lots,
    groups,
    families,
    estimate: lots.sum(lot => @lots[lot].estimate),
    most: lots.sum(lot => @lots[lot].most),
    has_young_calves: job.has_young_calves(groups),
    paddock: if is_mixed { none } else { @lots[lots[0]].paddock },
    home: if is_mixed { none } else { @lots[lots[0]].home },
    leaves: @last_to_leave(lots),
    least_handling: if is_mixed { @least_handling(lots) } else { 0 },
    can_join: families.size == 1 and @lots[lots[0]].has_other_parts,
  }

  @ids[copy lots] = @mobs.size
  @mobs.push(mob)
  @mobs.size - 1
}

pub fn Catalog.share_a_lot(self, a: MobId, b: MobId) -> Bool {
  @mobs[a].lots.any(lot => @mobs[b].lots.has(lot))
}

pub fn Catalog.joined(edit self, job: Job, a: MobId, b: MobId) -> MobId {
  if a == b { return a }
  @mob_of(job, Set.of(@mobs[a].lots + @mobs[b].lots).keys().sorted())
}

// The lots of these mobs that have still to be parted from the rest, and to be put in their
// paddocks. A lot that's spread over pens may have joined others in some, and still counts once.
// Getting home is a task for each lot that's mixed. Once they're sorted, that goes by their pens.
pub fn Catalog.tasks_in(self, mobs: [MobId]) -> Int {
  var tasks = mobs.sum(mob => {
    if not @mobs[mob].is_mixed() { return 0 }
    @mobs[mob].lots.size - 1 + @mobs[mob].lots.count(lot => @lots[lot].home is not none)
  })

  for id, lot in @lots {
    if lot.paddock is not none and mobs.any(mob => @mobs[mob].lots.has(id)) { tasks += 1 }
  }

  tasks
}

fn Catalog.least_handling(self, lots: [LotId]) -> Int {
  splits.least_handling(lots.map(lot => @lots[lot].estimate))
}

fn Catalog.last_to_leave(self, lots: [LotId]) -> Time {
  lots.map(lot => @lots[lot].leaves).max() else panic("a mob has a lot")
}

// The fewest head through the gate that could sort the whole herd, in any yards.
pub fn Catalog.least_possible(self) -> Int { @mustered.sum(mob => @mobs[mob].least_handling) }

// How long a split ties up pens: a way that stays counts most, and one for a paddock not at all.
fn Catalog.pens_tied(self, ways: LotsByWay) -> Int {
  ways.sum(lots => match @last_to_leave(lots) {
    0 if lots.size == 1 => 0
    0 => 1
    _ if @last_to_leave(lots) == never_leaves => 3
    else => 2
  })
}

// How many head are still mixed with the lots that are wanted soon, counting the first ones more.
fn Catalog.delay(self, ways: LotsByWay, wanted: [LotId]) -> Int {
  var delay = 0
  for rank, lot in wanted {
    lots = ways.first_where(way => way.has(lot)) else panic("each lot takes a way")
    if lots.size > 1 { delay += lots.sum(other => @lots[other].most) / (rank + 1) }
  }

  delay
}

// The splits of a mob, ranked by handling, by the pens that they tie up and by delay to trucks
// and to the farthest homes, whose routes the nearer ones may block.
pub fn Catalog.splits_of(edit self, mob: MobId) -> Frozen<Splits> {
  if @known_splits.get(mob) is some(known) { return known }
  lots = @mobs[mob].lots

  // The gate can't tell a group's parts apart.
  if @mobs[mob].can_join {
    return Frozen.of(Splits { all: [[lots]], rankings: [[0], [0], [0]] })
  }

  leaving_order = positions(lots.size).sorted_by(at => @lots[lots[at]].leaves)
  all = splits.candidates(lots.map(lot => @lots[lot].estimate), leaving_order).map(split => {
    ways = split.map(way => way.map(at => lots[at]))
    ways.sorted_by(way => -way.sum(lot => @lots[lot].most))
  })

  trucked = lots
    .filter(lot => @lots[lot].first_truck is not none)
    .sorted_by(lot => @lots[lot].first_truck else never_leaves)
  wanted = trucked + @homes.filter_map(home => lots.first_where(lot => @lots[lot].home == home))
  handling = all.map(ways => ways.sum(way => @least_handling(way)))
  tied = all.map(ways => @pens_tied(ways))
  delay = all.map(ways => @delay(ways, wanted))
  thriftiest = positions(all.size).sorted_by(at => (handling[at], tied[at]))

  // A pass that parts nothing ties up few pens, but is a last resort.
  roomiest = thriftiest.sorted_by(at => (all[at].size == 1, tied[at]))
  promptest = thriftiest.sorted_by(at => delay[at])
  found = Frozen.of(Splits { all, rankings: [thriftiest, roomiest, promptest] })
  @known_splits[mob] = found
  found
}

fn positions(count: Size) -> List<Size> { List.filled_by(count, at => Size(at)) }
