// The planner's view of the yards partway through a plan, and the steps that could come next.
// It works with the top of every estimate.
import ./job { GroupId, Job, Time, TruckId, day_of, minutes_for, time_at }
import ./loading
import ./mobs { Catalog, LotsByWay, MobId }
import ./penning { Layout, Limits, Need, SharedPen }
import ./plan { Load, LoadOrder, Pass, Step, Walk, Way, Work }
import ./routing
import ./score { foreseen_pass_handling, walk_handling }
import ./yards { PlaceId, Route, destinations, gate }

pub data Held { mob: MobId, head: Size }

// Cattle that have reached their paddock are out of the way, and so aren't listed.
pub data Position { pens: List<Held?>, trucks_left: List<TruckId> }

// The steps so far, last first, so that states can share the start of a plan.
pub data Trail { last: Step, earlier: Frozen<Trail>? }

pub data State {
  position: Position,
  now: Time,
  handling: Int = 0,    // of the steps so far, as score.stet describes
  truck_wait: Int = 0,  // minutes
  trail: Frozen<Trail>? = none,
}

// The musters have to fit their pens.
pub fn State.at_muster(job: Job, catalog: Catalog) -> State {
  var pens: List<Held?> = List.filled(job.yards.places.size, none)
  for at, mob in catalog.mustered {
    muster = job.musters[at]
    for nth, head in job.shares(muster, catalog.mobs[mob].most, job.margin_percent) {
      pen = muster.pens[nth]
      if job.yards.places[pen].kind is :pen and head > 0 { pens[pen] = Held { mob, head } }
    }
  }

  trucks_left = List.filled_by(job.trucks.size, id => TruckId(id)).filter(id => job.is_needed(id))

  // If the hours are over, this is their end, when no step fits and the crew can only rest.
  day = day_of(job.begins())
  now = job.begins().clamp(time_at(day, job.day_starts), time_at(day, job.day_ends))
  State { position: Position { pens, trucks_left }, now }
}

fn fill(
  job: Job,
  edit catalog: Catalog,
  edit pens: List<Held?>,
  places: [PlaceId],
  mob: MobId,
  head: Size,
) {
  var waiting = head
  for place in places {
    if job.yards.places[place].kind is :paddock { return }
    already = pens[place]?.head else 0
    admitted = min(waiting, job.yards.places[place].capacity - already)
    if admitted == 0 { continue }
    joined = catalog.joined(job, pens[place]?.mob else mob, mob)
    pens[place] = Held { mob: joined, head: already + admitted }
    waiting -= admitted
  }
}

pub fn State.steps(self) -> List<Step> {
  var steps = List<Step>(), trail = @trail
  while trail is some(link) {
    steps.push(link.last)
    trail = link.earlier
  }

  steps.reversed()
}

pub fn State.occupied(self) -> List<Bool> { @position.pens.map(held => held is not none) }

pub fn State.mobs(self) -> List<MobId> {
  var found = List<MobId>()
  for pen in @position.pens {
    if pen is some(held) { found.push_unique(held.mob) }
  }

  found
}

pub fn State.pens_of(self, mob: MobId) -> List<PlaceId> {
  var pens = List<PlaceId>()
  for place, held in @position.pens {
    if held?.mob == mob { pens.push(place) }
  }

  pens
}

// The pens of sorted cattle that have still to go to their home, and what each of them holds.
pub fn State.pens_away(self, catalog: Catalog) -> List<(PlaceId, Held)> {
  var pens = List<(PlaceId, Held)>()
  for place, pen in @position.pens {
    if pen is some(held) and catalog.mobs[held.mob].home is some(home) and place != home {
      pens.push((place, held))
    }
  }

  pens
}

// All that a pass of this mob has to take, and the pens that it's in. A part that's spread may have
// joined other parts in some of its pens, and they may be spread too.
fn State.whole_mob(self, job: Job, edit catalog: Catalog, mob: MobId) -> (MobId, List<PlaceId>) {
  var whole = mob, pens = @pens_of(mob)
  if not catalog.mobs[mob].can_join { return (whole, pens) }
  var others = @mobs().filter(other => other != mob)
  while others.find_where(other => catalog.share_a_lot(whole, other)) is some(at) {
    other = others.remove(at)
    whole = catalog.joined(job, whole, other)
    pens.extend(@pens_of(other))
  }

  (whole, pens.sorted())
}

pub fn State.dusk(self, job: Job) -> Time { time_at(day_of(@now), job.day_ends) }

// The first trucks of `trucks_left`, which have to be loaded today.
pub fn State.trucks_due(self, job: Job) -> [TruckId] {
  left = @position.trucks_left[..]
  left[..left.partition_point(truck => day_of(job.trucks[truck].arrives) <= day_of(@now))]
}

// The pens that have any part of a family, and what each of them holds.
fn State.pens_with(self, catalog: Catalog, family: GroupId) -> List<(PlaceId, Held)> {
  var pens = List<(PlaceId, Held)>()
  for place, pen in @position.pens {
    if pen is some(held) and catalog.mobs[held.mob].families.has(family) {
      pens.push((place, held))
    }
  }

  pens
}

fn State.record(edit self, starts: Time, minutes: Int, take work: Work) {
  @now = starts + minutes
  @trail = Frozen.of(Trail { last: Step { starts, ends: @now, work }, earlier: @trail })
}

// The pens with room, whose sorted cattle other parts of their family could join. That leaves out
// those that the step is `emptying`.
fn State.shared_pens(
  self,
  job: Job,
  catalog: Catalog,
  family: GroupId,
  emptying: [PlaceId],
) -> List<SharedPen> {
  var shared = List<SharedPen>()
  for (place, held) in @pens_with(catalog, family) {
    room = job.yards.places[place].capacity - held.head
    if catalog.mobs[held.mob].can_join and room > 0 and not emptying.has(place) {
      shared.push(SharedPen { place, room })
    }
  }

  shared
}

pub fn State.need_of(
  self,
  job: Job,
  catalog: Catalog,
  id: MobId,
  head: Size,
  emptying: [PlaceId],
) -> Need {
  mob = catalog.mobs[id]
  Need {
    head,
    paddock: mob.paddock,
    home: mob.home,
    homes: catalog.homes,
    needs_one_pen: mob.has_young_calves,
    wants_water: mob.stays_the_night(@now),
    shared: if mob.can_join { @shared_pens(job, catalog, mob.families[0], emptying) } else { [] },
  }
}

// How many alternatives to try for each step.
pub data Breadth {
  splits: Size,
  pennings: Size,
  layouts: Size,
  detours: Size = 0,
  empties_homes: Bool = true,  // whether to try moving cattle that are where they were sent
}

// A mob on its way into the gate. `is_blocked` has its feeds as well as the other cattle.
pub data Intake {
  mob: MobId,
  head: Size,
  pens: List<PlaceId>,
  feeds: List<Route>,
  is_blocked: List<Bool>,
}

pub fn Intake.by_routes(self, take feeds: List<Route>, take occupied: List<Bool>) -> Intake {
  is_blocked = routing.blocked_by(feeds, occupied)
  Intake { ..self, feeds, is_blocked }
}

// No pass of this intake has room for more head than this.
fn State.free_room(self, job: Job, catalog: Catalog, intake: Intake) -> Int {
  var room = 0
  for at, place in job.yards.places {
    if not intake.is_blocked[at] {
      room += place.capacity
    } else if @position.pens[at] is some(held) and catalog.mobs[held.mob].can_join {
      room += place.capacity - held.head
    }
  }

  room
}

// The ways to bring a mob to the gate, the shortest first.
pub fn State.intakes(
  self,
  job: Job,
  edit catalog: Catalog,
  penned: MobId,
  detours: Size,
  edit tries: Int,
) -> List<Intake> {
  (mob, pens) = @whole_mob(job, edit catalog, penned)
  head = pens.sum(pen => @position.pens[pen]?.head else panic("the mob is in this pen"))

  // A pass takes a whole mob, so it's too late once some are in their paddock.
  if catalog.mobs[mob].paddock is not none and head < catalog.mobs[mob].most { return [] }
  if @now + minutes_for(head, job.pace.gate) > @dusk(job) { return [] }
  occupied = @occupied()
  shortest = routing.routes_out(job.yards, pens, gate, occupied) else return []
  routings = routing.with_detours(shortest, occupied, detours, edit tries, closed => {
    routing.routes_out(job.yards, pens, gate, copy closed)
  })

  routings.map(feeds => Intake {
    mob,
    head,
    pens,
    feeds,
    is_blocked: routing.blocked_by(feeds, copy occupied),
  })
}

// Only a sorted mob is ever loaded, so a way that doesn't take the whole intake has all its cattle.
pub fn Intake.head_of(self, catalog: Catalog, way_mob: MobId) -> Size {
  if way_mob == @mob { @head } else { catalog.mobs[way_mob].most }
}

pub fn State.after_pass(
  self,
  job: Job,
  edit catalog: Catalog,
  intake: Intake,
  way_mobs: [MobId],
  layout: Layout,
) -> State {
  var next = copy self, ways = List<Way>()
  for route in intake.feeds { next.position.pens[route[0]] = none }
  for at, way_mob in way_mobs {
    routes = layout[at].routes
    head = intake.head_of(catalog, way_mob)
    fill(job, edit catalog, edit next.position.pens, destinations(routes), way_mob, head)
    ways.push(Way { exit: routes[0][0], groups: catalog.mobs[way_mob].groups, routes })
  }

  ways.sort_by(way => way.exit)
  next.handling += foreseen_pass_handling(catalog.mobs[intake.mob], intake.head)
  next.record(
    @now,
    minutes_for(intake.head, job.pace.gate),
    :pass(Pass { feeds: intake.feeds, ways }),
  )
  next
}

fn State.passes_by(
  self,
  job: Job,
  edit catalog: Catalog,
  intake: Intake,
  split: LotsByWay,
  breadth: Breadth,
  edit tries: Int,
) -> List<State> {
  way_mobs = split.map(lots => catalog.mob_of(job, lots))
  needs = way_mobs.map(
    way_mob => @need_of(job, catalog, way_mob, intake.head_of(catalog, way_mob), intake.pens)
  )
  limits = Limits { pennings: breadth.pennings, layouts: breadth.layouts, detours: breadth.detours }
  penning.layouts(job.yards, needs, intake.is_blocked, limits, edit tries)
    .map(layout => @after_pass(job, edit catalog, intake, way_mobs, layout))
}

// Passes of a mob, by the first few splits of each ranking that there are pens for.
fn State.passes_from(
  self,
  job: Job,
  edit catalog: Catalog,
  intake: Intake,
  breadth: Breadth,
  edit tries: Int,
) -> List<State> {
  if @free_room(job, catalog, intake) < intake.head { return [] }
  splits = catalog.splits_of(intake.mob)
  var found = List<State>(), has_pens: List<Bool?> = List.filled(splits.all.size, none)
  for ranking in splits.rankings {
    var wanted = breadth.splits
    for at in ranking {
      if wanted == 0 { break }
      if has_pens[at] is none {
        states = @passes_by(job, edit catalog, intake, splits.all[at], breadth, edit tries)
        has_pens[at] = not states.is_empty()
        found.append(states)
      }

      if has_pens[at] == true { wanted -= 1 }
    }
  }

  found
}

// `tries` counts the layouts and detours that were tried.
pub fn State.passes(
  self,
  job: Job,
  edit catalog: Catalog,
  mob: MobId,
  breadth: Breadth,
  edit tries: Int,
) -> List<State> {
  is_home = catalog.mobs[mob].home is some(home) and @pens_of(mob) == [home]
  if is_home and not breadth.empties_homes { return [] }
  intakes = @intakes(job, edit catalog, mob, breadth.detours, edit tries)
  intakes.flat_map(intake => @passes_from(job, edit catalog, intake, breadth, edit tries))
}

// Walks that empty a pen, into clear pens or those that have the rest of its mob, or other sorted
// parts of its group.
pub fn State.walks(
  self,
  job: Job,
  edit catalog: Catalog,
  pen: PlaceId,
  breadth: Breadth,
) -> List<State> {
  Held { mob, head } = @position.pens[pen] else return []
  if catalog.mobs[mob].home == pen and not breadth.empties_homes { return [] }
  minutes = minutes_for(head, job.pace.walk)
  if @now + minutes > @dusk(job) { return [] }
  reached = routing.reach(job.yards, pen, @occupied())
  need = @need_of(job, catalog, mob, head, [pen])
  options = penning.choices(job.yards, need, reached, place => {
    capacity = job.yards.places[place].capacity
    held = @position.pens[place] else return capacity
    if held.mob == mob { capacity - held.head } else { 0 }
  }, breadth.layouts)

  options.map(option => {
    var next = copy self
    next.position.pens[pen] = none
    fill(job, edit catalog, edit next.position.pens, destinations(option.routes), mob, head)
    next.handling += walk_handling(head)
    next.record(@now, minutes, :walk(Walk {
      groups: catalog.mobs[mob].groups,
      routes: option.routes,
    }))

    next
  })
}

// Waits for one of today's trucks and loads it.
fn State.load(self, job: Job, catalog: Catalog, id: TruckId, order: LoadOrder) -> State? {
  truck = job.trucks[id]
  if @position.trucks_left.any(other => other < id and job.trucks[other].group == truck.group) {
    return none
  }

  waiting = @pens_with(catalog, truck.group)
  starts = max(@now, truck.arrives)
  minutes = minutes_for(min(truck.room, waiting.sum(((_, held)) => held.head)), job.pace.ramp)
  is_mixed = waiting.any(((_, held)) => catalog.mobs[held.mob].is_mixed())
  if is_mixed or starts + minutes > @dusk(job) { return none }
  heads = waiting.map(((pen, held)) => (pen, held.head))
  routes = try loading.routes_to_ramp(job.yards, heads, order, @occupied())
  var next = copy self, room = truck.room
  for route in routes {
    Held { mob, head } = @position.pens[route[0]] else panic("the group is in this pen")
    next.position.pens[route[0]] = if head > room { Held { mob, head: head - room } } else { none }
    room -= min(head, room)
  }

  next.position.trucks_left.retain(other => other != id)
  next.truck_wait += starts - truck.arrives
  next.record(starts, minutes, :load(Load { truck: id, routes, order }))
  next
}

// The loads of today's trucks, in each of these orders. A later order is only listed if it leaves
// other cattle behind.
pub fn State.loads(self, job: Job, catalog: Catalog, orders: [LoadOrder]) -> List<State> {
  var found = List<State>()
  for truck in @trucks_due(job) {
    first = found.size
    for order in orders {
      // If one order has no routes or no time, neither has any other.
      loaded = @load(job, catalog, truck, order) else break
      if found[first..].all(other => other.position != loaded.position) { found.push(loaded) }
    }
  }

  found
}

// Whether the crew could stop for the night.
pub fn State.can_rest(self, job: Job) -> Bool {
  for place, held in @position.pens {
    if held is not none and not job.yards.places[place].has_water { return false }
  }

  @trucks_due(job).is_empty()
}
