// Judges a partial plan: the best that it could still turn out, and how cramped it leaves the
// yards.
import ./job { Job, day_of, minutes_for }
import ./mobs { Catalog, MobId }
import ./moves { Held, State }
import ./routing
import ./score { Score, foreseen_pass_handling, walk_handling }
import ./yards { PlaceId, exits, gate, ramp }

pub data Outlook {
  best_case: Score,  // no plan that begins this way can do better
  tasks_left: Int,   // lots to part, cattle to get to their paddocks and homes, and trucks to load
  troubles: Int,     // mobs that are cut off from where they're going, and pens that are dry
  crowding: Int,     // pens in use, less the clear ones that the gate can still send cattle to
  room_used: Int,
  slack: Int,  // minutes that today's trucks leave for other work
}

// A step that lowers this has a purpose.
pub fn Outlook.burden(self) -> Int { @tasks_left + @troubles }

// The fewest minutes that the crew has to spend today for the trucks, and the least that they'll
// wait.
fn truck_minutes(job: Job, catalog: Catalog, state: State, mobs: [MobId]) -> (Int, Int) {
  var busy = 0, waiting = 0, passed = List<MobId>()
  for id in state.trucks_due(job) {
    truck = job.trucks[id]
    var ready = state.now
    for mob in mobs {
      if not catalog.mobs[mob].is_mixed() or not catalog.mobs[mob].families.has(truck.group) {
        continue
      }

      minutes = minutes_for(catalog.mobs[mob].most, job.pace.gate)
      ready += minutes
      if not passed.has(mob) { busy += minutes }
      passed.push_unique(mob)
    }

    busy += minutes_for(job.load_size(id), job.pace.ramp)
    waiting += max(ready - truck.arrives, 0)
  }

  (busy, waiting)
}

// The least handling that could bring these cattle home: for each mob, a walk from each of its pens
// or else one pass.
fn handling_to_homes(catalog: Catalog, away: [(PlaceId, Held)]) -> Int {
  var total = 0
  for id, pens in away.group_by(((_, held)) => held.mob) {
    heads = pens.map(((_, held)) => held.head)
    by_pass = foreseen_pass_handling(catalog.mobs[id], heads.sum())
    total += min(heads.sum(head => walk_handling(head)), by_pass)
  }

  total
}

// Whether a home has other cattle in it than its own, once they're sorted.
fn is_taken(catalog: Catalog, state: State, home: PlaceId) -> Bool {
  state.position.pens[home] is some(held) and catalog.mobs[held.mob].home != home
}

fn troubles(job: Job, catalog: Catalog, state: State, occupied: [Bool], mobs: [MobId]) -> Int {
  to_gate = routing.reach(job.yards, gate, occupied)
  to_ramp = routing.reach(job.yards, ramp, occupied)
  var count = 0
  for id in mobs {
    mob = catalog.mobs[id]
    pens = state.pens_of(id)
    is_cut_off = if mob.is_mixed() {
      not pens.any(pen => to_gate.has(pen))
    } else if mob.paddock is some(paddock) {
      to_paddock = routing.reach(job.yards, paddock, occupied)
      not pens.any(pen => to_paddock.has(pen))
    } else if mob.home is some(home) {
      if pens == [home] { continue }
      to_home = routing.reach(job.yards, home, occupied)
      is_taken(catalog, state, home) or not pens.any(pen => to_home.has(pen))
    } else {
      has_truck = state.position.trucks_left.any(truck => mob.families.has(job.trucks[truck].group))
      has_truck and not pens.any(pen => to_ramp.has(pen))
    }

    count += Int(is_cut_off)
    if mob.stays_the_night(state.now) {
      count += pens.count(pen => not job.yards.places[pen].has_water)
    }
  }

  count + homes_cut_off(job, catalog, occupied, mobs)
}

// How many homes of cattle that are still mixed have no clear route to the gate or from its exits.
// Without this, a row of pens would be filled from the near end.
fn homes_cut_off(job: Job, catalog: Catalog, occupied: [Bool], mobs: [MobId]) -> Int {
  if catalog.homes.is_empty() { return 0 }
  homes = mobs
    .filter(mob => catalog.mobs[mob].is_mixed())
    .flat_map(mob => catalog.mobs[mob].lots.filter_map(lot => catalog.lots[lot].home))
  if homes.is_empty() { return 0 }
  var reaches = exits.map(exit => routing.reach(job.yards, exit, occupied))
  reaches.push(routing.reach(job.yards, gate, occupied))
  catalog.homes.count(home => homes.has(home) and not reaches.any(reached => reached.has(home)))
}

fn open_pens(job: Job, occupied: [Bool]) -> Int {
  reaches = exits.map(exit => routing.reach(job.yards, exit, occupied))
  var count = 0
  for at, place in job.yards.places {
    if place.kind is :pen and not occupied[at] and reaches.any(reached => reached.has(at)) {
      count += 1
    }
  }

  count
}

// Returns none if today's trucks can no longer all be loaded.
pub fn outlook(job: Job, catalog: Catalog, state: State) -> Outlook? {
  mobs = state.mobs()
  (busy, waiting) = truck_minutes(job, catalog, state, mobs)
  slack = state.dusk(job) - state.now - busy
  if slack < 0 { return none }

  trucks = state.position.trucks_left
  handling_left = mobs.sum(mob => catalog.mobs[mob].least_handling)
  minutes_left = minutes_for(handling_left, job.pace.gate)
    + trucks.sum(truck => minutes_for(job.load_size(truck), job.pace.ramp))
  overrun = max(state.now + minutes_left - state.dusk(job), 0)
  work_ends = day_of(state.now) + overrun.ceil_div(job.day_ends - job.day_starts)
  last_truck = trucks.last().map(truck => day_of(job.trucks[truck].arrives)) else 1

  away = state.pens_away(catalog)
  occupied = state.occupied()
  var room_used = 0
  for at, place in job.yards.places {
    if occupied[at] { room_used += place.capacity }
  }

  Outlook {
    best_case: Score {
      handling: state.handling + handling_left + handling_to_homes(catalog, away),
      days: max(work_ends, last_truck),
      truck_wait: state.truck_wait + waiting,
    },
    tasks_left: catalog.tasks_in(mobs) + away.size + trucks.size,
    troubles: troubles(job, catalog, state, occupied, mobs),
    crowding: occupied.count(is_used => is_used)
      - if handling_left > 0 { open_pens(job, occupied) } else { 0 },
    room_used,
    slack,
  }
}
