// Looks for a plan that has one pass and no walks. The beam search only tries a few ways to spread
// a group over pens, and tight yards may need any of them. So this tries them all, with every
// choice of exits and routes, and with the trucks loaded before or after the pass.
import ./job { Job, Time, day_of, time_at }
import ./mobs { Catalog, MobId }
import ./moves { Intake, Position, State }
import ./penning { Need, Penning }
import ./plan { LoadOrder, Step }
import ./routing
import ./streams { Stream, closed_to, route_apart }
import ./yards { PlaceId, exits, gate }

// A place where a way could end, and how many of its cattle that would take.
data Spot { place: PlaceId, room: Size }

// One way of the pass, while its pens are being chosen. They're taken from `open` in order.
data Draft { mob: MobId, head: Size, exit: PlaceId, open: List<Spot>, taken: List<Spot> = [] }

// How many head it has no room for yet, or how much room it has over, as a negative number.
fn Draft.shortfall(self) -> Int { @head - @taken.sum(spot => spot.room) }

// The pens that could be filled last, where none stands for the nearest. Each pen has to get some
// cattle, and otherwise the order only matters if a truck may leave some in a dry one.
fn Draft.last_pens(self, order_matters: Bool) -> List<PlaceId?> {
  needed = @taken.filter(spot => spot.room > -@shortfall())
  var pens: List<PlaceId?> = if needed.size == @taken.size { [none] } else { [] }
  if order_matters and @taken.size > 1 { pens.extend(needed.map(spot => some(spot.place))) }
  pens
}

// Where a way's cattle could stay until they leave, if they ever do. The pens with water come
// first, and the largest of each kind, so that taking them in order leaves none to spare.
fn spots_for(job: Job, need: Need, occupied: [Bool], has_truck_today: Bool) -> List<Spot> {
  if need.paddock is some(place) { return [Spot { place, room: need.head }] }
  var spots = need.shared.map(pen => Spot { place: pen.place, room: pen.room })
  for at, place in job.yards.places {
    if place.kind is :pen and not occupied[at] {
      spots.push(Spot { place: at, room: place.capacity })
    }
  }

  spots.retain(spot => has_truck_today or job.yards.places[spot.place].has_water)
  spots.retain(spot => (need.home else spot.place) == spot.place)
  spots.retain(spot => spot.room >= need.head or not need.needs_one_pen)
  spots.sorted_by(spot => (not job.yards.places[spot.place].has_water, -spot.room))
}

// Every way to give each of the ways a different exit.
fn exit_orders(ways: Size) -> List<List<PlaceId>> {
  if ways == 0 { return [[]] }
  exit_orders(ways - 1).flat_map(order => {
    exits.filter(exit => not order.has(exit)).map(exit => order + [exit])
  })
}

// The ways' streams, and then the one that feeds the gate.
fn streams_of(intake: Intake, drafts: [Draft]) -> List<Stream> {
  drafts.map(draft => Stream { fixture: draft.exit, ends: draft.taken.map(spot => spot.place) })
    + [Stream { fixture: gate, ends: intake.pens }]
}

type Trial {
  job: read Job,
  catalog: Catalog,
  tries_left: Int,
  earliest: Map<(Int, Position), Time> = Map(),  // when each position has been tried, on each day
}

fn Trial.has_truck_today(self, state: State, mob: MobId) -> Bool {
  state.trucks_due(@job).any(truck => @catalog.mobs[mob].families.has(@job.trucks[truck].group))
}

// Whether loads alone can't finish with this mob.
fn Trial.has_to_move(self, state: State, id: MobId) -> Bool {
  mob = @catalog.mobs[id]
  pens = state.pens_of(id)
  if mob.is_mixed() or mob.paddock is not none { return true }
  if mob.home is some(home) { return pens != [home] }
  pens.any(pen => @job.yards.places[pen].is_dry_pen()) and not @has_truck_today(state, id)
}

// Tries each order of filling the pens, for the ways from `at` on, and then the rest of the plan.
fn Trial.fill_pens(
  edit self,
  state: State,
  intake: Intake,
  drafts: [Draft],
  take streams: List<Stream>,
  at: Size,
) -> State? {
  if drafts.get(at) is some(draft) {
    for last in draft.last_pens(@job.may_leave_some_dry(@catalog.mobs[draft.mob].families[0])) {
      streams[at].last = last
      if @fill_pens(state, intake, drafts, copy streams, at + 1) is some(end) { return end }
    }

    return none
  }

  routed = try route_apart(@job.yards, streams, state.occupied(), edit @tries_left)
  layout = routed[..at].map(routes => Penning { routes, waste: 0 })
  fed = intake.by_routes(routed[at], state.occupied())
  @finish(
    state.after_pass(@job, edit @catalog, fed, drafts.map(draft => draft.mob), layout),
    may_pass: false,
  )
}

// Drops the places that a way can no longer have or get to. Returns false if too few are left.
fn Trial.narrow(self, streams: [Stream], occupied: [Bool], edit drafts: [Draft]) -> Bool {
  var wanted = 0, rooms = List.filled(occupied.size, Size(0))
  for at, edit draft in drafts {
    if draft.shortfall() <= 0 { continue }
    reached = routing.reach(@job.yards, draft.exit, closed_to(streams, at, copy occupied))
    draft.open.retain(spot => {
      reached.has(spot.place) and not streams.any(stream => stream.ends.has(spot.place))
    })

    if draft.open.sum(spot => spot.room) < draft.shortfall() { return false }
    wanted += draft.shortfall()
    for spot in draft.open { rooms[spot.place] = spot.room }
  }

  wanted <= rooms.sum()
}

// Gives the first way that's short of room each of its open places in turn.
fn Trial.choose_pens(edit self, state: State, intake: Intake, take drafts: List<Draft>) -> State? {
  streams = streams_of(intake, drafts)
  at = drafts.find_where(draft => draft.shortfall() > 0)
    else return @fill_pens(state, intake, drafts, streams, 0)

  occupied = state.occupied()
  _ = try route_apart(@job.yards, streams, occupied, edit @tries_left)
  while @tries_left > 0 and @narrow(streams, occupied, edit drafts) {
    @tries_left -= 1
    spot = drafts[at].open.remove(0)
    var with_spot = copy drafts
    with_spot[at].taken.push(spot)
    if @choose_pens(state, intake, with_spot) is some(end) { return end }
  }

  none
}

// Finishes the job, beginning with a pass of this mob that gives each of its lots a way.
fn Trial.pass(edit self, state: State, mob: MobId) -> State? {
  var detours_tried = 0
  [intake] = state.intakes(@job, edit @catalog, mob, 0, edit detours_tried) else return none
  whole = @catalog.mobs[intake.mob]
  ways = if whole.is_mixed() { whole.lots.map(lot => [lot].list()) } else { [whole.lots] }
  var drafts = List<Draft>()
  for lots in ways {
    way = @catalog.mob_of(@job, lots)
    head = intake.head_of(@catalog, way)
    need = state.need_of(@job, @catalog, way, head, intake.pens)
    open = spots_for(@job, need, state.occupied(), @has_truck_today(state, way))
    drafts.push(Draft { mob: way, head, exit: gate, open })
  }

  // Those with the least choice go first, so that a dead end shows early.
  drafts.sort_by(draft => (draft.open.size, -draft.head))
  for order in exit_orders(drafts.size) {
    for at, exit in order { drafts[at].exit = exit }
    if @choose_pens(state, intake, copy drafts) is some(end) { return end }
  }

  none
}

// The mornings that could be any different from today: the next, if the pass may need a whole day,
// and that of the next truck.
fn Trial.mornings(self, state: State, may_pass: Bool) -> List<State> {
  if not state.can_rest(@job) { return [] }
  today = day_of(state.now)
  var days =
    state.position.trucks_left.first_items(1).map(truck => day_of(@job.trucks[truck].arrives))
  if may_pass and state.now > time_at(today, @job.day_starts) { days.insert(0, today + 1) }
  days.map(day => State { ..state, now: time_at(day, @job.day_starts) })
}

fn Trial.is_new(edit self, state: State) -> Bool {
  key = (day_of(state.now), state.position)
  if @earliest.get(key) is some(time) and time <= state.now { return false }
  @earliest[key] = state.now
  true
}

// Finishes the job with loads, and with one pass if `may_pass`. It waits for nothing unless it has
// to.
fn Trial.finish(edit self, state: State, may_pass: Bool) -> State? {
  to_move = state.mobs().filter(mob => @has_to_move(state, mob))
  if to_move.is_empty() and state.position.trucks_left.is_empty() { return state }
  if to_move.size > Int(may_pass) or @tries_left <= 0 or not @is_new(state) { return none }
  if to_move.any(
    mob => @catalog.mobs[mob].families.size > 1 and @catalog.mobs[mob].lots.size > exits.size
  ) {
    return none
  }

  loads = state.loads(@job, @catalog, LoadOrder.all)
  @tries_left -= loads.size
  waiting = loads.partition_point(next => next.trail?.last.starts == state.now)
  for next in loads[..waiting] {
    if @finish(next, may_pass) is some(end) { return end }
  }

  if may_pass {
    for mob in if to_move.is_empty() { state.mobs() } else { to_move } {
      if @pass(state, mob) is some(end) { return end }
    }
  }

  for next in loads[waiting..] + @mornings(state, may_pass) {
    if @finish(next, may_pass) is some(end) { return end }
  }

  none
}

// It gives up after this many tries of pens, routes and loads.
pub fn find_one_pass(job: Job, tries: Int) -> List<Step>? {
  var trial = Trial { job, catalog: Catalog(job), tries_left: tries }
  trial.finish(State.at_muster(job, trial.catalog), may_pass: true)?.steps()
}
