// Chooses the pens that a mob goes into, and the routes to them.
import ./routing { Reach }
import ./yards { PlaceId, Route, Yards, destinations, exits }

// A pen that has other sorted parts of a mob's group, and how many more it holds.
pub data SharedPen { place: PlaceId, room: Size }

pub data Need {
  head: Size,
  paddock: PlaceId? = none,   // one that the mob may go to, in place of pens
  home: PlaceId? = none,      // the pen that it has to end up in
  homes: List<PlaceId> = [],  // the pens that any cattle have to end up in
  needs_one_pen: Bool = false,
  wants_water: Bool = false,
  shared: List<SharedPen> = [],  // pens that it may go into, though they aren't clear
}

// Routes to fill in order. The lower its waste, the more of the yards it leaves for other mobs.
pub data Penning { routes: List<Route>, waste: Int }

data OpenPen {
  place: PlaceId,
  room: Size,
  has_water: Bool,
  distance_rank: Int,
  is_shared: Bool = false,
}

// Waste is counted in head of room. Taking a pen at all wastes as much again as the mob needs, and
// so does a dry pen that the mob may have to leave by nightfall. A shared pen is taken already.
// A mob's home wastes nothing, and any other pen is one that it'll have to leave. Another group's
// home is taken twice over, since they'll need it.
fn waste_of(pens: [OpenPen], need: Need) -> Int {
  pens.sum(pen => {
    if need.home == pen.place { return 0 }
    taking = if pen.is_shared { 0 } else { pen.room + need.head }
    has_to_leave = need.home is not none or (need.wants_water and not pen.has_water)
    in_the_way = if need.homes.has(pen.place) { pen.room + need.head } else { 0 }
    taking + in_the_way + if has_to_leave { need.head } else { 0 }
  })
}

// Takes pens in order until they hold `head`, and then gives back any that aren't needed. They come
// back farthest first, since a route may go through a nearer one.
fn enough_of(pens: [OpenPen], head: Size) -> List<OpenPen>? {
  var taken = List<OpenPen>(), spare = -head
  for pen in pens {
    if spare >= 0 { break }
    taken.push(pen)
    spare += pen.room
  }

  if spare < 0 { return none }
  while taken.find_where(pen => pen.room <= spare) is some(at) { spare -= taken.remove(at).room }
  taken.sorted_by(pen => -pen.distance_rank)
}

// Each pen that holds the whole mob, and a few sets of smaller ones. `open` is nearest first.
fn pen_sets(open: [OpenPen], need: Need) -> List<List<OpenPen>> {
  // Among equals a farther pen is better, since cattle there are less often in the way.
  var sets = List<List<OpenPen>>()
  for pen in reverse open {
    if pen.room >= need.head { sets.push([pen]) }
  }

  small = open.filter(pen => pen.room < need.head)
  if need.needs_one_pen or small.sum(pen => pen.room) < need.head { return sets }
  largest_first = small.sorted_by(pen => -pen.room)
  for order in [small, largest_first, largest_first.sorted_by(pen => not pen.has_water)] {
    if enough_of(order, need.head) is some(pens) { sets.push_unique(pens) }
  }

  sets
}

// The least wasteful places for a mob within reach, up to `limit` of them. `room` says how many of
// this mob a pen can take, if it isn't one of the need's shared ones.
pub fn choices(
  yards: Yards,
  need: Need,
  reached: Reach,
  room: fn(PlaceId) -> Size,
  limit: Size,
) -> List<Penning> {
  var open = List<OpenPen>(), found = List<Penning>()
  for distance_rank, place in reached.nearest_first[1..] {
    if yards.places[place].kind is not :pen { continue }
    has_water = yards.places[place].has_water
    if need.shared.first_where(pen => pen.place == place) is some(pen) {
      open.push(OpenPen { place, room: pen.room, has_water, distance_rank, is_shared: true })
    } else if room(place) > 0 {
      open.push(OpenPen { place, room: room(place), has_water, distance_rank })
    }
  }

  if need.paddock is some(paddock) and reached.has(paddock) {
    found.push(Penning { routes: [reached.route_to(paddock)], waste: 0 })
  }

  var sets = pen_sets(open, need)
  sets.sort_by(pens => waste_of(pens, need))
  for pens in sets.first_items(limit - found.size) {
    routes = pens.map(pen => reached.route_to(pen.place))
    found.push(Penning { routes, waste: waste_of(pens, need) })
  }

  found
}

// A penning for each way of a pass, in the order of their needs. Each begins at a different exit.
pub type Layout = List<Penning>

fn total_waste(layout: Layout) -> Int { layout.sum(penning => penning.waste) }

fn pens_in(layout: Layout) -> List<List<PlaceId>> {
  layout.map(penning => destinations(penning.routes).sorted())
}

// No penning for this need wastes less. Several pens have room for its head, and waste as much
// again for each pen.
fn least_waste(yards: Yards, need: Need, is_blocked: [Bool]) -> Int {
  if need.paddock is not none or not need.shared.is_empty() { return 0 }
  var wastes = List<Int>()
  for at, place in yards.places {
    if place.kind is not :pen or is_blocked[at] { continue }
    pen = OpenPen { place: at, room: place.capacity, has_water: place.has_water, distance_rank: 0 }
    wastes.push(if pen.room >= need.head { waste_of([pen], need) } else { 3 * need.head })
  }

  wastes.min() else 0
}

// How many pennings each stream tries from each exit, how many layouts are wanted, and how many
// detours are tried for each penning.
pub data Limits { pennings: Size, layouts: Size, detours: Size = 0 }

// The best layouts so far, and the one that's being built.
type Shortlist {
  yards: read Yards,
  needs: [Need],
  least_wastes: List<Int>,
  limits: Limits,
  partial: Layout = [],
  best: List<Layout> = [],  // least wasteful first
  seen: Set<List<List<PlaceId>>> = Set(),
  tries: Int = 0,
}

// Whether the partial layout could still be among the best, if its next stream wastes this much.
fn Shortlist.could_keep(self, waste: Int) -> Bool {
  worst = @best.get(@limits.layouts - 1) else return true
  total_waste(@partial) + waste + @least_wastes[@partial.size + 1..].sum() < total_waste(worst)
}

fn Shortlist.keep(edit self) {
  if not @seen.add(pens_in(@partial)) { return }
  @best.insert(
    @best.partition_point(other => total_waste(other) <= total_waste(@partial)),
    @partial,
  )
  @best.truncate(@limits.layouts)
}

fn Shortlist.extend(edit self, is_blocked: [Bool]) {
  @tries += 1
  need = @needs.get(@partial.size) else return @keep()

  // The last stream is in no other's way.
  detours = if @partial.size + 1 < @needs.size { @limits.detours } else { 0 }
  for exit in exits {
    if is_blocked[exit] { continue }
    reached = routing.reach(@yards, exit, is_blocked)
    options = choices(
      @yards,
      need,
      reached,
      pen => if is_blocked[pen] { 0 } else { @yards.places[pen].capacity },
      @limits.pennings,
    )
    for penning in take options {
      if not @could_keep(penning.waste) { break }
      ends = destinations(penning.routes)
      routings = routing.with_detours(penning.routes, is_blocked, detours, edit @tries, closed => {
        routing.routes_in(@yards, exit, ends, closed)
      })

      for routes in take routings {
        now_blocked = routing.blocked_by(routes, copy is_blocked)
        @partial.push(Penning { routes, waste: penning.waste })
        @extend(now_blocked)
        _ = @partial.pop()
      }
    }
  }
}

// The least wasteful ways to pen all the streams of a pass so that they never meet, best first. Put
// the hardest needs first. Every layout that's tried, even in part, is added to `tries`.
pub fn layouts(
  yards: Yards,
  needs: [Need],
  is_blocked: [Bool],
  limits: Limits,
  edit tries: Int,
) -> List<Layout> {
  least_wastes = needs.map(need => least_waste(yards, need, is_blocked))
  var shortlist = Shortlist { yards, needs, least_wastes, limits }
  shortlist.extend(is_blocked)
  tries += shortlist.tries
  shortlist.best
}
