// Finds routes along the lanes, around the places that are blocked.
import ./yards { PlaceId, Route, Yards }

// Where cattle can get to from one place. That includes a blocked place, a paddock or a fixture at
// the end of a route, but nothing beyond it.
pub type Reach { pub readonly nearest_first: List<PlaceId>, came_from: List<PlaceId?> }

pub fn reach(yards: Yards, start: PlaceId, is_blocked: [Bool]) -> Reach {
  var came_from: List<PlaceId?> = List.filled(yards.places.size, none)
  var nearest_first = List<PlaceId>(), next = 0
  nearest_first.reserve(yards.places.size)
  nearest_first.push(start)
  while next < nearest_first.size {
    here = nearest_first[next]
    next += 1
    is_passable = yards.places[here].kind is :pen | :junction and not is_blocked[here]
    if here != start and not is_passable { continue }
    for neighbor in yards.places[here].neighbors {
      if neighbor != start and came_from[neighbor] is none {
        came_from[neighbor] = here
        nearest_first.push(neighbor)
      }
    }
  }

  Reach { nearest_first, came_from }
}

// Where cattle could get to from one place, if no others were in the yards.
pub fn reach_when_empty(yards: Yards, start: PlaceId) -> Reach {
  reach(yards, start, List.filled(yards.places.size, false))
}

// Whether there's a route to a place other than the start.
pub fn Reach.has(self, place: PlaceId) -> Bool { @came_from[place] is not none }

// The shortest route from a place back to the start.
pub fn Reach.route_from(self, place: PlaceId) -> Route {
  var route: Route = [place], here = place
  while @came_from[here] is some(previous) {
    route.push(previous)
    here = previous
  }

  route
}

pub fn Reach.route_to(self, place: PlaceId) -> Route {
  var route = @route_from(place)
  route.reverse()
  route
}

// Routes that empty all of these pens to the gate or the ramp. They keep the pens' order, except
// that a pen which is behind another has to wait for it.
pub fn routes_out(
  yards: Yards,
  pens: [PlaceId],
  fixture: PlaceId,
  take is_blocked: List<Bool>,
) -> List<Route>? {
  var waiting = copy pens, routes = List<Route>()
  while not waiting.is_empty() {
    reached = reach(yards, fixture, is_blocked)
    pen = waiting.remove(try waiting.find_where(pen => reached.has(pen)))
    routes.push(reached.route_from(pen))
    is_blocked[pen] = false
  }

  routes
}

// Routes from the start to all of these places, to fill in order. The farthest come first, since a
// route may go through a nearer one.
pub fn routes_in(
  yards: Yards,
  start: PlaceId,
  ends: [PlaceId],
  is_blocked: [Bool],
) -> List<Route>? {
  reached = reach(yards, start, is_blocked)
  if not ends.all(place => reached.has(place)) { return none }
  reached.nearest_first
    .filter(place => ends.has(place))
    .reversed()
    .map(end => reached.route_to(end))
}

// The shortest routes, and then those that `find` gives when places along the way are closed. Any
// routes that leave more of the yards clear avoid one of those places, so enough closures would
// find them all. It tries up to `limit`, fewest places first, and adds each to `tries`.
pub fn with_detours(
  take shortest: List<Route>,
  is_blocked: [Bool],
  limit: Size,
  edit tries: Int,
  find: fn([Bool]) -> List<Route>?,
) -> List<List<Route>> {
  if limit == 0 { return [shortest] }
  var closures = closures_of(shortest, is_blocked), found: List<List<Route>> = [shortest]
  for next in 0..limit {
    closed = closures.get(next) else break
    tries += 1
    routes = find(closed) else continue
    for closure in closures_of(routes, closed) { closures.push_unique(closure) }
    found.push_unique(routes)
  }

  found
}

// For each place that the routes go through, what's blocked if that one is too.
fn closures_of(routes: [Route], is_blocked: [Bool]) -> List<List<Bool>> {
  var closures = List<List<Bool>>()
  for route in routes {
    for place in route[1..route.size - 1] {
      if is_blocked[place] { continue }
      var closed = copy is_blocked
      closed[place] = true
      closures.push_unique(closed)
    }
  }

  closures
}

// What's blocked while these routes are in use.
pub fn blocked_by(routes: [Route], take is_blocked: List<Bool>) -> List<Bool> {
  for route in routes {
    for place in route { is_blocked[place] = true }
  }

  is_blocked
}
