// Finds routes along the lanes, around the places that are blocked.
import ./yards { PlaceId, Route, Yards }

// Where cattle can get to from one place. That includes a blocked place, a paddock or a fixture at
// the end of a route, but nothing beyond it.
pub type Reach { pub readonly nearest_first: List<PlaceId>, came_from: List<PlaceId?> }

pub fn reach(yards: Yards, start: PlaceId, is_blocked: [Bool]) -> Reach {
  var came_from: List<PlaceId?> = List.filled(yards.places.size, none)
  var nearest_first = List<PlaceId>(), next = 0
  nearest_first.reserve(yards.places.size)
  nearest_first.push(start)
  while next < nearest_first.size {
    here = nearest_first[next]
    next += 1
    is_passable = yards.places[here].kind is :pen | :junction and not is_blocked[here]
    if here != start and not is_passable { continue }
    for neighbor in yards.places[here].neighbors {
      if neighbor != start and came_from[neighbor] is none {
        came_from[neighbor] = here
        nearest_first.push(neighbor)
      }
    }
  }

  Reach { nearest_first, came_from }
}

// Whether there's a route to a place other than the start.
pub fn Reach.has(self, place: PlaceId) -> Bool { @came_from[place] is not none }

// The shortest route from a place back to the start.
pub fn Reach.route_from(self, place: PlaceId) -> Route {
  var route: Route = [place], here = place
  while @came_from[here] is some(previous) {
    route.push(previous)
    here = previous
  }

  route
}

pub fn Reach.route_to(self, place: PlaceId) -> Route {
  var route = @route_from(place)
  route.reverse()
  route
}

// Routes that empty all of these pens to the gate or the ramp. They keep the pens' order, except
// that a pen which is behind another has to wait for it.
pub fn routes_out(
  yards: Yards,
  pens: [PlaceId],
  fixture: PlaceId,
  take is_blocked: List<Bool>,
) -> List<Route>? {
  var waiting = copy pens, routes = List<Route>()
  while not waiting.is_empty() {
    reached = reach(yards, fixture, is_blocked)
    pen = waiting.remove(try waiting.find_where(pen => reached.has(pen)))
    routes.push(reached.route_from(pen))
    is_blocked[pen] = false
  }

  routes
}
