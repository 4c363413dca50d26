// How many head are in each place. Cattle only ever move by `Stock.drive`, so the rules about head
// counts, capacities and lanes are all stated here.
import ./yards { PlaceId, Yards, ramp }

// The gate and its exits count the cattle that are streaming through them during a pass, and the
// ramp counts all that have gone on trucks.
pub type Stock {
  pub readonly yards: Frozen<Yards>,
  pub readonly heads: List<Size>,
  pub readonly mustered: Int,
}
  claim @heads.size == @yards.places.size and @yards.has_fixtures()
  // No animal is lost or counted twice.
  claim @heads.sum() == @mustered
  // No pen or paddock holds more than its capacity.
  claim every at, place in @yards.places { place.kind is :fixture or @heads[at] <= place.capacity }

pub data RouteBlocked {}

pub fn Stock.empty(yards: Yards) -> Stock {
  require yards.has_fixtures()
  claim result.mustered == 0 and result.yards.places == yards.places
  claim every head in result.heads { head == 0 }

  Stock { yards: Frozen.of(yards), heads: List.filled(yards.places.size, 0), mustered: 0 }
}

// How many of `head` more a place has room for.
fn Stock.admits(self, at: PlaceId, head: Size) -> Size {
  place = @yards.places[at]
  if place.kind is :fixture { head } else { min(head, place.capacity - @heads[at]) }
}

// Musters as many of `head` as fit into a pen or a paddock, and returns how many that is.
pub fn Stock.bring_in(edit self, pen: PlaceId, head: Size) -> Size {
  claim result <= head and @mustered == old @mustered + result
  claim @heads == (old @heads).with_item_at(pen, (old @heads)[pen] + result)
  claim if @yards.places[pen].kind is :pen | :paddock {
    result == min(head, @yards.places[pen].capacity - (old @heads)[pen])
  }

  claim @yards.places == old @yards.places

  admitted = @admits(pen, head)
  @heads[pen] += admitted
  @mustered += admitted
  admitted
}

// Each place on the route has a lane to the next, and those between its ends are clear pens or
// junctions.
pub spec fn Stock.is_clear_route(self, route: [PlaceId]) -> Bool {
  route.size >= 2
    and (every place in route { place < @yards.places.size })
    and (every at in 1..route.size { @yards.places[route[at - 1]].neighbors.has(route[at]) })
    and every at in 1..route.size - 1 {
      @yards.places[route[at]].kind is :pen | :junction and @heads[route[at]] == 0
    }
}

fn Stock.can_take(self, route: [PlaceId]) -> Bool {
  claim result == @is_clear_route(route)

  if route.size < 2 or route.any(place => place >= @heads.size) { return false }
  for at in 1..route.size {
    place = route[at]
    if not @yards.places[route[at - 1]].neighbors.has(place) { return false }
    is_clear = @yards.places[place].kind is :pen | :junction and @heads[place] == 0
    if at < route.size - 1 and not is_clear { return false }
  }

  true
}

// Drives cattle from one end of a route to the other, until `limit` have gone, none are left or the
// far end is full. Returns how many went.
pub fn Stock.drive(edit self, route: [PlaceId], limit: Size) -> Size {
  claim succeeds == ((old self).is_clear_route(route) and route.first() != route.last())
  claim if fails { @heads == old @heads }
  claim @mustered == old @mustered and @yards.places == old @yards.places

  claim if succeeds {
    to = route[route.size - 1]
    room = @yards.places[to].capacity - (old @heads)[to]
    result == min(min(limit, (old @heads)[route[0]]), if to > ramp { room } else { limit })
  }

  // Cattle leave one end and reach the other, and nobody else moves.
  claim if succeeds {
    result <= limit and every place in 0..@heads.size {
      @heads[place] - (old @heads)[place]
        == if place == route[0] {
          -result
        } else if place == route[route.size - 1] {
          result
        } else {
          0
        }
    }
  }

  if not @can_take(route) or route.first() == route.last() { fail RouteBlocked {} }
  from = route[0]
  to = route[route.size - 1]
  moved = @admits(to, min(limit, @heads[from]))
  @heads[from] -= moved
  @heads[to] += moved
  moved
}
