// Routes the streams of a pass so that they never meet, once each has been given its pens.
import ./routing
import ./yards { PlaceId, Route, Yards, gate }

// Cattle going from these pens to the gate, or from an exit to these places. The farthest is filled
// first, but one of them can be kept for `last`.
pub data Stream { fixture: PlaceId, ends: List<PlaceId>, last: PlaceId? = none }

fn Stream.routes(self, yards: Yards, is_blocked: [Bool]) -> List<Route>? {
  if @fixture == gate {
    return routing.routes_out(yards, @ends, gate, copy is_blocked)
  }

  last = @last else return routing.routes_in(yards, @fixture, @ends, is_blocked)
  first = @ends.filter(end => end != last)
  filled = routing.blocked_by([first], copy is_blocked)
  (try routing.routes_in(yards, @fixture, first, is_blocked))
    + (try routing.routes_in(yards, @fixture, [last], filled))
}

// A place that two streams go through, and the first of those streams.
fn meeting(yards: Yards, routed: [List<Route>]) -> (PlaceId, Size)? {
  var users: List<Size?> = List.filled(yards.places.size, none)
  for at, routes in routed {
    for route in routes {
      for place in route {
        if users[place] is some(first) and first != at { return (place, first) }
        users[place] = at
      }
    }
  }

  none
}

// Where two streams meet, the first either keeps that place to itself or does without it. Trying
// both finds routes if there are any. `closed` has what's blocked for each stream.
fn untangle(
  yards: Yards,
  streams: [Stream],
  take closed: List<List<Bool>>,
  edit tries_left: Int,
) -> List<List<Route>>? {
  if tries_left <= 0 { return none }
  tries_left -= 1 + streams.sum(stream => stream.ends.size)
  var routed = List<List<Route>>()
  for at, stream in streams { routed.push(try stream.routes(yards, closed[at])) }
  (place, first) = meeting(yards, routed) else return routed
  var kept = copy closed
  for at in 0..streams.size {
    if at != first { kept[at][place] = true }
  }

  closed[first][place] = true
  untangle(yards, streams, kept, edit tries_left)
    else untangle(yards, streams, closed, edit tries_left)
}

// The places that a stream can't go through, since they have cattle or another stream ends there.
pub fn closed_to(streams: [Stream], at: Size, take occupied: List<Bool>) -> List<Bool> {
  for other, stream in streams {
    if other == at { continue }
    for end in stream.ends { occupied[end] = true }
  }

  occupied
}

// Each stream's routes. Returns none only if there aren't any, or if the tries run out. Each route
// that's looked for counts as one.
pub fn route_apart(
  yards: Yards,
  streams: [Stream],
  occupied: [Bool],
  edit tries_left: Int,
) -> List<List<Route>>? {
  closed = List.filled_by(streams.size, at => closed_to(streams, at, copy occupied))
  untangle(yards, streams, closed, edit tries_left)
}
