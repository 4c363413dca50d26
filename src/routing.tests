import ./samples { routes, small_job }
import ./yards { ramp }

fn blocking(pens: [PlaceId]) -> List<Bool> {
  List.filled_by(small_job().yards.places.size, place => pens.has(place))
}

test "a route goes around cattle, and never through a fixture" {
  [yard, a, junction, b, c] = routes("Yard A J B C")[0] else panic("five names")
  yards = small_job().yards
  expect reach(yards, yard, blocking([])).route_to(c) == [yard, a, junction, b, c]
  expect reach(yards, yard, blocking([b])).has(b)
  expect not reach(yards, yard, blocking([b])).has(c)
  expect reach(yards, ramp, blocking([a])).route_from(junction) == [junction, b, ramp]
}

test "a pen behind another is emptied after it" {
  [yard, a] = routes("Yard A")[0] else panic("two names")
  yards = small_job().yards
  expect routes_out(yards, [yard, a], ramp, blocking([yard, a])) == routes("A ramp, Yard A ramp")
  expect routes_out(yards, [yard], ramp, blocking([yard, a])) is none
}
