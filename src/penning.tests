import ./samples { routes, small_job }

// The best layout while the herd is in Yard, as each way's routes.
fn best_layout(needs: [Need]) -> List<Text>? {
  yards = small_job().yards
  is_blocked = yards.places.map(place => place.name == "Yard")
  var tries = 0
  found = layouts(yards, needs, is_blocked, 3, edit tries)
  (try found.first()).map(way => way.routes.map(route => yards.route_text(route)).join(", "))
}

test "a mob gets the smallest pen that holds it, with water if it wants that" {
  expect best_layout([Need { head: 61 }]) == ["left > A"]
  expect best_layout([Need { head: 60, wants_water: true }]) == ["left > A > J > B > C"]
  expect best_layout([Need { head: 221 }]) is none
}

test "a large mob fills several pens, the farthest first, unless it needs one pen" {
  expect best_layout([Need { head: 120 }, Need { head: 100 }])
    == ["middle > B > C, middle > B", "left > A"]
  expect best_layout([Need { head: 120, needs_one_pen: true }]) is none
}

test "streams never share a junction" {
  to_river = Need { head: 150, paddock: routes("River")[0][0], needs_one_pen: true }
  expect best_layout([to_river, Need { head: 50 }, Need { head: 50 }])
    == ["right > J > River", "left > A", "middle > B > C"]
  expect best_layout([to_river, Need { head: 150 }]) is none
}
