import ./planning { job_at }
import ./samples { place, small_job }
import ./stations { tangled }

// The best layout while the herd is in Yard, as each way's routes.
fn best_layout(needs: [Need]) -> List<Text>? {
  yards = small_job().yards
  is_blocked = yards.places.map(pen => pen.name == "Yard")
  var tries = 0
  found = layouts(yards, needs, is_blocked, Limits { pennings: 3, layouts: 1 }, edit tries)
  (try found.first()).map(way => way.routes.map(route => yards.route_text(route)).join(", "))
}

test "a mob gets the smallest pen that holds it, with water if it wants that" {
  expect best_layout([Need { head: 61 }]) == ["left > A"]
  expect best_layout([Need { head: 60, wants_water: true }]) == ["left > A > J > B > C"]
  expect best_layout([Need { head: 221 }]) is none
}

test "a large mob fills several pens, the farthest first, unless it needs one pen" {
  expect best_layout([Need { head: 120 }, Need { head: 100 }])
    == ["middle > B > C, middle > B", "left > A"]
  expect best_layout([Need { head: 120, needs_one_pen: true }]) is none
}

test "a mob goes to its own home if it can, and to another's only if it has to" {
  (a, c) = (place("A"), place("C"))
  expect best_layout([Need { head: 10, home: a, homes: [a, c] }]) == ["left > A"]
  expect best_layout([Need { head: 60, wants_water: true, homes: [c] }]) == ["left > A"]
  expect best_layout([Need { head: 100, needs_one_pen: true, homes: [a] }]) == ["left > A"]
}

test "streams never share a junction" {
  to_river = Need { head: 150, paddock: place("River"), needs_one_pen: true }
  expect best_layout([to_river, Need { head: 50 }, Need { head: 50 }])
    == ["right > J > River", "left > A", "middle > B > C"]
  expect best_layout([to_river, Need { head: 150 }]) is none
}

type Head = Size where 1 <= it <= 60
type Mobs = List<(Head, Bool)> where 1 <= it.size <= 3

test "asking for fewer layouts only drops the worst" (seed: u32, mobs: Mobs) {
  yards = job_at(tangled(seed)).yards
  needs = mobs.map(((head, wants_water)) => Need { head, wants_water })
  is_blocked = List.filled(yards.places.size, false)
  var tries = 0
  all = layouts(yards, needs, is_blocked, Limits { pennings: 4, layouts: 1000 }, edit tries)
  few = layouts(yards, needs, is_blocked, Limits { pennings: 4, layouts: 3 }, edit tries)
  expect few == all.first_items(3)
}
