import ./job_file

const a = 5
const b = 6
const c = 7
const junction = 8
const paddock = 9

fn stock_in_a() -> Stock {
  job = job_file.parse("""
    pen A 100
    pen B 60
    pen C 100
    junction J
    paddock P 100
    lane A B J C ramp A P C
    """)
  var stock = Stock.empty(job.yards)
  expect stock.bring_in(a, 120) == 100
  stock
}

test "a drive stops at the limit, at a full pen or at an empty one" {
  var stock = stock_in_a()
  expect stock.drive([a, b, junction, c], 10) == 10
  expect stock.drive([a, b], 100) == 60
  expect stock.drive([a, ramp], 100) == 30
  expect stock.heads[ramp..] == [30, 0, 60, 10, 0, 0]
}

test "a route needs lanes, and can't go through cattle, a paddock or a fixture" {
  var stock = stock_in_a()
  expect stock.drive([a, c], 1) fails RouteBlocked {}
  expect stock.drive([a, each(paddock, ramp, 99), c], 1) fails RouteBlocked {}
  expect stock.drive([a, b, a], 1) fails RouteBlocked {}
  expect stock.drive([a], 1) fails RouteBlocked {}
  expect stock.drive([a, b], 1) == 1
  expect stock.drive([a, b, junction, c], 1) fails RouteBlocked {}
}
