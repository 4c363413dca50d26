import ./samples { job_with_more, load, pass, place, small_job, sorting_pass, walk }

// Returns the head on trucks, and then in Yard, A, B, C and River.
fn heads_after(works: [Work], job: Job = small_job()) -> List<Size> {
  var stage = Stage.at_muster(job, job.estimates(), 0)
  for work in works { _ = stage.run(job, work) }
  ["ramp", "Yard", "A", "B", "C", "River"].map(name => stage.stock.heads[place(name, job)])
}

test "a pass, a load and a walk" {
  expect heads_after([]) == [0, 220, 0, 0, 0, 0]
  expect heads_after([sorting_pass()]) == [0, 0, 10, 50, 60, 100]
  expect heads_after([sorting_pass(), load("B ramp, C B ramp")]) == [70, 0, 10, 0, 40, 100]
  expect heads_after([sorting_pass(), walk("bulls", "A Yard")]) == [0, 10, 0, 50, 60, 100]
}

test "a walk can join cattle to the rest of their mob" {
  works = [
    sorting_pass(),
    walk("bulls", "A Yard"),
    walk("steers", "B J A"),
    walk("steers", "C B J A, C B"),
  ]
  expect heads_after(works) == [0, 10, 100, 10, 0, 100]
}

test "a muster has to fit its pens" {
  expect Stage.at_muster(small_job(), [60, 40, 191, 10], 0) fails Breach.overfull
}

test "a walk needs room for its pen's own count and margin, though the pen before has room" {
  var job = small_job()
  (yard, a) = (place("Yard"), place("A"))
  job.musters[0] = Muster { pens: [yard, a], pen_counts: [165, 55], groups: [0, 1, 2, 3] }
  work = walk("cows calves steers bulls", "A J B")
  expect heads_after([work], job) == [0, 165, 0, 55, 0, 0]

  job.margin_percent = 11
  var stage = Stage.at_muster(job, job.top_counts(), 11)
  expect (stage.stock.heads[yard], stage.stock.heads[a]) == (186, 61)
  expect stage.run(job, work) fails Breach.overfull
}

fn first_pass(bulls: Str, steers: Str, cows: Str) -> List<Size> {
  heads_after([pass("Yard gate", [("bulls", bulls), ("steers", steers), ("cows calves", cows)])])
}

test "passes that can't be done" {
  expect first_pass("left A", "middle B, middle B C", "right J River") fails Breach.blocked_route
  expect first_pass("left A", "middle B", "right J River") fails Breach.overfull
  expect first_pass("left A", "middle B C, middle B", "right J") fails Breach.wrong_route
  expect first_pass("middle B", "left A J B C, left A", "right J River") fails Breach.streams_meet
  expect first_pass(
    "left A Yard",
    "middle B C, middle B",
    "right J River",
  ) fails Breach.streams_meet
  expect first_pass("right J River", "middle B C, middle B", "left A") fails Breach.mobs_mixed
}

test "two streams can't share a junction, though neither stops there" {
  crossing =
    pass("Yard gate", [("steers bulls", "left A J B C, left A"), ("cows calves", "right J River")])
  expect heads_after([crossing]) fails Breach.streams_meet
}

test "a pass has three ways at most, each by an exit of its own" {
  :pass(sorting) = sorting_pass() else panic("it's a pass")
  spare = Way { exit: exits[0], groups: [], routes: [] }
  expect check_ways(small_job(), Pass {
    ..sorting,
    ways: sorting.ways + [spare],
  }) fails Breach.too_many_ways

  expect check_ways(small_job(), Pass { ..sorting, ways: [spare, spare] }) fails Breach.streams_meet
  expect check_ways(small_job(), Pass {
    ..sorting,
    ways: [Way { ..spare, exit: ramp }],
  }) fails Breach.wrong_route
}

test "a pass takes a whole mob, and gives each group one way" {
  expect heads_after([pass("Yard gate", [("cows calves", "left A")])]) fails Breach.wrong_cattle
  expect heads_after([
    pass("Yard gate", [("cows calves bulls", "left A"), ("steers bulls", "middle B")]),
  ]) fails Breach.wrong_cattle
  works = [sorting_pass(), walk("steers", "B J River")]
  expect heads_after(works) fails Breach.mobs_mixed
  part = [sorting_pass(), load("B ramp, C ramp"), pass("Yard gate", [("steers", "middle B")])]
  expect heads_after(part) fails Breach.miscounted
}

test "walks that can't be done" {
  expect heads_after([sorting_pass(), walk("bulls", "A J B")]) fails Breach.mobs_mixed
  expect heads_after([sorting_pass(), walk("steers", "A Yard")]) fails Breach.wrong_cattle
  expect heads_after([sorting_pass(), walk("steers", "B J A Yard")]) fails Breach.blocked_route
  expect heads_after([sorting_pass(), walk("bulls", "A ramp")]) fails Breach.wrong_route
}

test "a truck takes only its own group, and needs a route from each of its pens" {
  expect heads_after([sorting_pass(), load("A ramp")]) fails Breach.wrong_cattle
  expect heads_after([sorting_pass(), load("B ramp")]) fails Breach.truck_not_filled
  expect heads_after([sorting_pass(), load("C B ramp, B ramp")]) fails Breach.blocked_route
}

test "a truck takes all of a mob with young calves, or none of it" {
  var job = small_job()
  job.trucks[0].group = 0
  works = [
    pass("Yard gate", [("cows calves", "left A"), ("steers bulls", "middle B C, middle B")]),
    load("A ramp"),
  ]
  expect heads_after(works, job) fails Breach.calves_parted
  job.trucks[0].room = 100
  expect heads_after(works, job) == [100, 0, 0, 60, 60, 0]

  // A truck can't be for the calves themselves.
  job.trucks[0].group = 1
  expect heads_after(works, job) fails Breach.calves_parted
}

test "a muster in a paddock has only the groups that are bound for it" {
  var job = small_job()
  job.musters[0].groups = [2, 3]
  job.musters.push(Muster { pens: [place("River")], groups: [0, 1] })
  expect heads_after([], job) == [0, 120, 0, 0, 0, 100]
  (job.musters[0].groups, job.musters[1].groups) = ([2], [0, 1, 3])
  expect heads_after([], job) fails Breach.mobs_mixed
}

// C has 5 more bulls, and the truck is for 12 of the 15.
fn job_with_more_bulls() -> Job {
  var job = job_with_more("bulls", 5)
  job.groups[2].estimate = 50
  (job.trucks[0].group, job.trucks[0].room) = (3, 12)
  job
}

fn bulls_to(route: Str) -> Work {
  pass("Yard gate", [("steers", "left A"), ("bulls", route), ("cows calves", "right J River")])
}

test "a pass or a walk can join a group's sorted parts" {
  job = job_with_more_bulls()
  expect heads_after([bulls_to("middle B C")], job) == [0, 0, 50, 0, 15, 100]
  expect heads_after([bulls_to("middle B"), walk("more", "C B")], job) == [0, 0, 50, 15, 0, 100]
}

test "a part that's still mixed joins no other, and is joined by none" {
  job = job_with_more_bulls()
  mixed = pass("Yard gate", [("steers bulls", "middle B C, middle B"), ("cows calves", "left A")])
  expect heads_after([mixed], job) fails Breach.mobs_mixed
  expect heads_after([walk("more", "C B J A Yard")], job) fails Breach.mobs_mixed
}

test "a pass takes one mob, and can't send a group's parts two ways" {
  var job = job_with_more_bulls()
  job.yards.add_lane(place("C"), gate)
  both = pass("Yard gate, C gate", [("cows calves", "left A"), ("steers bulls more", "right J B")])
  expect heads_after([both], job) fails Breach.wrong_cattle
  apart = pass("C gate", [("bulls", "left A Yard"), ("more", "middle B")])
  expect heads_after([bulls_to("middle B C"), apart], job) fails Breach.wrong_cattle
}

test "a truck takes from all of a group's parts, and from none until all are sorted" {
  job = job_with_more_bulls()
  expect heads_after([load("C ramp")], job) fails Breach.wrong_cattle
  sort = bulls_to("middle B")
  expect heads_after([sort, load("B ramp")], job) fails Breach.truck_not_filled
  expect heads_after([sort, load("C ramp, B ramp")], job) == [12, 0, 50, 3, 0, 100]
  expect heads_after([sort, load("B ramp, C ramp")], job) == [12, 0, 50, 0, 3, 100]
}

test "what a truck leaves of a part can go through the gate" {
  var job = job_with_more_bulls()
  job.yards.add_lane(place("C"), gate)
  again = pass("C gate", [("more", "middle B")])
  expect heads_after([bulls_to("middle B"), load("B ramp, C ramp"), again], job)
    == [12, 0, 50, 3, 0, 100]
}

test "a truck for cows with young calves needs room for their other parts too" {
  var job = job_with_more("cows", 5)
  job.groups[2].estimate = 50
  (job.trucks[0].group, job.trucks[0].room) = (0, 104)
  works = [
    pass("Yard gate", [("cows calves", "left A"), ("steers bulls", "middle B")]),
    load("A ramp, C ramp"),
  ]
  expect heads_after(works, job) fails Breach.calves_parted
  job.trucks[0].room = 105
  expect heads_after(works, job) == [105, 0, 0, 60, 0, 0]
}
