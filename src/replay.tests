import ./plan { Work }
import ./samples { job_with_more, load, pass, place, small_job, sorting_pass, walk }

// A step that takes one hour.
fn step_at(day: Int, hour: Int, work: Work) -> Step {
  Step { starts: time_at(day, hour * 60), ends: time_at(day, hour * 60 + 60), work }
}

fn follow(steps: [Step], job: Job = small_job()) -> Int {
  replay(job, steps, job.estimates(), 0).size
}

// This empties B, which has no water.
fn loading() -> Work { load("B ramp, C ramp") }
fn good_plan() -> List<Step> { [step_at(1, 6, sorting_pass()), step_at(1, 9, loading())] }

test "a good plan also works with fewer cattle" (short: [u8; 4]) {
  job = small_job()
  counts = List.filled_by(4, group => Size(job.groups[group].estimate * Int(short[group]) / 255))
  stages = replay(job, good_plan(), counts.map(count => max(count, 1)), 0)
  expect stages[2].stock.heads[ramp] == counts[2].clamp(1, 70)
}

test "every night needs water: the first, the last and those between" {
  var job = small_job()
  job.trucks[0].arrives = time_at(2, 0)
  expect follow([step_at(2, 6, sorting_pass()), step_at(2, 9, loading())], job) == 3
  expect follow(
    [step_at(1, 6, sorting_pass()), step_at(2, 9, loading())],
    job,
  ) fails Breach.dry_night
  expect follow(
    [step_at(2, 6, sorting_pass()), step_at(2, 9, load("C ramp, B ramp"))],
    job,
  ) fails Breach.dry_night
  job.yards.places[job.musters[0].pens[0]].has_water = false
  expect follow(
    [step_at(2, 6, sorting_pass()), step_at(2, 9, loading())],
    job,
  ) fails Breach.dry_night
}

test "young calves can't take another way than their mothers" {
  apart = pass("Yard gate", [
    ("calves steers", "middle B C, middle B"),
    ("bulls", "left A"),
    ("cows", "right J River"),
  ])
  var job = small_job()
  job.groups[2].estimate = 10
  expect follow([step_at(1, 6, apart)], job) fails Breach.calves_parted
}

test "a mob with young calves can't be spread over two pens" {
  spread = pass("Yard gate", [("cows calves", "middle B C, middle B"), ("steers bulls", "left A")])
  var job = small_job()
  job.groups[2].estimate = 10
  expect follow([step_at(1, 6, spread)], job) fails Breach.calves_parted
}

test "young calves and their mothers go on a truck together, or not at all" {
  job = small_job()
  var stage = Stage.at_muster(job, job.estimates(), 0)
  for left in [(60, 40), (0, 0), (0, 40), (60, 0), (30, 20)] {
    (stage.on_hand[0], stage.on_hand[1]) = left
    if left == (60, 40) or left == (0, 0) {
      expect check_trucked_calves(job, stage) succeeds
    } else {
      expect check_trucked_calves(job, stage) fails Breach.calves_parted
    }
  }
}

test "steps are in order, in working hours and long enough" {
  expect follow([step_at(1, 5, sorting_pass()), step_at(1, 9, loading())]) fails Breach.bad_timing
  expect follow([step_at(1, 6, sorting_pass()), step_at(1, 18, loading())]) fails Breach.bad_timing
  expect follow([step_at(1, 9, sorting_pass()), step_at(1, 9, loading())]) fails Breach.bad_timing
  expect follow([step_at(1, 16, sorting_pass()), step_at(1, 17, loading())]) == 3
  var job = small_job()
  job.pace.gate = 220
  expect follow(good_plan(), job) == 3
  job.pace.gate = 219
  expect follow(good_plan(), job) fails Breach.bad_timing
}

test "a truck is loaded once, after it arrives and on that day" {
  var job = small_job()
  for edit place in job.yards.places { place.has_water = true }
  sort = step_at(1, 6, sorting_pass())
  expect follow([sort], job) fails Breach.truck_missed
  expect follow([sort, step_at(1, 8, loading())], job) fails Breach.truck_missed
  expect follow([sort, step_at(2, 9, loading())], job) fails Breach.truck_missed
  expect follow(good_plan() + [step_at(1, 10, loading())], job) fails Breach.truck_missed
}

test "a truck isn't sent away while it has cattle waiting" {
  var job = small_job()
  for edit place in job.yards.places { place.has_water = true }
  job.groups[2].estimate = 70
  job.trucks.push(job.trucks[0])
  expect replay(job, good_plan(), [60, 40, 70, 10], 0) succeeds
  expect replay(job, good_plan(), [60, 40, 71, 10], 0) fails Breach.truck_missed
}

test "a plan has to finish the job" {
  var job = small_job()
  job.trucks.clear()
  for edit place in job.yards.places { place.has_water = true }
  expect follow([], job) fails Breach.unfinished
  job.groups[2].estimate = 10
  short = pass("Yard gate", [
    ("cows calves", "left A"),
    ("steers", "middle B C"),
    ("bulls", "right J River"),
  ])
  job.groups[3].sent_to = job.groups[0].sent_to
  expect follow([step_at(1, 6, short)], job) fails Breach.unfinished
  expect follow([step_at(1, 6, short), step_at(1, 7, walk("cows calves", "A J River"))], job) == 3
}

test "no step starts before now, and only the nights from then on need water" {
  var job = small_job()
  job.trucks[0].arrives = time_at(2, 0)
  job.yards.places[job.musters[0].pens[0]].has_water = false
  steps = [step_at(2, 7, sorting_pass()), step_at(2, 9, loading())]
  expect follow(steps, Job { ..job, now: time_at(2, each(0, 7 * 60)) }) == 3
  expect follow(steps, Job { ..job, now: time_at(2, 7 * 60 + 1) }) fails Breach.bad_timing
  expect follow(steps, Job { ..job, now: time_at(2, 0) - 1 }) fails Breach.dry_night
}

test "a pen has cattle from two musters only if they're one group, with its young calves" {
  job = job_with_more("cows", 5)
  var stage = Stage.at_muster(job, job.estimates(), 0)
  stage.groups[place("A")] = [0, 1, 4]
  expect check_musters_apart(job, stage) succeeds
  stage.groups[place("A")] = [each(2, 3), 4]
  expect check_musters_apart(job, stage) fails Breach.mobs_mixed
}

test "a group that's sent to a pen has to end there, every head of it" {
  (a, c) = (place("A"), place("C"))
  var job = small_job()
  job.groups[3].sent_to = a
  expect follow(good_plan(), job) == 3
  job.groups[3].sent_to = c
  expect follow(good_plan(), job) fails Breach.unfinished

  // The steers that are left are all in C, but the rest have gone on a truck.
  job = small_job()
  job.groups[2].sent_to = c
  expect follow(good_plan(), job) fails Breach.unfinished
}

test "a group's other parts and its young calves have to end in its pen too" {
  var job = job_with_more("bulls", 5)
  job.groups[3].sent_to = place("A")
  var stage = Stage.at_muster(job, job.estimates(), 0)
  stage.groups[place("Yard")] = []
  stage.groups[place("A")] = [3]
  expect check_arrivals(job, stage) fails Breach.unfinished
  (stage.groups[place("A")], stage.groups[place("C")]) = ([3, 4], [])
  expect check_arrivals(job, stage) succeeds
  stage.groups[place("Yard")] = [1]
  expect check_arrivals(job, stage) fails Breach.unfinished
}

test "groups that are sent to one pen aren't sorted by being in it" {
  var job = small_job()
  job.trucks.clear()
  for edit group in job.groups { group.sent_to = job.musters[0].pens[0] }
  expect follow([], job) fails Breach.unfinished
}

test "a plan has to pass with the top of the margin as well as with the estimates" {
  job = Job { ..small_job(), margin_percent: 10 }
  expect follow(good_plan(), job) == 3
  expect check_plan(job, good_plan()) fails Breach.overfull
  expect check_plan(small_job(), good_plan()) succeeds
}
