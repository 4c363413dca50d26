// Looks for needless handling in the plans for made-up stations. It changes a plan in every way
// that would handle cattle less or sooner, and expects each of those to break a rule.
import ./job { GroupId, Job, day_of, minutes_for, time_at }
import ./plan { Step, Walk }
import ./planning { Planned, every_order, job_at, planned, replayed }
import ./routing
import ./stage { Stage }
import ./stations { Station, any_kind, with_homes }
import ./yards { PlaceId, Route, destinations }

fn plan_at(seed: Int, make: fn(Int) -> Station) -> Planned? {
  var job = job_at(make(seed))
  job.pace.walk = [5, 20, 100][seed % 3]  // slower than the gate, the same or faster
  planned(job, 100)
}

fn keeps_every_rule(job: Job, steps: [Step]) -> Bool {
  _ = replayed(job, steps) catch _ { return false }
  true
}

// Whether a step moves cattle of this family, and no others.
fn moves_only(job: Job, step: Step, family: GroupId) -> Bool {
  groups = match step.work {
    :pass(pass) => pass.groups()
    :walk(walk) => walk.groups
    :load(_) => return false
  }

  groups.all(group => job.family(group) == family)
}

// Tries the plan without every set of a family's moves, since a move and the one that undoes it can
// only be left out together. Returns how many moves there were.
fn check_moves_are_needed(seed: Int, make: fn(Int) -> Station) -> Int {
  Planned { job, steps, .. } = plan_at(seed, make) else return 0
  var count = 0
  for family in 0..job.groups.size {
    var sets: List<List<Step>> = [[]]
    for step in steps.filter(step => moves_only(job, step, family)) {
      sets.append(sets.map(moves => moves + [step]))
      count += 1
    }

    for moves in sets[1..] {
      expect not keeps_every_rule(job, steps.filter(step => not moves.has(step)))
    }
  }

  count
}

test "no move of sorted cattle could be left out" (seed: u32) {
  _ = check_moves_are_needed(seed, any_kind)
}

test "none of 500 moves of sorted cattle could be left out" {
  set_time_limit(120s)
  expect List.filled_by(1000, seed => check_moves_are_needed(seed, any_kind)).sum() >= 500
}

// Walks that empty these pens in order. Each fills the ends that it can reach, also in order.
fn walks_in_order(
  job: Job,
  stage: Stage,
  pens: [PlaceId],
  ends: [PlaceId],
  from: Int,
) -> List<Step> {
  var heads = stage.stock.heads, steps = List<Step>()
  for pen in pens {
    starts = steps.last()?.ends else from
    minutes = minutes_for(heads[pen], job.pace.walk)
    var routes = List<Route>()
    for end in ends {
      reached = routing.reach(job.yards, pen, heads.map(head => head > 0))
      moved = min(heads[pen], job.yards.places[end].capacity - heads[end])
      if moved == 0 or not reached.has(end) { continue }
      routes.push(reached.route_to(end))
      heads[pen] -= moved
      heads[end] += moved
    }

    work = Walk { groups: stage.groups[pen], routes }
    steps.push(Step { starts, ends: starts + minutes, work: :walk(work) })
  }

  steps
}

// Holds each step back until the one before it has ended.
fn held_back(take steps: List<Step>) -> List<Step> {
  for at in 1..steps.size {
    delay = max(steps[at - 1].ends - steps[at].starts, 0)
    steps[at].starts += delay
    steps[at].ends += delay
  }

  steps
}

// Tries walks in place of each pass that has one way. Returns how many such passes there were.
fn check_passes_are_needed(seed: Int, make: fn(Int) -> Station) -> Int {
  Planned { job, steps, most, .. } = plan_at(seed, make) else return 0
  var count = 0
  for at, step in steps {
    :pass(pass) = step.work else continue
    [way] = pass.ways else continue
    count += 1
    for pens in every_order(pass.feeds.map(route => route[0])) {
      for ends in every_order(destinations(way.routes)) {
        walks = walks_in_order(job, most[at], pens, ends, step.starts)
        expect not keeps_every_rule(job, held_back(steps[..at] + walks + steps[at + 1..]))
      }
    }
  }

  count
}

test "no walks could take the place of a pass" (seed: u32) {
  _ = check_passes_are_needed(seed, any_kind)
}

test "no walks could take the place of any of 50 passes with one way" {
  set_time_limit(120s)
  expect List.filled_by(2000, seed => check_passes_are_needed(seed, any_kind)).sum() >= 50
}

test "a plan that sends groups to pens has no needless move or pass" (seed: u32) {
  _ = check_moves_are_needed(seed, with_homes)
  _ = check_passes_are_needed(seed, with_homes)
}

// The plan with the steps from `first` up to `end` done as soon as they can be on this day.
fn brought_forward(
  job: Job,
  take steps: List<Step>,
  first: Size,
  end: Size,
  day: Int,
) -> List<Step> {
  for at in first..end {
    Step { starts, ends, work } = steps[at]
    free_from = if at == 0 { job.begins() } else { steps[at - 1].ends }
    arrival = if work is :load(load) { job.trucks[load.truck].arrives } else { 0 }
    soonest = max(max(free_from, arrival), time_at(day, job.day_starts))
    steps[at] = Step { starts: soonest, ends: soonest + ends - starts, work }
  }

  steps
}

// Tries every run of steps on every day that's no later. Returns how many nights the plan has.
fn check_steps_are_prompt(seed: Int, make: fn(Int) -> Station) -> Int {
  Planned { job, steps, .. } = plan_at(seed, make) else return 0
  for first, step in steps {
    for day in day_of(job.begins())..=day_of(step.starts) {
      for end in first + 1..=steps.size {
        sooner = brought_forward(job, steps, first, end, day)
        expect sooner == steps or not keeps_every_rule(job, sooner)
      }
    }
  }

  day_of(steps.last()?.ends else job.begins()) - day_of(job.begins())
}

test "no step could be done sooner" (seed: u32) {
  _ = check_steps_are_prompt(seed, any_kind)
  _ = check_steps_are_prompt(seed, with_homes)
}

test "no step could be done sooner, in plans with 200 nights between them" {
  set_time_limit(120s)
  expect List.filled_by(500, seed => check_steps_are_prompt(seed, any_kind)).sum() >= 200
}
