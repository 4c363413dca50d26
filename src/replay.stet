// Follows a whole plan from the muster to the last night, and checks every rule on the way.
part proofs/replay

import ./herd { Animal, Herd }
import ./job { GroupId, Job, day_of, time_at }
import ./plan { Step }
import ./rules {
  ends_where_it_is_sent, every_animal_has_water, is_done_by_night, is_sorted, is_still_to_come,
  keeps_hours, musters_are_kept_apart, no_calf_is_parted, none_starts_before_now,
  no_pen_is_overfull, no_truck_is_wasted, passes_are_orderly, trucks_are_on_time,
}
import ./stage { Breach, Stage, are_totals, leads_to }
import ./yards { PlaceId, ramp }

// Whether the cattle spend a night where the first `done` steps leave them.
pub fn is_night_after(job: Job, steps: [Step], done: Size) -> Bool {
  if done >= steps.size { return true }
  today = day_of(if done == 0 { job.begins() } else { steps[done - 1].ends })
  day_of(steps[done].starts) > today
}

// Each of these rules is stated once for the claims, and once more below as the code that tests it.
spec fn all_can_drink(job: Job, stage: Stage) -> Bool {
  every at, head in stage.stock.heads {
    if head > 0 and at != ramp { job.yards.places.get(at)?.has_water == true }
  }
}

spec fn is_watered(job: Job, stage: Stage) -> Bool {
  all_can_drink(job, stage) and every herd: Herd {
    if stage.covers(herd) { every_animal_has_water(job, herd) }
  }
}

// Young calves are in at most one place, and their mothers are in that place and no other.
spec fn calves_are_with_mothers(job: Job, stage: Stage) -> Bool {
  every calves, group in job.groups {
    if group.stays_with is some(mothers) {
      stage.groups.count(held => held.has(calves)) <= 1
        and every held in stage.groups { held.has(calves) == held.has(mothers) }
    }
  }
}

fn check_water(job: Job, stage: Stage) {
  claim succeeds == all_can_drink(job, stage)

  for at, head in stage.stock.heads {
    if head > 0 and at != ramp and job.yards.places.get(at)?.has_water != true {
      fail Breach.dry_night
    }
  }
}

fn check_calves(job: Job, stage: Stage) {
  claim succeeds == calves_are_with_mothers(job, stage)

  for calves, group in job.groups {
    mothers = group.stays_with else continue
    is_spread = stage.groups.count(held => held.has(calves)) > 1
    if is_spread or stage.groups.any(held => held.has(calves) != held.has(mothers)) {
      fail Breach.calves_parted
    }
  }
}

// Young calves and their mothers are all still in the yards, or have all gone on a truck.
fn check_trucked_calves(job: Job, stage: Stage) {
  claim if succeeds { are_trucked_together(job, stage) }

  for calves, group in job.groups {
    mothers = group.stays_with else continue
    (young, cows) = (stage.wholes[calves], stage.wholes[mothers])
    left = (stage.on_hand[young], stage.on_hand[cows])
    if left != (stage.totals[young], stage.totals[cows]) and left != (0, 0) {
      fail Breach.calves_parted
    }
  }
}

fn check_musters_apart(job: Job, stage: Stage) {
  proved require stage.stock.yards.places == job.yards.places
  claim if succeeds {
    every herd: Herd {
      if stage.covers(herd) { musters_are_kept_apart(job, herd) }
    }
  }

  for place, held in stage.groups {
    if job.yards.places[place].kind is not :pen or job.is_one_family(held) { continue }
    if not job.musters.any(muster => held.all(part => muster.groups.has(part))) {
      fail Breach.mobs_mixed
    }
  }
}

fn check_hours(job: Job, steps: [Step]) {
  claim if succeeds {
    keeps_hours(job, steps) and none_starts_before_now(job, steps)
  }

  var free_from = job.begins()
  for step in steps {
    day = day_of(step.starts)
    earliest = max(free_from, time_at(day, job.day_starts))
    if not earliest <= step.starts <= step.ends <= time_at(day, job.day_ends) {
      fail Breach.bad_timing
    }

    free_from = step.ends
  }
}

fn check_trucks(job: Job, steps: [Step]) {
  claim if succeeds { trucks_are_on_time(job, steps) }

  for id, truck in job.trucks {
    loads = steps.filter(step => step.work is :load(load) and load.truck == id)
    is_on_time =
      loads.all(step => step.starts >= truck.arrives and day_of(step.ends) == day_of(truck.arrives))
    if loads.size != Int(job.is_needed(id)) or not is_on_time { fail Breach.truck_missed }
  }
}

// This doesn't trust `Job.is_needed`, which the planner goes by too.
fn check_unused_trucks(job: Job, steps: [Step], end: Stage) {
  claim if succeeds {
    every herd: Herd {
      if end.covers(herd) { no_truck_is_wasted(job, steps, herd) }
    }
  }

  for id, truck in job.trucks {
    invariant every earlier, gone in job.trucks[..id] {
      (any step in steps { rules.loads(step, earlier) }) or every part, whole in end.wholes {
        not rules.may_ride(job, gone, part) or end.on_hand.get(whole) == 0
      }
    }

    if steps.any(step => step.work is :load(load) and load.truck == id) { continue }
    for part, whole in end.wholes {
      invariant every other in 0..part {
        not rules.may_ride(job, truck, other) or end.on_hand.get(end.wholes[other]) == 0
      }

      is_for_truck = job.family(part) == job.family(truck.group)
      if is_for_truck and end.on_hand[whole] > 0 { fail Breach.truck_missed }
    }
  }
}

// Whether a group may be left in this place, with the others that are `held` there.
fn may_be_left(job: Job, group: GroupId, place: PlaceId, held: [GroupId]) -> Bool {
  kind = job.yards.places[place].kind
  if job.groups[group].sent_to is some(end) {
    if place != end { return false }
    if kind is :paddock { return true }
  }

  kind is :pen and held.all(other => job.family(other) == job.family(group))
}

fn check_finished(job: Job, stage: Stage) {
  claim if succeeds {
    every herd: Herd {
      if stage.covers(herd) { is_sorted(job, herd) }
    }
  }

  for place, held in stage.groups {
    if not held.all(group => may_be_left(job, group, place, held)) { fail Breach.unfinished }
  }
}

// This goes by the group's first line, and doesn't trust its other parts or its calves to agree.
fn check_arrivals(job: Job, end: Stage) {
  claim if succeeds {
    every herd: Herd {
      if end.covers(herd) { ends_where_it_is_sent(job, herd) }
    }
  }

  for part, whole in end.wholes {
    invariant every earlier in 0..part { has_arrived(job, end, earlier) }

    sent_to = job.groups[job.family(part)].sent_to else continue
    if end.on_hand[whole] != end.totals[whole] { fail Breach.unfinished }
    for place, held in end.groups {
      if place != sent_to and held.has(part) { fail Breach.unfinished }
    }
  }
}

// Returns the yards at the muster and after each step, if each part turns out to have `counts`,
// and each pen of a muster may be the margin over its own count.
pub fn replay(job: Job, steps: [Step], counts: [Size], margin_percent: Size) -> List<Stage> {
  claim if succeeds { result.size == steps.size + 1 }
  claim if succeeds {
    every stage in result {
      stage.stock.heads.sum() == counts.sum()
        and stage.has_parts_of(job)
        and stage.stock.yards.places == job.yards.places
        and calves_are_with_mothers(job, stage)
    }
  }

  // The stages stay true of the animals, from any muster on, and every route is clear when it's
  // used.
  claim if succeeds {
    every herd: Herd {
      if herd.is_mustered_within(job, counts, margin_percent) { result[0].covers(herd) }
    }
  }

  claim if succeeds {
    every done, step in steps { leads_to(job, result[done], step.work, result[done + 1]) }
  }

  claim if succeeds {
    every stage in result {
      every herd: Herd {
        if stage.covers(herd) and herd.has_counts(counts) { stage.is_exact(herd) }
      }
    }
  }

  claim if succeeds { passes_are_orderly(job, steps) }
  claim if succeeds {
    every stage in result {
      every herd: Herd {
        if stage.covers(herd) {
          no_pen_is_overfull(job, herd)
            and no_calf_is_parted(job, herd)
            and musters_are_kept_apart(job, herd)
        }
      }
    }
  }

  claim if succeeds { trucks_are_on_time(job, steps) }
  claim if succeeds {
    every herd: Herd {
      if result[steps.size].covers(herd) {
        is_sorted(job, herd)
          and ends_where_it_is_sent(job, herd)
          and no_truck_is_wasted(job, steps, herd)
      }
    }
  }

  // Every night from now on falls between two steps, and finds all the cattle with water.
  claim if succeeds {
    keeps_hours(job, steps) and none_starts_before_now(job, steps)
  }

  claim if succeeds {
    every night: Int {
      if is_still_to_come(job, night) {
        any done, stage in result {
          is_done_by_night(steps, done, night) and is_watered(job, stage)
        }
      }
    }
  }

  var stage = Stage.at_muster(job, counts, margin_percent), stages: List<Stage> = [stage]
  spec mustered = stage
  for done, step in steps {
    invariant stages.size == done + 1
      and identical(stages[done], stage)
      and identical(stages[0], mustered)
    invariant every reached in stages {
      reached.counts == counts
        and reached.wholes == mustered.wholes
        and reached.totals == mustered.totals
        and reached.stock.mustered == counts.sum()
        and reached.stock.yards.places == job.yards.places
    }

    // Each pass so far was orderly.
    invariant passes_are_orderly(job, steps[..done])

    // Each step so far takes any herd from its stage to the next.
    invariant every at in 0..done { leads_to(job, stages[at], steps[at].work, stages[at + 1]) }

    if stage.run(job, step.work) > step.ends - step.starts { fail Breach.bad_timing }
    stages.push(stage)
  }

  check_hours(job, steps)
  for done, reached in stages {
    check_calves(job, reached)
    check_trucked_calves(job, reached)
    check_musters_apart(job, reached)
    proof full_herd_is_exact(reached)
    proof calves_stay_by_the_record(job, reached)
    if is_night_after(job, steps, done) {
      check_water(job, reached)

      // An animal is only ever in a place whose count is above 0, and those have water.
      proof water_reaches_the_animals(job, reached)
    }
  }

  check_trucks(job, steps)
  check_unused_trucks(job, steps, stage)
  check_finished(job, stage)
  check_arrivals(job, stage)
  prove every night: Int {
    if is_still_to_come(job, night) {
      any done, reached in stages {
        is_done_by_night(steps, done, night) and is_watered(job, reached)
      }
    }
  } by {
    no_night_is_missed(job, steps, night)
  }

  stages
}

// The yards at the muster and after each step, if the estimates are right and if they're all at the
// top of the margin.
pub data Replays { expected: List<Stage>, most: List<Stage> }

// A plan is only accepted if it passes both of these replays.
pub fn check_plan(job: Job, steps: [Step]) -> Replays {
  // The top of the margin goes first, since a bad plan is likelier to fail there.
  most = replay(job, steps, job.top_counts(), job.margin_percent)
  Replays { expected: replay(job, steps, job.estimates(), 0), most }
}

// Ends the program over a breach in a plan that the planner gave as sound.
pub fn planner_bug(breach: Breach) -> never { panic("the planner broke a rule: {breach.message}") }
