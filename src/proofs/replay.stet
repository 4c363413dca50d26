// Terms and lemmas that only the proofs in replay.stet use.
part of replay

// Every night falls between two steps, at a point that `is_night_after` picks out.
proof fn no_night_is_missed(job: Job, steps: [Step], night: Int) {
  require keeps_hours(job, steps), is_still_to_come(job, night)
  claim any done in 0..=steps.size {
    is_done_by_night(steps, done, night) and is_night_after(job, steps, done)
  }

  done = steps.find_where(step => step.starts >= rules.midnight(night)) else steps.size
  prove is_done_by_night(steps, done, night)
}

proof fn water_reaches_the_animals(job: Job, stage: Stage) {
  require all_can_drink(job, stage)
  claim every herd: Herd {
    if stage.covers(herd) { every_animal_has_water(job, herd) }
  } by {
    prove every animal in herd.animals {
      animal.place == ramp or 0 < herd.head_at(animal.place) <= stage.stock.heads[animal.place]
    }
  }
}

spec fn are_trucked_together(job: Job, stage: Stage) -> Bool {
  every calves, group in job.groups {
    if group.stays_with is some(mothers) {
      stage.wholes.get(calves) is some(young)
        and stage.wholes.get(mothers) is some(cows)
        and young < stage.on_hand.size
        and cows < stage.on_hand.size
        and ((stage.on_hand.get(young) == stage.totals.get(young)
            and stage.on_hand.get(cows) == stage.totals.get(cows))
          or (stage.on_hand[young] == 0 and stage.on_hand[cows] == 0))
    }
  }
}

// The checks on the record are enough for the animals themselves.
proof fn calves_stay_by_the_record(job: Job, stage: Stage) {
  require calves_are_with_mothers(job, stage), are_trucked_together(job, stage)
  claim every herd: Herd {
    if stage.covers(herd) { no_calf_is_parted(job, herd) }
  }
}

// If this part's group is sent somewhere, none of it is on a truck, and it's listed nowhere else.
spec fn has_arrived(job: Job, stage: Stage, part: GroupId) -> Bool {
  sent_to = job.groups.get(rules.cows_of(job, part))?.sent_to else return true
  whole = stage.wholes.get(part) else return false
  stage.on_hand.get(whole) == stage.totals.get(whole)
    and every place, held in stage.groups { place == sent_to or not held.has(part) }
}

// Each animal is in one place and in one group, so either way of counting finds them all.
proof fn counts_add_up(herd: Herd, places: Size, groups: Size) {
  require every animal in herd.animals { animal.place < places and animal.group < groups }
  claim range_list(0, places).sum(place => herd.head_at(PlaceId(place))) == herd.animals.size
  claim range_list(0, groups).sum(group => herd.animals.count(animal => animal.group == group))
    == herd.animals.size

  count_below(herd.animals, animal => animal.place, places)
  count_below(herd.animals, animal => animal.group, groups)
}

proof fn count_below(animals: [Animal], key: fn(Animal) -> Int, limit: Size) {
  decreases limit
  claim range_list(0, limit).sum(value => animals.count(animal => key(animal) == value))
    == animals.count(animal => 0 <= key(animal) < limit)

  if limit > 0 { count_below(animals, key, limit - 1) }
}

// No count is too low, and they add up to the herd, so none is too high.
proof fn full_herd_is_exact(stage: Stage) {
  require stage.stock.heads.sum() == stage.counts.sum(),
    are_totals(stage.totals, stage.counts, stage.wholes)
  claim every herd: Herd {
    if stage.covers(herd) and herd.has_counts(stage.counts) { stage.is_exact(herd) }
  } by {
    heads = stage.stock.heads
    counts_add_up(herd, heads.size, stage.counts.size)
    prove herd.animals.size == stage.counts.sum()
    prove every place, head in heads { herd.head_at(place) <= head }
    prove every place, head in heads { herd.head_at(place) == head }
    prove every group, head in stage.on_hand { herd.left_of(stage.wholes, group) == head } by {
      prove herd.left_of(stage.wholes, group) + herd.trucked_of(stage.wholes, group)
        == stage.totals[group]
    }
  }
}
