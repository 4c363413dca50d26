// Terms and lemmas that only the proofs in replay.stet use.
part of replay

// Every night falls between two steps, at a point that `is_night_after` picks out.
proof fn no_night_is_missed(job: Job, steps: [Step], night: Int) {
  require keeps_hours(job, steps), night >= 1
  claim any done in 0..=steps.size {
    is_done_by_night(steps, done, night) and is_night_after(steps, done)
  }

  done = steps.find_where(step => step.starts >= rules.midnight(night)) else steps.size
  prove is_done_by_night(steps, done, night)
}

spec fn are_trucked_together(job: Job, counts: [Size], stage: Stage) -> Bool {
  every calves, group in job.groups {
    if group.stays_with is some(mothers) {
      (stage.on_hand.get(calves) == counts.get(calves)
          and stage.on_hand.get(mothers) == counts.get(mothers))
        or (stage.on_hand.get(calves) == 0 and stage.on_hand.get(mothers) == 0)
    }
  }
}

// No animal changes its group, so each group keeps its count.
proof fn counts_are_kept(job: Job, work: Work, counts: [Size]) {
  claim every before: Herd {
    every after: Herd {
      if trucks_take_their_own(job, work, before, after) and before.has_counts(counts) {
        after.has_counts(counts)
      }
    }
  }
}

// An animal is on a truck if none of its group are left, and isn't if they all are.
proof fn all_or_none_left(herd: Herd, animal: Animal) {
  require herd.animals.has(animal)
  claim if herd.left_of(animal.group) == 0 { animal.place == ramp }
  claim if herd.left_of(animal.group) == herd.animals.count(other => other.group == animal.group) {
    animal.place != ramp
  }
}

// The checks on the record are enough for the animals themselves.
proof fn calves_stay_by_the_record(job: Job, counts: [Size], stage: Stage) {
  require calves_are_with_mothers(job, stage), are_trucked_together(job, counts, stage)
  claim every herd: Herd {
    if could_be(herd, counts, stage) { no_calf_is_parted(job, herd) }
  } by {
    prove every calf in herd.animals {
      every cow in herd.animals {
        if job.groups.get(calf.group)?.stays_with == cow.group { calf.place == cow.place }
      }
    } by {
      all_or_none_left(herd, calf)
      all_or_none_left(herd, cow)
      prove (calf.place == ramp) == (cow.place == ramp)
    }
  }
}
