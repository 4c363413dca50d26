// The rules that a plan has to keep, as the claims on `replay` state them. They're written from
// SPEC.md and NOTES.md, and call none of the code that checks a plan, so that one slip can't change
// both.
import ./herd { Herd }
import ./job { GroupId, Job, Truck, TruckId }
import ./plan { Pass, Step, Work }
import ./yards { PlaceId, Route, exits, ramp }

// The midnight that ends a day. The first day is day 1.
pub spec fn midnight(day: Int) -> Int { day * 24 * 60 }

// Whether this night's midnight is after the job's `now`, or after day 1 begins if it has none.
pub spec fn is_still_to_come(job: Job, night: Int) -> Bool { midnight(night) > (job.now else 0) }

pub spec fn none_starts_before_now(job: Job, steps: [Step]) -> Bool {
  every step in steps { step.starts >= (job.now else 0) }
}

// At this midnight the first `done` steps are over, and the rest haven't begun.
pub spec fn is_done_by_night(steps: [Step], done: Int, night: Int) -> Bool {
  every at, step in steps {
    if at < done { step.ends < midnight(night) } else { step.starts >= midnight(night) }
  }
}

// The crew does one step at a time, and each within one day's working hours.
pub spec fn keeps_hours(job: Job, steps: [Step]) -> Bool {
  every at, step in steps {
    dawn = midnight(step.starts / (24 * 60))
    0 <= dawn + job.day_starts <= step.starts <= step.ends <= dawn + job.day_ends
      and every earlier in steps[..at] { earlier.ends <= step.starts }
  }
}

spec fn goes_through(routes: [Route], place: PlaceId) -> Bool {
  any route in routes { route.has(place) }
}

// No place is used by two of a pass's streams, which are the one into the gate and each way out.
pub spec fn streams_never_meet(pass: Pass) -> Bool {
  every at, way in pass.ways {
    every route in way.routes {
      every place in route {
        not goes_through(pass.feeds, place)
          and every earlier in pass.ways[..at] { not goes_through(earlier.routes, place) }
      }
    }
  }
}

// The group that a part belongs to.
pub spec fn whole_of(job: Job, part: GroupId) -> GroupId {
  job.groups.get(part)?.first_part else part
}

// The same, but that of their mothers if they're young calves.
pub spec fn cows_of(job: Job, part: GroupId) -> GroupId {
  whole_of(job, job.groups.get(part)?.stays_with else part)
}

// The person at the gate is never told to send a group two ways, even by its parts, which look
// alike.
pub spec fn has_one_way_for_each_group(job: Job, pass: Pass) -> Bool {
  every at, way in pass.ways {
    every earlier in pass.ways[..at] {
      every group in way.groups {
        every other in earlier.groups { whole_of(job, other) != whole_of(job, group) }
      }
    }
  }
}

// The gate sends cattle three ways at most, each by an exit of its own.
pub spec fn fits_the_gate(pass: Pass) -> Bool {
  pass.ways.size <= 3 and every at, way in pass.ways {
    exits.has(way.exit) and every earlier in pass.ways[..at] { earlier.exit != way.exit }
  }
}

pub spec fn is_orderly(job: Job, pass: Pass) -> Bool {
  fits_the_gate(pass) and streams_never_meet(pass) and has_one_way_for_each_group(job, pass)
}

pub spec fn passes_are_orderly(job: Job, steps: [Step]) -> Bool {
  every step in steps {
    if step.work is :pass(pass) { is_orderly(job, pass) }
  }
}

// Whether a truck is for this group, or for the mothers of these young calves.
pub spec fn may_ride(job: Job, truck: Truck, group: GroupId) -> Bool {
  group < job.groups.size and cows_of(job, group) == cows_of(job, truck.group)
}

// None of the cattle that a truck is for, in any of their parts, is still with other cattle.
pub spec fn is_ready_for(job: Job, truck: Truck, herd: Herd) -> Bool {
  every animal in herd.animals {
    animal.place == ramp or not may_ride(job, truck, animal.group) or every other in herd.animals {
      other.place != animal.place or may_ride(job, truck, other.group)
    }
  }
}

// No animal leaves a truck, or gets on one that isn't for it. A truck takes all of its cattle that
// it has room for, and none until they're all sorted.
pub spec fn trucks_take_their_own(job: Job, work: Work, before: Herd, after: Herd) -> Bool {
  if work is :load(load) {
    truck = job.trucks.get(load.truck) else return false
    waiting =
      before.animals.count(animal => may_ride(job, truck, animal.group) and animal.place != ramp)
    is_ready_for(job, truck, before)
      and after.follows(
        before,
        (animal, place) => may_ride(job, truck, animal.group) and place == ramp,
      )
      and after.head_at(ramp) - before.head_at(ramp) == min(truck.room, waiting)
  } else {
    after.follows(before, (animal, place) => animal.place != ramp and place != ramp)
  }
}

pub spec fn no_pen_is_overfull(job: Job, herd: Herd) -> Bool {
  every at, place in job.yards.places {
    if place.kind is not :fixture { herd.head_at(at) <= place.capacity }
  }
}

pub spec fn every_animal_has_water(job: Job, herd: Herd) -> Bool {
  every animal in herd.animals {
    animal.place == ramp or job.yards.places.get(animal.place)?.has_water == true
  }
}

// Every young calf is in the same place as all the cows that could be its mother, or they're all on
// trucks.
pub spec fn no_calf_is_parted(job: Job, herd: Herd) -> Bool {
  every calf in herd.animals {
    every cow in herd.animals {
      if job.groups.get(calf.group)?.stays_with == cow.group { calf.place == cow.place }
    }
  }
}

pub spec fn loads(step: Step, truck: TruckId) -> Bool {
  step.work is :load(load) and load.truck == truck
}

// A truck is loaded at most once, after it arrives and before that day is over.
pub spec fn trucks_are_on_time(job: Job, steps: [Step]) -> Bool {
  every id, truck in job.trucks {
    steps.count(step => loads(step, id)) <= 1 and every step in steps {
      if loads(step, id) {
        truck.arrives <= step.starts and step.ends < midnight(truck.arrives / (24 * 60) + 1)
      }
    }
  }
}

// A truck only goes away empty if all of its cattle are on other trucks.
pub spec fn no_truck_is_wasted(job: Job, steps: [Step], herd: Herd) -> Bool {
  every id, truck in job.trucks {
    (any step in steps { loads(step, id) }) or every animal in herd.animals {
      animal.place == ramp or not may_ride(job, truck, animal.group)
    }
  }
}

// Any two animals in a pen came in one muster, or are of one group with its young calves. So a pen
// that has cattle from two musters has nothing else but that group.
pub spec fn musters_are_kept_apart(job: Job, herd: Herd) -> Bool {
  every animal in herd.animals {
    every other in herd.animals {
      if other.place == animal.place and job.yards.places.get(animal.place)?.kind is some(:pen) {
        cows_of(job, other.group) == cows_of(job, animal.group) or any muster in job.musters {
          muster.groups.has(animal.group) and muster.groups.has(other.group)
        }
      }
    }
  }
}

// Each animal that isn't on a truck is where its group is sent, if it's sent anywhere. Unless
// that's a paddock, it's in a pen with only its own group, or with their mothers or their young
// calves.
pub spec fn is_sorted(job: Job, herd: Herd) -> Bool {
  every animal in herd.animals {
    sent_to = job.groups.get(animal.group)?.sent_to
    kind = job.yards.places.get(animal.place)?.kind
    animal.place == ramp
      or (sent_to == animal.place and kind is some(:paddock))
      or ((sent_to is none or sent_to == animal.place)
        and kind is some(:pen)
        and every other in herd.animals {
          other.place != animal.place or cows_of(job, other.group) == cows_of(job, animal.group)
        })
  }
}

// Every head of a group that's sent to a pen or a paddock is in it, from every muster and with its
// young calves. None is anywhere else, even on a truck.
pub spec fn ends_where_it_is_sent(job: Job, herd: Herd) -> Bool {
  every animal in herd.animals {
    if job.groups.get(cows_of(job, animal.group))?.sent_to is some(end) { animal.place == end }
  }
}
