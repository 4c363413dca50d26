// The herd animal by animal, and what a crew does to it by following a plan. Only claims use this.
// The replay keeps just head counts and lists of groups, and is proved to agree with it.
import ./job { GroupId, Job, Muster }
import ./yards { PlaceId, Yards }

// An animal that's on a truck is at the ramp.
pub data Animal { group: GroupId, place: PlaceId }

pub spec data Herd { animals: List<Animal> }

pub spec fn Herd.head_at(self, place: PlaceId) -> Int {
  @animals.count(animal => animal.place == place)
}

pub spec fn Herd.has_counts(self, counts: [Size]) -> Bool {
  (every animal in @animals { animal.group < counts.size })
    and every group, count in counts { @animals.count(animal => animal.group == group) == count }
}

pub spec fn capacity(yards: Yards, place: PlaceId) -> Int {
  yards.places.get(place)?.capacity else 0
}

// The head of a muster that its first few pens have no room for.
pub spec fn overflow(yards: Yards, muster: Muster, counts: [Size], pens: Int) -> Int {
  head = muster.groups.sum(group => counts.get(group) else 0)
  max(head - muster.pens.first_items(max(pens, 0)).sum(pen => capacity(yards, pen)), 0)
}

// Each animal is in one of its muster's pens, and each of those was filled before the next.
pub spec fn Herd.is_mustered(self, job: Job, counts: [Size]) -> Bool {
  @has_counts(counts)
    and (every animal in @animals {
      any muster in job.musters {
        muster.groups.has(animal.group) and muster.pens.has(animal.place)
      }
    })
    and every muster in job.musters {
      every at, pen in muster.pens {
        @head_at(pen) == min(overflow(job.yards, muster, counts, at), capacity(job.yards, pen))
      }
    }
}
