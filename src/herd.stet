// The herd animal by animal, and what a crew does to it by following a plan. Only claims use this.
// The replay keeps just head counts and lists of groups, and is proved to agree with it.
import ./job { GroupId, Job }
import ./plan { Load, Pass, Walk, Way, Work }
import ./yards { PlaceId, Route, Yards, gate, ramp }

// An animal that's on a truck is at the ramp. Its group is the part that it was mustered in.
pub data Animal { group: GroupId, place: PlaceId }

// Whenever only some of a pen's animals move, it's those that come first in this list. The claims
// are about every herd at every step, so they cover any order that the cattle might come in.
pub spec data Herd { animals: List<Animal> }

pub spec fn Herd.head_at(self, place: PlaceId) -> Int {
  @animals.count(animal => animal.place == place)
}

// How many of a whole group aren't on a truck. `wholes` has the group that each part belongs to.
pub spec fn Herd.left_of(self, wholes: [GroupId], group: GroupId) -> Int {
  @animals.count(animal => wholes.get(animal.group) == group and animal.place != ramp)
}

pub spec fn Herd.trucked_of(self, wholes: [GroupId], group: GroupId) -> Int {
  @animals.count(animal => wholes.get(animal.group) == group and animal.place == ramp)
}

pub spec fn Herd.has_at_most(self, counts: [Size]) -> Bool {
  (every animal in @animals { animal.group < counts.size })
    and every group, count in counts { @animals.count(animal => animal.group == group) <= count }
}

pub spec fn Herd.has_counts(self, counts: [Size]) -> Bool {
  (every animal in @animals { animal.group < counts.size })
    and every group, count in counts { @animals.count(animal => animal.group == group) == count }
}

pub spec fn capacity(yards: Yards, place: PlaceId) -> Int {
  yards.places.get(place)?.capacity else 0
}

// The herd has just been mustered, and has no more of any part than `most`. Where a muster has
// several pens, none is more than the margin over its count, or over it at all if the muster was
// counted, and any may have fewer. Nor has a pen been given more than it holds before the work
// begins.
pub spec fn Herd.is_mustered_within(self, job: Job, most: [Size], margin_percent: Size) -> Bool {
  (every group, count in most { @animals.count(animal => animal.group == group) <= count })
    and (every animal in @animals {
      animal.group < most.size and any muster in job.musters {
        muster.groups.has(animal.group) and muster.pens.has(animal.place)
      }
    })
    and every muster in job.musters {
      every at, pen in muster.pens {
        count = muster.pen_counts.get(at) else 0
        margin = if muster.is_counted { 0 } else { margin_percent }
        @head_at(pen) <= capacity(job.yards, pen)
          and (muster.pens.size == 1 or @head_at(pen) * 100 <= count * (100 + margin))
      }
    }
}

// The claims would say nothing if no herd counted as mustered, so here's one that does. Its first
// pen is empty, and its second is at the top of the margin.
pub proof fn a_short_herd_in_two_pens_is_mustered(job: Job) {
  require job.musters.size == 1, job.musters[0].pens == [5, 6], job.musters[0].groups == [0, 1]
  require job.musters[0].pen_counts == [1, 1], not job.musters[0].is_counted
  require capacity(job.yards, 5) == 1, capacity(job.yards, 6) == 3
  claim Herd {
    animals: [Animal { group: 1, place: 6 }, Animal { group: 0, place: 6 }],
  }.is_mustered_within(job, [2, 2], 100)
}

// Each place on the route has a lane to the next, and those between its ends are junctions or pens
// that no animal is in.
pub spec fn Herd.is_clear(self, yards: Yards, route: [PlaceId]) -> Bool {
  route.size >= 2
    and (every place in route { place < yards.places.size })
    and (every at in 1..route.size { yards.places[route[at - 1]].neighbors.has(route[at]) })
    and every at in 1..route.size - 1 {
      yards.places[route[at]].kind is :pen | :junction and @head_at(route[at]) == 0
    }
}

// The first `limit` animals in one place go to another.
pub spec fn Herd.moved(self, from: PlaceId, to: PlaceId, limit: Int) -> Herd {
  decreases @animals.size

  last = @animals.last() else return self
  ahead = Herd { animals: @animals[..@animals.size - 1] }
  goes = last.place == from and ahead.head_at(from) < limit
  Herd {
    animals: ahead.moved(from, to, limit).animals
      + [if goes { Animal { ..last, place: to } } else { last }],
  }
}

// The functions from here on return none if the crew can't do as it's told.
pub spec fn Herd.driven(self, yards: Yards, route: [PlaceId], limit: Int) -> Herd? {
  if @is_clear(yards, route) { @moved(route[0], route[route.size - 1], limit) } else { none }
}

// Each route is used until the pen at its end is full.
pub spec fn Herd.filling(self, yards: Yards, routes: [Route]) -> Herd? {
  route = routes.last() else return self
  herd = try @filling(yards, routes[..routes.size - 1])
  pen = try route.last()
  herd.driven(yards, route, capacity(yards, pen) - herd.head_at(pen))
}

// The pens at the ends of the routes have to take every animal from `source`.
pub spec fn Herd.penned(self, yards: Yards, source: PlaceId, routes: [Route]) -> Herd? {
  herd = try @filling(yards, routes)
  if herd.head_at(source) == 0 { herd } else { none }
}

pub spec fn Herd.after_walk(self, yards: Yards, walk: Walk) -> Herd? {
  @penned(yards, try walk.routes.first()?.first(), walk.routes)
}

// Each route takes every animal from the pen at its start.
pub spec fn Herd.emptying(self, yards: Yards, routes: [Route]) -> Herd? {
  route = routes.last() else return self
  herd = try @emptying(yards, routes[..routes.size - 1])
  herd.driven(yards, route, herd.head_at(try route.first()))
}

// The gate sends the animals of a way's groups to its exit.
pub spec fn Herd.drafted(self, way: Way) -> Herd {
  Herd {
    animals: @animals.map(animal => if animal.place == gate and way.groups.has(animal.group) {
      Animal { ..animal, place: way.exit }
    } else {
      animal
    }),
  }
}

pub spec fn Herd.sorting(self, yards: Yards, ways: [Way]) -> Herd? {
  way = ways.last() else return self
  herd = try @sorting(yards, ways[..ways.size - 1])
  herd.drafted(way).penned(yards, way.exit, way.routes)
}

// This takes a pass's streams one after another, which comes to the same as long as they never
// meet.
pub spec fn Herd.after_pass(self, yards: Yards, pass: Pass) -> Herd? {
  fed = try @emptying(yards, pass.feeds)
  herd = try fed.sorting(yards, pass.ways)
  if herd.head_at(gate) == 0 { herd } else { none }
}

// Each route is used until its pen is empty or the truck is full.
pub spec fn Herd.loading(self, yards: Yards, routes: [Route], room: Int) -> Herd? {
  route = routes.last() else return self
  herd = try @loading(yards, routes[..routes.size - 1], room)
  room_left = room - (herd.head_at(ramp) - @head_at(ramp))
  if room_left > 0 { herd.driven(yards, route, room_left) } else { herd }
}

// Every route has to be clear in its turn, even one that this truck fills up too soon to use.
pub spec fn Herd.after_load(self, job: Job, load: Load) -> Herd? {
  _ = try @emptying(job.yards, load.routes)
  @loading(job.yards, load.routes, try job.trucks.get(load.truck)?.room)
}

pub spec fn Herd.after(self, job: Job, work: Work) -> Herd? {
  match work {
    :pass(pass) => @after_pass(job.yards, pass)
    :walk(walk) => @after_walk(job.yards, walk)
    :load(load) => @after_load(job, load)
  }
}

// These are the same animals as in `earlier`, and each is where it was or where it may move to.
pub spec fn Herd.follows(self, earlier: Herd, may_move: fn(Animal, PlaceId) -> Bool) -> Bool {
  @animals.size == earlier.animals.size and every at, animal in earlier.animals {
    @animals[at].group == animal.group
      and (@animals[at].place == animal.place or may_move(animal, @animals[at].place))
  }
}

pub proof fn moving_keeps_count(herd: Herd, from: PlaceId, to: PlaceId, limit: Int) {
  require from != to
  decreases herd.animals.size
  claim herd.moved(from, to, limit)
    .follows(herd, (animal, place) => animal.place == from and place == to)
  claim every place: PlaceId {
    gone = max(min(limit, herd.head_at(from)), 0)
    herd.moved(from, to, limit).head_at(place) - herd.head_at(place)
      == if place == from { -gone } else if place == to { gone } else { 0 }
  }

  if herd.animals.size > 0 {
    moving_keeps_count(Herd { animals: herd.animals[..herd.animals.size - 1] }, from, to, limit)
  }
}
