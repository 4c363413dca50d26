// Finds the reasons that rule out every plan for a job, without a search.
import ./job { GroupId, Job, Muster, TruckId, clock_text, day_of, minutes_for, time_at }
import ./mobs { Catalog, Lot }
import ./routing
import ./yards { PlaceId, exits, gate, ramp }

// A reason that rules out every plan.
pub data Obstacle { message: Text }

fn obstacle(message: Str) -> Obstacle { Obstacle { message } }

// The pens and paddocks that a place has a route to while the yards are empty.
fn reached_from(job: Job, start: PlaceId) -> List<PlaceId> {
  reached = routing.reach(job.yards, start, List.filled(job.yards.places.size, false))
  reached.nearest_first.filter(place => job.yards.places[place].kind is :pen | :paddock)
}

fn is_mixed(job: Job, muster: Muster) -> Bool {
  not muster.groups.all(group => job.go_together(group, muster.groups[0]))
}

// Where cattle can end up once they're through the gate. A truck only loads them from a pen.
fn beyond_gate(job: Job) -> List<PlaceId> {
  places = exits.flat_map(exit => reached_from(job, exit))
  by_ramp = reached_from(job, ramp).filter(place => job.yards.places[place].kind is :pen)
  if by_ramp.any(pen => places.has(pen)) { places + [ramp] } else { places }
}

// The place that a group has to get to, if there is one.
fn end_of(job: Job, group: GroupId) -> PlaceId? {
  if job.trucks.any(truck => truck.group == job.family(group)) { return ramp }
  job.groups[group].sent_to
}

// Names a group that no lanes would take where it has to go, even in empty yards.
fn cut_off_group(job: Job) -> Text? {
  drafted = beyond_gate(job)
  for muster in job.musters {
    needs_gate = is_mixed(job, muster)
    for pen in muster.pens {
      on_foot = routing.reach(job.yards, pen, List.filled(job.yards.places.size, false))
      for group in muster.groups {
        end = end_of(job, group) else continue
        if on_foot.has(gate) and drafted.has(end) { continue }
        if not needs_gate and (pen == end or on_foot.has(end)) { continue }
        to = if end == ramp { "the ramp" } else { job.yards.places[end].name }
        way = if needs_gate { " by way of the gate" } else { "" }
        return "{job.groups[group].name} can't get from {job.yards.places[pen].name} to {to}{way}"
      }
    }
  }

  none
}

// Once the day's hours are over, cattle spend the night where they are.
fn check_first_night(job: Job) {
  day = day_of(job.begins())
  if job.begins() < time_at(day, job.day_ends) { return }
  in_use =
    job.musters.filter(muster => not muster.groups.is_empty()).flat_map(muster => muster.pens)
  dry = in_use.map(pen => job.yards.places[pen]).filter(pen => not pen.has_water)
  if dry.is_empty() { return }
  names = dry.map(pen => pen.name).join(", ")
  fail obstacle("the hours of day {day} are over, and the cattle in {names} have no water")
}

fn check_muster(job: Job, muster: Muster) {
  pens = muster.pens.map(pen => job.yards.places[pen])
  name = "the muster in {pens.map(pen => pen.name).join(", ")}"
  if muster.groups.is_empty() { fail obstacle("{name} has no groups") }

  most = muster.groups.sum(group => job.most(group))
  room = pens.sum(pen => pen.capacity)
  if most > room {
    fail obstacle("{name} may be {most.with_commas()} head, and has room for {room.with_commas()}")
  }

  if not is_mixed(job, muster) { return }
  if not muster.pens.all(pen => reached_from(job, gate).has(pen)) {
    fail obstacle("{name} has no lane to the gate")
  }

  if exits.count(exit => not reached_from(job, exit).is_empty()) < 2 {
    fail obstacle("at least two of the gate's exits (left, middle, right) need a lane to a pen")
  }

  minutes = minutes_for(most, job.pace.gate)
  if minutes > job.day_ends - job.day_starts {
    fail obstacle(
      "{name} needs {minutes.with_commas()} minutes at the gate, which is over a day's work"
    )
  }
}

// A pen or a paddock has to take all of the cattle that are sent to it.
fn check_destination(job: Job, end: PlaceId) {
  place = job.yards.places[end]
  var most = 0
  for id, group in job.groups {
    if group.sent_to == end { most += job.most(id) }
  }

  if most == 0 { return }
  if not place.has_water { fail obstacle("{place.name} has no water") }
  is_awaited = job.musters.any(muster => {
    muster.pens != [end] and muster.groups.any(group => job.groups[group].sent_to == end)
  })

  if is_awaited and place.neighbors.is_empty() { fail obstacle("{place.name} has no lane") }
  if most > place.capacity {
    room = place.capacity.with_commas()
    fail obstacle("{most.with_commas()} head may go to {place.name}, which has room for {room}")
  }
}

// Unlike a paddock, a pen keeps only one group.
fn check_home(job: Job, pen: PlaceId) {
  sent =
    List.filled_by(job.groups.size, id => GroupId(id)).filter(id => job.groups[id].sent_to == pen)
  families = job.wholes(sent.map(group => job.family(group)))
  if families.size > 1 {
    name = job.yards.places[pen].name
    fail obstacle("{job.group_names(families)} are sent to {name}, and a pen keeps only one group")
  }

  check_destination(job, pen)
}

fn check_truck(job: Job, id: TruckId) {
  truck = job.trucks[id]
  day = day_of(truck.arrives)
  name = "the {job.truck_name(id)}"
  if reached_from(job, ramp).is_empty() { fail obstacle("no pen has a lane to the ramp") }

  groups = job.family_members(truck.group)
  most = job.family_most(truck.group)
  if job.has_young_calves(groups) and most > truck.room {
    cattle = "all {most.with_commas()} of {job.group_names(groups)}"
    fail obstacle("{name} has to take {cattle}, or calves could be parted from their mothers")
  }

  starts = max(max(truck.arrives, job.begins()), time_at(day, job.day_starts))
  if starts + minutes_for(job.load_size(id), job.pace.ramp) > time_at(day, job.day_ends) {
    fail obstacle("{name} can't be loaded by {clock_text(job.day_ends)}")
  }
}

// Each family that doesn't leave needs water, in pens of its own, which its parts can share.
fn check_last_night(job: Job, staying: [Lot]) {
  watered = job.yards.places.filter(place => place.kind is :pen and place.has_water)
  families = job.wholes(staying.map(lot => lot.groups[0]))
  if families.size > watered.size {
    names = job.group_names(families)
    needed = families.size.with_noun("pen")
    fail obstacle(
      "the groups that may stay ({names}) need {needed} with water, and the yards have {watered.size}"
    )
  }

  for lot in staying {
    if job.has_young_calves(lot.groups) and watered.all(pen => pen.capacity < lot.most) {
      names = job.group_names(lot.groups)
      fail obstacle("{names} need one pen with water that holds {lot.most.with_commas()}")
    }
  }
}

fn check_places_and_trucks(job: Job) {
  for at, place in job.yards.places {
    if place.kind is :pen { check_home(job, at) }
  }

  check_first_night(job)
  for muster in job.musters { check_muster(job, muster) }
  for at, place in job.yards.places {
    if place.kind is :paddock { check_destination(job, at) }
  }

  for truck in 0..job.trucks.size {
    if job.is_needed(truck) { check_truck(job, truck) }
  }

  check_last_night(job, Catalog(job).lots.filter(lot => lot.stays()))
}

// The search takes for granted that a job has passed this. A group that's cut off is named even if
// there's another obstacle, which is often the lane that it lacks.
pub fn check(job: Job) {
  cut_off = cut_off_group(job)
  check_places_and_trucks(job) catch other {
    fail obstacle(cut_off.map(group => "{other.message}, and {group}") else other.message)
  }

  if cut_off is some(group) { fail obstacle(group) }
}
