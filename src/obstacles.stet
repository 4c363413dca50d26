// Finds the reasons that rule out every plan for a job, without a search. Each function here that
// returns an optional text gives one kind of reason, or none if it doesn't apply.
import ./job { GroupId, Job, Muster, TruckId, clock_text, day_of, minutes_for, time_at }
import ./lanes { Lanes }
import ./mobs { Catalog }
import ./yards { PlaceId, ramp }

pub data Obstacle { message: Text }

// The planner takes for granted that a job has passed this. It gives the first fault in the yards,
// and the first group that can't get to its place, since the fault is often the lane that it lacks.
pub fn check(job: Job) {
  lanes = Lanes(job.yards)
  reasons = [first_fault(job, lanes), cut_off_group(job, lanes)].filter_map(reason => reason)
  if not reasons.is_empty() { fail Obstacle { message: reasons.join(", and ") } }
}

// The first reason that's given for any of the ids below `count`.
fn first_among(count: Size, reason_for: fn(Size) -> Text?) -> Text? {
  for id in 0..count {
    if reason_for(id) is some(reason) { return reason }
  }

  none
}

// The order here decides which one the crew is told, if a job has several.
fn first_fault(job: Job, lanes: Lanes) -> Text? {
  places = job.yards.places.size
  first_among(places, place => home_fault(job, lanes, place))
    else first_night_fault(job)
    else first_among(job.musters.size, at => muster_fault(job, lanes, job.musters[at]))
    else first_among(places, place => paddock_fault(job, lanes, place))
    else first_among(job.trucks.size, truck => truck_fault(job, lanes, truck))
    else last_night_fault(job)
}

// Unlike a paddock, a pen keeps only one group.
fn home_fault(job: Job, lanes: Lanes, pen: PlaceId) -> Text? {
  if job.yards.places[pen].kind is not :pen { return none }
  sent =
    List.filled_by(job.groups.size, id => GroupId(id)).filter(id => job.groups[id].sent_to == pen)
  families = job.wholes(sent.map(group => job.family(group)))
  if families.size > 1 {
    name = job.yards.places[pen].name
    return "{job.group_names(families)} are sent to {name}, and a pen keeps only one group"
  }

  destination_fault(job, lanes, pen)
}

fn paddock_fault(job: Job, lanes: Lanes, paddock: PlaceId) -> Text? {
  if job.yards.places[paddock].kind is not :paddock { return none }
  destination_fault(job, lanes, paddock)
}

// A pen or a paddock has to take all of the cattle that are sent to it.
fn destination_fault(job: Job, lanes: Lanes, end: PlaceId) -> Text? {
  place = job.yards.places[end]
  var most = 0
  for id, group in job.groups {
    if group.sent_to == end { most += job.most(id) }
  }

  if most == 0 { return none }
  if not place.has_water { return "{place.name} has no water" }
  is_awaited = job.musters.any(muster => {
    muster.pens != [end] and muster.groups.any(group => job.groups[group].sent_to == end)
  })

  if is_awaited and not lanes.lead_anywhere(end) { return "{place.name} has no lane" }
  if most <= place.capacity { return none }
  room = place.capacity.with_commas()
  "{most.with_commas()} head may go to {place.name}, which has room for {room}"
}

// Once the day's hours are over, cattle spend the night where they are.
fn first_night_fault(job: Job) -> Text? {
  day = day_of(job.begins())
  if job.begins() < time_at(day, job.day_ends) { return none }
  in_use =
    job.musters.filter(muster => not muster.groups.is_empty()).flat_map(muster => muster.pens)
  dry = in_use.map(pen => job.yards.places[pen]).filter(pen => not pen.has_water)
  if dry.is_empty() { return none }
  names = dry.map(pen => pen.name).join(", ")
  "the hours of day {day} are over, and the cattle in {names} have no water"
}

fn is_mixed(job: Job, muster: Muster) -> Bool {
  not muster.groups.all(group => job.go_together(group, muster.groups[0]))
}

fn muster_fault(job: Job, lanes: Lanes, muster: Muster) -> Text? {
  pens = muster.pens.map(pen => job.yards.places[pen])
  name = "the muster in {pens.map(pen => pen.name).join(", ")}"
  if muster.groups.is_empty() { return "{name} has no groups" }

  most = muster.groups.sum(group => job.most(group))
  room = pens.sum(pen => pen.capacity)
  if most > room {
    return "{name} may be {most.with_commas()} head, and has room for {room.with_commas()}"
  }

  if not is_mixed(job, muster) { return none }
  if not muster.pens.all(pen => lanes.lead_to_gate(pen)) { return "{name} has no lane to the gate" }
  if lanes.usable_exits < 2 {
    return "at least two of the gate's exits (left, middle, right) need a lane to a pen"
  }

  minutes = minutes_for(most, job.pace.gate)
  if minutes <= job.day_ends - job.day_starts { return none }
  "{name} needs {minutes.with_commas()} minutes at the gate, which is over a day's work"
}

fn truck_fault(job: Job, lanes: Lanes, id: TruckId) -> Text? {
  if not job.is_needed(id) { return none }
  if not lanes.is_ramp_usable { return "no pen has a lane to the ramp" }

  truck = job.trucks[id]
  name = "the {job.truck_name(id)}"
  groups = job.family_members(truck.group)
  most = job.family_most(truck.group)
  if job.has_young_calves(groups) and most > truck.room {
    cattle = "all {most.with_commas()} of {job.group_names(groups)}"
    return "{name} has to take {cattle}, or calves could be parted from their mothers"
  }

  day = day_of(truck.arrives)
  starts = max(max(truck.arrives, job.begins()), time_at(day, job.day_starts))
  ends = starts + minutes_for(job.load_size(id), job.pace.ramp)
  if ends <= time_at(day, job.day_ends) { return none }
  "{name} can't be loaded by {clock_text(job.day_ends)}"
}

// Each family that doesn't leave needs water, in pens of its own, which its parts can share.
fn last_night_fault(job: Job) -> Text? {
  staying = Catalog(job).lots.filter(lot => lot.stays())
  watered = job.yards.places.filter(place => place.kind is :pen and place.has_water)
  families = job.wholes(staying.map(lot => lot.groups[0]))
  if families.size > watered.size {
    groups = "the groups that may stay ({job.group_names(families)})"
    needed = families.size.with_noun("pen")
    return "{groups} need {needed} with water, and the yards have {watered.size}"
  }

  too_large = try staying.first_where(lot => {
    job.has_young_calves(lot.groups) and watered.all(pen => pen.capacity < lot.most)
  })

  names = job.group_names(too_large.groups)
  "{names} need one pen with water that holds {too_large.most.with_commas()}"
}

// The place that a group has to get to, if there is one.
fn end_of(job: Job, group: GroupId) -> PlaceId? {
  if job.trucks.any(truck => truck.group == job.family(group)) { return ramp }
  job.groups[group].sent_to
}

// Names a group that no lanes would take where it has to go.
fn cut_off_group(job: Job, lanes: Lanes) -> Text? {
  for muster in job.musters {
    needs_gate = is_mixed(job, muster)
    for pen in muster.pens {
      ends = lanes.ends_from(pen, needs_gate)
      for group in muster.groups {
        end = end_of(job, group) else continue
        if ends.has(end) { continue }
        to = if end == ramp { "the ramp" } else { job.yards.places[end].name }
        way = if needs_gate { " by way of the gate" } else { "" }
        return "{job.groups[group].name} can't get from {job.yards.places[pen].name} to {to}{way}"
      }
    }
  }

  none
}
