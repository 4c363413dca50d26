// All that the crew knows before it starts: the yards, the herd, the trucks and its own pace.
//
// The whole program has these words for cattle.
//   group   The cattle that have one name in the job file, such as the steers.
//   part    Those of a group that came in one muster. Each `group` line is one.
//   family  A group of cows and their young calves, in all of their parts. Any other group is a
//           family by itself. Cattle are sorted once they're with no other family.
//   lot     The parts of one muster that end up together, so that the gate needn't separate them.
//           They're of one family, or else are all bound for one paddock.
//   mob     One or more lots that are together, in one pen or spread over several. They came in one
//           muster, unless they're sorted lots of one family that have been joined.
//
// And it has these for where they go.
//   home    The pen that a group is sent to. A paddock is never called that.
//   way     The groups that a pass sends out by one exit, and their routes.
//   stream  Cattle on the move in a pass, from their pens to the gate or along one of its ways.
import ./herd { capacity }
import ./yards { Kind, PlaceId, Yards }

pub type GroupId = Size  // A position in `Job.groups`.
pub type TruckId = Size  // A position in `Job.trucks`.

// Minutes since the midnight before day 1.
pub type Time = Int
pub type StartTime = Time where it >= 0

const minutes_per_day = 24 * 60

// Minutes since midnight.
pub type TimeOfDay = Int where 0 <= it < minutes_per_day

pub fn time_at(day: Int, minute: Int) -> Time { (day - 1) * minutes_per_day + minute }
pub fn day_of(time: Time) -> Int { time / minutes_per_day + 1 }

pub fn clock_text(time: Time) -> Text {
  minute = time % minutes_per_day
  "{(minute / 60).zero_pad(2)}:{(minute % 60).zero_pad(2)}"
}

// There's one of these for each part. A group as a whole is known by its first part.
pub data Group {
  name: Text,
  estimate: Size,
  first_part: GroupId? = none,  // if this is a later one
  stays_with: GroupId? = none,  // the mothers, in this muster, of calves that aren't being weaned
  sent_to: PlaceId? = none,     // the pen or paddock where the group has to end up
  is_counted: Bool = false,     // as its muster is
}

// A mixed mob as it was brought in. Any of its groups may be in any of its pens.
pub data Muster {
  pens: List<PlaceId>,          // or else one paddock, which its groups are bound for
  pen_counts: List<Size> = [],  // the estimated head in each pen, which a lone pen may leave out
  groups: List<GroupId> = [],
  is_counted: Bool = false,  // its groups and pens have no margin
}

pub data Truck { arrives: Time, room: Size, group: GroupId }

pub type HeadPerHour = Int where it >= 1
pub data Pace { gate: HeadPerHour = 400, ramp: HeadPerHour = 300, walk: HeadPerHour = 2000 }

pub fn minutes_for(head: Int, pace: HeadPerHour) -> Int {
  claim result * pace >= head * 60

  (head * 60).ceil_div(pace)
}

pub data Job {
  yards: Yards = Yards.new(),
  groups: List<Group> = [],
  musters: List<Muster> = [],
  trucks: List<Truck> = [],  // in order of arrival
  margin_percent: Size = 0,
  day_starts: TimeOfDay = 6 * 60,
  day_ends: TimeOfDay = 18 * 60,
  pace: Pace = Pace {},
  now: StartTime? = none,  // when the cattle stood as the musters say, if the file gives a time
}

// No step starts before this.
pub fn Job.begins(self) -> Time { @now else 0 }

// Whether no pen is listed twice, in one muster or in two.
pub fn Job.has_separate_musters(self) -> Bool {
  every done, muster in @musters {
    every at, pen in muster.pens {
      not muster.pens[..at].has(pen) and @musters[..done].all(earlier => not earlier.pens.has(pen))
    }
  }
}

// The dry pens that aren't in any muster.
pub fn Job.empty_dry_pens(self) -> List<PlaceId> {
  List
    .filled_by(@yards.places.size, at => PlaceId(at))
    .filter(
      at => @yards.places[at].is_dry_pen() and not @musters.any(muster => muster.pens.has(at))
    )
}

// The most head that a group may turn out to have. A plan needs room and time for this many.
pub fn Job.most(self, group: GroupId) -> Size {
  Group { estimate, is_counted, .. } = @groups[group]
  if is_counted { estimate } else { (estimate * (100 + @margin_percent)).ceil_div(100) }
}

pub fn Job.has_margin(self) -> Bool {
  @margin_percent > 0 and @musters.any(muster => not muster.is_counted)
}

pub fn Job.estimates(self) -> List<Size> { @groups.map(group => group.estimate) }

pub fn Job.top_counts(self) -> List<Size> {
  // Each is the least whole number that covers the estimate and its margin.
  claim result.size == @groups.size and every id, group in @groups {
    margin = if group.is_counted { 0 } else { @margin_percent }
    0 <= result[id] * 100 - group.estimate * (100 + margin) < 100
  }

  List.filled_by(@groups.size, group => @most(group))
}

// A pen's count and its margin, as far as the pen has room.
pub spec fn Job.own_share(self, muster: Muster, at: Size, margin_percent: Size) -> Int {
  pen = muster.pens.get(at) else return 0
  margin = if muster.is_counted { 0 } else { margin_percent }
  min((muster.pen_counts.get(at) else 0) * (100 + margin) / 100, capacity(@yards, pen))
}

// How many to allow for in each of a muster's pens, if it has `head` in all and each pen may be
// this much over its count, unless it was counted.
pub fn Job.shares(self, muster: Muster, head: Int, margin_percent: Size) -> List<Size> {
  claim result.size == muster.pens.size
  claim result.sum() == min(head, muster.pens.sum(pen => capacity(@yards, pen)))
  claim every at, pen in muster.pens {
    @own_share(muster, at, margin_percent) <= result[at] <= capacity(@yards, pen)
  }

  // A pen only has more than its own share if those that are listed before it are full.
  claim every at, share in result {
    share == @own_share(muster, at, margin_percent)
      or every earlier, pen in muster.pens[..at] { result[earlier] == capacity(@yards, pen) }
  }

  margin = if muster.is_counted { 0 } else { margin_percent }
  var shares = List.filled(muster.pens.size, Size(0))
  for at, count in muster.pen_counts {
    shares[at] = min(count * (100 + margin) / 100, @yards.places[muster.pens[at]].capacity)
  }

  var rest: Size = head - shares.sum()
  for at, pen in muster.pens {
    invariant shares.sum() + rest == head
    invariant every nth, other in muster.pens {
      own = @own_share(muster, nth, margin_percent)
      if nth < at { own <= shares[nth] <= capacity(@yards, other) } else { shares[nth] == own }
    }

    invariant rest == 0
      or every nth, other in muster.pens[..at] { shares[nth] == capacity(@yards, other) }

    extra = min(rest, @yards.places[pen].capacity - shares[at])
    shares[at] += extra
    rest -= extra
  }

  shares
}

pub fn Job.whole(self, part: GroupId) -> GroupId { @groups[part].first_part else part }

// A family is known by the group of its cows.
pub fn Job.family(self, group: GroupId) -> GroupId { @whole(@groups[group].stays_with else group) }

// Whether these parts count as sorted while they're together.
pub fn Job.is_one_family(self, groups: [GroupId]) -> Bool {
  groups.all(group => @family(group) == @family(groups[0]))
}

pub fn Job.family_members(self, group: GroupId) -> List<GroupId> {
  claim every other: GroupId {
    result.has(other) == (other < @groups.size and @family(other) == @family(group))
  }

  List.filled_by(@groups.size, id => GroupId(id)).filter(other => @family(other) == @family(group))
}

// The place that a group is sent to, if it's of this kind.
pub fn Job.bound_for(self, group: GroupId, kind: Kind) -> PlaceId? {
  place = try @groups[group].sent_to
  if @yards.places[place].kind == kind { place } else { none }
}

// Whether two groups end up together, so that they needn't be sorted from each other.
pub fn Job.go_together(self, a: GroupId, b: GroupId) -> Bool {
  @family(a) == @family(b)
    or (@bound_for(a, :paddock) is some(paddock) and @groups[b].sent_to == paddock)
}

pub fn Job.has_young_calves(self, groups: [GroupId]) -> Bool {
  groups.any(group => @groups[group].stays_with is not none)
}

// The whole groups that these are parts of, in order.
pub fn Job.wholes(self, parts: [GroupId]) -> List<GroupId> {
  Set.of(parts.map(part => @whole(part))).keys().sorted()
}

pub fn Job.group_names(self, groups: [GroupId]) -> Text {
  @wholes(groups).map(group => @groups[group].name).join(", ")
}

pub fn Job.family_most(self, group: GroupId) -> Size {
  family = @family(group)
  var most = 0
  for other in 0..@groups.size {
    if @family(other) == family { most += @most(other) }
  }

  most
}

// The most head that a truck will take, after the earlier ones for its group.
pub fn Job.load_size(self, truck: TruckId) -> Size {
  group = @trucks[truck].group
  earlier_room = @trucks[..truck].sum(other => if other.group == group { other.room } else { 0 })
  min(max(@family_most(group) - earlier_room, 0), @trucks[truck].room)
}

pub fn Job.is_needed(self, truck: TruckId) -> Bool { @load_size(truck) > 0 }

// Whether a truck for this group could leave some of them in a dry pen.
pub fn Job.may_leave_some_dry(self, group: GroupId) -> Bool {
  @trucks.first_where(truck => truck.group == group) is some(first)
    and first.room < @family_most(group)
    and @yards.places.any(place => place.is_dry_pen())
}

// What to add to a truck's time and group, if another truck has the same.
pub fn Job.which_truck(self, id: TruckId) -> Text {
  truck = @trucks[id]
  together = List
    .filled_by(@trucks.size, other => TruckId(other))
    .filter(other => (@trucks[other].arrives, @trucks[other].group) == (truck.arrives, truck.group))
  if together.size == 1 { return "" }
  nth = together.count(other => other <= id)
  " ({nth} of {together.size}, room for {truck.room.with_commas()})"
}

pub fn Job.truck_name(self, id: TruckId) -> Text {
  Truck { arrives, group, .. } = @trucks[id]
  when = "day {day_of(arrives)} at {clock_text(arrives)}"
  "truck for {@groups[group].name} on {when}{@which_truck(id)}"
}
