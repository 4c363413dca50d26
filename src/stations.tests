// Makes up stations for tests. These types share nothing with the program's.
import random

pub data Pen {
  name: Text,
  capacity: Int,
  has_water: Bool,
  is_paddock: Bool,
  count: Int = 0,  // the estimated head that are mustered here
}

// One `group` line of the job file, so a group in several musters has several of these.
pub data GroupLine {
  name: Text,
  estimate: Int,
  muster: Size,
  mothers: Text? = none,
  is_weaned: Bool = false,
  sent_to: Text? = none,
}

pub data Lorry { day: Int, hour: Int, room: Int, group: Text }

pub data Station {
  margin: Int,
  musters: List<List<Text>>,
  pens: List<Pen> = [],
  lanes: List<(Text, Text)> = [],
  groups: List<GroupLine> = [],
  trucks: List<Lorry> = [],
  counted: List<Size> = [],  // the musters that have no margin
  now: (Int, Int)? = none,   // the day and the minute
}

pub const junctions: List<Text> = ["J0", "J1", "J2", "Back"]

fn Station.add_yards(edit self, edit rng: random.Rng) {
  for name in @musters.flat_map(pens => pens) {
    capacity = if @musters == [["Y", "Z"]] and name == "Y" { 30 } else { 150 }
    @pens.push(Pen { name, capacity, has_water: rng.chance(0.8), is_paddock: false })
    @lanes.extend([(name, "gate"), (name, "Back")])
  }

  @lanes.extend([("left", "J0"), ("middle", "J1"), ("right", "J2"), ("Back", "ramp")])
  count = rng.between(3, 6)
  for at in 0..count {
    name = "P{at}"
    @pens.push(Pen {
      name,
      capacity: rng.between(10, 70),
      has_water: rng.chance(0.7),
      is_paddock: false,
    })

    @lanes.push((name, if at >= 3 and rng.chance(0.5) { "P{at - 3}" } else { "J{at % 3}" }))
    if rng.chance(0.8) { @lanes.push((name, "Back")) }
    if at > 0 and rng.chance(0.3) { @lanes.push((name, "P{at - 1}")) }
  }

  @pens.push(Pen { name: "River", capacity: 300, has_water: true, is_paddock: true })
  @lanes.push(("River", junctions[rng.below(4)]))
}

fn Station.add_group(edit self, edit rng: random.Rng, muster: Size) {
  name = "g{@groups.size}"
  var group = GroupLine { name, estimate: rng.between(1, 20), muster }
  cows = @groups.last_where(other => other.muster == muster and other.mothers is none)
  if cows is some(mothers) and rng.chance(0.3) {
    group.mothers = mothers.name
    group.is_weaned = @musters[muster].size > 1 or rng.chance(0.4)
  }

  if group.mothers is none and rng.chance(0.25) {
    group.sent_to = "River"
  } else if group.mothers is none or group.is_weaned {
    for _ in 0..rng.below(3) {
      @trucks.push(Lorry {
        day: rng.between(1, 3),
        hour: rng.between(5, 14),
        room: rng.between(5, 40),
        group: name,
      })
    }
  }

  @groups.push(group)
}

fn Station.pen(self, name: Str) -> edit Pen {
  @pens.first_where(pen => pen.name == name) else panic("no such pen")
}

// Shares a muster's estimates between its pens at random, with at least one head in each. None but
// the last gets more than its capacity.
fn Station.count_pens(edit self, edit rng: random.Rng, muster: Size) {
  var waiting = @groups.sum(group => if group.muster == muster { group.estimate } else { 0 })
  @musters[muster].truncate(waiting)
  for at, name in copy @musters[muster] {
    later = @musters[muster].size - 1 - at
    edit pen = @pen(name)
    pen.count = if later == 0 {
      waiting
    } else {
      min(rng.between(1, waiting - later), pen.capacity)
    }

    waiting -= pen.count
  }
}

pub fn made_up(seed: Int) -> Station {
  var rng = random.new(seed)
  musters: List<List<Text>> = match rng.below(4) {
    0 => [["Y", "Z"]]
    1 => [["Y"], ["Z"]]
    else => [["Y"]]
  }

  var station = Station { margin: 10 * rng.below(3), musters }
  station.add_yards(edit rng)
  for muster in 0..station.musters.size {
    for _ in 0..rng.between(2, 6 / station.musters.size) { station.add_group(edit rng, muster) }
    station.count_pens(edit rng, muster)
  }

  station
}

// Yards that nobody would build: lanes between any two places, several paddocks, musters in up to
// three small pens that have to be reused, and pens that may be all but useless.
fn Station.add_tangled_yards(edit self, edit rng: random.Rng) {
  for at in 0..rng.between(5, 9) {
    capacity = if rng.chance(0.1) { 1 } else { rng.between(8, 50) }
    @pens.push(Pen { name: "P{at}", capacity, has_water: rng.chance(0.85), is_paddock: false })
  }

  stops = @pens.map(pen => pen.name) + junctions
  for name in ["River", "Hill"] {
    @pens.push(Pen { name, capacity: rng.between(20, 90), has_water: true, is_paddock: true })
  }

  for name in stops + ["River", "Hill", "gate", "left", "middle", "right", "ramp"] {
    for _ in 0..rng.between(1, 4) {
      other = stops[rng.below(stops.size)]
      if other != name { @lanes.push((name, other)) }
    }
  }
}

// Makes a muster's pens just large enough. Some have no room for their margin, which the last
// takes.
fn Station.fit_pens(edit self, edit rng: random.Rng, muster: Size) {
  var waiting = @groups.sum(group => {
    if group.muster == muster { (group.estimate * (100 + @margin)).ceil_div(100) } else { 0 }
  })

  for at, name in copy @musters[muster] {
    is_last = at + 1 == @musters[muster].size
    edit pen = @pen(name)
    pen.capacity = if is_last {
      max(waiting, pen.count) + rng.below(20)
    } else {
      pen.count + rng.below(3) * rng.below(10)
    }

    waiting -= pen.capacity
  }
}

pub fn tangled(seed: Int) -> Station {
  var rng = random.new(seed)
  musters: List<List<Text>> = match rng.below(5) {
    0 => [["P0", "P1", "P2"]]
    1 => [["P0", "P1"], ["P2"]]
    2 => [["P0"], ["P1"], ["P2"]]
    else => [["P0"]]
  }

  var station = Station { margin: [0, 7, 30, 100][rng.below(4)], musters }
  station.add_tangled_yards(edit rng)
  for muster in 0..station.musters.size {
    for _ in 0..rng.between(1, 5 / station.musters.size + 1) { station.add_group(edit rng, muster) }
    station.count_pens(edit rng, muster)
    station.fit_pens(edit rng, muster)
  }

  // Calves that are being weaned may go to the paddock that their mothers don't.
  for edit group in station.groups {
    has_truck = station.trucks.any(truck => truck.group == group.name)
    if group.is_weaned and not has_truck and rng.chance(0.5) { group.sent_to = "Hill" }
  }

  station
}

// Another muster, in a place that has no cattle yet, with more of some of the groups.
fn Station.add_parts(edit self, edit rng: random.Rng) {
  free = @pens.filter(pen => pen.capacity >= 8 and not @musters.any(pens => pens.has(pen.name)))
  place = rng.choice(free) else return
  muster = @musters.size
  is_lone = rng.chance(0.6)
  var room = place.capacity / 2, parts = List<GroupLine>()
  for group in @groups {
    estimate = rng.between(1, 10)
    is_wanted = if group.mothers is some(mothers) and not group.is_weaned {
      parts.any(part => part.name == mothers)
    } else if place.is_paddock {
      group.sent_to == place.name
    } else {
      parts.is_empty() or not is_lone
    }

    is_new = parts.all(part => part.name != group.name)
    if is_wanted and is_new and estimate <= room and rng.chance(0.6) {
      parts.push(GroupLine { ..group, estimate, muster })
      room -= estimate
    }
  }

  if parts.is_empty() { return }
  @musters.push([place.name])
  @groups.append(parts)
  @count_pens(edit rng, muster)
}

// A station that's partway through its work: it's later, some cattle have been counted, and groups
// are in several pens and paddocks.
pub fn partway(seed: Int) -> Station {
  var station = if seed % 2 == 0 { made_up(seed) } else { tangled(seed) }
  var rng = random.new(seed + 1)
  for _ in 0..rng.between(1, 4) { station.add_parts(edit rng) }
  for muster in 0..station.musters.size {
    if rng.chance(0.5) { station.counted.push(muster) }
  }

  day = rng.between(1, 3)
  station.now = (day, rng.below(if rng.chance(0.7) { 9 * 60 } else { 24 * 60 }))
  for edit truck in station.trucks { truck.day += day - rng.below(2) }
  station
}

// A station of any of those kinds. Half of them have a margin, and trucks that are booked for the
// estimates, so that cattle whose estimate is 0 may be left over.
pub fn any_kind(seed: Int) -> Station {
  var station = match seed % 4 {
    0 => made_up(seed / 8)
    1 => tangled(seed / 8)
    else => partway(seed / 8 * 2 + seed % 2)
  }

  if seed % 8 < 4 { return station }
  station.margin = max(station.margin, 10)
  for edit truck in station.trucks {
    truck.room =
      station.groups.sum(group => if group.name == truck.group { group.estimate } else { 0 })
  }

  station
}

// The most head that a group and its young calves may come to, if none was counted.
fn Station.room_for(self, name: Str) -> Int {
  @groups.sum(group => {
    is_theirs = group.name == name or (group.mothers == name and not group.is_weaned)
    if is_theirs { (group.estimate * (100 + @margin)).ceil_div(100) } else { 0 }
  })
}

// A station of any kind, with most of the groups that would stay in the yards sent to a pen. It may
// be any that has water and room, even one where they or others are mustered.
pub fn with_homes(seed: Int) -> Station {
  var station = any_kind(seed), rng = random.new(seed + 2)
  for group in copy station.groups {
    is_young = group.mothers is not none and not group.is_weaned
    is_leaving = station.trucks.any(truck => truck.group == group.name)
    is_sent = station.groups.any(part => part.name == group.name and part.sent_to is not none)
    if is_young or is_leaving or is_sent or rng.chance(0.2) { continue }
    free = station.pens.filter(pen => {
      is_taken = pen.is_paddock or station.groups.any(other => other.sent_to == pen.name)
      not is_taken and pen.has_water and pen.capacity >= station.room_for(group.name)
    })

    home = rng.choice(free) else continue
    for edit part in station.groups {
      if part.name == group.name { part.sent_to = home.name }
    }
  }

  station
}

pub fn Station.has_homes(self) -> Bool {
  @groups.any(group => group.sent_to is some(place) and not @pen(place).is_paddock)
}

// The paces are slow, so that small herds still fill the day.
pub const head_per_hour = 20

pub fn clock(minute: Int) -> Text { "{(minute / 60).zero_pad(2)}:{(minute % 60).zero_pad(2)}" }

pub fn Station.job_file(self) -> Text {
  var lines: List<Text> = ["margin {@margin}%"]
  for work in ["gate", "ramp", "walk"] { lines.push("pace {work} {head_per_hour}") }
  for name in junctions { lines.push("junction {name}") }
  for pen in @pens {
    kind = if pen.is_paddock { "paddock" } else { "pen" }
    lines.push("{kind} {pen.name} {pen.capacity} {if pen.has_water { "water" } else { "" }}")
  }

  for (a, b) in @lanes { lines.push("lane {a} {b}") }
  for muster, pens in @musters {
    counts = pens.map(name => "{name} {@pen(name).count}").join(" ")
    ending = if @counted.has(muster) { " counted" } else { "" }
    lines.push("muster {if pens is [only] { only } else { counts }}{ending}")
    for group in @groups.filter(group => group.muster == muster) {
      var line = "group {group.name} {group.estimate}"
      if group.mothers is some(mothers) { line.add(" mothers {mothers}") }
      if group.is_weaned { line.add(" wean") }
      if group.sent_to is some(place) { line.add(" to {place}") }
      lines.push(line)
    }
  }

  for truck in @trucks {
    lines.push("truck day {truck.day} {truck.hour.zero_pad(2)}:00 takes {truck.room} {truck.group}")
  }

  if @now is some((day, minute)) { lines.push("now day {day} {clock(minute)}") }
  lines.join("\n")
}

// One stream of a pass, with places of its own that branch out from its exit. The group fills some
// of their pens, with little or no room to spare, and may only go through the others.
fn Station.add_stream(edit self, edit rng: random.Rng, exit: Str, junction: Str) {
  name = "g{@groups.size}"
  var places: List<Text> = [exit], filled = List<Pen>()
  if rng.chance(0.5) {
    @lanes.push((exit, junction))
    places = [junction]
  }

  for at in 0..rng.between(1, 3) {
    is_filled = filled.is_empty() or rng.chance(0.8)
    pen = Pen {
      name: "{exit}{at}",
      capacity: 5 * rng.between(1, 8),
      has_water: is_filled,
      is_paddock: false,
    }

    @lanes.push((places[rng.below(places.size)], pen.name))
    places.retain(place => place != exit)
    places.push(pen.name)
    @pens.push(pen)
    if is_filled { filled.push(pen) }
  }

  most = filled.sum(pen => pen.capacity) - rng.below(2) * rng.below(3)
  var group = GroupLine { name, estimate: most * 100 / (100 + @margin), muster: 0 }
  match rng.below(8) {
    0 if filled.size == 1 => group.sent_to = filled[0].name
    1 if not @pens.any(pen => pen.is_paddock) => {
      @pens.push(Pen { name: "River", capacity: most, has_water: true, is_paddock: true })
      @lanes.push((places[rng.below(places.size)], "River"))
      group.sent_to = "River"
    }
    // A truck comes to the front pen, which needs no water if the truck has room for all of it.
    2 | 3 => {
      truck = Lorry { day: rng.between(1, 2), hour: 8, room: rng.between(1, 45), group: name }
      @lanes.push((filled[0].name, "ramp"))
      @trucks.push(truck)
      if truck.day == 1 and truck.room >= filled[0].capacity {
        @pen(filled[0].name).has_water = false
      }
    }
    else => {}
  }

  @groups.push(group)
}

// Tight yards that one pass and no walks can finish, since they're built around it. Other lanes
// then join their places at random, and the lines are in any order.
pub fn for_one_pass(seed: Int) -> Station {
  var rng = random.new(seed), exits: List<Text> = ["left", "middle", "right"]
  var station = Station { margin: 10 * rng.below(2), musters: [["Y"]] }
  rng.shuffle(edit exits)
  for at in 0..rng.between(2, 3) { station.add_stream(edit rng, exits[at], junctions[at]) }
  station.pens.push(Pen { name: "Y", capacity: 360, has_water: rng.chance(0.5), is_paddock: false })
  station.lanes.extend([("Y", "Back"), ("Back", "gate")])
  stops = station.pens.map(pen => pen.name) + junctions
  places = stops + exits + ["gate"]
  for _ in 0..rng.below(10) {
    (from, to) = (stops[rng.below(stops.size)], places[rng.below(places.size)])
    if from != to { station.lanes.push((from, to)) }
  }

  rng.shuffle(edit station.pens)
  rng.shuffle(edit station.lanes)
  rng.shuffle(edit station.groups)
  station
}
