import random
import ./planning { job_at }
import ./samples { two_groups, two_pen_job, two_pen_lanes }
import ./stations { GroupLine, Station, junctions, with_homes }

fn reason(herd: Str, with_lanes: Str = two_pen_lanes) -> Text {
  job = two_pen_job(herd, with_lanes)
  check(job) catch e { return e.message }
  "none"
}

test "obstacles at the muster" {
  expect reason(two_groups) == "none"
  expect reason(two_groups + "margin 1%")
    == "the muster in Yard may be 102 head, and has room for 100"
  expect reason(two_groups + "muster A") == "the muster in A has no groups"
  expect reason("muster A 25 B 25\ngroup a 50") == "none"
  expect reason("muster A 50 B 1\ngroup a 51") == "none"
  expect reason("muster A 50 B 41\ngroup a 91\nmargin 10%")
    == "the muster in A, B may be 101 head, and has room for 100"
  expect reason(two_groups + "pace gate 8")
    == "the muster in Yard needs 750 minutes at the gate, which is over a day's work"
}

test "missing lanes" {
  expect reason(two_groups, "") == "the muster in Yard has no lane to the gate"
  expect reason(two_groups, "lane gate Yard\nlane left A B\n")
    .starts_with("at least two of the gate's exits")
  expect reason("muster A\ngroup a 5 to P", "") == "P has no lane, and a can't get from A to P"
  expect reason("muster A\ngroup a 5\ntruck day 1 09:00 takes 5 a", "")
    == "no pen has a lane to the ramp, and a can't get from A to the ramp"
}

test "paddocks need water and room" {
  expect reason("paddock Q 9\nlane A Q\nmuster A\ngroup a 5 to Q") == "Q has no water"
  expect reason("muster Yard\ngroup a 50 to P\ngroup b 1 to P")
    == "51 head may go to P, which has room for 50"
}

test "trucks need time, and room for calves" {
  expect reason(two_groups + "truck day 2 17:50 takes 50 a") == "none"
  expect reason(two_groups + "truck day 2 17:51 takes 50 a")
    == "the truck for a on day 2 at 17:51 can't be loaded by 18:00"
  expect reason("muster A\ngroup a 9\ngroup b 9 mothers a\ntruck day 1 09:00 takes 17 a")
    == "the truck for a on day 1 at 09:00 has to take all 18 of a, b, or calves could be parted from their mothers"
}

test "groups that stay need water" {
  three = "muster Yard\ngroup a 9\ngroup b 9\ngroup c 9\n"
  expect reason(three + "truck day 1 09:00 takes 8 a")
    == "the groups that may stay (a, b, c) need 3 pens with water, and the yards have 2"
  expect reason(three + "truck day 1 09:00 takes 9 a") == "none"
  expect reason("muster Yard\ngroup a 50\ngroup b 1 mothers a")
    == "a, b need one pen with water that holds 51"
}

test "once the hours are over, no truck is loaded and no dry pen is emptied" {
  dry = "the hours of day 2 are over, and the cattle in Yard have no water"
  expect reason(two_groups + "now day 2 {each("00:00", "17:59")}") == "none"
  expect reason(two_groups + "now day 2 {each("18:00", "23:59")}") == dry
  expect reason("muster A 5 Yard 5\ngroup a 10\nnow day 2 18:00") == dry

  waiting = "muster A\ngroup a 50\ntruck day 2 07:00 takes 50 a\n"
  expect reason(waiting + "now day 2 17:50") == "none"
  expect reason(waiting + "now day 2 {each("17:51", "19:00")}")
    == "the truck for a on day 2 at 07:00 can't be loaded by 18:00"
}

test "cattle that are already in their paddock take up its room, and need no lane" {
  in_paddock = "muster P\ngroup a 40 to P\n"
  expect reason(in_paddock, "") == "none"
  expect reason(in_paddock + "muster A\ngroup b 10 to P", "")
    == "P has no lane, and b can't get from A to P"
  expect reason(in_paddock + "muster B\ngroup b 10 to P") == "none"
  expect reason(in_paddock + "muster B\ngroup b 11 to P")
    == "51 head may go to P, which has room for 50"
  expect reason("paddock Q 9\nmuster Q\ngroup a 5 to Q") == "Q has no water"
}

test "a group's parts need one pen with water between them, and one truck if any has calves" {
  parts = "muster A\ngroup a 9\nmuster B\ngroup b 9\nmuster Yard\ngroup b 9\ngroup a 9\n"
  expect reason(parts) == "none"
  expect reason(parts + "group c 9\ntruck day 1 09:00 takes 17 a")
    == "the groups that may stay (a, b, c) need 3 pens with water, and the yards have 2"
  expect reason(parts + "group c 9\ntruck day 1 09:00 takes 18 a") == "none"
  expect reason(parts + "group c 2 mothers a\ntruck day 1 09:00 takes 19 a")
    == "the truck for a on day 1 at 09:00 has to take all 20 of a, c, or calves could be parted from their mothers"
}

test "the pen that a group is sent to has to hold every part and young calf, with the margin" {
  herd = "lane A B\nmargin 10%\nmuster B counted\ngroup a 17 to A\nmuster Yard\ngroup a 20 to A\n"
  expect reason(herd + "group calves 10 mothers a") == "none"
  expect reason(herd + "group calves 11 mothers a") == "52 head may go to A, which has room for 50"
  expect reason(herd + "group calves 11 mothers a wean") == "none"

  // It's named even if the muster's pen is too small as well.
  expect reason("lane A B\nmuster B\ngroup a 51 to A")
    == "51 head may go to A, which has room for 50"
}

test "the pen that a group is sent to needs water, and a lane unless the group is all there" {
  expect reason("lane A Yard\nmuster {each("A", "Yard")}\ngroup a 5 to Yard") == "Yard has no water"
  expect reason("muster A\ngroup a 5 to A", "") == "none"
  expect reason("muster A 3 B 2\ngroup a 5 to A", "")
    == "A has no lane, and a can't get from B to A"
}

test "the pen that a group is sent to keeps only one group" {
  expect reason("muster Yard\ngroup a 5 to A\ngroup calves 5 mothers a\ngroup b 5 to A")
    == "a, b are sent to A, and a pen keeps only one group"
  expect reason("lane A B\nmuster A\ngroup a 5 to A\nmuster B\ngroup b 5 to A")
    == "a, b are sent to A, and a pen keeps only one group"
}

// Every place that one route from any of these could end at, in empty yards.
fn ends_from(station: Station, starts: [Text]) -> Set<Text> {
  open = junctions + station.pens.filter(pen => not pen.is_paddock).map(pen => pen.name)
  var ends = Set.of(starts)
  for _ in station.lanes {
    for (a, b) in station.lanes + station.lanes.map(((a, b)) => (b, a)) {
      if ends.has(a) and (starts.has(a) or open.has(a)) { ends.add(b) }
    }
  }

  ends
}

// The group that a line's cattle count as, which for young calves is their mothers.
fn head_of_family(station: Station, group: GroupLine) -> GroupLine {
  if group.is_weaned { return group }
  station.groups.first_where(other => other.name == group.mothers) else group
}

// Whether some walks and passes, and a load, would take a group from a pen to a place.
fn could_get(station: Station, group: GroupLine, pen: Str, place: Str) -> Bool {
  is_mixed = station.groups.any(other => {
    (ours, theirs) = (head_of_family(station, group), head_of_family(station, other))
    share_paddock = station.pens.any(end => {
      end.is_paddock and ours.sent_to == end.name and theirs.sent_to == end.name
    })

    other.muster == group.muster and ours.name != theirs.name and not share_paddock
  })

  on_foot = ends_from(station, [pen])
  if not is_mixed and on_foot.has(place) { return true }
  if not on_foot.has("gate") { return false }
  drafted = ends_from(station, ["left", "middle", "right"])
  if place != "ramp" { return drafted.has(place) }
  station.pens.any(stop => {
    not stop.is_paddock and drafted.has(stop.name) and ends_from(station, [stop.name]).has("ramp")
  })
}

test "a group is named before any search, with the place, just if lanes can't take it there" {
  set_time_limit(120s)
  var named = 0
  for seed in 0..300 {
    var station = with_homes(seed), rng = random.new(seed), cut_off = List<Text>()
    station.lanes.retain(_ => rng.chance(0.8))
    for group in station.groups {
      has_truck = station.trucks.any(truck => truck.group == group.name)
      place = (if has_truck { some(Text("ramp")) } else { group.sent_to }) else continue
      for pen in station.musters[group.muster] {
        if could_get(station, group, pen, place) { continue }
        cut_off.push("{group.name} can't get from {pen} to {place.replace("ramp", "the ramp")}")
      }
    }

    job = job_at(station)
    var message = ""
    check(job) catch e { message = e.message }
    expect message.contains("can't get") == not cut_off.is_empty()
    expect cut_off.is_empty() or cut_off.any(words => message.contains(words))
    named += Int(not cut_off.is_empty())
  }

  expect 75 <= named <= 225
}
