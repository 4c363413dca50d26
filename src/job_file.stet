// Reads a job file. README.md describes its lines.
import time
import ./job { Group, GroupId, Job, Muster, Time, Truck, day_of, time_at }
import ./yards { Kind, Place, PlaceId }

// Far more than any station needs, and small enough that no total can overflow.
const max_number = 1_000_000

pub data Mistake { line: Int, message: Text }

// A mistake whose line isn't known yet.
data BadLine { message: Text }

table Keyword | usage: Str {
  pen         | "pen NAME CAPACITY [water]"
  paddock     | "paddock NAME CAPACITY [water]"
  junction    | "junction NAME"
  lane        | "lane PLACE PLACE..."
  muster      | "muster PEN COUNT PEN COUNT..., or muster PEN for just one pen"
  group       | "group NAME COUNT [mothers GROUP [wean]] [to PEN|PADDOCK]"
  truck       | "truck day DAY HH:MM takes COUNT GROUP"
  margin      | "margin PERCENT%, from 0% to 100%"
  hours       | "hours HH:MM HH:MM"
  pace        | "pace gate|ramp|walk HEAD_PER_HOUR"
  now         | "now day DAY HH:MM"
}

fn bad(message: Str) -> BadLine { BadLine { message } }
fn Keyword.misused(self) -> BadLine { bad("expected: {@usage}") }

fn read_number(word: Str, what: Str) -> Size {
  if word.to_int() is some(number) and 1 <= number <= max_number { return number }
  fail bad("{what} has to be a whole number from 1 to {max_number}, not '{word}'")
}

// Whether a file could give this job's capacities and days.
pub fn has_numbers_in_range(job: Job) -> Bool {
  job.yards.places.all(place => place.capacity <= max_number)
    and job.trucks.all(truck => day_of(truck.arrives) <= max_number)
}

// Returns the minutes since midnight.
fn read_clock(word: Str) -> Int {
  if word.size == 5 and time.TimeOfDay.parse(word) is some(clock) {
    return clock.hour * 60 + clock.minute
  }

  fail bad("'{word}' isn't a time of day such as 06:30")
}

fn read_time(day: Str, clock: Str) -> Time { time_at(read_number(day, "a day"), read_clock(clock)) }

type Reader {
  job: Job = Job {},
  settings_seen: Set<Text> = Set(),
  muster_lines: List<Int> = [],  // the line number of each muster
  truck_lines: List<Int> = [],   // and of each truck
  endings: List<Text> = [],      // the words after the count, on each group's line
}

fn Reader.place_named(self, name: Str) -> PlaceId {
  @job.yards.find(name) else fail bad("no place named '{name}' is declared above this line")
}

fn Reader.add_place(edit self, take place: Place) {
  if @job.yards.find(place.name) is not none {
    fail bad("there's already a place named '{place.name}'")
  }

  @job.yards.places.push(place)
}

fn Reader.read_enclosure(edit self, keyword: Keyword, kind: Kind, words: [Str]) {
  has_water = words is [_, _, "water"]
  if words.size != 2 and not has_water { fail keyword.misused() }
  capacity = read_number(words[1], "a capacity")
  @add_place(Place { name: words[0], kind, capacity, has_water })
}

fn Reader.read_lane(edit self, words: [Str]) {
  if words.size < 2 { fail Keyword.lane.misused() }
  for at in 1..words.size {
    from = @place_named(words[at - 1])
    to = @place_named(words[at])
    if from == to { fail bad("a lane can't join '{words[at]}' to itself") }
    if @job.yards.places[from].kind is :fixture and @job.yards.places[to].kind is :fixture {
      fail bad("'{words[at - 1]}' and '{words[at]}' need a pen or a junction between them")
    }

    @job.yards.add_lane(from, to)
  }
}

fn Reader.place_of_kind(self, name: Str, kind: Kind) -> PlaceId {
  place = @place_named(name)
  if @job.yards.places[place].kind != kind { fail bad("'{name}' isn't a {kind.name}") }
  place
}

fn Reader.enclosure_named(self, name: Str) -> PlaceId {
  place = @place_named(name)
  if @job.yards.places[place].kind is :pen | :paddock { return place }
  fail bad("'{name}' isn't a pen or a paddock")
}

// Returns the group's first part.
fn Reader.group_named(self, name: Str) -> GroupId {
  @job.groups.find_where(group => group.name == name)
    else fail bad("no group named '{name}' is declared above this line")
}

// Where pens have numbers for names, a list of pens with no counts reads as pens and wrong counts.
fn Reader.form_hint(self, counts: [Size]) -> Text {
  could_be_pens = counts.all(count => @job.yards.find("{count}") is not none)
  if could_be_pens { " ({Keyword.muster.misused().message})" } else { "" }
}

fn Reader.read_pen_count(self, pen: PlaceId, word: Str) -> Size {
  // This is the next pen, so the count has been left out.
  if word.to_int() is none and @job.yards.find(word) is not none { fail Keyword.muster.misused() }
  count = read_number(word, "a count")
  Place { name, capacity, .. } = @job.yards.places[pen]
  if count > capacity {
    fail bad("'{name}' has room for {capacity}, and its count is {count}{@form_hint([count])}")
  }

  count
}

fn Reader.read_muster(edit self, all_words: [Str], line_number: Int) {
  // By itself, the word is the name of a pen.
  is_counted = all_words is [_, .., "counted"]
  words = all_words[..all_words.size - Int(is_counted)]
  if words.is_empty() or (words.size > 1 and words.size % 2 == 1) { fail Keyword.muster.misused() }
  var muster = Muster { pens: [], is_counted }
  for pair in words.chunks(2) {
    is_paddock = words.size <= 2 and @job.yards.places[@place_named(pair[0])].kind is :paddock
    pen = @place_of_kind(pair[0], if is_paddock { :paddock } else { :pen })
    if muster.pens.has(pen) or @job.musters.any(other => other.pens.has(pen)) {
      fail bad("'{pair[0]}' is already in a muster")
    }

    muster.pens.push(pen)
    if pair is [_, count] { muster.pen_counts.push(@read_pen_count(pen, count)) }
  }

  @job.musters.push(muster)
  @muster_lines.push(line_number)
}

// This has to wait until each muster's groups have been read.
fn Reader.check_totals(self) {
  for at, muster in @job.musters {
    in_pens = muster.pen_counts.sum()
    in_groups = muster.groups.sum(group => @job.groups[group].estimate)
    if muster.pen_counts.is_empty() or in_pens == in_groups { continue }
    message = "this muster's counts come to {in_pens}, but its groups come to {in_groups}"
    fail Mistake { line: @muster_lines[at], message: message + @form_hint(muster.pen_counts) }
  }
}

fn Reader.read_group(edit self, words: [Str]) {
  [name, count, ..] = words else fail Keyword.group.misused()
  muster = @job.musters.last() else fail bad("a group needs a muster line above it")
  if muster.groups.any(other => @job.groups[other].name == name) {
    fail bad("there's already a group named '{name}'")
  }

  estimate = read_number(count, "a count")
  first_part = @job.groups.find_where(other => other.name == name)
  ending = words[2..].join(" ")
  if first_part is some(first) and @endings[first] != ending {
    earlier = if @endings[first].is_empty() { "nothing" } else { "'{@endings[first]}'" }
    fail bad("the lines for '{name}' have to agree, and the first has {earlier} after its count")
  }

  var group = Group { name, estimate, first_part, is_counted: muster.is_counted }, rest = words[2..]
  if rest is [.., "to", end] {
    group.sent_to = @enclosure_named(end)
    rest = rest[..rest.size - 2]
  }

  match rest {
    [] => {}
    ["mothers", cows] => @keep_with_mothers(edit group, @mothers_named(cows))
    ["mothers", cows, "wean"] => {
      mothers = @job.groups[@mothers_named(cows)]
      if group.sent_to is some(end) and mothers.sent_to == end {
        kind = @job.yards.places[end].kind
        fail bad("calves that are being weaned can't go to their mothers' {kind.name}")
      }
    }
    else => fail Keyword.group.misused()
  }

  place = @job.yards.places[muster.pens[0]]
  if place.kind is :paddock and group.sent_to != muster.pens[0] {
    fail bad("'{name}' are in {place.name}, and aren't bound for it")
  }

  @job.musters[@job.musters.size - 1].groups.push(@job.groups.size)
  @job.groups.push(group)
  @endings.push(ending)
}

fn Reader.mothers_named(self, name: Str) -> GroupId {
  mothers = @group_named(name)
  if @job.has_young_calves([mothers]) { fail bad("'{name}' are young calves, and not mothers") }
  mothers
}

fn Reader.keep_with_mothers(self, edit calves: Group, cows: GroupId) {
  muster = @job.musters[@job.musters.size - 1]
  mothers = muster.groups.first_where(part => @job.whole(part) == cows)
    else fail bad("young calves have to be in the same muster as their mothers")

  if muster.pens.size > 1 {
    fail bad("young calves need a muster in one pen, or some could be apart from their mothers")
  }

  if calves.sent_to is not none and calves.sent_to != @job.groups[mothers].sent_to {
    fail bad("young calves go where their mothers go, unless they're marked 'wean'")
  }

  calves.stays_with = mothers
  calves.sent_to = @job.groups[mothers].sent_to
}

fn Reader.read_truck(edit self, words: [Str], line_number: Int) {
  ["day", day, clock, "takes", room, name] = words else fail Keyword.truck.misused()
  group = @group_named(name)
  if @job.has_young_calves([group]) {
    fail bad("young calves travel on their mothers' truck, unless they're marked 'wean'")
  }

  if @job.groups[group].sent_to is some(end) {
    fail bad("'{name}' are going to a {@job.yards.places[end].kind.name}")
  }

  arrives = read_time(day, clock)
  @job.trucks.push(Truck { arrives, room: read_number(room, "a count"), group })
  @truck_lines.push(line_number)
}

// This has to wait for the end of the file, since `now` may come after the trucks.
fn Reader.check_truck_days(self) {
  today = day_of(@job.begins())
  for at, truck in @job.trucks {
    day = day_of(truck.arrives)
    if day >= today { continue }
    message = "this truck was for day {day}, and it's now day {today}"
    fail Mistake { line: @truck_lines[at], message }
  }
}

fn Reader.set_once(edit self, setting: Str) {
  if not @settings_seen.add(setting) { fail bad("'{setting}' is already set") }
}

fn Reader.read_margin(edit self, words: [Str]) {
  [word] = words else fail Keyword.margin.misused()
  percent = word.strip_suffix("%")?.to_int() else fail Keyword.margin.misused()
  if not 0 <= percent <= 100 { fail Keyword.margin.misused() }
  @set_once("margin")
  @job.margin_percent = percent
}

fn Reader.read_hours(edit self, words: [Str]) {
  [starts, ends] = words else fail Keyword.hours.misused()
  @set_once("hours")
  @job.day_starts = read_clock(starts)
  @job.day_ends = read_clock(ends)
  if @job.day_ends <= @job.day_starts { fail bad("the day has to end after it starts") }
}

fn Reader.read_pace(edit self, words: [Str]) {
  [work, number] = words else fail Keyword.pace.misused()
  pace = read_number(number, "a pace")
  match work {
    "gate" => @job.pace.gate = pace
    "ramp" => @job.pace.ramp = pace
    "walk" => @job.pace.walk = pace
    else => fail Keyword.pace.misused()
  }

  @set_once("pace {work}")
}

fn Reader.read_now(edit self, words: [Str]) {
  ["day", day, clock] = words else fail Keyword.now.misused()
  @set_once("now")
  @job.now = read_time(day, clock)
}

fn Reader.read_line(edit self, line: Str, line_number: Int) {
  all_words = line.cut('#').0.words().list()
  first = all_words.first() else return
  if all_words.any(word => word.chars.any(c => c.is_unsafe_to_print())) {
    fail bad("this line has a control character")
  }

  keyword = Keyword.from_name(first)
    else fail bad("'{first}' isn't one of: {Keyword.all.map(known => known.name).join(", ")}")

  words = all_words[1..]
  match keyword {
    :pen => @read_enclosure(keyword, :pen, words)
    :paddock => @read_enclosure(keyword, :paddock, words)
    :junction => {
      [name] = words else fail keyword.misused()
      @add_place(Place { name, kind: :junction })
    }
    :lane => @read_lane(words)
    :muster => @read_muster(words, line_number)
    :group => @read_group(words)
    :truck => @read_truck(words, line_number)
    :margin => @read_margin(words)
    :hours => @read_hours(words)
    :pace => @read_pace(words)
    :now => @read_now(words)
  }
}

pub fn parse(text: Str) -> Job {
  var reader = Reader {}
  for index, line in text.trim_prefix("\u{feff}").lines() {
    reader.read_line(line, index + 1) catch e {
      fail Mistake { line: index + 1, message: e.message }
    }
  }

  reader.check_totals()
  reader.check_truck_days()
  reader.job.trucks.sort_by(truck => truck.arrives)
  reader.job
}
