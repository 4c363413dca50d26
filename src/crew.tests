// A crew that follows the printed plan one animal at a time, with counts that differ from the
// estimates and cattle that come in any order. It's written from the spec and README.md, and uses
// the program only to get the text.
import random
import ./job_file
import ./obstacles
import ./report
import ./search
import ./stations { Herd, Lorry, Pen, Station, head_per_hour, junctions, made_up }

// An animal is the name of its group.
type Crew {
  station: Station,
  rng: random.Rng,
  pens: Map<Text, List<Text>> = Map(),
  mustered: List<Text> = [],
  trucked: List<Text> = [],
  trucks_left: List<Lorry> = [],
  day: Int = 1,
  minute: Int = 0,
  nights: Int = 0,
}

fn Crew.new(station: Station, seed: Int) -> Crew {
  var crew = Crew { station, rng: random.new(seed), trucks_left: station.trucks }
  for pen in station.pens { crew.pens[pen.name] = [] }
  for muster, pens in station.musters {
    var animals = List<Text>()
    for group in station.groups.filter(group => group.muster == muster) {
      most = (group.estimate * (100 + station.margin)).ceil_div(100)
      animals.grow_by(
        if crew.rng.chance(0.6) { most } else { crew.rng.between(1, most) },
        group.name,
      )
    }

    crew.mustered.extend(animals)
    crew.rng.shuffle(edit animals)
    for animal in animals {
      pen = pens.first_where(name => crew.head_in(name) < crew.pen(name).capacity)
        else panic("the muster fits")
      crew.put(pen, animal)
    }
  }

  crew
}

fn Crew.pen(self, name: Str) -> Pen {
  @station.pens.first_where(pen => pen.name == name) else panic("no such pen")
}

fn Crew.group(self, name: Str) -> Herd {
  @station.groups.first_where(group => group.name == name) else panic("no such group")
}

fn Crew.head_in(self, pen: Str) -> Int { @pens.get(pen)?.size else panic("no such pen") }

fn Crew.places_of(self, group: Str) -> List<Text> {
  @pens.keys().filter(pen => @pens.get(pen)?.has(group) == true)
}

fn Crew.put(edit self, pen: Str, animal: Str) {
  @pens.get_or_insert(pen, []).push(animal)
  expect @head_in(pen) <= @pen(pen).capacity
}

fn Crew.take_one(edit self, pen: Str) -> Text? {
  edit animals = @pens.get(pen) else panic("no such pen")
  if animals.is_empty() { none } else { animals.swap_remove(@rng.below(animals.size)) }
}

data Leg { places: List<Text>, until: Int? }

// Reads "then A > B, until it holds 60".
fn leg_of(line: Str) -> Leg {
  (route, until) = line.trim().trim_prefix("then ").cut_text(", until it holds ")
  Leg { places: route.split_text(" > ").map(name => "{name}"), until: until?.to_int() }
}

fn Leg.end(self) -> Text { @places[@places.size - 1] }

fn Crew.go_along(self, leg: Leg) {
  for at in 1..leg.places.size {
    (a, b) = (leg.places[at - 1], leg.places[at])
    expect @station.lanes.has((a, b)) or @station.lanes.has((b, a))
    if at + 1 < leg.places.size and not junctions.has(b) {
      expect @head_in(b) == 0 and not @pen(b).is_paddock
    }
  }
}

fn Crew.deliver(edit self, animal: Str, legs: [Leg]) {
  leg = legs.first_where(leg => leg.until is not some(full) or @head_in(leg.end()) < full)
    else panic("the last leg has no limit")
  @go_along(leg)
  @put(leg.end(), animal)
}

data Exit { groups: List<Text>, legs: List<Leg> }

fn Crew.pass(edit self, lines: [Str]) -> Int {
  var feeds = List<Leg>(), exits = List<Exit>(), head = 0
  for line in lines {
    if line.contains(":") {
      exits.push(Exit {
        groups: line.trim()[8..].cut(':').0.split_text(", ").map(name => "{name}"),
        legs: [],
      })
    } else if exits.is_empty() {
      feeds.push(leg_of(line))
    } else {
      exits[exits.size - 1].legs.push(leg_of(line))
    }
  }

  streams =
    ([feeds] + exits.map(exit => exit.legs)).map(legs => Set.of(legs.flat_map(leg => leg.places)))
  for at, stream in streams { expect not streams[..at].any(other => other.has_any(stream)) }
  for feed in feeds {
    expect feed.end() == "gate"
    while @take_one(feed.places[0]) is some(animal) {
      @go_along(feed)
      [exit] = exits.filter(exit => exit.groups.has(animal)) else panic("an animal needs one way")
      expect exit.legs.all(leg => leg.places[0] is "left" | "middle" | "right")
      @deliver(animal, exit.legs)
      head += 1
    }
  }

  head
}

fn Crew.walk(edit self, legs: [Leg]) -> Int {
  pen = legs[0].places[0]
  head = @head_in(pen)
  expect legs.all(leg => leg.places[0] == pen)
  while @take_one(pen) is some(animal) { @deliver(animal, legs) }
  head
}

// Young calves count as their mothers' group.
fn Crew.family(self, animal: Str) -> Text {
  group = @group(animal)
  if group.mothers is some(mothers) and not group.is_weaned { mothers } else { group.name }
}

// The title is "Load the 09:00 truck with g1, g2: 20".
fn Crew.load(edit self, title: Str, legs: [Leg]) -> Int {
  words = title.words().list()
  at = @trucks_left.find_where(truck => {
    truck.day == @day
      and truck.hour * 60 == minute_of(words[2])
      and truck.group == words[5].trim_chars(ascii_set(",:"))
  }) else panic("no such truck")

  truck = @trucks_left.remove(at)
  expect @minute >= truck.hour * 60
  var head = 0
  for leg in legs {
    expect leg.end() == "ramp"
    while head < truck.room and @take_one(leg.places[0]) is some(animal) {
      @go_along(leg)
      expect @family(animal) == truck.group
      @trucked.push(animal)
      head += 1
    }
  }

  expect head == truck.room or @places_of(truck.group).is_empty()
  head
}

fn minute_of(clock: Str) -> Int {
  (clock[..2].to_int() else panic("no hour")) * 60 + (clock[3..5].to_int() else panic("no minute"))
}

// The first line is "  06:00-08:01  Pass 1: ...".
fn Crew.work(edit self, lines: [Str]) {
  (starts, ends, title) = (minute_of(lines[0][2..]), minute_of(lines[0][8..]), lines[0][15..])
  expect max(@minute, 6 * 60) <= starts and ends <= 18 * 60
  @minute = starts
  head = match title[..4] {
    "Pass" => @pass(lines[1..])
    "Walk" => @walk(lines[1..].map(line => leg_of(line)))
    else => @load(title, lines[1..].map(line => leg_of(line)))
  }

  expect head * 60 <= (ends - starts) * head_per_hour
  @minute = ends
  expect (@pens.values().flat_map(animals => animals) + @trucked).sorted() == @mustered.sorted()
  for group in @station.groups.filter(group => @family(group.name) != group.name) {
    places = @places_of(group.name)
    expect places.size <= 1 and places == @places_of(@family(group.name))
  }
}

// Everyone has water, and is where the table says.
fn Crew.spend_night(edit self, title: Str, rows: [Str]) {
  numbers = title.words().filter_map(word => word.trim_suffix(",").to_int())
  expect numbers[0] == @nights + 1
  @nights = numbers[numbers.size - 1]
  expect rows.size == @station.groups.size
  for row in rows {
    words = row.words().map(word => word.trim_suffix(","))
    for pen in @places_of(words[0]) { expect words.has(pen) and @pen(pen).has_water }
  }

  // A truck leaves empty only if its cattle have all gone.
  for truck in @trucks_left {
    expect truck.day > @nights or @places_of(truck.group).is_empty()
  }
}

fn Crew.follow(edit self, plan: Str) {
  for section in plan.split_text("\n\n") {
    lines = section.lines()
    if lines[0].starts_with("Night") { @spend_night(lines[0], lines[1..]) }
    day = lines[0].strip_prefix("Day ")?.to_int() else continue
    expect day == @nights + 1
    (@day, @minute) = (day, 0)
    var first = 1
    for next in 2..=lines.size {
      if next < lines.size and lines[next].starts_with("   ") { continue }
      @work(lines[first..next])
      first = next
    }
  }

  expect @nights == @day
  for truck in @trucks_left { expect @places_of(truck.group).is_empty() }
  for pen, animals in @pens {
    for animal in animals {
      if @group(@family(animal)).paddock is some(paddock) {
        expect pen == paddock
      } else {
        expect not @pen(pen).is_paddock and @family(animal) == @family(animals[0])
      }
    }
  }
}

// Returns false if the program has no plan for the station.
fn try_station(seed: Int) -> Bool {
  station = made_up(seed)
  job = job_file.parse(station.job_file())
  obstacles.check(job) catch _ { return false }
  plan = report.write(job, search.find_plan(job, 1000) else return false)
  for muster in 0..3 {
    var crew = Crew(station, muster)
    crew.follow(plan)
  }

  true
}

test "a crew that follows the plan keeps every rule" (seed: u32) { _ = try_station(seed) }

test "most made-up stations get a plan, so the crew has plans to follow" {
  expect List.filled_by(100, seed => try_station(seed)).count(has_plan => has_plan) >= 50
}
