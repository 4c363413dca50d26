// A crew that follows the printed plan one animal at a time, with counts that differ from the
// estimates and cattle that come in any order. It's written from the spec and README.md, and uses
// the program only to get the text.
import random
import ./planning { job_at, planned }
import ./report
import ./stations {
  GroupLine, Lorry, Pen, Station, any_kind, clock, head_per_hour, junctions, made_up, partway,
  tangled, with_homes,
}

// How the real counts compare with the estimates.
type Turnout = as_estimated | top_of_margin | anywhere_below

// The crew goes only by an animal's group. Its muster is for the checks.
data Animal { group: Text, muster: Size }
Animal is Ordered

type Crew {
  station: Station,
  turnout: Turnout,
  rng: random.Rng,
  pens: Map<Text, List<Animal>> = Map(),
  mustered: List<Animal> = [],
  trucked: List<Animal> = [],
  trucks_left: List<Lorry> = [],
  day: Int = 1,
  minute: Int = 0,
  nights: Int = 0,
  gated: Int = 0,
}

fn Crew.new(station: Station, turnout: Turnout, seed: Int) -> Crew {
  var crew = Crew { station, turnout, rng: random.new(seed), trucks_left: station.trucks }
  crew.day = station.now?.0 else 1
  crew.nights = crew.day - 1
  for pen in station.pens { crew.pens[pen.name] = [] }
  for muster in 0..station.musters.size {
    var animals = List<Animal>()
    for group in station.groups.filter(group => group.muster == muster) {
      most = crew.most(group)
      head = match turnout {
        :as_estimated => group.estimate
        :top_of_margin => most
        :anywhere_below => if crew.rng.chance(0.6) { most } else { crew.rng.between(1, most) }
      }

      animals.grow_by(head, Animal { group: group.name, muster })
    }

    crew.mustered.extend(animals)
    crew.bring_in(muster, animals)
  }

  crew
}

// The most that each of a muster's pens may have: its count and margin, and then any that are left
// of the groups and their margin.
fn Crew.pen_limits(self, muster: Size) -> List<Int> {
  pens = @station.musters[muster].map(name => @pen(name))
  if @turnout is :as_estimated { return pens.map(pen => pen.count) }
  var limits = pens.map(pen => min(pen.count + pen.count * @margin(muster) / 100, pen.capacity))
  most = @station.groups.sum(group => if group.muster == muster { @most(group) } else { 0 })
  while limits.sum() < most {
    at = List.filled_by(pens.size, at => limits[at] < pens[at].capacity).find(true)
    limits[at else panic("the muster fits")] += 1
  }

  limits
}

// The pens are taken in any order, so a short herd may leave any of them short, or empty.
fn Crew.bring_in(edit self, muster: Size, take animals: List<Animal>) {
  (pens, limits) = (@station.musters[muster], @pen_limits(muster))
  var order = List.filled_by(pens.size, at => Size(at))
  @rng.shuffle(edit order)
  @rng.shuffle(edit animals)
  for animal in animals {
    at = order.first_where(at => @head_in(pens[at]) < limits[at]) else panic("the muster fits")
    @put(pens[at], animal)
  }
}

fn Crew.margin(self, muster: Size) -> Int {
  if @station.counted.has(muster) { 0 } else { @station.margin }
}

fn Crew.most(self, group: GroupLine) -> Int {
  (group.estimate * (100 + @margin(group.muster))).ceil_div(100)
}

fn Crew.pen(self, name: Str) -> Pen {
  @station.pens.first_where(pen => pen.name == name) else panic("no such pen")
}

fn Crew.group(self, name: Str) -> GroupLine {
  @station.groups.first_where(group => group.name == name) else panic("no such group")
}

fn Crew.head_in(self, pen: Str) -> Int { @pens.get(pen)?.size else panic("no such pen") }

fn Crew.animals_in(self, pen: Str) -> [Animal] { @pens.get(pen) else panic("no such pen") }

fn Crew.places_of(self, group: Str) -> List<Text> {
  @pens.keys().filter(pen => @animals_in(pen).any(animal => animal.group == group))
}

// They came in one muster, or are sorted parts of one group.
fn Crew.is_one_mob(self, animals: [Animal]) -> Bool {
  animals.all(animal => animal.muster == animals[0].muster)
    or animals.all(animal => @family(animal.group) == @family(animals[0].group))
}

fn Crew.put(edit self, pen: Str, animal: Animal) {
  @pens.get_or_insert(pen, []).push(animal)
  expect @head_in(pen) <= @pen(pen).capacity
  expect @pen(pen).is_paddock or @is_one_mob(@animals_in(pen))
}

fn Crew.take_one(edit self, pen: Str) -> Animal? {
  edit animals = @pens.get(pen) else panic("no such pen")
  if animals.is_empty() { none } else { animals.swap_remove(@rng.below(animals.size)) }
}

// Compares what the crew has counted with a printed "730" or "730 (up to 803)".
fn Crew.compare(self, head: Int, printed: Str) {
  numbers = printed.replace(")", "").words().filter_map(word => word.to_int())
  most = numbers[numbers.size - 1]
  match @turnout {
    :as_estimated => expect head == numbers[0]
    :top_of_margin => expect head == most
    :anywhere_below => expect head <= most
  }
}

fn after_colon(line: Str) -> Str { line.cut_last(':').1 else panic("no colon") }

data Leg { places: List<Text>, until: Int? }

// Reads "then A > B, until it holds 60".
fn leg_of(line: Str) -> Leg {
  (route, until) = line.trim().trim_prefix("then ").cut_text(", until it holds ")
  Leg { places: route.split_text(" > ").map(name => "{name}"), until: until?.to_int() }
}

fn Leg.end(self) -> Text { @places[@places.size - 1] }

fn Crew.go_along(self, leg: Leg) {
  for at in 1..leg.places.size {
    (a, b) = (leg.places[at - 1], leg.places[at])
    expect @station.lanes.has((a, b)) or @station.lanes.has((b, a))
    if at + 1 < leg.places.size and not junctions.has(b) {
      expect @head_in(b) == 0 and not @pen(b).is_paddock
    }
  }
}

fn Crew.deliver(edit self, animal: Animal, legs: [Leg]) {
  leg = legs.first_where(leg => leg.until is not some(full) or @head_in(leg.end()) < full)
    else panic("the last leg has no limit")
  @go_along(leg)
  @put(leg.end(), animal)
}

data Exit { name: Text, groups: List<Text>, printed_head: Text, legs: List<Leg> = [] }

fn Crew.pass(edit self, lines: [Str]) -> Int {
  var feeds = List<Leg>(), exits = List<Exit>(), seen = List<Animal>()
  for line in lines {
    if line.contains(":") {
      exits.push(Exit {
        name: line.trim()[..8].trim().lower_ascii(),
        groups: line.trim()[8..].cut(':').0.split_text(", ").map(name => "{name}"),
        printed_head: after_colon(line),
      })
    } else if exits.is_empty() {
      feeds.push(leg_of(line))
    } else {
      exits[exits.size - 1].legs.push(leg_of(line))
    }
  }

  streams =
    ([feeds] + exits.map(exit => exit.legs)).map(legs => Set.of(legs.flat_map(leg => leg.places)))
  for at, stream in streams { expect not streams[..at].any(other => other.has_any(stream)) }
  for feed in feeds {
    expect feed.end() == "gate"
    while @take_one(feed.places[0]) is some(animal) {
      @go_along(feed)
      [exit] =
        exits.filter(exit => exit.groups.has(animal.group)) else panic("an animal needs one way")
      expect exit.name is "left" | "middle" | "right"
      expect exit.legs.all(leg => leg.places[0] == exit.name)
      @deliver(animal, exit.legs)
      seen.push(animal)
    }
  }

  for exit in exits {
    @compare(seen.count(animal => exit.groups.has(animal.group)), exit.printed_head)
  }

  expect @is_one_mob(seen)
  @gated += seen.size
  seen.size
}

fn Crew.walk(edit self, legs: [Leg]) -> Int {
  pen = legs[0].places[0]
  head = @head_in(pen)
  expect legs.all(leg => leg.places[0] == pen)
  while @take_one(pen) is some(animal) { @deliver(animal, legs) }
  head
}

// Young calves count as their mothers' group.
fn Crew.family(self, name: Str) -> Text {
  group = @group(name)
  if group.mothers is some(mothers) and not group.is_weaned { mothers } else { group.name }
}

// Takes the one truck that a line can mean off the list of those to come. `when` is "09:00", or
// "09:00 (1 of 2, room for 30)".
fn Crew.call_truck(edit self, group: Str, day: Int, when: Str) -> Lorry {
  arrivals = @station.trucks.filter(
    truck => truck.group == group and (truck.day, truck.hour * 60) == (day, minute_of(when))
  )
  numbers = when.split_in(ascii_set(" (,)")).filter_map(word => word.to_int())
  truck = if numbers is [nth, count, room] {
    expect count == arrivals.size and room == arrivals[nth - 1].room
    arrivals[nth - 1]
  } else {
    expect arrivals.size == 1
    arrivals[0]
  }

  @trucks_left.remove(@trucks_left.find(truck) else panic("this truck has gone"))
}

// The title is "Load the 09:00 truck with g1, g2: 20".
fn Crew.load(edit self, title: Str, legs: [Leg]) -> Int {
  (when, some(cattle)) = title.trim_prefix("Load the ").cut_text(" with ") else panic("no cattle")
  truck = @call_truck(cattle.cut(':').0.cut(',').0, @day, when)
  expect @minute >= truck.hour * 60
  expect @trucks_left.all(
    other => other.group != truck.group or (other.day, other.hour) >= (truck.day, truck.hour)
  )
  for pen in @places_of(truck.group) {
    expect @animals_in(pen).all(animal => @family(animal.group) == truck.group)
  }

  var head = 0
  for leg in legs {
    expect leg.end() == "ramp"
    while head < truck.room and @take_one(leg.places[0]) is some(animal) {
      @go_along(leg)
      expect @family(animal.group) == truck.group
      @trucked.push(animal)
      head += 1
    }
  }

  expect head == truck.room or @places_of(truck.group).is_empty()
  head
}

fn minute_of(clock: Str) -> Int {
  (clock[..2].to_int() else panic("no hour")) * 60 + (clock[3..5].to_int() else panic("no minute"))
}

// The first line is "  06:00-08:01  Pass 1: ...".
fn Crew.work(edit self, lines: [Str]) {
  (starts, ends, title) = (minute_of(lines[0][2..]), minute_of(lines[0][8..]), lines[0][15..])
  expect max(@minute, 6 * 60) <= starts and ends <= 18 * 60
  expect (@day, starts) >= (@station.now else (1, 0))
  @minute = starts
  head = match title[..4] {
    "Pass" => @pass(lines[1..])
    "Walk" => @walk(lines[1..].map(line => leg_of(line)))
    else => @load(title, lines[1..].map(line => leg_of(line)))
  }

  @compare(head, after_colon(title))
  expect head * 60 <= (ends - starts) * head_per_hour
  @minute = ends
  expect (@pens.values().flat_map(animals => animals) + @trucked).sorted() == @mustered.sorted()
  for group in @station.groups.filter(group => @family(group.name) != group.name) {
    [calves, mothers] = [group.name, @family(group.name)].map(name => {
      @pens.keys().filter(pen => @animals_in(pen).has(Animal { group: name, muster: group.muster }))
    }) else panic("there are two names")

    expect calves.size <= 1 and calves == mothers
  }
}

// A row is "cows  60 (up to 66)  40 in A, 20 (up to 26) in B", or "cows  trucked". Each number
// counts the row's own group, unless it's "among 90 in A", which counts the whole pen.
fn Crew.check_row(self, row: Str) {
  cells = row.split_text("  ").map(cell => cell.trim()).filter(cell => not cell.is_empty())
  places = @places_of(cells[0])
  [name, printed_head, whereabouts] = cells else {
    expect cells[1..] == ["trucked"] and places.is_empty()
    return
  }

  @compare(
    @pens.values().sum(animals => animals.count(animal => animal.group == name)),
    printed_head,
  )
  var listed = List<Str>()
  for part in whereabouts.trim_suffix(", mixed").split_text(", ") {
    (share, pen) = part.cut_text(" in ")
    listed.push(pen else part)
    place = pen else continue
    if share.starts_with("among ") {
      @compare(@head_in(place), share)
    } else if share != "some" {
      @compare(@animals_in(place).count(animal => animal.group == name), share)
    }
  }

  expect places.all(pen => listed.has(pen))
  expect listed == @station.pens.map(pen => pen.name[..]).filter(pen => listed.has(pen))
  if whereabouts.ends_with(", mixed") { return }
  if @turnout is :top_of_margin { expect listed.all(pen => @head_in(pen) > 0) }
  for pen in places {
    expect @animals_in(pen).all(other => @end_together(name, other.group))
  }
}

fn Crew.end_together(self, a: Str, b: Str) -> Bool {
  if @family(a) == @family(b) { return true }
  place = @group(@family(a)).sent_to else return false
  @pen(place).is_paddock and @group(@family(b)).sent_to == place
}

fn Crew.check_table(self, rows: [Str]) {
  expect rows.map(row => row.words().first() else "")
    == Set.of(@station.groups.map(group => group.name)).keys().map(name => name[..])
  for row in rows { @check_row(row) }
}

// Everyone has water, and is where the table says.
fn Crew.spend_night(edit self, title: Str, rows: [Str]) {
  numbers = title.words().filter_map(word => word.trim_suffix(",").to_int())
  expect numbers[0] == @nights + 1
  @nights = numbers[numbers.size - 1]
  @check_table(rows)
  for pen, animals in @pens { expect animals.is_empty() or @pen(pen).has_water }

  // A truck leaves empty only if its cattle have all gone.
  for truck in @trucks_left {
    expect truck.day > @nights or @places_of(truck.group).is_empty()
  }
}

fn Crew.follow(edit self, plan: Str) {
  is_exact = List.filled_by(@station.musters.size, muster => @margin(muster)).sum() == 0
  expect plan.starts_with("Counts are taken as exact.") == is_exact
  title =
    @station.now.map(((day, minute)) => "Now, day {day} at {clock(minute)}") else "At the muster"
  expect plan.lines()[2] == title
  for section in plan.split_text("\n\n") {
    lines = section.lines()
    if lines[0] == title { @check_table(lines[1..]) }
    if lines[0].starts_with("Night") { @spend_night(lines[0], lines[1..]) }
    day = lines[0].strip_prefix("Day ")?.to_int() else continue
    expect day == @nights + 1
    (@day, @minute) = (day, 0)
    var first = 1
    for next in 2..=lines.size {
      if next < lines.size and lines[next].starts_with("   ") { continue }
      @work(lines[first..next])
      first = next
    }
  }

  if @turnout is :as_estimated {
    kept = @mustered.size - @trucked.size
    expect plan.contains("  {@mustered.size} head: {@trucked.size} on trucks, and {kept} in pens")
    expect plan.contains(", with {@gated.with_commas()} head through the gate.")
  }

  expect @nights == @day
  for truck in @trucks_left { expect @places_of(truck.group).is_empty() }

  // Each of those is listed, as in "The truck for g1 on day 2 at 09:00 isn't needed."
  for line in plan.lines().filter(line => line.ends_with(" isn't needed.")) {
    words = line.words().list()
    _ = @call_truck(words[3], words[6].to_int() else panic("no day"), words[8..].join(" "))
  }

  expect @trucks_left.is_empty()
  for pen, animals in @pens {
    for animal in animals {
      if @group(@family(animal.group)).sent_to is some(place) {
        expect pen == place
      } else {
        expect not @pen(pen).is_paddock
      }

      expect @pen(pen).is_paddock or @family(animal.group) == @family(animals[0].group)
    }
  }

  expect @trucked.all(animal => @group(@family(animal.group)).sent_to is none)
}

// Returns false if the program has no plan for the station.
fn try_station(station: Station) -> Bool {
  found = planned(job_at(station), 1000) else return false
  plan = report.write(found.job, found.steps)
  for muster in 0..5 {
    var crew = Crew(station, Turnout.all[min(muster, 2)], muster)
    crew.follow(plan)
  }

  true
}

test "a crew that follows the plan keeps every rule" (seed: u32) { _ = try_station(made_up(seed)) }
test "a crew keeps every rule in tangled yards" (seed: u32) { _ = try_station(tangled(seed)) }

test "a crew keeps every rule when it starts partway through the work" (seed: u32) {
  _ = try_station(partway(seed))
}

test "a crew keeps every rule with trucks that may leave cattle over" (seed: u32) {
  _ = try_station(any_kind(seed))
}

test "a crew keeps every rule with groups that are sent to pens" (seed: u32) {
  _ = try_station(with_homes(seed))
}

test "most made-up stations get a plan, so the crew has plans to follow" {
  expect List.filled_by(100, seed => try_station(made_up(seed))).count(has_plan => has_plan) >= 50
}

test "many tangled stations get a plan" {
  expect List.filled_by(200, seed => try_station(tangled(seed))).count(has_plan => has_plan) >= 100
}

test "many stations with a muster in several pens get a plan" {
  stations = List.filled_by(400, seed => if seed % 2 == 0 { made_up(seed) } else { tangled(seed) })
  spread = stations.filter(station => station.musters[0].size > 1)
  expect spread.count(station => try_station(station)) >= 50
}

test "many stations with a group in several musters get a plan" {
  stations = List.filled_by(400, seed => partway(seed))
  in_parts = stations.filter(
    station => Set.of(station.groups.map(group => group.name)).size < station.groups.size
  )
  expect in_parts.count(station => try_station(station)) >= 200
}

test "many stations with a group that's sent to a pen get a plan" {
  set_time_limit(120s)
  stations = List.filled_by(400, seed => with_homes(seed)).filter(station => station.has_homes())
  expect stations.count(station => try_station(station)) >= 125
}
