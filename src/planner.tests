import random
import ./job { GroupId, Pace, day_of }
import ./job_file
import ./mobs { Catalog }
import ./moves { Breadth }
import ./planning { Planned, every_order, has_obstacle, job_at, outline, planned, replayed }
import ./splits
import ./yards { Kind }
import ./stations { GroupLine, Station, any_kind, for_one_pass, made_up, tangled, with_homes }
import ./stage { Stage }

// Each exit leads to one pen, and a back lane joins them to the ramp and the mustering yard.
fn three_pens(a: Str, b: Str, c: Str) -> Text {
  """
    pen Yard 1000 water
    pen A {a}
    pen B {b}
    pen C {c}
    junction Back
    lane gate Yard Back ramp
    lane left A Back
    lane middle B Back
    lane right C Back
    muster Yard

    """
}

fn roomy() -> Text { three_pens("600 water", "600 water", "600 water") }

test "a herd that's already sorted needs no steps" { expect outline(roomy() + "group a 100") == [] }

// A pen that cattle can only be walked to.
const spare_pen = "pen Spare 600 water\nlane Spare Back\n"

test "the largest groups come off first, and the smallest are walked aside to make room" {
  herd = "group a 20\ngroup b 400\ngroup c 20\ngroup d 360\n"
  expect outline(roomy() + herd) is none
  expect outline(roomy() + spare_pen + herd)
    == ["1 06:00 pass a, c | b | d", "1 08:00 walk a, c", "1 08:02 pass a | c"]
}

test "a truck frees a pen for the next pass" {
  herd = "group a 400\ngroup b 360\ngroup c 20\ngroup d 20\n"
  expect outline(roomy() + herd + "truck day 1 12:00 takes 400 a")
    == ["1 06:00 pass a | b | c, d", "1 08:00 walk c, d", "1 12:00 load a", "1 13:20 pass c | d"]
}

test "a group in a dry pen is walked to water, unless its truck comes that day" {
  yards = three_pens("600 water", "600", "1") + "group a 200\ngroup b 100\n"
  expect outline(yards) == ["1 06:00 pass a | b", "1 06:45 walk b"]
  expect outline(yards + "truck day 1 15:00 takes 200 a")
    == ["1 06:00 pass a | b", "1 15:00 load a"]
}

test "work that doesn't fit in a day waits for the next" {
  herd = "group a 300\ngroup b 300\ngroup c 100\ngroup d 100\nhours 06:00 08:20\n"
  expect outline(roomy() + spare_pen + herd)
    == ["1 06:00 pass a | b | c, d", "1 08:00 walk c, d", "2 06:00 pass c | d"]
}

test "the crew waits for a truck that's far in the future" {
  expect outline(roomy() + "group a 10\ntruck day 1000000 03:00 takes 10 a")
    == ["1000000 06:00 load a"]
}

test "a group that no pen holds is spread over two, unless it has young calves" {
  yards = """
    pen Yard 300
    pen A 100 water
    pen B 100 water
    pen C 50 water
    lane gate Yard
    lane left A B
    lane right C
    muster Yard
    group bulls 10

    """
  expect outline(yards + "group cows 200") == ["1 06:00 pass bulls | cows"]
  expect outline(yards + "group cows 120\ngroup calves 80 mothers cows") is none
}

type Head = Size where 1 <= it <= 100
type Counts = List<Head> where 2 <= it.size <= 7

// Every pen holds the whole herd, and has its own lanes to the gate and from each exit.
fn open_yards(pens: Int, counts: Counts) -> Job {
  var text = "pace gate 5000\n"
  for pen in 0..pens {
    text.add("pen P{pen} 700 water\nlane gate P{pen} left\nlane middle P{pen} right\n")
  }

  text.add("muster P0\n")
  for group, count in counts { text.add("group g{group} {count}\n") }
  job_file.parse(text)
}

// The last pass needs a pen for each group, and one more to draw from.
test "one spare pen is needed, and is enough for the least handling" (counts: Counts) {
  expect find_plan(open_yards(counts.size, counts), 100) is none
  job = open_yards(counts.size + 1, counts)
  plan = planned(job, 1000) else panic("there's a plan")
  handling = plan.steps.sum(step => {
    :pass(pass) = step.work else panic("nothing needs walking")
    pass.groups().sum(group => counts[group])
  })

  expect handling == splits.least_handling(job.estimates())
}

test "a day can go on walks alone, ahead of a pass that takes all of the next" {
  herd = "group a 200\ngroup b 200\ngroup c 190\ngroup d 190\npace walk 100\nhours 06:00 10:00\n"
  yards = three_pens("200 water", "200 water", "400 water") + spare_pen
  expect outline(yards + herd + "pace gate 200", usual_budget)
    == ["1 06:00 pass a | b | c, d", "2 06:00 walk c, d", "3 06:00 pass c | d"]
}

// With water everywhere and no trucks, the crew can stop for the night after any step. So a plan
// can be spread over more days, as long as each of its steps fits in one.
test "a job that has a plan still has one if its days are as short as the longest step" {
  var shortened = 0
  for seed in 0..60 {
    var station = if seed % 2 == 0 { made_up(seed) } else { tangled(seed) }
    station.trucks.clear()
    for edit pen in station.pens { pen.has_water = true }
    var job = job_file.parse(station.job_file() + "\nhours 00:00 23:59")
    job.pace = Pace { gate: 600, walk: 20 }
    plan = planned(job, 100) else continue
    job.day_ends = plan.steps.map(step => step.ends - step.starts).max() else continue
    _ = planned(job, 3000) else panic("no plan at station {seed}")
    shortened += 1
  }

  expect shortened >= 25
}

test "a mob takes the long way round, if the short cut is another stream's only lane" {
  job = """
    pen Holding 2000 water
    pen A 2000 water
    pen B 2000 water
    junction Forcing
    junction Race
    junction Lane
    lane Holding Forcing Race gate
    lane left Lane A
    lane right B
    muster Holding
    group a 900
    group b 900

    """
  expect outline(job) == ["1 06:00 pass a | b"]
  expect outline(job + "lane Holding Lane gate") == ["1 06:00 pass a | b"]
}

// Each stream of the one pass has a lane of its own, so there's a plan. Other lanes then join
// those at random, and all are listed in any order.
fn yards_with_short_cuts(seed: Int) -> Text {
  var rng = random.new(seed), lanes = List<Text>(), junctions = List<Text>()
  for (start, end) in [("Yard", "gate"), ("left", "A"), ("middle", "B"), ("right", "River")] {
    own = List.filled_by(rng.between(1, 3), at => "{start}{at}")
    lanes.push("lane {start} {own.join(" ")} {end}\n")
    junctions.extend(own)
  }

  places = junctions + ["Yard", "A", "B", "River", "gate", "left", "middle", "right"]
  for _ in 0..rng.between(1, 8) {
    (from, to) = (junctions[rng.below(junctions.size)], places[rng.below(places.size)])
    if from != to { lanes.push("lane {from} {to}\n") }
  }

  rng.shuffle(edit lanes)
  "pen Yard 90\npen A 30 water\npen B 20 water\npaddock River 40 water\n"
    + junctions.map(name => "junction {name}\n").join("")
    + lanes.join("")
}

test "no extra lanes lose a plan, or add to its handling" (seed: u32) {
  herd = "muster Yard\ngroup a 30\ngroup b 20\ngroup c 40 to River"
  expect outline(yards_with_short_cuts(seed) + herd, usual_budget) == ["1 06:00 pass a | b | c"]
}

test "work begins now, or when the hours next start" {
  herd = roomy() + "group a 200\ngroup b 200\n"
  expect outline(herd + "now day 3 05:15") == ["3 06:00 pass a | b"]
  expect outline(herd + "now day 3 17:00") == ["3 17:00 pass a | b"]
  expect outline(herd + "now day 3 {each("17:01", "18:00", "23:59")}") == ["4 06:00 pass a | b"]
}

test "a truck that came earlier that day is waiting" {
  expect outline(roomy() + "group a 10\ntruck day 2 07:00 takes 10 a\nnow day 2 10:30")
    == ["2 10:30 load a"]
}

test "cattle that are already in their paddock stay there" {
  yards = roomy() + "paddock River 90 water\nlane Back River\n"
  expect outline(yards + "group a 50 to River\nmuster River\ngroup b 40 to River")
    == ["1 06:00 walk a"]
}

test "a truck waits until all of its group's parts are sorted" {
  herd = "group a 20\ngroup b 20\n{spare_pen}muster Spare\ngroup a 100\n"
  expect outline(roomy() + herd + "truck day 1 06:00 takes 50 a")
    == ["1 06:00 pass a | b", "1 06:06 load a"]
}

test "parts are left where they are, unless pens or water are short" {
  parts = "pen A 100 water\npen B 100 water\nlane A B\nmuster A\ngroup a 40\nmuster B\ngroup a 30\n"
  expect outline(parts) == []
  expect outline(parts + "pen C 50\nlane C B\nmuster C\ngroup b 50")
    == ["1 06:00 walk a", "1 06:01 walk b"]
}

// A and B have water and cattle, and C is dry.
fn with_cows_in_c(in_c: Str) -> Text {
  """
    pen A 60 water
    pen B 60 water
    pen C 60
    lane A C B
    muster A
    group cows 20
    group calves 20 mothers cows
    muster B
    group cows 20
    group calves 20 mothers cows
    muster C
    {in_c}
    """
}

test "a part may be spread over pens that have young calves, unless it has some of its own" {
  expect outline(with_cows_in_c("group cows 40")) == ["1 06:00 walk cows"]
  expect outline(with_cows_in_c("group cows 10\ngroup calves 10 mothers cows"))
    == ["1 06:00 walk cows, calves"]
  expect outline(with_cows_in_c("group cows 20\ngroup calves 20 mothers cows")) is none
}

test "mobs of several groups never join, even if they are bound for one paddock" {
  mobs = "pen A 99 water\npen B 99\npaddock P 99 water\nlane A B\nlane gate A P\n"
  herd = "group a 10 to P\ngroup b 10 to P\n"
  expect outline("{mobs}muster A\n{herd}muster B\n{herd}")
    == ["1 06:00 walk a, b", "1 06:01 walk a, b"]
  job = job_file.parse("{mobs}muster A\n{herd}muster B\n{herd}")
  var catalog = Catalog(job)
  breadth = Breadth { splits: 9, pennings: 9, layouts: 9 }
  expect State.at_muster(job, catalog).walks(job, edit catalog, job.musters[1].pens[0], breadth)
    == []
}

// The yards as a crew would write them down. Each pen of one group is a muster of its own, and any
// other mob is one muster. Returns none if a mob of several groups is partly in its paddock, since
// the stage doesn't say which cattle went.
fn written_down(take station: Station, job: Job, stage: Stage) -> Station? {
  listed = replace(edit station.groups, [])
  station.musters.clear()
  var mobs = List<List<GroupId>>(), unplaced = stage.on_hand
  for kind in [Kind.pen, Kind.paddock] {
    for edit pen in station.pens {
      at = job.yards.find(pen.name) else panic("it's the same station")
      held = stage.groups[at]
      if job.yards.places[at].kind != kind or held.is_empty() { continue }
      pen.count = stage.stock.heads[at]
      if kind is :pen and held.size > 1 and mobs.find(held) is some(muster) {
        station.musters[muster].push(pen.name)
        continue
      }

      for group in held {
        estimate = if held.size == 1 { pen.count } else { unplaced[group] }
        if estimate == 0 or estimate > unplaced[group] { return none }
        unplaced[group] -= estimate
        var part = GroupLine { ..listed[group], estimate, muster: mobs.size }
        if part.is_weaned { (part.mothers, part.is_weaned) = (none, false) }
        station.groups.push(part)
      }

      mobs.push(held)
      station.musters.push([pen.name])
    }
  }

  station
}

test "a plan that's stopped after any step can be planned again from there" {
  set_time_limit(120s)
  var stops = 0
  for seed in 0..200 {
    var station = if seed % 2 == 0 { made_up(seed) } else { tangled(seed) }
    station.margin = 0
    plan = planned(job_at(station), 100) else continue
    var trucks =
      station.trucks.sorted_by(truck => (truck.day, truck.hour)).map(truck => some(truck))
    for done, step in plan.steps {
      if step.work is :load(load) { trucks[load.truck] = none }
      var stopped = written_down(station, plan.job, plan.expected[done + 1]) else continue
      stopped.now = (day_of(step.ends), step.ends % (24 * 60))
      stopped.trucks = trucks.filter_map(truck => truck)
      stopped.trucks.retain(truck => stopped.groups.any(group => group.name == truck.group))
      expect planned(job_at(stopped), 3000) is not none
      stops += 1
    }
  }

  expect stops >= 500
}

test "tidying adds no day to a plan, and no head through the gate" (seed: u32) {
  job = job_at(any_kind(seed))
  if has_obstacle(job) { return }
  var search = Search(job, Allowance { budget: 100 })
  search.run(job)
  found = search.best_steps() else return
  (before, after) = (replayed(job, found), replayed(job, tidy(job, found)))
  expect after.last_day() <= before.last_day()
  expect after.gated().0 <= before.gated().0 and after.gated().1 <= before.gated().1
}

test "two groups swap pens by way of a third" {
  yards = "pen A 9 water\npen B 9 water\njunction J\nlane A J B\n"
  herd = "muster A\ngroup a 8 to B\nmuster B\ngroup b 4 to A\n"
  expect outline(yards + herd) is none
  expect outline(yards + herd + "pen C 9\nlane C J")
    == ["1 06:00 walk b", "1 06:01 walk a", "1 06:02 walk b"]
}

test "a group leaves its pen to let others through, and goes back" {
  yards = "pen A 9 water\npen B 9 water\npen Aside 5\nlane A B ramp\nlane B Aside\n"
  herd = "muster A\ngroup a 9\nmuster B\ngroup b 5 to B\ntruck day 2 09:00 takes 9 a"
  expect outline(yards + herd) == ["2 06:00 walk b", "2 09:00 load a", "2 09:02 walk b"]
}

test "a group that's spread over many pens is walked to one of them" {
  pens = List.filled_by(30, at => "P{at}")
  yards = "junction J\n" + pens.map(pen => "pen {pen} 300 water\nlane {pen} J\n").join("")
  expect outline(yards + "muster {pens.join(" 10 ")} 10\ngroup a 300 to P7", 100)?.size == 29
}

// The plan for the first job is one for the second too.
test "a job still has a plan if its groups are sent to the pens where they'd have ended anyway" {
  set_time_limit(120s)
  var sent = 0
  for seed in 0..300 {
    var job = job_at(any_kind(seed))
    plan = planned(job, 100) else continue
    end = plan.most[plan.steps.size]
    for group in 0..job.groups.size {
      cows = job.family(group)
      [place] = end.places_of(cows) else continue
      if job.trucks.any(truck => truck.group == cows) { continue }
      job.groups[group].sent_to = place
      sent += Int(job.yards.places[place].kind is :pen)
    }

    _ = planned(job, 3000) else panic("no plan at station {seed}")
  }

  expect sent >= 175
}

test "a row of pens is filled from the far end" {
  yards = roomy() + "pen D 600 water\npen E 600 water\nlane A D E\n"
  herd = "group a 300 to A\ngroup d 200 to D\ngroup e 100 to E\n"
  expect outline(yards + herd) == ["1 06:00 pass a | d | e", "1 07:30 walk d", "1 07:36 walk a"]
}

// There are four pens besides the rows, so few groups can wait for their turn.
test "three long rows are too, though that isn't the order with the least handling" {
  set_time_limit(120s)
  var yards = "pace gate 600\npen Yard 2000 water\njunction Back\nlane gate Yard Back\n", herd = ""
  for row, exit in ["left", "middle", "right"] {
    yards.add("junction J{row}\npen S{row} 1200 water\nlane {exit} J{row} S{row} Back J{row}\n")
  }

  for at in 0..15 {
    ahead = if at < 3 { "J{at}" } else { "P{at - 3}" }
    yards.add("pen P{at} 300 water\nlane {ahead} P{at}\n")
    herd.add("group g{at} {170 - 9 * at} to P{at}\n")
  }

  expect outline("{yards}muster Yard\n{herd}") is not none
}

test "an hour's work with no truck to wait for ends on the first day" {
  set_time_limit(120s)
  job = """
    pen P0 178 water
    pen P1 507 water
    pen P3 287 water
    pen P4 240 water
    pen P5 672 water
    pen P6 278 water
    pen P7 767 water
    junction J1
    junction J2
    lane P4 P3 P1 J1 P0 middle
    lane P7 P1 gate
    lane P3 P6 P5 J2
    lane J1 left J2
    muster P0 29 P5 131 P4 38
    group bulls 9
    group cows 135
    group strays 7
    group steers 47
    muster P7 counted
    group strays 10
    """
  steps = outline(job, usual_budget) else panic("there's a plan")
  expect steps.filter(step => not step.starts_with("1 ")) == []
}

fn steers_in_three_pens(truck_room: Int) -> Text {
  """
    pen Dry 100
    pen Wet 100 water
    pen Trough 100 water
    junction Lane
    lane Dry Lane Wet
    lane Trough Lane ramp
    muster Dry 56 Wet 55 Trough 18
    group steers 129
    truck day 1 09:00 takes {truck_room} steers
    """
}

test "no cattle are walked just so that a dry pen is the emptiest" {
  expect outline(steers_in_three_pens(79)) == ["1 09:00 load steers"]
}

// A pen of steers. Its lane goes to an earlier pen, or to the ramp's if there's no such pen.
data SteerPen { head: Head, has_water: Bool, behind: Size }

// The order in which a truck empties the pens, if it always takes the first of these that it can.
fn loading_order(pens: [SteerPen], wanted: [Size]) -> List<Size> {
  var order = List<Size>()
  while wanted.first_where(at => {
    not order.has(at) and (pens[at].behind >= at or order.has(pens[at].behind))
  }) is some(next) {
    order.push(next)
  }

  order
}

fn empties_dry_pens(pens: [SteerPen], order: [Size], room: Int) -> Bool {
  last_dry = order.find_last_where(at => not pens[at].has_water) else return true
  order[..last_dry + 1].sum(at => pens[at].head) <= room
}

test "a load is the whole plan if any order empties the dry pens, and is emptiest first if that does" {
  set_time_limit(120s)
  var reordered = 0
  for seed in 0..600 {
    var rng = random.new(seed)
    pens = List.filled_by(rng.between(2, 5), _ => SteerPen {
      head: rng.between(1, 100),
      has_water: rng.chance(0.6),
      behind: rng.below(8),
    })

    total = pens.sum(pen => pen.head)
    room = rng.between(1, total)
    var text = "junction Lane\nlane Lane ramp\n", muster = "muster"
    for at, pen in pens {
      text.add("pen P{at} 100 {if pen.has_water { "water" } else { "" }}\n")
      text.add("lane P{at} {if pen.behind < at { "P{pen.behind}" } else { "Lane" }}\n")
      muster.add(" P{at} {pen.head}")
    }

    listed = List.filled_by(pens.size, at => Size(at))
    orders = every_order(listed).map(wanted => loading_order(pens, wanted))
    if not orders.any(order => empties_dry_pens(pens, order, room)) { continue }
    job = job_file.parse("{text}{muster}\ngroup a {total}\ntruck day 1 09:00 takes {room} a")
    steps = find_plan(job, 3000) else panic("no plan at station {seed}")
    [step] = steps else panic("needless moves at station {seed}")
    :load(load) = step.work else panic("the truck needs a load")
    by_size = listed.sorted_by(at => pens[at].head)
    usual = loading_order(pens, by_size)
    if empties_dry_pens(pens, usual, room) {
      expect load.routes.map(route => job.yards.places[route[0]].name) == usual.map(at => "P{at}")
    } else {
      reordered += 1
    }
  }

  expect reordered >= 40
}

test "the order of the lanes doesn't cost a pass" {
  set_time_limit(120s)
  var lanes: List<Text> = ["Holding gate", "middle M B", "right C Back", "L D Back", "M E Back"]
  lanes.insert(each(1, 5), "left L A Back Holding")
  job = """
    margin 10%
    pen Holding 1250
    pen A 600 water
    pen B 300 water
    pen C 300 water
    pen D 300 water
    pen E 100 water
    junction L
    junction M
    junction Back
    lane {lanes.join("\nlane ")}
    muster Holding
    group steers 387
    group cows 583
    group bulls 28
    """
  expect outline(job) == ["1 06:00 pass bulls | cows | steers"]
}

test "two groups get their pass, though the lanes offer many ways to block each other" {
  job = """
    pen Holding 270 water
    pen A 30 water
    pen B 50 water
    pen C 80 water
    pen D 50 water
    pen E 80 water
    junction L
    junction M
    junction R
    junction Back
    lane Holding gate
    lane left L A
    lane middle M B Back
    lane right R C Back
    lane L D Back
    lane M E Back
    muster Holding
    group steers 120
    group heifers 150
    """
  expect outline(job) == ["1 06:00 pass heifers | steers"]
}

fn check_one_pass(seed: Int) {
  text = for_one_pass(seed).job_file().replace("pace gate 20", "pace gate 400")
  steps = outline(text, 3000) else panic("no plan at station {seed}")
  expect steps.filter(step => not step.contains(" load ")) is [only] and only.contains(" pass ")
}

test "a job that one pass can finish gets that and no walks" (seed: u32) { check_one_pass(seed) }

test "the same at enough stations to have many that are hard" {
  set_time_limit(120s)
  for seed in 0..1000 { check_one_pass(seed) }
}

// Each pen is between one of the exits and the back lane. Those with water are listed first.
fn side_by_side(watered: [Int], dry: [Int], herd: [Int]) -> Text {
  var text = "pen Holding {herd.sum()} water\n"
  for name in ["J0", "J1", "J2", "Back"] { text.add("junction {name}\n") }
  text.add("lane Holding Back gate\nlane left J0\nlane middle J1\nlane right J2\n")
  for at, room in watered {
    text.add("pen W{at} {room} water\nlane J{(at + 1) % 3} W{at} Back\n")
  }

  for at, room in dry {
    text.add("pen D{at} {room}\nlane J{(at + 1) % 3} D{at} Back\n")
  }

  text.add("muster Holding\n")
  for at, head in herd { text.add("group g{at} {head}\n") }
  text
}

// The day that a plan ends, its head through the gate and its number of steps.
fn summary(text: Str) -> (Int, Int, Int)? {
  plan = try planned(job_file.parse(text), 30_000)
  (plan.last_day(), plan.gated().0, plan.steps.size)
}

test "spare dry pens add nothing to an easy job" {
  set_time_limit(120s)
  five = side_by_side(List.filled(9, 500), List.filled(each(3, 6, 12), 120), List.filled(5, 100))
  expect summary(five) == (1, 800, 2)
}

test "the same with two thousand head" {
  set_time_limit(120s)
  herd = [55, 111, 166, 222, 277, 333, 388, 444]
  expect summary(side_by_side(List.filled(11, 600), List.filled(8, 200), herd)) == (1, 3714, 4)
}

// The head through the gate, and what README.md counts for each walk.
fn handling_in(plan: Planned) -> Int {
  var handling = plan.gated().0
  for at, step in plan.steps {
    :walk(walk) = step.work else continue
    handling += plan.most[at].stock.heads[walk.routes[0][0]] / 4 + 20
  }

  handling
}

fn ticks_for(job: Job) -> Int { attempt(job, Search(job, Allowance { budget: 1000 })).ticks }

// Returns false if the job has no plan without its dry pens. With `may_be_slow`, a better plan may
// be missed if the job takes longer to search without them than with them.
fn check_dry_pens_do_no_harm(without: Str, with_dry: Str, may_be_slow: Bool = false) -> Bool {
  (fewer, job) = (job_file.parse(without), job_file.parse(with_dry))
  plain = planned(fewer, 1000) else return false
  plan = planned(job, 1000) else panic("the dry pens have lost the plan")

  // A dry pen may open a route for walks in place of such a pass, whatever they count for.
  if plain.steps.any(step => step.work is :pass(pass) and pass.ways.size == 1) { return true }
  expect handling_in(plan) <= handling_in(plain)
    or (may_be_slow and ticks_for(fewer) > max(ticks_for(job) * 3 / 4, trifling_ticks))
  true
}

fn check_without_dry_pens(station: Station, may_be_slow: Bool = false) -> Bool {
  mustered = station.musters.flat_map(pens => pens)
  spare = station.pens.filter(pen => not pen.has_water and not mustered.has(pen.name))
  var fewer = copy station
  fewer.pens.retain(pen => not spare.has(pen))
  fewer.lanes.retain(((a, b)) => spare.all(pen => pen.name != a and pen.name != b))
  not spare.is_empty()
    and check_dry_pens_do_no_harm(fewer.job_file(), station.job_file(), may_be_slow)
}

test "a job's empty dry pens cost it no plan, and no handling that there was time to save" (
  seed: u32,
) {
  _ = check_without_dry_pens(with_homes(seed), may_be_slow: true)
}

test "they add no handling at all at these stations" {
  set_time_limit(120s)
  stations = List.filled_by(600, seed => any_kind(seed))
  expect stations.count(station => check_without_dry_pens(station)) >= 150
}

test "a tight job that needs the usual budget for it gets no more handling from its dry pens" {
  set_time_limit(120s)
  job = job_at(with_homes(29))
  fewer = Job { ..job, yards: job.yards.without(job.empty_dry_pens()) }
  plan = planned(job, usual_budget) else panic("there's a plan")
  plain = planned(fewer, usual_budget) else panic("there's a plan")
  expect handling_in(plan) <= handling_in(plain)
}

test "dry pens add no handling in roomy yards, however many there are" (seed: u32) {
  var rng = random.new(seed)
  herd = List.filled_by(rng.between(4, 6), _ => rng.between(30, 200))
  watered = List.filled_by(herd.size + rng.between(1, 4), _ => rng.between(200, 900))
  dry = List.filled_by(rng.between(1, 12), _ => rng.between(50, 250))
  _ = check_dry_pens_do_no_harm(side_by_side(watered, [], herd), side_by_side(watered, dry, herd))
}

test "dry pens that cattle have to go through are used as lanes" {
  set_time_limit(120s)
  var job = side_by_side(List.filled(9, 500), List.filled(12, 120), List.filled(5, 100))
  for at, exit in ["left", "middle", "right"] {
    job = job.replace("lane {exit} J{at}", "pen Race{at} 100\nlane {exit} Race{at} J{at}")
  }

  expect summary(job) == (1, 800, 2)
}

test "a pass sends each group on through its dry pen to the water" {
  var job = "pen Holding 300\nlane Holding gate\nmuster Holding\n"
  for at, exit in ["left", "middle", "right"] {
    job.add(
      "pen Wet{at} 500 water\npen Dry{at} 100\nlane {exit} Dry{at} Wet{at}\ngroup g{at} 100\n"
    )
  }

  expect outline(job) == ["1 06:00 pass g0 | g1 | g2"]
}
