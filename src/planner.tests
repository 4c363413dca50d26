import random
import ./job { Pace }
import ./job_file
import ./planning { Planned, job_at, outline, planned }
import ./samples { roomy, spare_pen, three_pens }
import ./splits
import ./stations { Station, any_kind, made_up, tangled, with_homes }

test "a herd that's already sorted needs no steps" { expect outline(roomy() + "group a 100") == [] }

test "the largest groups come off first, and the smallest are walked aside to make room" {
  herd = "group a 20\ngroup b 400\ngroup c 20\ngroup d 360\n"
  expect outline(roomy() + herd) is none
  expect outline(roomy() + spare_pen + herd)
    == ["1 06:00 pass a, c | b | d", "1 08:00 walk a, c", "1 08:02 pass a | c"]
}

test "a truck frees a pen for the next pass" {
  herd = "group a 400\ngroup b 360\ngroup c 20\ngroup d 20\n"
  expect outline(roomy() + herd + "truck day 1 12:00 takes 400 a")
    == ["1 06:00 pass a | b | c, d", "1 08:00 walk c, d", "1 12:00 load a", "1 13:20 pass c | d"]
}

test "a group in a dry pen is walked to water, unless its truck comes that day" {
  yards = three_pens("600 water", "600", "1") + "group a 200\ngroup b 100\n"
  expect outline(yards) == ["1 06:00 pass a | b", "1 06:45 walk b"]
  expect outline(yards + "truck day 1 15:00 takes 200 a")
    == ["1 06:00 pass a | b", "1 15:00 load a"]
}

test "work that doesn't fit in a day waits for the next" {
  herd = "group a 300\ngroup b 300\ngroup c 100\ngroup d 100\nhours 06:00 08:20\n"
  expect outline(roomy() + spare_pen + herd)
    == ["1 06:00 pass a | b | c, d", "1 08:00 walk c, d", "2 06:00 pass c | d"]
}

test "the crew waits for a truck that's far in the future" {
  expect outline(roomy() + "group a 10\ntruck day 1000000 03:00 takes 10 a")
    == ["1000000 06:00 load a"]
}

test "a group that no pen holds is spread over two, unless it has young calves" {
  yards = """
    pen Yard 300
    pen A 100 water
    pen B 100 water
    pen C 50 water
    lane gate Yard
    lane left A B
    lane right C
    muster Yard
    group bulls 10

    """
  expect outline(yards + "group cows 200") == ["1 06:00 pass bulls | cows"]
  expect outline(yards + "group cows 120\ngroup calves 80 mothers cows") is none
}

type Head = Size where 1 <= it <= 100
type Counts = List<Head> where 2 <= it.size <= 7

// Every pen holds the whole herd, and has its own lanes to the gate and from each exit.
fn open_yards(pens: Int, counts: Counts) -> Job {
  var text = "pace gate 5000\n"
  for pen in 0..pens {
    text.add("pen P{pen} 700 water\nlane gate P{pen} left\nlane middle P{pen} right\n")
  }

  text.add("muster P0\n")
  for group, count in counts { text.add("group g{group} {count}\n") }
  job_file.parse(text)
}

// The last pass needs a pen for each group, and one more to draw from.
test "one spare pen is needed, and is enough for the least handling" (counts: Counts) {
  expect find_plan(open_yards(counts.size, counts), 100) is none
  job = open_yards(counts.size + 1, counts)
  plan = planned(job, 1000) else panic("there's a plan")
  handling = plan.steps.sum(step => {
    :pass(pass) = step.work else panic("nothing needs walking")
    pass.groups().sum(group => counts[group])
  })

  expect handling == splits.least_handling(job.estimates())
}

test "a day can go on walks alone, ahead of a pass that takes all of the next" {
  herd = "group a 200\ngroup b 200\ngroup c 190\ngroup d 190\npace walk 100\nhours 06:00 10:00\n"
  yards = three_pens("200 water", "200 water", "400 water") + spare_pen
  expect outline(yards + herd + "pace gate 200", usual_budget)
    == ["1 06:00 pass a | b | c, d", "2 06:00 walk c, d", "3 06:00 pass c | d"]
}

// With water everywhere and no trucks, the crew can stop for the night after any step. So a plan
// can be spread over more days, as long as each of its steps fits in one.
test "a job that has a plan still has one if its days are as short as the longest step" {
  var shortened = 0
  for seed in 0..60 {
    var station = if seed % 2 == 0 { made_up(seed) } else { tangled(seed) }
    station.trucks.clear()
    for edit pen in station.pens { pen.has_water = true }
    var job = job_file.parse(station.job_file() + "\nhours 00:00 23:59")
    job.pace = Pace { gate: 600, walk: 20 }
    plan = planned(job, 100) else continue
    job.day_ends = plan.steps.map(step => step.ends - step.starts).max() else continue
    _ = planned(job, 3000) else panic("no plan at station {seed}")
    shortened += 1
  }

  expect shortened >= 25
}

test "a mob takes the long way round, if the short cut is another stream's only lane" {
  job = """
    pen Holding 2000 water
    pen A 2000 water
    pen B 2000 water
    junction Forcing
    junction Race
    junction Lane
    lane Holding Forcing Race gate
    lane left Lane A
    lane right B
    muster Holding
    group a 900
    group b 900

    """
  expect outline(job) == ["1 06:00 pass a | b"]
  expect outline(job + "lane Holding Lane gate") == ["1 06:00 pass a | b"]
}

// Each stream of the one pass has a lane of its own, so there's a plan. Other lanes then join
// those at random, and all are listed in any order.
fn yards_with_short_cuts(seed: Int) -> Text {
  var rng = random.new(seed), lanes = List<Text>(), junctions = List<Text>()
  for (start, end) in [("Yard", "gate"), ("left", "A"), ("middle", "B"), ("right", "River")] {
    own = List.filled_by(rng.between(1, 3), at => "{start}{at}")
    lanes.push("lane {start} {own.join(" ")} {end}\n")
    junctions.extend(own)
  }

  places = junctions + ["Yard", "A", "B", "River", "gate", "left", "middle", "right"]
  for _ in 0..rng.between(1, 8) {
    (from, to) = (junctions[rng.below(junctions.size)], places[rng.below(places.size)])
    if from != to { lanes.push("lane {from} {to}\n") }
  }

  rng.shuffle(edit lanes)
  "pen Yard 90\npen A 30 water\npen B 20 water\npaddock River 40 water\n"
    + junctions.map(name => "junction {name}\n").join("")
    + lanes.join("")
}

test "no extra lanes lose a plan, or add to its handling" (seed: u32) {
  herd = "muster Yard\ngroup a 30\ngroup b 20\ngroup c 40 to River"
  expect outline(yards_with_short_cuts(seed) + herd, usual_budget) == ["1 06:00 pass a | b | c"]
}

test "an hour's work with no truck to wait for ends on the first day" {
  set_time_limit(120s)
  job = """
    pen P0 178 water
    pen P1 507 water
    pen P3 287 water
    pen P4 240 water
    pen P5 672 water
    pen P6 278 water
    pen P7 767 water
    junction J1
    junction J2
    lane P4 P3 P1 J1 P0 middle
    lane P7 P1 gate
    lane P3 P6 P5 J2
    lane J1 left J2
    muster P0 29 P5 131 P4 38
    group bulls 9
    group cows 135
    group strays 7
    group steers 47
    muster P7 counted
    group strays 10
    """
  steps = outline(job, usual_budget) else panic("there's a plan")
  expect steps.filter(step => not step.starts_with("1 ")) == []
}

// Each pen is between one of the exits and the back lane. Those with water are listed first.
fn side_by_side(watered: [Int], dry: [Int], herd: [Int]) -> Text {
  var text = "pen Holding {herd.sum()} water\n"
  for name in ["J0", "J1", "J2", "Back"] { text.add("junction {name}\n") }
  text.add("lane Holding Back gate\nlane left J0\nlane middle J1\nlane right J2\n")
  for at, room in watered {
    text.add("pen W{at} {room} water\nlane J{(at + 1) % 3} W{at} Back\n")
  }

  for at, room in dry {
    text.add("pen D{at} {room}\nlane J{(at + 1) % 3} D{at} Back\n")
  }

  text.add("muster Holding\n")
  for at, head in herd { text.add("group g{at} {head}\n") }
  text
}

// The day that a plan ends, its head through the gate and its number of steps.
fn summary(text: Str) -> (Int, Int, Int)? {
  plan = try planned(job_file.parse(text), 30_000)
  (plan.last_day(), plan.gated().0, plan.steps.size)
}

test "spare dry pens add nothing to an easy job" {
  set_time_limit(120s)
  five = side_by_side(List.filled(9, 500), List.filled(each(3, 6, 12), 120), List.filled(5, 100))
  expect summary(five) == (1, 800, 2)
}

test "spare dry pens add nothing to a job of two thousand head" {
  set_time_limit(120s)
  herd = [55, 111, 166, 222, 277, 333, 388, 444]
  expect summary(side_by_side(List.filled(11, 600), List.filled(8, 200), herd)) == (1, 3714, 4)
}

// The head through the gate, and what README.md counts for each walk.
fn handling_in(plan: Planned) -> Int {
  var handling = plan.gated().0
  for at, step in plan.steps {
    :walk(walk) = step.work else continue
    handling += plan.most[at].stock.heads[walk.routes[0][0]] / 4 + 20
  }

  handling
}

fn ticks_for(job: Job) -> Int { attempt(job, Search(job, Allowance { budget: 1000 })).ticks }

// Returns false if the job has no plan without its dry pens. With `may_be_slow`, a better plan may
// be missed if the job takes longer to search without them than with them.
fn check_dry_pens_do_no_harm(without: Str, with_dry: Str, may_be_slow: Bool = false) -> Bool {
  (fewer, job) = (job_file.parse(without), job_file.parse(with_dry))
  plain = planned(fewer, 1000) else return false
  plan = planned(job, 1000) else panic("the dry pens have lost the plan")

  // A dry pen may open a route for walks in place of such a pass, whatever they count for.
  if plain.steps.any(step => step.work is :pass(pass) and pass.ways.size == 1) { return true }
  expect handling_in(plan) <= handling_in(plain)
    or (may_be_slow and ticks_for(fewer) > max(ticks_for(job) * 3 / 4, trifling_ticks))
  true
}

fn check_without_dry_pens(station: Station, may_be_slow: Bool = false) -> Bool {
  mustered = station.musters.flat_map(pens => pens)
  spare = station.pens.filter(pen => not pen.has_water and not mustered.has(pen.name))
  var fewer = copy station
  fewer.pens.retain(pen => not spare.has(pen))
  fewer.lanes.retain(((a, b)) => spare.all(pen => pen.name != a and pen.name != b))
  not spare.is_empty()
    and check_dry_pens_do_no_harm(fewer.job_file(), station.job_file(), may_be_slow)
}

test "a job's empty dry pens cost it no plan, and no handling that there was time to save" (
  seed: u32,
) {
  _ = check_without_dry_pens(with_homes(seed), may_be_slow: true)
}

test "empty dry pens add no handling at all at 600 made-up stations" {
  set_time_limit(120s)
  stations = List.filled_by(600, seed => any_kind(seed))
  expect stations.count(station => check_without_dry_pens(station)) >= 150
}

test "a tight job that needs the usual budget for it gets no more handling from its dry pens" {
  set_time_limit(120s)
  job = job_at(with_homes(29))
  fewer = Job { ..job, yards: job.yards.without(job.empty_dry_pens()) }
  plan = planned(job, usual_budget) else panic("there's a plan")
  plain = planned(fewer, usual_budget) else panic("there's a plan")
  expect handling_in(plan) <= handling_in(plain)
}

test "dry pens add no handling in roomy yards, however many there are" (seed: u32) {
  var rng = random.new(seed)
  herd = List.filled_by(rng.between(4, 6), _ => rng.between(30, 200))
  watered = List.filled_by(herd.size + rng.between(1, 4), _ => rng.between(200, 900))
  dry = List.filled_by(rng.between(1, 12), _ => rng.between(50, 250))
  _ = check_dry_pens_do_no_harm(side_by_side(watered, [], herd), side_by_side(watered, dry, herd))
}

test "dry pens that cattle have to go through are used as lanes" {
  set_time_limit(120s)
  var job = side_by_side(List.filled(9, 500), List.filled(12, 120), List.filled(5, 100))
  for at, exit in ["left", "middle", "right"] {
    job = job.replace("lane {exit} J{at}", "pen Race{at} 100\nlane {exit} Race{at} J{at}")
  }

  expect summary(job) == (1, 800, 2)
}

test "a pass sends each group on through its dry pen to the water" {
  var job = "pen Holding 300\nlane Holding gate\nmuster Holding\n"
  for at, exit in ["left", "middle", "right"] {
    job.add(
      "pen Wet{at} 500 water\npen Dry{at} 100\nlane {exit} Dry{at} Wet{at}\ngroup g{at} 100\n"
    )
  }

  expect outline(job) == ["1 06:00 pass g0 | g1 | g2"]
}
