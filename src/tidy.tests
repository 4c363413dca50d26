import ./job { clock_text }
import ./job_file
import ./planning { has_obstacle, job_at, replayed }
import ./samples { routes }
import ./search { Allowance, Search }
import ./stations { any_kind }
import ./yards { Route }

// Reads a step such as "walk A B", "load A ramp" or "pass A gate / left B". A pass has one way, and
// a load is for the first truck.
fn sketch_of(job: Job, line: Str) -> Sketch {
  (text, way) = line[5..].cut('/')
  first = routes(text, job)
  match line[..4] {
    "walk" => :walk(first)
    "load" => :load(Load { truck: 0, routes: first })
    else => :one_way_pass(first, routes(way else panic("no way"), job))
  }
}

fn routes_text(job: Job, listed: [Route]) -> Text {
  listed.map(route => job.yards.route_text(route).replace(" >", "")).join(", ")
}

// Tidies a plan that keeps every rule, and returns its steps with their times.
fn tidied(text: Str, lines: [Str]) -> List<Text> {
  job = job_file.parse(text)
  steps = refit(job, lines.map(line => sketch_of(job, line)))
  expect steps.size == lines.size
  tidy(job, steps).map(step => {
    work = match step.work {
      :pass(pass) => "pass {routes_text(job, pass.feeds)} / {routes_text(job, pass.ways[0].routes)}"
      :walk(walk) => "walk {routes_text(job, walk.routes)}"
      :load(load) => "load {routes_text(job, load.routes)}"
    }

    "{day_of(step.starts)} {clock_text(step.starts)} {work}"
  })
}

// Walks take a minute a head.
const four_pens = """
  pace walk 60
  pen A 100 water
  pen B 100 water
  pen Dry 100
  pen Small 20 water
  junction J
  lane A J B
  lane Dry J Small
  lane gate J ramp
  lane left B

  """

test "a move is left out, unless it's to water or out of the way" {
  expect tidied(four_pens + "muster A\ngroup a 10", ["walk A J B"]) == []
  expect tidied(four_pens + "muster A\ngroup a 10", ["pass A J gate / left B"]) == []
  expect tidied(four_pens + "muster A\ngroup a 10\nmuster Dry\ngroup b 50", [
    "walk A J Small", "walk Dry J A",
  ]) == ["1 06:00 walk A J Small", "1 06:10 walk Dry J A"]
}

test "moves that are only needed because of each other go together" {
  job = four_pens + "muster A\ngroup a 30\ntruck day 1 09:00 takes 30 a"
  expect tidied(job, ["walk A J Small, A J Dry", "walk Dry J A", "walk Small J A", "load A J ramp"])
    == ["1 09:00 load A J ramp"]
}

test "later steps start sooner, and lose the routes that nobody would take" {
  job = four_pens + "muster A\ngroup a 10\nmuster Dry\ngroup a 15"
  expect tidied(job, ["walk A J Small", "walk Dry J Small, Dry J B"])
    == ["1 06:00 walk Dry J Small"]
}

test "a later step no longer takes calves that have stayed behind" {
  job = four_pens + "muster A\ngroup cows 9\ngroup calves 9 mothers cows\nmuster Dry\ngroup cows 9"
  expect tidied(job, ["walk A J Dry", "walk Dry J B"]) == ["1 06:00 walk Dry J B"]
}

test "a truck loads cattle from where they were, if it can reach them there" {
  job = four_pens + "pen Far 50 water\nlane Far A\nmuster Far\ngroup a 10\n"
  truck = "truck day 1 09:00 takes 10 a"
  expect tidied(job + truck, ["walk Far A J B", "load B J ramp"]) == ["1 09:00 load Far A J ramp"]
  expect tidied(job + "muster Dry\ngroup b 30\n" + truck, [
    "walk Far A J B", "walk Dry J A", "load B J ramp",
  ]) == ["1 06:00 walk Far A J B", "1 06:10 walk Dry J A", "1 09:00 load B J ramp"]
}

test "a truck loads a dry pen first if that saves a move, and otherwise the emptiest" {
  job = four_pens + "muster Dry 50 A 20\ngroup a 70\n"
  plan = ["load A J ramp, Dry J ramp", "walk Dry J B"]
  expect tidied(job + "truck day 1 09:00 takes 50 a", plan) == ["1 09:00 load Dry J ramp, A J ramp"]
  expect tidied(job + "truck day 1 09:00 takes 49 a", plan)
    == ["1 09:00 load A J ramp, Dry J ramp", "1 09:10 walk Dry J B"]
}

test "loading dry pens first can save several moves at once" {
  job = four_pens + "pen Far 50\nlane Far J\nmuster Dry 30 Far 30 A 25 B 25\ngroup a 110\n"
  plan = ["load A J ramp, B J ramp, Dry J ramp, Far J ramp", "walk Dry J A", "walk Far J A"]
  expect tidied(job + "truck day 1 09:00 takes 60 a", plan)
    == ["1 09:00 load Dry J ramp, Far J ramp, A J ramp, B J ramp"]
}

test "a load from a dry pen first goes back to the usual order, if that needs no more steps" {
  job = job_file.parse(four_pens + "muster Dry 50 A 20\ngroup a 70\ntruck day 1 09:00 takes 49 a")
  walk = sketch_of(job, "walk Dry J B")
  dry_first = refit(job, [:rerouted_load(0, :dry_first), walk])
  usual = refit(job, [sketch_of(job, "load A J ramp, Dry J ramp"), walk])
  expect dry_first[1].ends < usual[1].ends
  expect tidy(job, dry_first) == usual
}

test "a pass becomes a walk from each of its pens, and those that can stay do" {
  pass = ["pass Dry J gate, A J gate / left B"]
  herd = "muster Dry 10 A 20\ngroup a 30\n"
  expect tidied(four_pens + herd, pass) == ["1 06:00 walk Dry J B"]
  expect tidied(four_pens.replace("A 100 water", "A 100") + herd, pass)
    == ["1 06:00 walk Dry J B", "1 06:10 walk A J B"]
}

test "walks hold back later steps, even to the next morning, but add no day" {
  job = four_pens
    + "pen Far 50 water\npaddock River 50 water\nlane Far River\n"
    + "muster Dry\ngroup a 100\nmuster Far\ngroup b 30 to River\n"
  pass = "pass Dry J gate / left B"
  expect tidied(job, [pass, "walk Far River"]) == ["1 06:00 walk Dry J B", "1 07:40 walk Far River"]
  short_days = job + "hours 06:00 08:00\n"
  expect tidied(short_days, [pass, "walk Far River"])
    == ["1 06:00 pass Dry J gate / left B", "1 06:15 walk Far River"]
  expect tidied(short_days + "muster A\ngroup c 5\ntruck day 2 06:00 takes 5 c", [
    pass,
    "walk Far River",
    "load A J ramp",
  ]) == ["1 06:00 walk Dry J B", "2 06:00 walk Far River", "2 06:30 load A J ramp"]
}

test "a pass stays if walks would miss a truck" {
  job = four_pens + "hours 06:00 07:45\nmuster Dry\ngroup a 100\nmuster A\ngroup b 50\n"
  expect tidied(job + "truck day 1 06:00 takes 50 b", ["pass Dry J gate / left B", "load A J ramp"])
    == ["1 06:00 pass Dry J gate / left B", "1 06:15 load A J ramp"]
}

test "walks share out the pass's pens by which of them each can reach" {
  job = """
    pen A 10
    pen B 10
    pen C 10 water
    pen D 10 water
    lane A gate B
    lane C left D
    lane B C A D
    muster A 10 B 10
    group a 20
    """
  expect tidied(job, ["pass A gate, B gate / left C, left D"])
    == ["1 06:00 walk A D", "1 06:01 walk B C"]
}

// Forty dry pens, and two with water. From the gate Far is in front of Near, and on foot it's
// behind.
fn forty_pens(settings: Str) -> List<Text> {
  pens = List.filled_by(40, at => "M{at}")
  job = "{settings}\npen Near 200 water\npen Far 200 water\njunction J\nlane gate J Near Far left\n"
    + pens.map(pen => "pen {pen} 10\nlane {pen} J\n").join("")
    + "muster {pens.join(" 10 ")} 10\ngroup a 400"
  feeds = pens.map(pen => "{pen} J gate").join(", ")
  tidied(job, ["pass {feeds} / left Far Near, left Far"])
}

test "walks from many pens fill the farthest first" {
  walks = forty_pens("")
  expect walks.size == 40
  expect walks[19..21] == ["1 06:19 walk M19 J Near Far", "1 06:20 walk M20 J Near"]
}

test "the search for walks from many pens gives up if there's no time for them" {
  expect forty_pens("pace walk 10") is [pass] and pass.starts_with("1 06:00 pass")
}

test "tidying adds no day to a plan, and no head through the gate" (seed: u32) {
  job = job_at(any_kind(seed))
  if has_obstacle(job) { return }
  var search = Search(job, Allowance { budget: 100 })
  search.run(job)
  found = search.best_steps() else return
  (before, after) = (replayed(job, found), replayed(job, tidy(job, found)))
  expect after.last_day() <= before.last_day()
  expect after.gated().0 <= before.gated().0 and after.gated().1 <= before.gated().1
}
