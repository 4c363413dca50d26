import ./job { clock_text }
import ./job_file
import ./plan { Way }

// Reads routes such as "A Back B, A Back C".
fn routes(job: Job, text: Str) -> List<Route> {
  text.split(',').map(route => route.words().map(name => job.yards.find(name) else panic("a typo")))
}

// Reads a step such as "1 walk A B", "2 load A ramp" or "1 pass A gate / left B", which begins with
// its day. A pass has one way, and a load is for the first truck.
fn step_of(job: Job, line: Str) -> Step {
  starts = time_at(line[..1].to_int() else panic("no day"), job.day_starts)
  (text, way) = line[7..].cut('/')
  first = routes(job, text)
  work: Work = match line[2..6] {
    "walk" => :walk(Walk { groups: [], routes: first })
    "load" => :load(Load { truck: 0, routes: first })
    else => {
      rest = routes(job, way else panic("no way"))
      :pass(Pass { feeds: first, ways: [Way { exit: rest[0][0], groups: [], routes: rest }] })
    }
  }

  Step { starts, ends: starts, work }
}

fn routes_text(job: Job, listed: [Route]) -> Text {
  listed.map(route => job.yards.route_text(route).replace(" >", "")).join(", ")
}

// Tidies a plan that keeps every rule, and returns its steps with their times.
fn tidied(text: Str, lines: [Str]) -> List<Text> {
  job = job_file.parse(text)
  steps = refit_all(job, lines.map(line => step_of(job, line)))
  expect steps.size == lines.size
  tidy(job, steps).map(step => {
    work = match step.work {
      :pass(pass) => "pass {routes_text(job, pass.feeds)} / {routes_text(job, pass.ways[0].routes)}"
      :walk(walk) => "walk {routes_text(job, walk.routes)}"
      :load(load) => "load {routes_text(job, load.routes)}"
    }

    "{day_of(step.starts)} {clock_text(step.starts)} {work}"
  })
}

// Walks take a minute a head.
const four_pens = """
  pace walk 60
  pen A 100 water
  pen B 100 water
  pen Dry 100
  pen Small 20 water
  junction J
  lane A J B
  lane Dry J Small
  lane gate J ramp
  lane left B

  """

test "a move is left out, unless it's to water or out of the way" {
  expect tidied(four_pens + "muster A\ngroup a 10", ["1 walk A J B"]) == []
  expect tidied(four_pens + "muster A\ngroup a 10", ["1 pass A J gate / left B"]) == []
  expect tidied(four_pens + "muster A\ngroup a 10\nmuster Dry\ngroup b 50", [
    "1 walk A J Small", "1 walk Dry J A",
  ]) == ["1 06:00 walk A J Small", "1 06:10 walk Dry J A"]
}

test "moves that are only needed because of each other go together" {
  job = four_pens + "muster A\ngroup a 30\ntruck day 1 09:00 takes 30 a"
  expect tidied(job, [
    "1 walk A J Small, A J Dry",
    "1 walk Dry J A",
    "1 walk Small J A",
    "1 load A J ramp",
  ]) == ["1 09:00 load A J ramp"]
}

test "later steps start sooner, and lose the routes that nobody would take" {
  job = four_pens + "muster A\ngroup a 10\nmuster Dry\ngroup a 15"
  expect tidied(job, ["1 walk A J Small", "1 walk Dry J Small, Dry J B"])
    == ["1 06:00 walk Dry J Small"]
}

test "a later step no longer takes calves that have stayed behind" {
  job = four_pens + "muster A\ngroup cows 9\ngroup calves 9 mothers cows\nmuster Dry\ngroup cows 9"
  expect tidied(job, ["1 walk A J Dry", "1 walk Dry J B"]) == ["1 06:00 walk Dry J B"]
}

test "a truck loads cattle from where they were, if it can reach them there" {
  job = four_pens + "pen Far 50 water\nlane Far A\nmuster Far\ngroup a 10\n"
  truck = "truck day 1 09:00 takes 10 a"
  expect tidied(job + truck, ["1 walk Far A J B", "1 load B J ramp"])
    == ["1 09:00 load Far A J ramp"]
  expect tidied(job + "muster Dry\ngroup b 30\n" + truck, [
    "1 walk Far A J B", "1 walk Dry J A", "1 load B J ramp",
  ]) == ["1 06:00 walk Far A J B", "1 06:10 walk Dry J A", "1 09:00 load B J ramp"]
}
