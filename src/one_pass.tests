import ./job_file
import ./plan { Work }
import ./planning { outline, replayed }
import ./stations { for_one_pass }

// Finds the plan and checks it. Returns each step's day and kind, and the places where its routes
// end, or for a load where they begin.
fn one_pass(text: Str, tries: Int = 10_000) -> List<Text>? {
  job = job_file.parse(text)
  plan = replayed(job, try find_one_pass(job, tries))
  plan.steps.map(step => "{day_of(step.starts)} {work_text(job, step.work)}")
}

fn work_text(job: Job, work: Work) -> Text {
  match work {
    :pass(pass) => "pass "
      + pass.ways
        .map(way => {
          way.routes.map(route => job.yards.places[route[route.size - 1]].name).join(" ")
        })
        .join(" | ")
    :load(load) => "load " + load.routes.map(route => job.yards.places[route[0]].name).join(" ")
    :walk(_) => panic("there are no walks")
  }
}

const two_pens = """
  pen Yard 100 water
  pen A 50 water
  pen B 30 water
  lane Yard gate
  lane left A ramp
  lane right B
  muster Yard
  group a 40
  group b 30

  """

test "the search for one pass gives up when its tries run out" {
  expect one_pass(two_pens) == ["1 pass A | B"]
  expect one_pass(two_pens, 3) is none
}

test "one pass can't finish more lots than ways, or two mobs that have to move" {
  more = two_pens + "pen C 30 water\npen D 30 water\nlane middle C D\n"
  expect one_pass(more + "group c 1") is not none
  expect one_pass(more + "group c 1\ngroup d 1") is none
  expect one_pass(more + "muster D\ngroup c 1 to C") is none
}

test "a truck may have to clear a pen first, even on a later day" {
  day = each(1, 3)
  expect one_pass(two_pens + "muster A\ngroup c 9\ntruck day {day} 09:00 takes 9 c")
    == ["{day} load A", "{day} pass A | B"]
}

test "the pass waits for a day that has time for it" {
  expect one_pass(two_pens + "now day 1 17:55") == ["2 pass A | B"]
}

test "a way may join the rest of its group, if there's room" {
  expect one_pass(two_pens + "muster A\ngroup a 10") == ["1 pass A | B"]
  expect one_pass(two_pens + "muster A\ngroup a 11") is none
}

test "a dry pen is filled last, if the truck couldn't empty it otherwise" {
  job = two_pens
    .replace("pen A 50 water", "pen A 25 water\npen Dry 40\njunction J")
    .replace("lane left A ramp", "lane left J A\nlane J ramp\njunction K\nlane J K Dry")
  expect one_pass(job + "truck day 1 09:00 takes 15 a") == ["1 pass A Dry | B", "1 load Dry A"]
  expect one_pass(job + "truck day 1 09:00 takes 14 a") is none
}

test "no group is left in the way of another's truck" {
  job = two_pens.replace("lane left A ramp", "lane left A B ramp\npen C 30 water\nlane B C")
  expect one_pass(job + "truck day 1 09:00 takes 40 a") == ["1 pass A | C", "1 load A"]
}

test "young calves aren't spread over pens" {
  job = two_pens.replace("pen A 50 water", "pen A 30 water\npen C 30 water\nlane A C")
  expect one_pass(job) == ["1 pass C A | B"]
  expect one_pass(job.replace("group a 40", "group a 30\ngroup calves 10 mothers a")) is none
}

test "a sorted mob may take the pass" {
  job = "pen Dry 50\npen A 50 water\nlane Dry gate\nlane left A\nmuster Dry\ngroup a 50"
  expect one_pass(job) == ["1 pass A"]
}

// The rest go through the whole planner, which only runs this search if its others fall short.

test "the order of the lanes doesn't cost a pass" {
  set_time_limit(120s)
  var lanes: List<Text> = ["Holding gate", "middle M B", "right C Back", "L D Back", "M E Back"]
  lanes.insert(each(1, 5), "left L A Back Holding")
  job = """
    margin 10%
    pen Holding 1250
    pen A 600 water
    pen B 300 water
    pen C 300 water
    pen D 300 water
    pen E 100 water
    junction L
    junction M
    junction Back
    lane {lanes.join("\nlane ")}
    muster Holding
    group steers 387
    group cows 583
    group bulls 28
    """
  expect outline(job) == ["1 06:00 pass bulls | cows | steers"]
}

test "two groups get their pass, though the lanes offer many ways to block each other" {
  job = """
    pen Holding 270 water
    pen A 30 water
    pen B 50 water
    pen C 80 water
    pen D 50 water
    pen E 80 water
    junction L
    junction M
    junction R
    junction Back
    lane Holding gate
    lane left L A
    lane middle M B Back
    lane right R C Back
    lane L D Back
    lane M E Back
    muster Holding
    group steers 120
    group heifers 150
    """
  expect outline(job) == ["1 06:00 pass heifers | steers"]
}

fn check_one_pass(seed: Int) {
  text = for_one_pass(seed).job_file().replace("pace gate 20", "pace gate 400")
  steps = outline(text, 3000) else panic("no plan at station {seed}")
  expect steps.filter(step => not step.contains(" load ")) is [only] and only.contains(" pass ")
}

test "a job that one pass can finish gets that and no walks" (seed: u32) { check_one_pass(seed) }

test "a thousand jobs that one pass can finish all get that and no walks" {
  set_time_limit(120s)
  for seed in 0..1000 { check_one_pass(seed) }
}
