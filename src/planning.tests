// Plans jobs for the other tests, and replays every plan that it gives them.
import ./job { Job, clock_text, day_of }
import ./job_file
import ./obstacles
import ./plan { Step }
import ./planner { find_plan }
import ./replay { replay }
import ./stage { Stage }
import ./stations { Station }

// A plan that keeps every rule, and its stages by the estimates and at the top of the margin.
pub data Planned { job: Job, steps: List<Step>, expected: List<Stage>, most: List<Stage> }

// Fails if the plan breaks a rule. It doesn't call `check_plan`, so that a replay which was dropped
// from there would still be made here.
pub fn replayed(job: Job, steps: [Step]) -> Planned {
  most = replay(job, steps, job.top_counts(), job.margin_percent)
  expected = replay(job, steps, job.estimates(), 0)
  Planned { job, steps: copy steps, expected, most }
}

pub fn job_at(station: Station) -> Job { job_file.parse(station.job_file()) }

pub fn has_obstacle(job: Job) -> Bool {
  obstacles.check(job) catch _ { return true }
  false
}

// Returns none if the command would refuse the job, for an obstacle or after a search.
pub fn planned(job: Job, budget: Int) -> Planned? {
  if has_obstacle(job) { return none }
  replayed(job, try find_plan(job, budget))
}

pub fn Planned.last_day(self) -> Int { day_of(@steps.last()?.ends else @job.begins()) }

// The head through the gate, by the estimates and at most.
pub fn Planned.gated(self) -> (Int, Int) {
  var expected = 0, most = 0
  for at, step in @steps {
    :pass(pass) = step.work else continue
    expected += pass.feeds.sum(route => @expected[at].stock.heads[route[0]])
    most += pass.feeds.sum(route => @most[at].stock.heads[route[0]])
  }

  (expected, most)
}

// A line for each step of a job's plan, such as "1 06:00 pass a | b". It looks for no obstacles, so
// none means that the search itself found nothing.
pub fn outline(text: Str, budget: Int = 30_000) -> List<Text>? {
  job = job_file.parse(text)
  replayed(job, try find_plan(job, budget)).steps.map(step => {
    work = match step.work {
      :pass(pass) =>
        "pass " + pass.ways.map(way => job.group_names(way.groups)).sorted().join(" | ")
      :walk(walk) => "walk " + job.group_names(walk.groups)
      :load(load) => "load " + job.groups[job.trucks[load.truck].group].name
    }

    "{day_of(step.starts)} {clock_text(step.starts)} {work}"
  })
}

// For the models that try everything.
pub fn every_order(items: [Size]) -> List<List<Size>> {
  if items.is_empty() { return [[]] }
  items.flat_map(first => {
    every_order(items.filter(item => item != first)).map(rest => [first] + rest)
  })
}
