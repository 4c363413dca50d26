import ./job_file
import ./planner { usual_budget }
import ./planning { has_obstacle, job_at }
import ./stations { any_kind }

// Every exit leads to a third of the pens, and through those to the rest. The gate is too slow for
// any plan to meet the trucks, which the search only learns after a pass or two.
fn hopeless_job(pens: Int, groups: Int) -> Job {
  var text = "pen Yard 1000 water\nlane Yard gate\njunction Back\nlane Yard Back ramp\n"
  for exit in ["left", "middle", "right"] {
    text.add("junction to-{exit}\nlane {exit} to-{exit}\n")
  }

  for pen in 0..pens {
    text.add("pen P{pen} 200 water\nlane to-{["left", "middle", "right"][pen % 3]} P{pen} Back\n")
  }

  text.add("pace gate {3 * groups / 2}\nmuster Yard\n")
  for group in 0..groups {
    text.add("group g{group} 10\ntruck day 1 09:00 takes 10 g{group}\n")
  }

  job_file.parse(text)
}

test "the length of a search that finds nothing goes by its budget, and not by the yards" {
  set_time_limit(120s)
  job = hopeless_job(each(12, 60), each(9, 12))
  budget = 40_000
  tactic = each(Tactic.shortest_routes, Tactic.detours)
  var search = Search { catalog: Catalog(job), allowance: Allowance { budget }, tactic }
  search.run(job)
  expect search.best is none
  expect search.judged <= 20 * budget
  expect search.layouts_tried <= 200 * budget
}

test "a search that's given a limit on its ticks stops soon after it" {
  job = hopeless_job(12, 9)
  var search = Search(job, Allowance { budget: usual_budget, ticks: 1_000_000 })
  search.run(job)
  expect 1_000_000 < search.ticks(job) < 1_100_000
}

test "a search that pauses goes on just as it would have" (seed: u32) {
  job = job_at(any_kind(seed))
  if has_obstacle(job) { return }
  allowance = Allowance { budget: 1000 }
  var paused = Search(job, allowance), unbroken = Search(job, allowance)
  paused.run(job, patience: 1)
  paused.run(job)
  unbroken.run(job)
  expect (paused.judged, paused.best_steps()) == (unbroken.judged, unbroken.best_steps())
}
