// Gives each step of a plan the earliest time that the rules allow, keeping their order.
import ./job { Job, Time, day_of, time_at }
import ./plan { Step, Work }
import ./stage { Stage }

data Task { work: Work, minutes: Int }

fn earliest_start(job: Job, work: Work) -> Time {
  if work is :load(load) { job.trucks[load.truck].arrives } else { 0 }
}

fn back_to_back(job: Job, tasks: [Task], from: Time) -> List<Step> {
  var steps = List<Step>()
  for task in tasks {
    starts = max(steps.last()?.ends else from, earliest_start(job, task.work))
    steps.push(Step { starts, ends: starts + task.minutes, work: task.work })
  }

  steps
}

// Puts tasks that no night may come between on the first day that has their trucks, or on the next
// if they don't fit.
fn on_one_day(job: Job, tasks: [Task], free_from: Time) -> List<Step> {
  var day = day_of(free_from)
  for task in tasks { day = max(day, day_of(earliest_start(job, task.work))) }
  steps = back_to_back(job, tasks, max(free_from, time_at(day, job.day_starts)))
  if steps.all(step => step.ends <= time_at(day, job.day_ends)) { return steps }
  back_to_back(job, tasks, time_at(day + 1, job.day_starts))
}

fn has_cattle_in_dry_pen(job: Job, stage: Stage) -> Bool {
  for at, place in job.yards.places {
    if place.is_dry_pen() and stage.stock.heads[at] > 0 { return true }
  }

  false
}

// If any times for this work keep every rule, these do. It's for the replay to say whether they do.
pub fn timetable(job: Job, works: [Work]) -> List<Step> {
  var stage = Stage.at_muster(job, job.top_counts(), job.margin_percent)
  var steps = List<Step>(), waiting = List<Task>()
  for at, work in works {
    waiting.push(Task { work, minutes: stage.run(job, work) })
    if has_cattle_in_dry_pen(job, stage) and at + 1 < works.size { continue }
    steps.append(on_one_day(job, waiting, steps.last()?.ends else job.begins()))
    waiting.clear()
  }

  steps
}
