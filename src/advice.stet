// Tells the crew what would give a plan to a job that the search gave up on.
import ./job { Job, time_at }
import ./job_file
import ./obstacles { check }
import ./planner
import ./replay { planner_bug }
import ./report

table Remedy   | advice: Str {
  no_margin    | "a margin of 0%"
  water        | "water in every pen"
  longer_days  | "longer hours"
  later_trucks | "every truck a day later"
  larger_pens  | "pens twice the size"
}

fn Remedy.apply(self, take job: Job) -> Job {
  match self {
    :no_margin => job.margin_percent = 0
    :water => for edit place in job.yards.places {
      place.has_water = place.has_water or place.kind is :pen
    }
    :longer_days => (job.day_starts, job.day_ends) = (0, 23 * 60 + 59)
    :later_trucks => for edit truck in job.trucks { truck.arrives += time_at(2, 0) }
    :larger_pens => for edit place in job.yards.places {
      if place.kind is :pen { place.capacity *= 2 }
    }
  }

  job
}

// Whether the crew would be given a plan, if they wrote this job in a file.
fn gets_plan(job: Job, budget: Int) -> Bool {
  if not job_file.has_numbers_in_range(job) { return false }
  check(job) catch _ { return false }
  steps = planner.find_plan(job, budget) else return false
  _ = report.write(job, steps) catch breach { planner_bug(breach) }
  true
}

// Advice is only given once the changed job has been through all that a real one goes through.
fn Remedy.helps(self, job: Job, budget: Int) -> Bool {
  claim if result {
    any report.write(eased, _) returned _ {
      eased == @apply(job) and job_file.has_numbers_in_range(eased) and check(eased) returned _
    }
  }

  eased = @apply(copy job)
  eased != job and gets_plan(eased, budget)
}

// The changes to a job, each by itself, that give it a plan. Each is tried with this budget.
pub fn remedies(job: Job, budget: Int) -> List<Text> {
  claim every advice in result {
    any Remedy.helps(remedy, tried, _) returned true { tried == job and advice == remedy.advice }
  }

  Remedy.all.filter(remedy => remedy.helps(job, budget)).map(remedy => "{remedy.advice}")
}
