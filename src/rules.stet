// The rules that a plan has to keep, as the claims on `replay` state them. They're written from
// SPEC.md and NOTES.md, and call none of the code that checks a plan, so that one slip can't change
// both.
import ./job { Job }
import ./plan { Step }

// The midnight that ends a day. The first day is day 1.
pub spec fn midnight(day: Int) -> Int { day * 24 * 60 }

// At this midnight the first `done` steps are over, and the rest haven't begun.
pub spec fn is_done_by_night(steps: [Step], done: Int, night: Int) -> Bool {
  every at, step in steps {
    if at < done { step.ends < midnight(night) } else { step.starts >= midnight(night) }
  }
}

// The crew does one step at a time, and each within one day's working hours.
pub spec fn keeps_hours(job: Job, steps: [Step]) -> Bool {
  every at, step in steps {
    dawn = midnight(step.starts / (24 * 60))
    0 <= dawn + job.day_starts <= step.starts <= step.ends <= dawn + job.day_ends
      and every earlier in steps[..at] { earlier.ends <= step.starts }
  }
}
