// Looks for needless handling in the plans for made-up stations. It changes a plan in every way
// that would handle cattle less, and expects each of those to break a rule.
import ./job { GroupId, Job }
import ./job_file
import ./obstacles
import ./plan { Step }
import ./replay { replay }
import ./search
import ./stations { any_kind }

fn planned(seed: Int) -> (Job, List<Step>)? {
  job = job_file.parse(any_kind(seed).job_file())
  obstacles.check(job) catch _ { return none }
  steps = try search.find_plan(job, 100)
  expect keeps_every_rule(job, steps)
  (job, steps)
}

fn keeps_every_rule(job: Job, steps: [Step]) -> Bool {
  _ = replay(job, steps, job.top_counts(), job.margin_percent) catch _ { return false }
  _ = replay(job, steps, job.estimates(), 0) catch _ { return false }
  true
}

// Whether a step moves cattle of this family, and no others.
fn moves_only(job: Job, step: Step, family: GroupId) -> Bool {
  groups = match step.work {
    :pass(pass) => pass.groups()
    :walk(walk) => walk.groups
    :load(_) => return false
  }

  groups.all(group => job.family(group) == family)
}

// Tries the plan without every set of a family's moves, since a move and the one that undoes it can
// only be left out together. Returns how many moves there were.
fn check_moves_are_needed(seed: Int) -> Int {
  (job, steps) = planned(seed) else return 0
  var count = 0
  for family in 0..job.groups.size {
    var sets: List<List<Step>> = [[]]
    for step in steps.filter(step => moves_only(job, step, family)) {
      sets.append(sets.map(moves => moves + [step]))
      count += 1
    }

    for moves in sets[1..] {
      expect not keeps_every_rule(job, steps.filter(step => not moves.has(step)))
    }
  }

  count
}

test "no move of sorted cattle could be left out" (seed: u32) { _ = check_moves_are_needed(seed) }

test "the same at enough stations to have many such moves" {
  set_time_limit(120s)
  expect List.filled_by(800, seed => check_moves_are_needed(seed)).sum() >= 500
}
