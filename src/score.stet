// What makes one plan better than another.
//
// Handling is counted at two times. A search adds it up as it takes each step, and `score_of` works
// it out for a whole plan, which may have been tidied since. They count a walk alike. For a pass,
// `score_of` has the replay's exact head, and a search only has `foreseen_pass_handling`.
import ./job { Job, day_of }
import ./mobs { Mob }
import ./plan { Step }
import ./replay { Replays, check_plan, planner_bug }

// The most important comes first, and lower is better.
pub data Score { handling: Int, days: Int, truck_wait: Int }
pub Score is Ordered

// A walk is easier on cattle than the gate, so each head counts for a quarter. The rest stands for
// setting the gates, without which a plan would shuffle small mobs all day to save one short pass.
// The head are those at the top of the margin.
pub fn walk_handling(head: Size) -> Int { head / 4 + 20 }

// The estimated head in a pass of this mob, if it has `head` left at the top of the margin. This
// takes it that trucks have had as many of the mob by the estimates as at the top. That's exact
// unless they took from several parts, since a truck that finds fewer in one takes more of the
// next.
pub fn foreseen_pass_handling(mob: Mob, head: Int) -> Int {
  already_trucked = mob.most - head
  max(mob.estimate - already_trucked, 0)
}

// The score of a whole plan, which has to keep every rule.
pub fn score_of(job: Job, steps: [Step]) -> Score {
  Replays { expected, most } = check_plan(job, steps) catch breach { planner_bug(breach) }
  var score = Score {
    handling: 0,
    days: day_of(steps.last()?.ends else job.begins()),
    truck_wait: 0,
  }

  for at, step in steps {
    match step.work {
      :pass(pass) => score.handling += pass.feeds.sum(route => expected[at].stock.heads[route[0]])
      :walk(walk) => score.handling += walk_handling(most[at].stock.heads[walk.routes[0][0]])
      :load(load) => score.truck_wait += step.starts - job.trucks[load.truck].arrives
    }
  }

  score
}
