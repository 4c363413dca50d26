// Decides which searches a job gets, in what order and for how long.
//
// An attempt at a job is up to four searches. Whatever they find is tidied.
//   1. A beam search by the shortest routes.
//   2. A beam search with detours, in case one stream is in another's way.
//   3. A beam search that may load dry pens first, if a truck could leave cattle in one.
//   4. A search for one pass and no walks, unless the plan has the least handling already.
//
// Dry pens that fit a mob well can crowd those with water out of a beam. So `find_plan` makes up to
// three attempts: in the job's own yards, without their empty dry pens, and with those as mere
// lanes. It stops at a plan that can't be beaten, and otherwise keeps the best.
//
// Three counts say how long all this takes.
//   - The budget is how many partial plans a beam search may judge. Each attempt gets the job's
//     whole budget, and gives a share of it to searches 2 and 3.
//   - Patience is a share of the budget too. If the job's first search has no plan by then, it
//     pauses while the other two attempts get a short early turn.
//   - Ticks stand for time, which the budget doesn't, since a partial plan takes longer in larger
//     yards. A search that may well add nothing only gets a share of the ticks taken so far.
import ./job { Job }
import ./moves { State }
import ./obstacles
import ./one_pass { find_one_pass }
import ./outlook { outlook }
import ./plan { Step }
import ./score { Score, score_of }
import ./search { Allowance, Search, Tactic }
import ./tidy { tidy }
import ./yards { Yards }

// The budget at an `--effort` of 1.
pub const usual_budget = 300_000

// How many tries search 4 gets, for each partial plan in the budget. README.md gives the limit that
// this comes to.
const tries_per_plan = 4

// A few milliseconds' worth, which isn't worth denying to any search.
const trifling_ticks = 300_000

// The first two are shares of the budget. `dry_pens_first` is a share of its own attempt's ticks so
// far, and the rest are shares of the first attempt's.
table Share      | times: Int | over: Int {
  patience       | 1          | 8   // a search that dry pens spoil is slow to give up
  follow_up      | 1          | 8   // searches 2 and 3, as the shortest routes usually do
  dry_pens_first | 1          | 8   // search 3, if there's a plan already
  early_turn     | 1          | 4   // the second attempt, during the pause
  late_turn      | 3          | 4   // the second attempt, once there's a plan
  as_lanes       | 1          | 16  // the third attempt, at either turn
}

fn Share.of(self, amount: Int) -> Int { amount * @times / @over }

// What an attempt has found, and the ticks that its beam searches took.
data Attempt { steps: List<Step>?, ticks: Int }

type Planner {
  job: read Job,
  budget: Int,
  best_case: Score,  // no plan for the job can do better, in any yards
}

pub fn find_plan(job: Job, budget: Int) -> List<Step>? {
  var first = Search(job, Allowance { budget })

  // There's no outlook if the first day's trucks can't all be loaded, and so there's no plan.
  start = try outlook(job, first.catalog, State.at_muster(job, first.catalog))
  planner = Planner { job, budget, best_case: start.best_case }

  first.run(job, patience: Share.patience.of(budget))
  if not first.is_spent {
    ticks = first.ticks(job)
    early = planner.avoid_dry_pens(Share.early_turn.of(ticks), Share.as_lanes.of(ticks))
    if planner.is_unbeatable(early) { return early }
  }

  Attempt { steps, ticks } = attempt(job, first)
  if planner.is_unbeatable(steps) { return steps }
  late_ticks = if steps is none { Int.max_value() } else { Share.late_turn.of(ticks) }
  better(job, steps, planner.avoid_dry_pens(late_ticks, Share.as_lanes.of(ticks)))
}

// Whether this is a plan, and none could have less handling or take fewer days.
fn Planner.is_unbeatable(self, found: List<Step>?) -> Bool {
  score = score_of(@job, found else return false)
  score.handling <= @best_case.handling and score.days <= @best_case.days
}

// The second and third attempts. Cattle may have to go through some of the pens that the second
// does without, which is what the third is for.
fn Planner.avoid_dry_pens(self, ticks_without: Int, ticks_as_lanes: Int) -> List<Step>? {
  spare = @job.empty_dry_pens()
  without = @attempt_in(@job.yards.without(spare), ticks_without)
  if @is_unbeatable(without) { return without }
  better(@job, without, @attempt_in(@job.yards.with_junctions_at(spare), ticks_as_lanes))
}

// The plan for yards that have fewer pens than the job's, as a plan for the job.
fn Planner.attempt_in(self, take yards: Yards, ticks: Int) -> List<Step>? {
  if yards == @job.yards { return none }
  fewer = Job { ..@job, yards }
  obstacles.check(fewer) catch _ { return none }
  first = Search(fewer, Allowance { budget: @budget, ticks: max(ticks, trifling_ticks) })
  tidy(@job, try attempt(fewer, first).steps)
}

// Runs searches 1 to 4. The first may be new or paused, and its allowance is the whole attempt's.
fn attempt(job: Job, take first: Search) -> Attempt {
  (budget, least) = (first.allowance.budget, first.catalog.least_possible())
  var found = beam_searches(job, first)

  // One pass is the least handling for a herd that's mixed. A sorted one is better walked.
  if found.steps is some(steps) and (least == 0 or score_of(job, steps).handling == least) {
    return found
  }

  if find_one_pass(job, budget * tries_per_plan) is some(steps) { found.steps = tidy(job, steps) }
  found
}

// Runs searches 1 to 3.
fn beam_searches(job: Job, take first: Search) -> Attempt {
  allowed = first.allowance
  first.run(job)
  var ticks = first.ticks(job)

  second = follow_up(job, first, :detours, allowed.budget, allowed.ticks - ticks)
  ticks += second.ticks(job)
  usual = tidied_best(job, second)
  if not job.trucks.any(truck => job.may_leave_some_dry(truck.group)) {
    return Attempt { steps: usual, ticks }
  }

  // Loading dry pens first has a search of its own, since it has to save a move and not only some
  // handling, and since its partial plans could crowd out one that leads to the only plan.
  var ticks_left = allowed.ticks - ticks
  if usual is not none { ticks_left = min(ticks_left, Share.dry_pens_first.of(ticks)) }
  usual_score = second.best_score()
  third = follow_up(job, second, :dry_pens_first, allowed.budget, ticks_left)
  ticks += third.ticks(job)
  other = if third.best_score() == usual_score { none } else { tidied_best(job, third) }
  saves_no_move = usual is some(steps) and other is some(others) and others.size >= steps.size
  Attempt { steps: if saves_no_move { usual } else { better(job, usual, other) }, ticks }
}

// Runs a search that tries to beat an earlier one, on a share of the attempt's budget.
fn follow_up(job: Job, take earlier: Search, tactic: Tactic, budget: Int, ticks: Int) -> Search {
  allowance = Allowance { budget: Share.follow_up.of(budget), ticks: max(ticks, trifling_ticks) }
  var search = earlier.followed_by(tactic, allowance)
  search.run(job)
  search
}

fn tidied_best(job: Job, search: Search) -> List<Step>? { tidy(job, try search.best_steps()) }

// The better of two plans, or the first if they're as good.
fn better(job: Job, take first: List<Step>?, take second: List<Step>?) -> List<Step>? {
  steps = first else return second
  if second is some(other) and score_of(job, other) < score_of(job, steps) { second } else { first }
}
