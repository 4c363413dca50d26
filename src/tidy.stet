// Takes needless handling and waiting out of a plan that the search has found. The search goes by
// rates, which can't say whether a step is needed. So this tries the plan without it, or with walks
// in its place, and keeps the change if the replay accepts it.
import ./job { GroupId, Job, day_of }
import ./plan { Load, LoadOrder, Step }
import ./refit { Sketch, refit }
import ./replay { planner_bug, replay }
import ./timetable { timetable }
import ./walk_search { find_walks }
import ./yards { destinations }

fn sketches_of(steps: [Step]) -> List<Sketch> { steps.map(step => Sketch.of(step.work)) }

// The plan with others in place of one step.
fn replaced(steps: [Step], at: Size, others: [Sketch]) -> List<Sketch> {
  sketches_of(steps[..at]) + others + sketches_of(steps[at + 1..])
}

// The plan with new routes for each of a group's loads, in the order that `order_of` gives.
fn reordered(
  job: Job,
  take sketches: List<Sketch>,
  group: GroupId,
  order_of: fn(Load) -> LoadOrder,
) -> List<Sketch> {
  for edit sketch in sketches {
    if sketch is :load(load) and job.trucks[load.truck].group == group {
      sketch = :rerouted_load(load.truck, order_of(load))
    }
  }

  sketches
}

// The changed plan, if it keeps every rule and takes no more days than these steps.
fn accepted(job: Job, steps: [Step], changed: [Sketch]) -> List<Step>? {
  done = refit(job, changed) catch _ { return none }
  last_day = day_of(steps[steps.size - 1].ends)
  if done.any(step => day_of(step.ends) > last_day) { none } else { done }
}

// The plan without this step, if it only moves cattle between pens and they could stay. That may
// need their trucks to load from dry pens first.
fn left_out(job: Job, steps: [Step], at: Size) -> List<Step>? {
  (groups, routes) = match steps[at].work {
    :walk(walk) => (walk.groups, walk.routes)
    :pass(pass) if pass.ways.size == 1 => (pass.ways[0].groups, pass.ways[0].routes)
    :pass(_) | :load(_) => return none
  }

  if job.yards.places[destinations(routes)[0]].kind is :paddock { return none }
  without = replaced(steps, at, [])
  if accepted(job, steps, without) is some(plan) { return plan }
  family = job.family(groups[0])
  if not job.may_leave_some_dry(family) { return none }
  accepted(job, steps, reordered(job, without, family, _ => :dry_first))
}

// The plan with this load taking the emptiest pen first, if nothing needs it to take dry ones
// first.
fn in_usual_order(job: Job, steps: [Step], at: Size) -> List<Step>? {
  :load(Load { truck, order: :dry_first, .. }) = steps[at].work else return none
  changed = reordered(job, sketches_of(steps), job.trucks[truck].group, load => {
    if load.truck == truck { :emptiest_first } else { load.order }
  })

  accepted(job, steps, changed)
}

// The plan with walks in place of this step, if it's a pass that sends all of its cattle one way.
fn walked(job: Job, steps: [Step], at: Size) -> List<Step>? {
  :pass(pass) = steps[at].work else return none
  [way] = pass.ways else return none
  stages = replay(job, steps, job.top_counts(), job.margin_percent) catch breach {
    planner_bug(breach)
  }

  pens = pass.feeds.map(route => route[0])
  find_walks(job.yards, stages[at].stock.heads, pens, destinations(way.routes), walks => {
    accepted(job, steps, replaced(steps, at, walks.map(routes => Sketch.walk(routes))))
  })
}

// Tries a change at each step, and returns whether any was made. It starts from the last, since a
// change mostly leaves the steps before it as they were. A new order of loading can drop some.
fn change_each(edit steps: List<Step>, change: fn([Step], Size) -> List<Step>?) -> Bool {
  var is_changed = false
  for at in reverse 0..steps.size {
    if at >= steps.size { continue }
    steps = change(steps, at) else continue
    is_changed = true
  }

  is_changed
}

// One change can make way for another, so this goes on until there are none. Moves are left out
// first, or a new walk through a pen that one of them had emptied would make it needed.
pub fn tidy(job: Job, found: [Step]) -> List<Step> {
  var steps = timetable(job, found.map(step => step.work)) catch breach { planner_bug(breach) }

  loop {
    if change_each(edit steps, (plan, at) => left_out(job, plan, at)) { continue }
    if change_each(edit steps, (plan, at) => walked(job, plan, at)) { continue }
    if not change_each(edit steps, (plan, at) => in_usual_order(job, plan, at)) { return steps }
  }
}
