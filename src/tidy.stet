// Takes needless handling and waiting out of a plan that the search has found. The search goes by
// rates, which can't say whether a step is needed. So this tries the plan without it, or with walks
// in its place, and keeps the change if the replay accepts it.
import ./job { GroupId, Job, day_of }
import ./plan { Load, LoadOrder, Step }
import ./refit { Sketch, refit }
import ./replay { planner_bug, replay }
import ./routing
import ./timetable { timetable }
import ./yards { PlaceId, Route, destinations }

fn sketches_of(steps: [Step]) -> List<Sketch> { steps.map(step => Sketch.of(step.work)) }

// The plan with others in place of one step.
fn replaced(steps: [Step], at: Size, others: [Sketch]) -> List<Sketch> {
  sketches_of(steps[..at]) + others + sketches_of(steps[at + 1..])
}

// The plan with new routes for each of a group's loads, in the order that `order_of` gives.
fn reordered(
  job: Job,
  take sketches: List<Sketch>,
  group: GroupId,
  order_of: fn(Load) -> LoadOrder,
) -> List<Sketch> {
  for edit sketch in sketches {
    if sketch is :load(load) and job.trucks[load.truck].group == group {
      sketch = :rerouted_load(load.truck, order_of(load))
    }
  }

  sketches
}

// The changed plan, if it keeps every rule and takes no more days than these steps.
fn accepted(job: Job, steps: [Step], changed: [Sketch]) -> List<Step>? {
  done = refit(job, changed) catch _ { return none }
  last_day = day_of(steps[steps.size - 1].ends)
  if done.any(step => day_of(step.ends) > last_day) { none } else { done }
}

// The plan without this step, if it only moves cattle between pens and they could stay. That may
// need their trucks to load from dry pens first.
fn left_out(job: Job, steps: [Step], at: Size) -> List<Step>? {
  (groups, routes) = match steps[at].work {
    :walk(walk) => (walk.groups, walk.routes)
    :pass(pass) if pass.ways.size == 1 => (pass.ways[0].groups, pass.ways[0].routes)
    :pass(_) | :load(_) => return none
  }

  if job.yards.places[destinations(routes)[0]].kind is :paddock { return none }
  without = replaced(steps, at, [])
  if accepted(job, steps, without) is some(plan) { return plan }
  family = job.family(groups[0])
  if not job.may_leave_some_dry(family) { return none }
  accepted(job, steps, reordered(job, without, family, _ => :dry_first))
}

// The plan with this load taking the emptiest pen first, if nothing needs it to take dry ones
// first.
fn in_usual_order(job: Job, steps: [Step], at: Size) -> List<Step>? {
  :load(Load { truck, order: :dry_first, .. }) = steps[at].work else return none
  changed = reordered(job, sketches_of(steps), job.trucks[truck].group, load => {
    if load.truck == truck { :emptiest_first } else { load.order }
  })

  accepted(job, steps, changed)
}

// How many wrong turns the search for a pass's walks may take. That covers every order of a few
// pens, and keeps a mob in dozens from taking all day.
const max_wrong_turns = 1000

// Looks for walks that empty the pens of the pass at `at` into the places at its `ends`. The order
// matters, since cattle in any of those may be in the way.
type WalkSearch {
  job: read Job,
  steps: [Step],
  at: Size,
  pens: List<PlaceId>,
  ends: List<PlaceId>,
  seen: Set<List<Size>> = Set(),
  wrong_turns: Int = 0,
}

// Whether the ends that aren't cut off have room for the cattle that are still to go.
fn WalkSearch.could_finish(self, heads: [Size]) -> Bool {
  waiting = @pens.filter(pen => heads[pen] > 0)
  var is_blocked = heads.map(head => head > 0)
  for pen in waiting { is_blocked[pen] = false }
  open = @ends.filter(end => {
    reached = routing.reach(@job.yards, end, is_blocked)
    waiting.any(pen => reached.has(pen))
  })

  open.sum(end => @job.yards.room_in(end, heads)) >= waiting.sum(pen => heads[pen])
}

// Goes on from these routes, which have left `heads` in each place, and returns the whole plan.
fn WalkSearch.finish(edit self, heads: [Size], routes: [Route]) -> List<Step>? {
  if not @seen.add(copy heads) or not @could_finish(heads) { return none }
  var pens = @pens.filter(pen => heads[pen] > 0)
  if pens.is_empty() {
    walks = routes.chunks_by(route => route[0]).map(own => Sketch.walk(copy own))
    return accepted(@job, @steps, replaced(@steps, @at, walks))
  }

  // A walk goes on until its pen is empty.
  if routes.last() is some(last) and heads[last[0]] > 0 { pens = [last[0]] }
  for pen in pens {
    reached = routing.reach(@job.yards, pen, heads.map(head => head > 0))
    for end in copy @ends {
      moved = min(heads[pen], @job.yards.room_in(end, heads))
      if moved == 0 or not reached.has(end) { continue }
      var next = copy heads
      next[pen] -= moved
      next[end] += moved
      if @finish(next, routes + [reached.route_to(end)]) is some(plan) { return plan }
      @wrong_turns += 1
      if @wrong_turns > max_wrong_turns { return none }
    }
  }

  none
}

// The plan with walks in place of this step, if it's a pass that sends all of its cattle one way.
fn walked(job: Job, steps: [Step], at: Size) -> List<Step>? {
  :pass(pass) = steps[at].work else return none
  [way] = pass.ways else return none
  stages = replay(job, steps, job.top_counts(), job.margin_percent) catch breach {
    planner_bug(breach)
  }

  pens = pass.feeds.map(route => route[0])
  var search = WalkSearch { job, steps, at, pens, ends: destinations(way.routes) }
  search.finish(stages[at].stock.heads, [])
}

// Tries a change at each step, and returns whether any was made. It starts from the last, since a
// change mostly leaves the steps before it as they were. A new order of loading can drop some.
fn change_each(edit steps: List<Step>, change: fn([Step], Size) -> List<Step>?) -> Bool {
  var is_changed = false
  for at in reverse 0..steps.size {
    if at >= steps.size { continue }
    steps = change(steps, at) else continue
    is_changed = true
  }

  is_changed
}

// One change can make way for another, so this goes on until there are none. Moves are left out
// first, or a new walk through a pen that one of them had emptied would make it needed.
pub fn tidy(job: Job, found: [Step]) -> List<Step> {
  var steps = timetable(job, found.map(step => step.work)) catch breach { planner_bug(breach) }

  loop {
    if change_each(edit steps, (plan, at) => left_out(job, plan, at)) { continue }
    if change_each(edit steps, (plan, at) => walked(job, plan, at)) { continue }
    if not change_each(edit steps, (plan, at) => in_usual_order(job, plan, at)) { return steps }
  }
}
