// Takes needless handling and waiting out of a plan that the search has found. The search goes by
// rates, which can't say whether a step is needed. So this tries the plan without it, or with walks
// in its place, and keeps the change if the replay accepts it.
import ./job { GroupId, Job, day_of }
import ./loading
import ./plan { Load, LoadOrder, Pass, Step, Walk, Work }
import ./replay { check_plan, planner_bug, replay }
import ./routing
import ./stage { Breach, Stage }
import ./timetable { timetable }
import ./yards { PlaceId, Route, destinations }

fn room_in(job: Job, heads: [Size], place: PlaceId) -> Size {
  job.yards.places[place].capacity - heads[place]
}

// Those of the routes out of pens that have any cattle to take.
fn routes_emptied(stage: Stage, routes: [Route]) -> List<Route> {
  routes.filter(route => stage.stock.heads[route[0]] > 0)
}

// Those of the routes into pens that any of `head` cattle would take.
fn routes_filled(job: Job, stage: Stage, routes: [Route], head: Size) -> List<Route> {
  var waiting: Int = head, used = List<Route>()
  for at, end in destinations(routes) {
    room = room_in(job, stage.stock.heads, end)
    if waiting > 0 and room > 0 { used.push(routes[at]) }
    waiting -= room
  }

  used
}

fn refit_pass(job: Job, stage: Stage, pass: Pass) -> Pass? {
  feeds = routes_emptied(stage, pass.feeds)
  var ways = pass.ways
  if ways.size == 1 {
    if feeds.is_empty() { return none }
    ways[0].groups = Set.of(feeds.flat_map(route => stage.groups[route[0]])).keys().sorted()
  }

  fed = feeds.sum(route => stage.stock.heads[route[0]])
  for edit way in ways {
    way.routes = routes_filled(job, stage, way.routes, stage.head_for(way, fed))
  }

  Pass { feeds, ways }
}

fn refit_walk(job: Job, stage: Stage, walk: Walk) -> Walk? {
  pen = walk.routes[0][0]
  head = stage.stock.heads[pen]
  if head == 0 { return none }
  Walk { groups: stage.groups[pen], routes: routes_filled(job, stage, walk.routes, head) }
}

// A load keeps its routes, unless some of its cattle have stayed in a pen that it doesn't go to.
fn refit_load(job: Job, stage: Stage, load: Load) -> Load {
  heads = stage.stock.heads
  pens = stage.places_of(job.trucks[load.truck].group).map(pen => (pen, heads[pen]))
  routes = routes_emptied(stage, load.routes)
  if routes.size == pens.size { return Load { ..load, routes } }
  occupied = heads.map(head => head > 0)
  Load {
    ..load,
    routes: loading.routes_to_ramp(job.yards, pens, load.order, occupied)
      else fail Breach.blocked_route,
  }
}

// The same work, for the cattle that are in its pens now that an earlier step has changed. Returns
// none if it only moved cattle that no longer come there.
fn refit(job: Job, stage: Stage, work: Work) -> Work? {
  match work {
    :pass(pass) => Work.pass(try refit_pass(job, stage, pass))
    :walk(walk) => Work.walk(try refit_walk(job, stage, walk))
    :load(load) => Work.load(refit_load(job, stage, load))
  }
}

// Refits each step's work in turn, and times it. Fails if the plan then breaks a rule.
fn refit_all(job: Job, works: [Work]) -> List<Step> {
  var stage = Stage.at_muster(job, job.top_counts(), job.margin_percent), refitted = List<Work>()
  for planned in works {
    work = refit(job, stage, planned) else continue
    _ = stage.run(job, work)
    refitted.push(work)
  }

  steps = timetable(job, refitted)
  _ = check_plan(job, steps)
  steps
}

fn works_of(steps: [Step]) -> List<Work> { steps.map(step => step.work) }

// The plan with other work in place of one step, if it keeps every rule and takes no more days.
fn replaced(job: Job, steps: [Step], at: Size, others: [Work]) -> List<Step>? {
  changed = works_of(steps[..at]) + others + works_of(steps[at + 1..])
  done = refit_all(job, changed) catch _ { return none }
  last_day = day_of(steps[steps.size - 1].ends)
  if done.any(step => day_of(step.ends) > last_day) { none } else { done }
}

// The steps with a new order for each of a group's loads, which have no routes until they're
// refitted.
fn reordered(
  job: Job,
  take steps: List<Step>,
  group: GroupId,
  order_of: fn(Load) -> LoadOrder,
) -> List<Step> {
  for edit step in steps {
    if step.work is :load(load) and job.trucks[load.truck].group == group {
      step.work = :load(Load { truck: load.truck, routes: [], order: order_of(load) })
    }
  }

  steps
}

// The plan without this step, if it only moves cattle between pens and they could stay. That may
// need their trucks to load from dry pens first.
fn left_out(job: Job, steps: [Step], at: Size) -> List<Step>? {
  (groups, routes) = match steps[at].work {
    :walk(walk) => (walk.groups, walk.routes)
    :pass(pass) if pass.ways.size == 1 => (pass.ways[0].groups, pass.ways[0].routes)
    :pass(_) | :load(_) => return none
  }

  if job.yards.places[destinations(routes)[0]].kind is :paddock { return none }
  if replaced(job, steps, at, []) is some(plan) { return plan }
  family = job.family(groups[0])
  if not job.may_leave_some_dry(family) { return none }
  replaced(job, reordered(job, copy steps, family, _ => :dry_first), at, [])
}

// The plan with this load taking the emptiest pen first, if nothing needs it to take dry ones
// first.
fn in_usual_order(job: Job, steps: [Step], at: Size) -> List<Step>? {
  :load(Load { truck, order: :dry_first, .. }) = steps[at].work else return none
  changed = reordered(job, copy steps, job.trucks[truck].group, load => {
    if load.truck == truck { :emptiest_first } else { load.order }
  })

  replaced(job, changed, at, [changed[at].work])
}

// How many wrong turns the search for a pass's walks may take. That covers every order of a few
// pens, and keeps a mob in dozens from taking all day.
const max_wrong_turns = 1000

// Looks for walks that empty the pens of the pass at `at` into the places at its `ends`. The order
// matters, since cattle in any of those may be in the way.
type WalkSearch {
  job: read Job,
  steps: [Step],
  at: Size,
  pens: List<PlaceId>,
  ends: List<PlaceId>,
  seen: Set<List<Size>> = Set(),
  wrong_turns: Int = 0,
}

// Whether the ends that aren't cut off have room for the cattle that are still to go.
fn WalkSearch.could_finish(self, heads: [Size]) -> Bool {
  waiting = @pens.filter(pen => heads[pen] > 0)
  var is_blocked = heads.map(head => head > 0)
  for pen in waiting { is_blocked[pen] = false }
  open = @ends.filter(end => {
    reached = routing.reach(@job.yards, end, is_blocked)
    waiting.any(pen => reached.has(pen))
  })

  open.sum(end => room_in(@job, heads, end)) >= waiting.sum(pen => heads[pen])
}

// Goes on from these routes, which have left `heads` in each place, and returns the whole plan.
fn WalkSearch.finish(edit self, heads: [Size], routes: [Route]) -> List<Step>? {
  if not @seen.add(copy heads) or not @could_finish(heads) { return none }
  var pens = @pens.filter(pen => heads[pen] > 0)
  if pens.is_empty() {
    // Refitting a walk gives it its groups.
    walks = routes
      .chunks_by(route => route[0])
      .map(own => Work.walk(Walk { groups: [], routes: copy own }))
    return replaced(@job, @steps, @at, walks)
  }

  // A walk goes on until its pen is empty.
  if routes.last() is some(last) and heads[last[0]] > 0 { pens = [last[0]] }
  for pen in pens {
    reached = routing.reach(@job.yards, pen, heads.map(head => head > 0))
    for end in copy @ends {
      moved = min(heads[pen], room_in(@job, heads, end))
      if moved == 0 or not reached.has(end) { continue }
      var next = copy heads
      next[pen] -= moved
      next[end] += moved
      if @finish(next, routes + [reached.route_to(end)]) is some(plan) { return plan }
      @wrong_turns += 1
      if @wrong_turns > max_wrong_turns { return none }
    }
  }

  none
}

// The plan with walks in place of this step, if it's a pass that sends all of its cattle one way.
fn walked(job: Job, steps: [Step], at: Size) -> List<Step>? {
  :pass(pass) = steps[at].work else return none
  [way] = pass.ways else return none
  stages = replay(job, steps, job.top_counts(), job.margin_percent) catch breach {
    planner_bug(breach)
  }

  pens = pass.feeds.map(route => route[0])
  var search = WalkSearch { job, steps, at, pens, ends: destinations(way.routes) }
  search.finish(stages[at].stock.heads, [])
}

// Tries a change at each step, and returns whether any was made. It starts from the last, since a
// change mostly leaves the steps before it as they were. A new order of loading can drop some.
fn change_each(edit steps: List<Step>, change: fn([Step], Size) -> List<Step>?) -> Bool {
  var is_changed = false
  for at in reverse 0..steps.size {
    if at >= steps.size { continue }
    steps = change(steps, at) else continue
    is_changed = true
  }

  is_changed
}

// One change can make way for another, so this goes on until there are none. Moves are left out
// first, or a new walk through a pen that one of them had emptied would make it needed.
pub fn tidy(job: Job, found: [Step]) -> List<Step> {
  var steps = timetable(job, works_of(found)) catch breach { planner_bug(breach) }

  loop {
    if change_each(edit steps, (plan, at) => left_out(job, plan, at)) { continue }
    if change_each(edit steps, (plan, at) => walked(job, plan, at)) { continue }
    if not change_each(edit steps, (plan, at) => in_usual_order(job, plan, at)) { return steps }
  }
}
