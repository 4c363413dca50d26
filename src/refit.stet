// Turns a changed plan back into whole steps. Once one step changes, the later ones may find other
// cattle in their pens, so their groups, routes and times all have to be worked out again.
import ./job { Job, TruckId }
import ./loading
import ./plan { Load, LoadOrder, Pass, Step, Walk, Way, Work }
import ./replay { check_plan }
import ./stage { Breach, Stage }
import ./timetable { timetable }
import ./yards { Route, destinations }

// What a step is meant to do, without whatever depends on the steps before it. Any of its routes is
// dropped if no cattle would take it.
pub type Sketch =
  | sorting_pass(Pass)
  | one_way_pass(feeds: List<Route>, routes: List<Route>)  // of whichever groups are there
  | walk(List<Route>)  // the same
  | load(Load)  // by these routes, if they go to all of its cattle
  | rerouted_load(TruckId, LoadOrder)  // by new routes

pub fn Sketch.of(work: Work) -> Sketch {
  match work {
    :pass(pass) if pass.ways is [way] => :one_way_pass(pass.feeds, way.routes)
    :pass(pass) => :sorting_pass(pass)
    :walk(walk) => :walk(walk.routes)
    :load(load) => :load(load)
  }
}

// Those of the routes out of pens that have any cattle to take.
fn routes_emptied(stage: Stage, routes: [Route]) -> List<Route> {
  routes.filter(route => stage.stock.heads[route[0]] > 0)
}

// Those of the routes into pens that any of `head` cattle would take.
fn routes_filled(job: Job, stage: Stage, routes: [Route], head: Size) -> List<Route> {
  var waiting: Int = head, used = List<Route>()
  for at, end in destinations(routes) {
    room = job.yards.room_in(end, stage.stock.heads)
    if waiting > 0 and room > 0 { used.push(routes[at]) }
    waiting -= room
  }

  used
}

fn refit_pass(job: Job, stage: Stage, feeds: [Route], take ways: List<Way>) -> Pass {
  fed = feeds.sum(route => stage.stock.heads[route[0]])
  for edit way in ways {
    way.routes = routes_filled(job, stage, way.routes, stage.head_for(way, fed))
  }

  Pass { feeds: routes_emptied(stage, feeds), ways }
}

fn refit_one_way_pass(job: Job, stage: Stage, feeds: [Route], routes: [Route]) -> Pass? {
  pens = routes_emptied(stage, feeds).map(route => route[0])
  if pens.is_empty() { return none }
  groups = Set.of(pens.flat_map(pen => stage.groups[pen])).keys().sorted()
  refit_pass(job, stage, feeds, [Way { exit: routes[0][0], groups, routes: copy routes }])
}

fn refit_walk(job: Job, stage: Stage, routes: [Route]) -> Walk? {
  pen = routes[0][0]
  head = stage.stock.heads[pen]
  if head == 0 { return none }
  Walk { groups: stage.groups[pen], routes: routes_filled(job, stage, routes, head) }
}

fn route_load(job: Job, stage: Stage, truck: TruckId, order: LoadOrder) -> Load {
  heads = stage.stock.heads
  pens = stage.places_of(job.trucks[truck].group).map(pen => (pen, heads[pen]))
  routes = loading.routes_to_ramp(job.yards, pens, order, heads.map(head => head > 0))
    else fail Breach.blocked_route
  Load { truck, routes, order }
}

// A load keeps its routes, unless some of its cattle have stayed in a pen that it doesn't go to.
fn refit_load(job: Job, stage: Stage, load: Load) -> Load {
  routes = routes_emptied(stage, load.routes)
  pens = stage.places_of(job.trucks[load.truck].group)
  if routes.size == pens.size { return Load { ..load, routes } }
  route_load(job, stage, load.truck, load.order)
}

// The work for the cattle as they stand. Returns none if it only moved cattle that no longer come
// there.
fn Sketch.work_at(self, job: Job, stage: Stage) -> Work? {
  match self {
    :sorting_pass(pass) => Work.pass(refit_pass(job, stage, pass.feeds, pass.ways))
    :one_way_pass(feeds, routes) => Work.pass(try refit_one_way_pass(job, stage, feeds, routes))
    :walk(routes) => Work.walk(try refit_walk(job, stage, routes))
    :load(load) => Work.load(refit_load(job, stage, load))
    :rerouted_load(truck, order) => Work.load(route_load(job, stage, truck, order))
  }
}

// Works out each step in turn, and times it. Fails if the plan then breaks a rule.
pub fn refit(job: Job, sketches: [Sketch]) -> List<Step> {
  var stage = Stage.at_muster(job, job.top_counts(), job.margin_percent), works = List<Work>()
  for sketch in sketches {
    work = sketch.work_at(job, stage) else continue
    _ = stage.run(job, work)
    works.push(work)
  }

  steps = timetable(job, works)
  _ = check_plan(job, steps)
  steps
}
