// Looks for a good plan by beam search. Partial plans that have come equally far compete, and the
// best few are taken one step further. The search is then repeated with wider beams.
// planner.stet decides which searches a job gets, and what each is allowed.
import ./job { Job, Time, day_of, time_at }
import ./mobs { Catalog, MobId }
import ./moves { Breadth, Position, State }
import ./outlook { Outlook, outlook }
import ./plan { LoadOrder, Step }
import ./score { Score }

// A search stops at whichever of these it reaches first. They're counts and not times, so that a
// job gets the same plan on every machine.
pub data Allowance {
  // About how many partial plans it may judge. That sets how wide its beams get, in any yards.
  budget: Int,
  // How long it may run, as `Search.ticks` counts. This can stop it partway through a round.
  ticks: Int = Int.max_value(),
}

// Having no plan at all is worth this many times the budget.
const persistence = 8

// How many layouts of a pass may be tried, for each partial plan in the budget. Most rounds need
// far fewer, but a wide one in large yards can try a great many, and find no plan to judge.
const layouts_per_plan = 20

data Candidate {
  state: State,
  outlook: Outlook,
  // The fewest tasks that have been left so far. Moving a group out of its home adds one, and
  // bringing it back then finishes nothing.
  fewest_tasks: Int,
  // A shuffle is a step that finishes no task, such as a walk to make room. An aimless one doesn't
  // relieve any trouble either. Both count from the last task that was finished.
  shuffles: Int = 0,
  aimless: Int = 0,
  is_idle_today: Bool = false,
}

// Every step leads to a later level: the day, the fewest tasks (negated), and then the shuffles.
type Level = (Int, Int, Int)

fn Candidate.level(self) -> Level { (day_of(@state.now), -@fewest_tasks, @shuffles) }

// About what the walk that relieves a trouble adds to the handling.
const trouble_cost = 60

// No one order suits all yards, so each of these gets a share of the beam.
type Aim = thrift | room | trucks

fn Candidate.rank(self, aim: Aim) -> (Int, Int, Int, Int, Int, Int) {
  Outlook { best_case, troubles, crowding, room_used, slack, .. } = @outlook
  Score { handling, days, truck_wait } = best_case
  match aim {
    :thrift => (handling + trouble_cost * troubles, days, troubles, truck_wait, crowding, room_used)
    :room => (crowding + 2 * troubles, days, room_used, handling, truck_wait, 0)
    :trucks => (days, -slack, troubles, crowding, handling, room_used)
  }
}

// The steps that a search may take. Each tactic allows more than the one before it.
pub table Tactic  | takes_detours: Bool | load_orders: [LoadOrder] {
  shortest_routes | false               | [:emptiest_first]
  detours         | true                | [:emptiest_first]
  dry_pens_first  | true                | [:emptiest_first, :dry_first]
}

data Best { score: Score, state: State }

pub type Search {
  pub readonly catalog: Catalog,
  pub readonly allowance: Allowance,
  tactic: Tactic = :shortest_routes,
  best: Best? = none,
  judged: Int = 0,
  kept: Int = 0,
  layouts_tried: Int = 0,
  pub readonly is_spent: Bool = false,
  // These three are for the current round.
  width: Size = 1,
  levels: Map<Level, List<Candidate>> = Map(),
  taken: Map<(Int, Position), (Score, Time)> = Map(),
}

// A search by the shortest routes.
pub fn Search.new(job: Job, allowance: Allowance) -> Search {
  Search { catalog: Catalog(job), allowance }
}

// A new search that has to beat this one's best plan. Its counts start again from 0.
pub fn Search.followed_by(take self, tactic: Tactic, allowance: Allowance) -> Search {
  Search { catalog: take @catalog, allowance, tactic, best: take @best }
}

pub fn Search.best_score(self) -> Score? { @best?.score }
pub fn Search.best_steps(self) -> List<Step>? { @best?.state.steps() }

// A count that goes roughly by the time taken. Judging a partial plan, or keeping one, takes about
// as long as trying four layouts, and all of those take longer in larger yards.
pub fn Search.ticks(self, job: Job) -> Int {
  size = job.yards.places.count(place => not place.neighbors.is_empty())
  size * (4 * (@judged + @kept) + @layouts_tried)
}

fn Search.breadth(self, parent: Candidate) -> Breadth {
  root = @width.isqrt()
  detours = if @tactic.takes_detours { 8 * root } else { 0 }

  // It seldom helps to move cattle that are home, and there may be dozens of pens of them.
  empties_homes = root > 1 or parent.outlook.troubles > 0
  Breadth {
    splits: 1 + root / 2,
    pennings: 1 + root / 2,
    layouts: 2 + root,
    detours,
    empties_homes,
  }
}

fn Search.could_improve(self, best_case: Score) -> Bool {
  if @best is some(best) { best_case < best.score } else { true }
}

fn Search.judge(edit self, job: Job, take state: State) -> Candidate? {
  @judged += 1
  judged = try outlook(job, @catalog, state)
  if not @could_improve(judged.best_case) { return none }
  if judged.tasks_left == 0 and state.can_rest(job) {
    @best = Best { score: judged.best_case, state }
    return none
  }

  Candidate { state, outlook: judged, fewest_tasks: judged.tasks_left }
}

fn Search.enqueue(edit self, take candidate: Candidate) {
  @kept += 1
  @levels.get_or_insert(candidate.level(), []).push(candidate)
}

fn Search.consider_step(edit self, job: Job, parent: Candidate, take state: State) {
  var next = @judge(job, state) else return
  if next.outlook.tasks_left >= parent.fewest_tasks {
    next.fewest_tasks = parent.fewest_tasks
    next.shuffles = parent.shuffles + 1
    next.aimless = parent.aimless + Int(next.outlook.burden() >= parent.outlook.burden())
    next.is_idle_today = parent.is_idle_today
    if next.aimless > 1 + @width.isqrt() / 2 { return }
  }

  @enqueue(next)
}

fn Search.consider_morning(edit self, job: Job, parent: Candidate, day: Int, aimless: Int = 0) {
  rested = @judge(job, State { ..parent.state, now: time_at(day, job.day_starts) }) else return
  @enqueue(Candidate { ..rested, fewest_tasks: parent.fewest_tasks, aimless, is_idle_today: true })
}

fn Search.consider_night(edit self, job: Job, parent: Candidate) {
  state = parent.state
  if not state.can_rest(job) { return }
  tomorrow = day_of(state.now) + 1
  if not parent.is_idle_today { return @consider_morning(job, parent, tomorrow) }

  // After a day that finished no task, another is only any different if it has a truck, or if
  // today's shuffles made way for it. Their aimless ones still count, so that such days run out.
  if state.position.trucks_left.first() is some(truck) {
    @consider_morning(job, parent, day_of(job.trucks[truck].arrives))
  }

  if parent.shuffles > 0 { @consider_morning(job, parent, tomorrow, parent.aimless) }
}

fn Search.expand(edit self, job: Job, parent: Candidate) {
  state = parent.state
  breadth = @breadth(parent)
  var next = state.loads(job, @catalog, @tactic.load_orders)
  for mob in state.mobs() {
    next.append(state.passes(job, edit @catalog, mob, breadth, edit @layouts_tried))
  }

  for pen in 0..state.position.pens.size {
    next.append(state.walks(job, edit @catalog, pen, breadth))
  }

  for stepped in take next { @consider_step(job, parent, stepped) }
  @consider_night(job, parent)
}

// Whether no candidate that was as good has been taken from this position today.
fn Search.is_new(edit self, candidate: Candidate) -> Bool {
  key = (day_of(candidate.state.now), candidate.state.position)
  score = candidate.outlook.best_case
  now = candidate.state.now
  if @taken.get(key) is some(earlier) and earlier.0 <= score and earlier.1 <= now { return false }
  @taken[key] = (score, now)
  true
}

// Picks the best of a level for each aim. It limits those that differ only in their pens, since
// they tend to run into the same dead end.
fn Search.pick(edit self, candidates: [Candidate], share: Size) -> List<Size> {
  var picked = List<Size>(), order = List.filled_by(candidates.size, at => Size(at))
  order.retain(at => @could_improve(candidates[at].outlook.best_case))
  for aim in Aim.all {
    order.sort_by(at => candidates[at].rank(aim))
    var alike = Map<List<MobId>, Int>(), wanted = share
    for at in order {
      if wanted == 0 { break }
      edit count = alike.get_or_insert(candidates[at].state.mobs().sorted(), 0)
      if count > share.isqrt() or not @is_new(candidates[at]) { continue }
      count += 1
      wanted -= 1
      picked.push(at)
    }
  }

  picked
}

// Returns false if it stopped partway, with more than `most_layouts` tried or its ticks used up.
fn Search.run_round(edit self, job: Job, most_layouts: Int) -> Bool {
  @levels.clear()
  @taken.clear()
  start = @judge(job, State.at_muster(job, @catalog)) else return true
  @enqueue(start)
  while @levels.keys().min() is some(level) {
    candidates = @levels.swap_remove(level) else panic("the level is one of the keys")
    for at in @pick(candidates, @width.ceil_div(level.2 + 1)) {
      if @layouts_tried > most_layouts or @ticks(job) > @allowance.ticks { return false }
      candidate = candidates[at]
      @expand(job, candidate)
    }
  }

  true
}

fn Search.most_judged(self) -> Int {
  if @best is none { @allowance.budget * persistence } else { @allowance.budget }
}

// Runs wider and wider rounds, until its allowance is spent. The first by the shortest routes may
// try any number of layouts, since it's the least that could find a plan. If it has judged
// `patience` partial plans and found none that's whole, it pauses, and another call goes on from
// there.
pub fn Search.run(edit self, job: Job, patience: Int = Int.max_value()) {
  while not @is_spent and (@best is not none or @judged < patience) {
    is_first = @width == 1 and not @tactic.takes_detours
    most_layouts = if is_first { Int.max_value() } else { @most_judged() * layouts_per_plan }
    has_ended = @run_round(job, most_layouts)
    @is_spent = not has_ended or @judged * 2 > @most_judged() or @width * 1000 > @most_judged()
    @width *= 2
  }
}
