import ./job_file
import ./samples { job_with_more, place, small_job, sorting_pass }
import ./stage { Stage }

const wide = Breadth { splits: 9, pennings: 9, layouts: 99, detours: 9 }

fn State.every_pass(self, job: Job, edit catalog: Catalog, mob: MobId) -> List<State> {
  var tries = 0
  @passes(job, edit catalog, mob, wide, edit tries)
}

fn State.every_move(self, job: Job, edit catalog: Catalog) -> List<State> {
  var found = @loads(job, catalog, LoadOrder.all)
  for mob in @mobs() { found.append(@every_pass(job, edit catalog, mob)) }
  for pen in 0..@position.pens.size { found.append(@walks(job, edit catalog, pen, wide)) }
  found
}

test "the passes include the one that sorts the small job" {
  job = small_job()
  var catalog = Catalog(job)
  start = State.at_muster(job, catalog)
  passes = start.every_pass(job, edit catalog, catalog.mustered[0])
  sorted =
    passes.first_where(state => state.steps()[0].work == sorting_pass()) else panic("it's missing")
  expect (sorted.handling, sorted.now) == (220, 6 * 60 + 33)
  expect start.load(job, catalog, 0, :emptiest_first) is none
  loaded = sorted.load(job, catalog, 0, :emptiest_first) else panic("the steers are sorted")
  expect loaded.steps()[1].starts == 9 * 60
  expect not start.can_rest(job) and not sorted.can_rest(job) and loaded.can_rest(job)
}

test "no step runs past the end of the day" {
  job = small_job()
  var catalog = Catalog(job), state = State.at_muster(job, catalog)
  state.now = 18 * 60 - 33
  expect not state.every_move(job, edit catalog).is_empty()
  state.now += 1
  expect state.every_move(job, edit catalog).is_empty()
}

// The small job with its calves weaned, mustered in two pens that both have room to spare.
fn spread_job() -> Job {
  var job = small_job()
  job.groups[1].stays_with = none
  job.groups[1].sent_to = none
  job.musters[0].pens.push(place("A"))
  job.musters[0].pen_counts = [165, 55]
  job.margin_percent = 7
  job
}

test "any moves can be carried out, and leave the cattle where the planner thinks" (
  picks: List<u16>,
) {
  job = each(small_job(), spread_job(), job_with_more("steers", 30), job_with_more("cows", 30))
  var catalog = Catalog(job), state = State.at_muster(job, catalog)
  var stage = Stage.at_muster(job, job.top_counts(), job.margin_percent)
  for pick in picks {
    options = state.every_move(job, edit catalog)
    if options.is_empty() { return }
    state = options[Int(pick) % options.size]
    step = state.trail?.last else panic("a move is a step")
    expect stage.run(job, step.work) == step.ends - step.starts
    for at, listed in job.yards.places {
      if listed.kind is :pen {
        expect stage.stock.heads[at] == (state.position.pens[at]?.head else 0)
      }
    }
  }
}

test "a mob that's partly in its paddock doesn't go through the gate" {
  job = job_file.parse("""
    pen A 10
    pen B 10
    paddock P 20 water
    lane gate A B P left
    muster A 10 B 10
    group cows 20 to P
    """)
  var catalog = Catalog(job)
  start = State.at_muster(job, catalog)
  expect not start.every_pass(job, edit catalog, 0).is_empty()
  [half_out] = start.walks(job, edit catalog, place("B", job), wide) else panic("B leads only to P")
  expect half_out.every_pass(job, edit catalog, 0).is_empty()
}

test "a pass takes all the pens of parts that have joined in some" {
  job = job_file.parse("""
    pen A 10
    pen B 20
    pen C 10
    pen D 10
    pen Far 30
    lane C B A gate
    lane D gate
    lane left Far
    muster A 10 B 10
    group cows 20
    muster C
    group cows 5
    muster D
    group cows 5
    """)
  var catalog = Catalog(job)
  [joined] = State.at_muster(job, catalog).walks(job, edit catalog, place("C", job), wide)
    else panic("C leads only to B")
  [passed] = joined.every_pass(job, edit catalog, 0) else panic("there's one way through the gate")
  :pass(pass) = passed.steps()[1].work else panic("it's a pass")
  expect pass.feeds.map(route => job.yards.route_text(route)) == ["A > gate", "B > A > gate"]
  expect pass.groups() == [0, 1]
}

test "a sorted group is away in every pen but the one that it's sent to" {
  job = job_file.parse("""
    pen A 90
    pen B 90
    pen C 90
    pen D 90
    muster A 10 B 20
    group cows 30 to A
    muster C
    group cows 5 to A
    group bulls 5 to B
    muster D
    group steers 5
    """)
  catalog = Catalog(job)
  expect State.at_muster(job, catalog).pens_away(catalog)
    == [(place("B", job), Held { mob: 0, head: 20 })]
}
