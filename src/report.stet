// Writes a plan out for the crew.
import unicode
import ./job { GroupId, Job, clock_text, day_of }
import ./mobs { Catalog }
import ./plan { Load, Pass, Step, Walk, Way }
import ./replay { Replays, check_plan, is_night_after, replay }
import ./stage { Stage }
import ./yards { PlaceId, Route, ramp }

// The yards at one moment, if the estimates are right and if they're all at the top of the margin.
data Outcomes { expected: Stage, most: Stage }

data Count { expected: Size, most: Size }

fn Count.text(self) -> Text {
  expected = @expected.with_commas()
  if @most > @expected { "{expected} (up to {@most.with_commas()})" } else { expected }
}

fn Outcomes.head_in(self, place: PlaceId) -> Count {
  Count { expected: @expected.stock.heads[place], most: @most.stock.heads[place] }
}

fn Outcomes.head_of(self, groups: [GroupId]) -> Count {
  Count { expected: @expected.head_of(groups), most: @most.head_of(groups) }
}

fn Outcomes.head_fed(self, pass: Pass) -> Count {
  heads = pass.feeds.map(route => @head_in(route[0]))
  Count { expected: heads.sum(head => head.expected), most: heads.sum(head => head.most) }
}

fn Outcomes.head_for(self, way: Way, fed: Count) -> Count {
  Count { expected: @expected.head_for(way, fed.expected), most: @most.head_for(way, fed.most) }
}

fn Count.minus(self, other: Count) -> Count {
  Count { expected: @expected - other.expected, most: @most - other.most }
}

type Report { job: read Job, text: Text = "", passes: Int = 0, walks: Int = 0, gated: Int = 0 }

fn Report.add_line(edit self, line: Str) { @text.add("{line}\n") }

// How many of a group are in one of its places. If other groups are there too, only the total is
// known, and a paddock's may include other mobs.
fn share_text(job: Job, now: Outcomes, at: PlaceId) -> Text {
  place = job.yards.places[at]
  if place.kind is :paddock { return "some in {place.name}" }
  share = "{now.head_in(at).text()} in {place.name}"
  if job.wholes(now.most.groups[at]).size > 1 { "among {share}" } else { share }
}

// A row of a night's table: a whole group, its head and its pens.
fn whereabouts(job: Job, now: Outcomes, group: GroupId) -> List<Text> {
  name = job.groups[group].name
  places = now.most.places_of(group)
  if places.is_empty() { return [name, "", "trucked"] }
  pens = if places is [only] {
    job.yards.places[only].name
  } else {
    places.map(place => share_text(job, now, place)).join(", ")
  }

  is_mixed =
    places.any(place => now.most.groups[place].any(other => not job.go_together(group, other)))
  [name, now.head_of([group]).text(), if is_mixed { "{pens}, mixed" } else { pens }]
}

fn Report.add_whereabouts(edit self, title: Str, now: Outcomes) {
  rows = @job.wholes(now.most.wholes).map(group => whereabouts(@job, now, group))
  @add_line("\n{title}")
  for line in unicode.format_table(rows, []).lines() { @add_line("  {line}") }
}

// A line for each of the routes, which are used one after another.
fn route_lines(job: Job, routes: [Route]) -> List<Text> {
  var lines = routes.map(route => job.yards.route_text(route))
  for at in 1..lines.size { lines[at].insert(0, "then ") }
  lines
}

// The same for routes into pens. The crew has to count cattle into all but the last.
fn filling_lines(job: Job, routes: [Route]) -> List<Text> {
  var lines = route_lines(job, routes)
  for at, route in routes[..routes.size - 1] {
    pen = job.yards.places[route[route.size - 1]]
    lines[at].add(", until it holds {pen.capacity.with_commas()}")
  }

  lines
}

fn Report.add_details(edit self, lines: [Text]) {
  for line in lines { @add_line("      {line}") }
}

fn Report.add_pass(edit self, hours: Str, pass: Pass, before: Outcomes) {
  head = before.head_fed(pass)
  @passes += 1
  @gated += head.expected
  @add_line("  {hours}  Pass {@passes}: {head.text()} head through the gate")
  @add_details(route_lines(@job, pass.feeds))
  for way in pass.ways {
    exit = @job.yards.places[way.exit].name.upper_ascii()
    names = @job.group_names(way.groups)
    @add_details(["{exit.pad_end(8)}{names}: {before.head_for(way, head).text()}"])
    @add_details(filling_lines(@job, way.routes).map(line => " ".repeat(8) + line))
  }
}

fn Report.add_walk(edit self, hours: Str, walk: Walk, before: Outcomes) {
  @walks += 1
  head = before.head_in(walk.routes[0][0])
  @add_line("  {hours}  Walk {@job.group_names(walk.groups)}: {head.text()}")
  @add_details(filling_lines(@job, walk.routes))
}

fn Report.add_load(edit self, hours: Str, load: Load, before: Outcomes, after: Outcomes) {
  truck = @job.trucks[load.truck]
  groups = @job.family_members(truck.group)
  head = before.head_of(groups).minus(after.head_of(groups))
  names = @job.group_names(groups)
  which = "{clock_text(truck.arrives)} truck{@job.which_truck(load.truck)}"
  @add_line("  {hours}  Load the {which} with {names}: {head.text()}")
  @add_details(route_lines(@job, load.routes))
}

fn Report.add_step(edit self, step: Step, before: Outcomes, after: Outcomes) {
  hours = "{clock_text(step.starts)}-{clock_text(step.ends)}"
  match step.work {
    :pass(pass) => @add_pass(hours, pass, before)
    :walk(walk) => @add_walk(hours, walk, before)
    :load(load) => @add_load(hours, load, before, after)
  }
}

fn Report.add_totals(edit self, end: Outcomes) {
  mustered = end.expected.stock.mustered
  trucked = end.head_in(ramp).expected
  kept = "{(mustered - trucked).with_commas()} in pens and paddocks"
  @add_line("\nIn all")
  @add_line("  {mustered.with_commas()} head: {trucked.with_commas()} on trucks, and {kept}.")

  steps = "{@passes.with_noun("pass", "passes")} and {@walks.with_noun("walk")}"
  least = Catalog(@job).least_possible()
  @add_line("  {steps}, with {@gated.with_commas()} head through the gate.")
  @add_line("  The fewest that could sort this herd, in any yards, is {least.with_commas()}.")
  for truck in 0..@job.trucks.size {
    if not @job.is_needed(truck) { @add_line("  The {@job.truck_name(truck)} isn't needed.") }
  }
}

// Fails, and so gives the crew nothing, if the plan breaks a rule.
pub fn write(job: Job, steps: [Step]) -> Text {
  claim if succeeds { replay(job, steps, job.estimates(), 0) returned _ }
  claim if succeeds {
    replay(job, steps, job.top_counts(), job.margin_percent) returned _
  }

  Replays { expected, most } = check_plan(job, steps)
  moments = List.filled_by(most.size, at => Outcomes { expected: expected[at], most: most[at] })

  var report = Report { job }, today = day_of(job.begins())
  report.add_line(
    if job.has_margin() {
      "Counts are estimates, with room and time for {job.margin_percent}% more."
    } else {
      "Counts are taken as exact."
    }
  )
  title = job.now.map(now => "Now, day {today} at {clock_text(now)}") else "At the muster"
  report.add_whereabouts(title, moments[0])
  for done, step in steps {
    day = day_of(step.starts)
    if is_night_after(job, steps, done) {
      nights = if day == today + 1 { "Night {today}" } else { "Nights {today} to {day - 1}" }
      report.add_whereabouts(nights, moments[done])
    }

    if done == 0 or day > today { report.add_line("\nDay {day}") }
    today = day
    report.add_step(step, moments[done], moments[done + 1])
  }

  report.add_whereabouts("Night {today}, and after", moments[steps.size])
  report.add_totals(moments[steps.size])
  report.text
}
