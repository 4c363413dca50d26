// Jobs that are planned partway through the work, with a time and with groups in several parts.
import ./job { GroupId, Job, day_of }
import ./job_file
import ./mobs { Catalog }
import ./moves { Breadth, State }
import ./planning { job_at, outline, planned }
import ./samples { roomy, spare_pen }
import ./stage { Stage }
import ./stations { GroupLine, Station, made_up, tangled }
import ./yards { Kind }

test "work begins now, or when the hours next start" {
  herd = roomy() + "group a 200\ngroup b 200\n"
  expect outline(herd + "now day 3 05:15") == ["3 06:00 pass a | b"]
  expect outline(herd + "now day 3 17:00") == ["3 17:00 pass a | b"]
  expect outline(herd + "now day 3 {each("17:01", "18:00", "23:59")}") == ["4 06:00 pass a | b"]
}

test "a truck that came earlier that day is waiting" {
  expect outline(roomy() + "group a 10\ntruck day 2 07:00 takes 10 a\nnow day 2 10:30")
    == ["2 10:30 load a"]
}

test "cattle that are already in their paddock stay there" {
  yards = roomy() + "paddock River 90 water\nlane Back River\n"
  expect outline(yards + "group a 50 to River\nmuster River\ngroup b 40 to River")
    == ["1 06:00 walk a"]
}

test "a truck waits until all of its group's parts are sorted" {
  herd = "group a 20\ngroup b 20\n{spare_pen}muster Spare\ngroup a 100\n"
  expect outline(roomy() + herd + "truck day 1 06:00 takes 50 a")
    == ["1 06:00 pass a | b", "1 06:06 load a"]
}

test "parts are left where they are, unless pens or water are short" {
  parts = "pen A 100 water\npen B 100 water\nlane A B\nmuster A\ngroup a 40\nmuster B\ngroup a 30\n"
  expect outline(parts) == []
  expect outline(parts + "pen C 50\nlane C B\nmuster C\ngroup b 50")
    == ["1 06:00 walk a", "1 06:01 walk b"]
}

// A and B have water and cattle, and C is dry.
fn with_cows_in_c(in_c: Str) -> Text {
  """
    pen A 60 water
    pen B 60 water
    pen C 60
    lane A C B
    muster A
    group cows 20
    group calves 20 mothers cows
    muster B
    group cows 20
    group calves 20 mothers cows
    muster C
    {in_c}
    """
}

test "a part may be spread over pens that have young calves, unless it has some of its own" {
  expect outline(with_cows_in_c("group cows 40")) == ["1 06:00 walk cows"]
  expect outline(with_cows_in_c("group cows 10\ngroup calves 10 mothers cows"))
    == ["1 06:00 walk cows, calves"]
  expect outline(with_cows_in_c("group cows 20\ngroup calves 20 mothers cows")) is none
}

test "mobs of several groups never join, even if they are bound for one paddock" {
  mobs = "pen A 99 water\npen B 99\npaddock P 99 water\nlane A B\nlane gate A P\n"
  herd = "group a 10 to P\ngroup b 10 to P\n"
  expect outline("{mobs}muster A\n{herd}muster B\n{herd}")
    == ["1 06:00 walk a, b", "1 06:01 walk a, b"]
  job = job_file.parse("{mobs}muster A\n{herd}muster B\n{herd}")
  var catalog = Catalog(job)
  breadth = Breadth { splits: 9, pennings: 9, layouts: 9 }
  expect State.at_muster(job, catalog).walks(job, edit catalog, job.musters[1].pens[0], breadth)
    == []
}

// The yards as a crew would write them down. Each pen of one group is a muster of its own, and any
// other mob is one muster. Returns none if a mob of several groups is partly in its paddock, since
// the stage doesn't say which cattle went.
fn written_down(take station: Station, job: Job, stage: Stage) -> Station? {
  listed = replace(edit station.groups, [])
  station.musters.clear()
  var mobs = List<List<GroupId>>(), unplaced = stage.on_hand
  for kind in [Kind.pen, Kind.paddock] {
    for edit pen in station.pens {
      at = job.yards.find(pen.name) else panic("it's the same station")
      held = stage.groups[at]
      if job.yards.places[at].kind != kind or held.is_empty() { continue }
      pen.count = stage.stock.heads[at]
      if kind is :pen and held.size > 1 and mobs.find(held) is some(muster) {
        station.musters[muster].push(pen.name)
        continue
      }

      for group in held {
        estimate = if held.size == 1 { pen.count } else { unplaced[group] }
        if estimate == 0 or estimate > unplaced[group] { return none }
        unplaced[group] -= estimate
        var part = GroupLine { ..listed[group], estimate, muster: mobs.size }
        if part.is_weaned { (part.mothers, part.is_weaned) = (none, false) }
        station.groups.push(part)
      }

      mobs.push(held)
      station.musters.push([pen.name])
    }
  }

  station
}

test "a plan that's stopped after any step can be planned again from there" {
  set_time_limit(120s)
  var stops = 0
  for seed in 0..200 {
    var station = if seed % 2 == 0 { made_up(seed) } else { tangled(seed) }
    station.margin = 0
    plan = planned(job_at(station), 100) else continue
    var trucks =
      station.trucks.sorted_by(truck => (truck.day, truck.hour)).map(truck => some(truck))
    for done, step in plan.steps {
      if step.work is :load(load) { trucks[load.truck] = none }
      var stopped = written_down(station, plan.job, plan.expected[done + 1]) else continue
      stopped.now = (day_of(step.ends), step.ends % (24 * 60))
      stopped.trucks = trucks.filter_map(truck => truck)
      stopped.trucks.retain(truck => stopped.groups.any(group => group.name == truck.group))
      expect planned(job_at(stopped), 3000) is not none
      stops += 1
    }
  }

  expect stops >= 500
}
