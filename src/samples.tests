// Small jobs that several files test with, and ways to write their steps by name.
import ./job { Group, GroupId, Job, Muster }
import ./job_file
import ./plan { Load, Pass, Walk, Way, Work }
import ./yards { PlaceId, Route }

pub fn small_job() -> Job {
  job_file.parse("""
    pen Yard 300 water
    pen A 100 water
    pen B 60
    pen C 60 water
    paddock River 200 water
    junction J
    lane Yard gate
    lane left A ramp
    lane middle B C ramp
    lane right J River
    lane A J B ramp
    lane A Yard
    muster Yard
    group cows 60 to River
    group calves 40 mothers cows
    group steers 110
    group bulls 10
    truck day 1 09:00 takes 70 steers
    """)
}

// The same with a second muster in C, which has more of one group. Steps call that part "more".
pub fn job_with_more(name: Str, estimate: Size) -> Job {
  var job = small_job()
  first = groups(name)[0]
  job.musters.push(Muster { pens: [place("C")], groups: [job.groups.size] })
  job.groups.push(Group { ..job.groups[first], estimate, first_part: first })
  job
}

pub fn place(name: Str, job: Job = small_job()) -> PlaceId {
  job.yards.find(name) else panic("a typo")
}

// Reads routes such as "A J B, A Yard".
pub fn routes(text: Str, job: Job = small_job()) -> List<Route> {
  text.split(',').map(route => route.words().map(name => place(name, job)))
}

pub fn groups(names: Str) -> List<GroupId> {
  known = small_job().groups.map(group => group.name) + ["more"]
  names.words().map(name => known.find(name) else panic("a typo"))
}

// Each way is its groups and its routes.
pub fn pass(feeds: Str, ways: [(Str, Str)]) -> Work {
  :pass(Pass {
    feeds: routes(feeds),
    ways: ways.map(((names, to)) => Way {
      exit: routes(to)[0][0],
      groups: groups(names),
      routes: routes(to),
    }),
  })
}

pub fn walk(names: Str, to: Str) -> Work {
  :walk(Walk { groups: groups(names), routes: routes(to) })
}

pub fn load(from: Str) -> Work { :load(Load { truck: 0, routes: routes(from) }) }

// Leaves the bulls in A, and the steers in C (60) and B (50).
pub fn sorting_pass() -> Work {
  pass("Yard gate", [
    ("bulls", "left A"),
    ("steers", "middle B C, middle B"),
    ("cows calves", "right J River"),
  ])
}

pub const two_pen_lanes = "lane gate Yard\nlane left A ramp\nlane right B P\n"

// A dry yard to muster in, two pens with water and a paddock.
pub fn two_pen_job(herd: Str, lanes: Str = two_pen_lanes) -> Job {
  job_file.parse("pen Yard 100\npen A 50 water\npen B 50 water\npaddock P 50 water\n{lanes}{herd}")
}

// A herd that just fits those yards.
pub const two_groups = "muster Yard\ngroup a 50\ngroup b 50\n"

// Each exit leads to one pen, and a back lane joins them to the ramp and the mustering yard.
pub fn three_pens(a: Str, b: Str, c: Str) -> Text {
  """
    pen Yard 1000 water
    pen A {a}
    pen B {b}
    pen C {c}
    junction Back
    lane gate Yard Back ramp
    lane left A Back
    lane middle B Back
    lane right C Back
    muster Yard

    """
}

pub fn roomy() -> Text { three_pens("600 water", "600 water", "600 water") }

// A pen that cattle can only be walked to.
pub const spare_pen = "pen Spare 600 water\nlane Spare Back\n"
