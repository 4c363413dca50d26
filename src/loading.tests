import random
import ./job_file
import ./planning { every_order, outline, planned }

fn steers_in_three_pens(truck_room: Int) -> Text {
  """
    pen Dry 100
    pen Wet 100 water
    pen Trough 100 water
    junction Lane
    lane Dry Lane Wet
    lane Trough Lane ramp
    muster Dry 56 Wet 55 Trough 18
    group steers 129
    truck day 1 09:00 takes {truck_room} steers
    """
}

test "no cattle are walked just so that a dry pen is the emptiest" {
  expect outline(steers_in_three_pens(79)) == ["1 09:00 load steers"]
}

type Head = Size where 1 <= it <= 100

// A pen of steers. Its lane goes to an earlier pen, or to the ramp's if there's no such pen.
data SteerPen { head: Head, has_water: Bool, behind: Size }

// The order in which a truck empties the pens, if it always takes the first of these that it can.
fn loading_order(pens: [SteerPen], wanted: [Size]) -> List<Size> {
  var order = List<Size>()
  while wanted.first_where(at => {
    not order.has(at) and (pens[at].behind >= at or order.has(pens[at].behind))
  }) is some(next) {
    order.push(next)
  }

  order
}

fn empties_dry_pens(pens: [SteerPen], order: [Size], room: Int) -> Bool {
  last_dry = order.find_last_where(at => not pens[at].has_water) else return true
  order[..last_dry + 1].sum(at => pens[at].head) <= room
}

test "a load is the whole plan if any order empties the dry pens, and is emptiest first if that does" {
  set_time_limit(120s)
  var reordered = 0
  for seed in 0..600 {
    var rng = random.new(seed)
    pens = List.filled_by(rng.between(2, 5), _ => SteerPen {
      head: rng.between(1, 100),
      has_water: rng.chance(0.6),
      behind: rng.below(8),
    })

    total = pens.sum(pen => pen.head)
    room = rng.between(1, total)
    var text = "junction Lane\nlane Lane ramp\n", muster = "muster"
    for at, pen in pens {
      text.add("pen P{at} 100 {if pen.has_water { "water" } else { "" }}\n")
      text.add("lane P{at} {if pen.behind < at { "P{pen.behind}" } else { "Lane" }}\n")
      muster.add(" P{at} {pen.head}")
    }

    listed = List.filled_by(pens.size, at => Size(at))
    orders = every_order(listed).map(wanted => loading_order(pens, wanted))
    if not orders.any(order => empties_dry_pens(pens, order, room)) { continue }
    job = job_file.parse("{text}{muster}\ngroup a {total}\ntruck day 1 09:00 takes {room} a")
    plan = planned(job, 3000) else panic("no plan at station {seed}")
    [step] = plan.steps else panic("needless moves at station {seed}")
    :load(load) = step.work else panic("the truck needs a load")
    by_size = listed.sorted_by(at => pens[at].head)
    usual = loading_order(pens, by_size)
    if empties_dry_pens(pens, usual, room) {
      expect load.routes.map(route => job.yards.places[route[0]].name) == usual.map(at => "P{at}")
    } else {
      reordered += 1
    }
  }

  expect reordered >= 40
}
