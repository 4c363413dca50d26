// Jobs whose groups are sent to pens.
import ./planning { job_at, outline, planned }
import ./samples { roomy }
import ./stations { any_kind }

test "two groups swap pens by way of a third" {
  yards = "pen A 9 water\npen B 9 water\njunction J\nlane A J B\n"
  herd = "muster A\ngroup a 8 to B\nmuster B\ngroup b 4 to A\n"
  expect outline(yards + herd) is none
  expect outline(yards + herd + "pen C 9\nlane C J")
    == ["1 06:00 walk b", "1 06:01 walk a", "1 06:02 walk b"]
}

test "a group leaves its pen to let others through, and goes back" {
  yards = "pen A 9 water\npen B 9 water\npen Aside 5\nlane A B ramp\nlane B Aside\n"
  herd = "muster A\ngroup a 9\nmuster B\ngroup b 5 to B\ntruck day 2 09:00 takes 9 a"
  expect outline(yards + herd) == ["2 06:00 walk b", "2 09:00 load a", "2 09:02 walk b"]
}

test "a group that's spread over many pens is walked to one of them" {
  pens = List.filled_by(30, at => "P{at}")
  yards = "junction J\n" + pens.map(pen => "pen {pen} 300 water\nlane {pen} J\n").join("")
  expect outline(yards + "muster {pens.join(" 10 ")} 10\ngroup a 300 to P7", 100)?.size == 29
}

// The plan for the first job is one for the second too.
test "a job still has a plan if its groups are sent to the pens where they'd have ended anyway" {
  set_time_limit(120s)
  var sent = 0
  for seed in 0..300 {
    var job = job_at(any_kind(seed))
    plan = planned(job, 100) else continue
    end = plan.most[plan.steps.size]
    for group in 0..job.groups.size {
      cows = job.family(group)
      [place] = end.places_of(cows) else continue
      if job.trucks.any(truck => truck.group == cows) { continue }
      job.groups[group].sent_to = place
      sent += Int(job.yards.places[place].kind is :pen)
    }

    _ = planned(job, 3000) else panic("no plan at station {seed}")
  }

  expect sent >= 175
}

test "a row of pens is filled from the far end" {
  yards = roomy() + "pen D 600 water\npen E 600 water\nlane A D E\n"
  herd = "group a 300 to A\ngroup d 200 to D\ngroup e 100 to E\n"
  expect outline(yards + herd) == ["1 06:00 pass a | d | e", "1 07:30 walk d", "1 07:36 walk a"]
}

// There are four pens besides the rows, so few groups can wait for their turn.
test "three long rows are filled from the far end, though another order has less handling" {
  set_time_limit(120s)
  var yards = "pace gate 600\npen Yard 2000 water\njunction Back\nlane gate Yard Back\n", herd = ""
  for row, exit in ["left", "middle", "right"] {
    yards.add("junction J{row}\npen S{row} 1200 water\nlane {exit} J{row} S{row} Back J{row}\n")
  }

  for at in 0..15 {
    ahead = if at < 3 { "J{at}" } else { "P{at - 3}" }
    yards.add("pen P{at} 300 water\nlane {ahead} P{at}\n")
    herd.add("group g{at} {170 - 9 * at} to P{at}\n")
  }

  expect outline("{yards}muster Yard\n{herd}") is not none
}
