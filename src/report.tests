import ./job { time_at }
import ./job_file
import ./planner
import ./samples { load, small_job, sorting_pass }
import ./stage { Breach }

fn late_plan(job: Job) -> Text {
  write(job, [
    Step { starts: time_at(3, 360), ends: time_at(3, 400), work: sorting_pass() },
    Step { starts: time_at(3, 540), ends: time_at(3, 560), work: load("B ramp, C ramp") },
  ])
}

fn late_job() -> Job {
  var job = small_job()
  job.trucks[0].arrives = time_at(3, 540)
  job
}

test "nights with no work between them are listed once, and a spread mob has a line for each pen" {
  text = late_plan(late_job())
  expect text.contains("\nNights 1 to 2\n  cows    60   Yard, mixed\n")
  expect text.contains("middle > B > C, until it holds 60\n              then middle > B\n")
  expect text.contains(
    "\nNight 3, and after\n  cows    60  River\n  calves  40  River\n  steers  40  C\n"
  )
}

test "cattle that may be left over keep their pen, and a spare truck is pointed out" {
  var job = late_job()
  job.margin_percent = 5
  job.trucks[0].room = 110
  job.pace.ramp = 1000
  expect late_plan(job).contains("  steers  0 (up to 6)    C\n")
  job.margin_percent = 0
  job.trucks.push(job.trucks[0])
  expect late_plan(job)
    .ends_with("  The truck for steers on day 3 at 09:00 (2 of 2, room for 110) isn't needed.\n")
}

test "a plan that only works for the bare estimates isn't written" {
  expect late_plan(Job { ..late_job(), margin_percent: 10 }) fails Breach.overfull
}

fn plan_for(text: Str) -> Text {
  job = job_file.parse(text)
  write(job, planner.find_plan(job, 1000) else panic("there's a plan"))
}

test "a pen's count isn't given as a group's own, if the pen has other groups too" {
  plan = plan_for("""
    pen A 100
    pen B 100
    paddock River 200 water
    lane A River B
    muster A 100 B 40
    group cows 70 to River
    group bulls 70 to River
    """)
  expect plan.contains("\n  cows   70  among 100 in A, among 40 in B\n")
}

test "trucks that arrive together for one group are told apart" {
  plan = plan_for("""
    pen A 100 water
    lane A ramp
    muster A
    group steers 80
    truck day 1 10:00 takes 100 steers
    truck day 1 10:00 takes 20 steers
    """)
  expect plan.contains("Load the 10:00 truck (1 of 2, room for 100) with steers: 80\n")
  expect plan.contains("The truck for steers on day 1 at 10:00 (2 of 2, room for 20) isn't needed.")
}

test "the first table gives the time, and earlier nights aren't shown" {
  text = late_plan(Job { ..late_job(), now: time_at(2, 630) })
  expect text.contains("\n\nNow, day 2 at 10:30\n  cows    60   Yard, mixed\n")
  expect text.lines().filter(line => line.starts_with("Night")) == ["Night 2", "Night 3, and after"]
  expect plan_for("pen A 9 water\nmuster A\ngroup a 9\nnow day 7 20:00")
    .contains("Now, day 7 at 20:00\n  a  9  A\n\nNight 7, and after\n")
}

test "counts are only taken as exact if every muster is counted" {
  job = "margin 10%\npen A 20 water\npen B 30 water\nmuster A counted\ngroup a 20\nmuster B"
  expect plan_for(job + " counted\ngroup b 20")
    .starts_with("Counts are taken as exact.\n\nAt the muster\n  a  20  A\n  b  20  B\n")
  expect plan_for(job + "\ngroup b 20").starts_with(
    "Counts are estimates, with room and time for 10% more.\n\nAt the muster\n  a  20             A\n"
  )
}

test "a group has one row, and a step counts only the part that it moves" {
  plan = plan_for("""
    pen A 100 water
    pen B 50 water
    pen C 50 water
    pen Yard 100
    lane Yard gate
    lane left B
    lane right C
    lane A ramp B
    muster A
    group steers 60
    muster Yard
    group bulls 10
    group steers 45
    truck day 2 09:00 takes 50 steers
    """)
  expect plan.contains(
    "At the muster\n  steers  105  60 in A, among 55 in Yard, mixed\n  bulls   10   Yard, mixed\n\n"
  )
  expect plan.contains("Pass 1: 55 head") and plan.contains("LEFT    steers: 45\n")
  expect plan.contains("Night 1\n  steers  105  60 in A, 45 in B\n  bulls   10   C\n\n")
  expect plan.contains("truck with steers: 50\n      B > ramp\n      then A > ramp\n")
  expect plan.contains("Night 2, and after\n  steers  55  A\n")
}
