// Jobs that have no plan.
import server/scenarios
import /src/main { answer_to, refusal }

with scenarios

test "a job without a plan ends with 1, and says why or what would help" {
  herd = "pen Yard 99\npen A 50 water\npen B 50 water\nmuster Yard\ngroup a 60\ngroup b 9\n"
  lanes = "lane gate Yard\nlane left A\n"
  expect answer_to(herd)
    == refusal(1, "there's no plan: the muster in Yard has no lane to the gate")
  expect answer_to(herd + lanes + "lane right B")
    == refusal(1, "found no plan, but there is one with pens twice the size")
  expect answer_to(herd + lanes + "lane right A")
    == refusal(1, "found no plan. Try more pens or lanes, or a higher --effort")
}

test "a paddock whose lane leads nowhere is named, with its group" {
  job = """
    pen Holding 300 water
    pen North 200 water
    pen South 200 water
    paddock River 500 water
    junction RiverLane
    lane Holding gate
    lane left North
    lane right South
    lane RiverLane River
    muster Holding
    group cows 100 to River
    group steers 100
    """
  expect answer_to(job)
    == refusal(1, "there's no plan: cows can't get from Holding to River by way of the gate")
}

test "the ramp is named, if no lane joins it to a truck's cattle" {
  job = """
    pen A 100 water
    pen B 100 water
    lane B ramp
    muster A
    group steers 80
    truck day 1 09:00 takes 80 steers
    """
  expect answer_to(job) == refusal(1, "there's no plan: steers can't get from A to the ramp")
}

test "longer hours are advised, though a slightly longer day wouldn't do" {
  job = """
    hours 06:00 07:00
    pen Holding 400 water
    pen A 200 water
    pen B 200 water
    lane Holding gate
    lane left A ramp
    lane right B
    muster Holding
    group steers 200
    group heifers 200
    truck day 1 06:00 takes 200 steers
    """
  expect answer_to(job) == refusal(
    1,
    "found no plan, but there is one with longer hours, or with every truck a day later",
  )
  expect answer_to(job.replace("07:00", "07:30")).exit_code == 1
  expect answer_to(job.replace("06:00 07:00", "00:00 23:59")).exit_code == 0
}
