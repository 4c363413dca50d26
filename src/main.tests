// These tests run the real main on a simulated machine.
import tasks
import server/scenarios { CommandResult, run_command, start_command }
import ./stations { Station, made_up, partway, tangled, with_homes }

const small_job: [u8] = embed "../examples/small.txt"
const small_plan: [u8] = embed "../examples/small.plan.txt"

with scenarios

fn with_tool(scene: fn()) {
  scenarios.run(main, autostart: false, files: [("job", small_job.utf8_lossy())], scene)
}

// Runs the command with a job on its standard input.
pub fn answer_to(job: Str) -> CommandResult {
  var answer: CommandResult? = none
  with_tool(() => { answer = run_command("", input: job) })
  answer else panic("the scene has run")
}

// The plan that it prints, which has to come with no message and an exit code of 0.
pub fn plan_for(job: Str) -> Text {
  answer = answer_to(job)
  expect answer == CommandResult { stdout: answer.stdout }
  answer.stdout
}

pub fn refusal(exit_code: u8, message: Str) -> CommandResult {
  CommandResult { exit_code, stderr: "yardplan: {message}\n" }
}

test "the small example, from a file or standard input" {
  with_tool(() => {
    expected = CommandResult { stdout: small_plan.utf8_lossy() }
    expect run_command("job") == expected
    expect run_command("", input: small_job.utf8_lossy()) == expected
  })
}

test "bad input ends with 2" {
  with_tool(() => {
    expect run_command("x") == refusal(2, "\"x\": no such file or folder")
    expect run_command("", input: "") == refusal(2, "the job has no groups of cattle")
    expect run_command("", input: "\npen A")
      == refusal(2, "line 2: expected: pen NAME CAPACITY [water]")
    scenarios.write_file("binary", [u8(255)])
    expect run_command("binary") == refusal(2, "the job isn't UTF-8 text")
    expect run_command("--effort 0 job").exit_code == 2
    expect run_command("--help").stdout.contains("usage")
  })
}

test "a reader that goes away ends the tool with 141" {
  with_tool(() => {
    process = start_command("job")
    process.close_output()
    expect process.wait_for_exit(1m) == 141
  })
}

test "a job without a plan ends with 1, and says why or what would help" {
  herd = "pen Yard 99\npen A 50 water\npen B 50 water\nmuster Yard\ngroup a 60\ngroup b 9\n"
  lanes = "lane gate Yard\nlane left A\n"
  expect answer_to(herd)
    == refusal(1, "there's no plan: the muster in Yard has no lane to the gate")
  expect answer_to(herd + lanes + "lane right B")
    == refusal(1, "found no plan, but there is one with pens twice the size")
  expect answer_to(herd + lanes + "lane right A")
    == refusal(1, "found no plan. Try more pens or lanes, or a higher --effort")
}

test "larger pens are advised for a muster in several pens" {
  job = """
    pen A 100 water
    pen B 100 water
    pen C 40 water
    pen D 40 water
    junction F
    lane A F gate
    lane B F
    lane left C
    lane middle D
    muster A 70 B 70
    group a 70
    group b 70
    """
  expect answer_to(job) == refusal(1, "found no plan, but there is one with pens twice the size")
}

// B has no water, and only leads to C, which holds 40.
fn steers_in(muster: Str) -> Text {
  "pen A 100 water\npen B 100\npen C 40 water\nlane B C\nmuster {muster}\ngroup steers 140\n"
}

test "a muster's pen isn't walked into one that's too small for its count" {
  expect answer_to(steers_in("A 70 B 70")) == refusal(
    1,
    "found no plan, but there is one with water in every pen, or with pens twice the size",
  )
  expect plan_for(steers_in("A 100 B 40")).contains("Walk steers: 40\n")
}

test "a mistake in a muster's counts ends with 2, and gives its line" {
  expect answer_to(steers_in("A B"))
    == refusal(2, "line 5: expected: muster PEN COUNT PEN COUNT..., or muster PEN for just one pen")
  expect answer_to(steers_in("A 70 B 80"))
    == refusal(2, "line 5: this muster's counts come to 150, but its groups come to 140")
  expect answer_to(steers_in("A 110 B 30"))
    == refusal(2, "line 5: 'A' has room for 100, and its count is 110")
}

test "the margin covers each pen of a muster" {
  job = """
    margin 10%
    pen A 100 water
    pen B 100
    pen C 77 water
    lane B C
    muster A 70 B 70
    group steers 140
    """
  expect plan_for(job) == """
    Counts are estimates, with room and time for 10% more.

    At the muster
      steers  140 (up to 154)  70 (up to 77) in A, 70 (up to 77) in B

    Day 1
      06:00-06:03  Walk steers: 70 (up to 77)
          B > C

    Night 1, and after
      steers  140 (up to 154)  70 (up to 77) in A, 70 (up to 77) in C

    In all
      140 head: 0 on trucks, and 140 in pens and paddocks.
      0 passes and 1 walk, with 0 head through the gate.
      The fewest that could sort this herd, in any yards, is 0.

    """
}

test "the margin that a full pen has no room for is allowed for in the next" {
  job = """
    margin 10%
    pen A 100 water
    pen B 100
    pen C 54 water
    lane B C
    muster A 100 B 40
    group steers 140
    """
  expect plan_for(job) == """
    Counts are estimates, with room and time for 10% more.

    At the muster
      steers  140 (up to 154)  100 in A, 40 (up to 54) in B

    Day 1
      06:00-06:02  Walk steers: 40 (up to 54)
          B > C

    Night 1, and after
      steers  140 (up to 154)  100 in A, 40 (up to 54) in C

    In all
      140 head: 0 on trucks, and 140 in pens and paddocks.
      0 passes and 1 walk, with 0 head through the gate.
      The fewest that could sort this herd, in any yards, is 0.

    """
}

test "any of a muster's groups may be in any of its pens" {
  job = """
    pen A 100 water
    pen B 100 water
    pen C 80 water
    pen D 60 water
    junction F
    lane A F gate
    lane B F
    lane left C
    lane middle D
    muster A 50 B 90
    group steers 80
    group heifers 60
    """
  expect plan_for(job) == """
    Counts are taken as exact.

    At the muster
      steers   80  among 50 in A, among 90 in B, mixed
      heifers  60  among 50 in A, among 90 in B, mixed

    Day 1
      06:00-06:21  Pass 1: 140 head through the gate
          A > F > gate
          then B > F > gate
          LEFT    steers: 80
                  left > C
          MIDDLE  heifers: 60
                  middle > D

    Night 1, and after
      steers   80  C
      heifers  60  D

    In all
      140 head: 0 on trucks, and 140 in pens and paddocks.
      1 pass and 0 walks, with 140 head through the gate.
      The fewest that could sort this herd, in any yards, is 140.

    """
}

fn reply_to(input: Str) -> Text {
  plan_text(input, 200) catch failure {
    :no_plan(reason) = failure else panic("the job file is well formed")
    reason
  }
}

test "a muster in one pen gets the same answer with its count as without" (seed: u32) {
  station = if each(false, true) { made_up(seed) } else { tangled(seed) }
  var counted = station.job_file()
  for pen in station.pens {
    counted = counted.replace("muster {pen.name}\n", "muster {pen.name} {pen.count}\n")
  }

  expect reply_to(counted) == reply_to(station.job_file())
}

// Changes a station as the crew would on reading the advice.
fn as_advised(take station: Station, advice: Str) -> Text {
  match advice {
    "a margin of 0%" => station.margin = 0
    "water in every pen" => for edit pen in station.pens { pen.has_water = true }
    "longer hours" => return station.job_file() + "\nhours 00:00 23:59"
    "every truck a day later" => for edit truck in station.trucks { truck.day += 1 }
    "pens twice the size" => for edit pen in station.pens {
      if not pen.is_paddock { pen.capacity *= 2 }
    }
    else => panic("unknown advice")
  }

  station.job_file()
}

// Returns how many pieces of advice there were.
fn follow_advice(station: Station) -> Int {
  message = reply_to(station.job_file())
  list = message.strip_prefix("found no plan, but there is one with ") else return 0
  pieces = list.split_text(", or with ").list()
  for advice in pieces { expect plan_text(as_advised(station, advice), 200) succeeds }
  pieces.size
}

test "a crew that takes any piece of advice gets a plan" {
  var pieces = 0
  for seed in 0..150 {
    var station = made_up(seed)
    for edit pen in station.pens {
      if pen.name.starts_with("P") { pen.capacity /= 3 }
    }

    pieces += follow_advice(station)
  }

  expect pieces >= 20
}

test "the same in tangled yards" (seed: u32) { _ = follow_advice(tangled(seed)) }
test "the same partway through the work" (seed: u32) { _ = follow_advice(partway(seed)) }

test "the same with groups that are sent to pens" (seed: u32) {
  _ = follow_advice(with_homes(seed))
}

// Changes one byte of a job, or cuts it off there.
test "a damaged job gets a plan or a message, and no panic" (position: u16, new_byte: u8?) {
  var input = copy small_job
  index = Int(position) % input.size
  if new_byte is some(byte) { input[index] = byte } else { input.truncate(index) }
  _ = tasks.isolated(limits: tasks.Limits { cpu: :total(10s), memory: 1 << 28 }, () => {
    plan_text(input.utf8_lossy(), 1000) catch _ { "refused" }
  })
}

test "the largest numbers that a job can have" {
  plan = plan_text(
    """
      pen Yard 1000000 water
      pen A 1000000 water
      pen B 1000000 water
      lane gate Yard
      lane left A ramp
      lane right B
      margin 100%
      pace gate 1000000
      pace ramp 1000000
      pace walk 1
      muster Yard
      group a 499999
      group b 1
      truck day 1000000 17:00 takes 1000000 a
      """,
    1000,
  )
  expect plan.contains("\nNights 1 to 999999\n")
  expect plan.contains("17:00-18:00  Load the 17:00 truck with a: 499,999 (up to 999,998)\n")
}

test "a truck for a day that's over ends with 2" {
  job = """
    pen A 100 water
    lane A ramp
    muster A
    group steers 80
    truck day 1 14:00 takes 80 steers
    now day 2 07:00
    """
  expect answer_to(job) == refusal(2, "line 5: this truck was for day 1, and it's now day 2")
}

test "counted cattle wait for the morning, if their pass doesn't fit in what's left of the day" {
  job = """
    margin 10%
    now day 2 17:45
    pen H 120 water
    pen S 70
    pen F 50 water
    lane H gate
    lane left S ramp
    lane middle F
    muster H counted
    group steers 70
    group heifers 50
    truck day 3 08:00 takes 70 steers
    """
  expect plan_for(job) == """
    Counts are taken as exact.

    Now, day 2 at 17:45
      steers   70  H, mixed
      heifers  50  H, mixed

    Night 2
      steers   70  H, mixed
      heifers  50  H, mixed

    Day 3
      06:00-06:18  Pass 1: 120 head through the gate
          H > gate
          LEFT    steers: 70
                  left > S
          MIDDLE  heifers: 50
                  middle > F
      08:00-08:14  Load the 08:00 truck with steers: 70
          S > ramp

    Night 3, and after
      steers       trucked
      heifers  50  F

    In all
      120 head: 70 on trucks, and 50 in pens and paddocks.
      1 pass and 0 walks, with 120 head through the gate.
      The fewest that could sort this herd, in any yards, is 120.

    """
}

test "cattle in a dry pen after hours have no plan, and the pen is named" {
  job = """
    now day 1 18:30
    pen Cooler 100
    pen Trough 100 water
    lane Cooler Trough
    muster Cooler counted
    group steers 80
    """
  reason = "the hours of day 1 are over, and the cattle in Cooler have no water"
  expect answer_to(job) == refusal(1, "there's no plan: {reason}")
}

test "cattle that are in their paddock are joined there by the rest of their group" {
  job = """
    now day 3 05:15
    pen H 200
    pen W 50 water
    paddock River 250 water
    lane H gate
    lane left River
    lane right W
    muster River
    group cows 100 to River
    group calves 40 mothers cows
    muster H
    group cows 80 to River
    group calves 30 mothers cows
    group weaners 50 mothers cows wean
    """
  expect plan_for(job) == """
    Counts are taken as exact.

    Now, day 3 at 05:15
      cows     180  among 160 in H, some in River, mixed
      calves   70   among 160 in H, some in River, mixed
      weaners  50   H, mixed

    Day 3
      06:00-06:24  Pass 1: 160 head through the gate
          H > gate
          LEFT    cows, calves: 110
                  left > River
          RIGHT   weaners: 50
                  right > W

    Night 3, and after
      cows     180  River
      calves   70   River
      weaners  50   W

    In all
      300 head: 0 on trucks, and 300 in pens and paddocks.
      1 pass and 0 walks, with 160 head through the gate.
      The fewest that could sort this herd, in any yards, is 160.

    """
}

test "a group's lines that disagree end with 2" {
  job = """
    pen A 100 water
    pen B 100 water
    paddock River 200 water
    lane A River B
    muster A
    group cows 60 to River
    muster B
    group cows 40
    """
  reason = "the lines for 'cows' have to agree, and the first has 'to River' after its count"
  expect answer_to(job) == refusal(2, "line 8: {reason}")
}

test "a pass puts steers in with those that are already sorted, for a truck that's waiting" {
  job = """
    margin 10%
    pen H 200
    pen S 144 water
    pen F 80 water
    lane H gate
    lane left S ramp
    lane middle F
    muster S counted
    group steers 100
    muster H
    group steers 40
    group heifers 60
    truck day 1 07:00 takes 144 steers
    now day 1 08:00
    """
  expect plan_for(job) == """
    Counts are estimates, with room and time for 10% more.

    Now, day 1 at 08:00
      steers   140 (up to 144)  among 100 (up to 110) in H, 100 in S, mixed
      heifers  60 (up to 66)    H, mixed

    Day 1
      08:00-08:17  Pass 1: 100 (up to 110) head through the gate
          H > gate
          LEFT    steers: 40 (up to 44)
                  left > S
          MIDDLE  heifers: 60 (up to 66)
                  middle > F
      08:17-08:46  Load the 07:00 truck with steers: 140 (up to 144)
          S > ramp

    Night 1, and after
      steers                  trucked
      heifers  60 (up to 66)  F

    In all
      200 head: 140 on trucks, and 60 in pens and paddocks.
      1 pass and 0 walks, with 100 head through the gate.
      The fewest that could sort this herd, in any yards, is 100.

    """
}

test "but not if their pen is one short of the top of the margin" {
  job = """
    margin 10%
    pen H 200
    pen S 143 water
    pen F 80 water
    lane H gate
    lane left S ramp
    lane middle F
    muster S counted
    group steers 100
    muster H
    group steers 40
    group heifers 60
    truck day 1 07:00 takes 144 steers
    now day 1 08:00
    """
  expect answer_to(job) == refusal(
    1,
    "found no plan, but there is one with a margin of 0%, or with pens twice the size",
  )
}

test "a part in a dry pen is walked in with the rest of its group" {
  job = """
    pen A 100 water
    pen B 50
    lane A B
    muster A
    group steers 60
    muster B
    group steers 40
    """
  expect plan_for(job) == """
    Counts are taken as exact.

    At the muster
      steers  100  60 in A, 40 in B

    Day 1
      06:00-06:02  Walk steers: 40
          B > A

    Night 1, and after
      steers  100  A

    In all
      100 head: 0 on trucks, and 100 in pens and paddocks.
      0 passes and 1 walk, with 0 head through the gate.
      The fewest that could sort this herd, in any yards, is 0.

    """
}

test "cattle that a truck leaves behind stay in their pen, if it has water" {
  job = """
    margin 10%
    pen Holding 700 water
    pen North 500 water
    pen Small 100 water
    pen Bull 40 water
    junction Back
    lane Holding gate
    lane left North Back ramp
    lane right Small Back Holding
    lane Bull Back
    lane Back gate
    muster North
    group steers 400
    muster Bull
    group bulls 30
    truck day 1 09:00 takes 400 steers
    truck day 2 09:00 takes 40 bulls
    """
  expect plan_for(job) == """
    Counts are estimates, with room and time for 10% more.

    At the muster
      steers  400 (up to 440)  North
      bulls   30 (up to 33)    Bull

    Day 1
      09:00-10:20  Load the 09:00 truck with steers: 400
          North > Back > ramp

    Night 1
      steers  0 (up to 40)   North
      bulls   30 (up to 33)  Bull

    Day 2
      09:00-09:07  Load the 09:00 truck with bulls: 30 (up to 33)
          Bull > Back > ramp

    Night 2, and after
      steers  0 (up to 40)  North
      bulls                 trucked

    In all
      430 head: 430 on trucks, and 0 in pens and paddocks.
      0 passes and 0 walks, with 0 head through the gate.
      The fewest that could sort this herd, in any yards, is 0.

    """
}

test "a few bulls are walked to water, and don't go through the gate" {
  job = """
    pen North 500 water
    pen South 250
    junction Back
    lane left North Back gate
    lane right South Back ramp
    muster South
    group bulls 10
    """
  expect plan_for(job) == """
    Counts are taken as exact.

    At the muster
      bulls  10  South

    Day 1
      06:00-06:01  Walk bulls: 10
          South > Back > North

    Night 1, and after
      bulls  10  North

    In all
      10 head: 0 on trucks, and 10 in pens and paddocks.
      0 passes and 1 walk, with 0 head through the gate.
      The fewest that could sort this herd, in any yards, is 0.

    """
}

test "leftovers are walked to water" {
  job = """
    margin 10%
    pen North 50 water
    pen South 250
    junction Back
    lane left North Back gate
    lane right South Back ramp
    muster South
    group steers 200
    truck day 1 09:00 takes 200 steers
    """
  expect plan_for(job) == """
    Counts are estimates, with room and time for 10% more.

    At the muster
      steers  200 (up to 220)  South

    Day 1
      09:00-09:40  Load the 09:00 truck with steers: 200
          South > Back > ramp
      09:40-09:41  Walk steers: 0 (up to 20)
          South > Back > North

    Night 1, and after
      steers  0 (up to 20)  North

    In all
      200 head: 200 on trucks, and 0 in pens and paddocks.
      0 passes and 1 walk, with 0 head through the gate.
      The fewest that could sort this herd, in any yards, is 0.

    """
}

test "a small part is walked in with its group" {
  job = """
    now day 2 14:00
    pen North 500 water
    pen South 250
    junction Back
    lane left North Back gate
    lane right South Back ramp
    muster North counted
    group steers 300
    muster South counted
    group steers 12
    """
  expect plan_for(job) == """
    Counts are taken as exact.

    Now, day 2 at 14:00
      steers  312  300 in North, 12 in South

    Day 2
      14:00-14:01  Walk steers: 12
          South > Back > North

    Night 2, and after
      steers  312  North

    In all
      312 head: 0 on trucks, and 312 in pens and paddocks.
      0 passes and 1 walk, with 0 head through the gate.
      The fewest that could sort this herd, in any yards, is 0.

    """
}

test "a small mob is walked to its paddock" {
  job = """
    pen Holding 300 water
    paddock River 500 water
    junction Back
    lane Holding Back gate
    lane left River
    lane Back River
    muster Holding
    group cows 12 to River
    group calves 8 mothers cows
    """
  expect plan_for(job) == """
    Counts are taken as exact.

    At the muster
      cows    12  Holding
      calves  8   Holding

    Day 1
      06:00-06:01  Walk cows, calves: 20
          Holding > Back > River

    Night 1, and after
      cows    12  River
      calves  8   River

    In all
      20 head: 0 on trucks, and 20 in pens and paddocks.
      0 passes and 1 walk, with 0 head through the gate.
      The fewest that could sort this herd, in any yards, is 0.

    """
}

test "cattle go through the gate if it's the only way" {
  job = """
    pen North 500 water
    pen South 250
    lane South gate
    lane left North
    muster South
    group bulls 10
    """
  expect plan_for(job) == """
    Counts are taken as exact.

    At the muster
      bulls  10  South

    Day 1
      06:00-06:02  Pass 1: 10 head through the gate
          South > gate
          LEFT    bulls: 10
                  left > North

    Night 1, and after
      bulls  10  North

    In all
      10 head: 0 on trucks, and 10 in pens and paddocks.
      1 pass and 0 walks, with 10 head through the gate.
      The fewest that could sort this herd, in any yards, is 0.

    """
}

test "cattle go through the gate if there's no time to walk them" {
  job = """
    pace walk 10
    now day 1 17:00
    pen North 500 water
    pen South 250
    junction Back
    lane left North Back gate
    lane right South Back ramp
    muster South
    group bulls 20
    """
  expect plan_for(job) == """
    Counts are taken as exact.

    Now, day 1 at 17:00
      bulls  20  South

    Day 1
      17:00-17:03  Pass 1: 20 head through the gate
          South > Back > gate
          LEFT    bulls: 20
                  left > North

    Night 1, and after
      bulls  20  North

    In all
      20 head: 0 on trucks, and 20 in pens and paddocks.
      1 pass and 0 walks, with 20 head through the gate.
      The fewest that could sort this herd, in any yards, is 0.

    """
}

test "weaners are drafted straight into the pen that they're sent to" {
  job = """
    margin 10%
    pen Holding 250
    pen North 150 water
    pen Weaning 150 water
    lane Holding gate
    lane left Weaning
    lane right North
    muster Holding
    group cows 120
    group weaners 100 mothers cows wean to Weaning
    """
  expect plan_for(job) == """
    Counts are estimates, with room and time for 10% more.

    At the muster
      cows     120 (up to 132)  Holding, mixed
      weaners  100 (up to 110)  Holding, mixed

    Day 1
      06:00-06:37  Pass 1: 220 (up to 242) head through the gate
          Holding > gate
          LEFT    weaners: 100 (up to 110)
                  left > Weaning
          RIGHT   cows: 120 (up to 132)
                  right > North

    Night 1, and after
      cows     120 (up to 132)  North
      weaners  100 (up to 110)  Weaning

    In all
      220 head: 0 on trucks, and 220 in pens and paddocks.
      1 pass and 0 walks, with 220 head through the gate.
      The fewest that could sort this herd, in any yards, is 220.

    """
}

test "a group is walked to the pen that it's sent to" {
  job = """
    pen North 100 water
    pen South 100 water
    junction Back
    lane North Back South
    muster South
    group bulls 40 to North
    """
  expect plan_for(job) == """
    Counts are taken as exact.

    At the muster
      bulls  40  South

    Day 1
      06:00-06:02  Walk bulls: 40
          South > Back > North

    Night 1, and after
      bulls  40  North

    In all
      40 head: 0 on trucks, and 40 in pens and paddocks.
      0 passes and 1 walk, with 0 head through the gate.
      The fewest that could sort this herd, in any yards, is 0.

    """
}

test "a group that's in its pen already needs no step" {
  job = """
    pen North 100 water
    pen South 100 water
    junction Back
    lane North Back South
    muster South
    group bulls 40 to South
    """
  expect plan_for(job) == """
    Counts are taken as exact.

    At the muster
      bulls  40  South

    Night 1, and after
      bulls  40  South

    In all
      40 head: 0 on trucks, and 40 in pens and paddocks.
      0 passes and 0 walks, with 0 head through the gate.
      The fewest that could sort this herd, in any yards, is 0.

    """
}

test "a group waits in another pen while its own is the muster's" {
  job = """
    pen Weaning 200 water
    pen North 120 water
    pen South 80 water
    junction Back
    lane Weaning gate
    lane left North
    lane right South Back Weaning
    muster Weaning
    group cows 120
    group weaners 80 mothers cows wean to Weaning
    """
  expect plan_for(job) == """
    Counts are taken as exact.

    At the muster
      cows     120  Weaning, mixed
      weaners  80   Weaning, mixed

    Day 1
      06:00-06:30  Pass 1: 200 head through the gate
          Weaning > gate
          LEFT    cows: 120
                  left > North
          RIGHT   weaners: 80
                  right > South
      06:30-06:33  Walk weaners: 80
          South > Back > Weaning

    Night 1, and after
      cows     120  North
      weaners  80   Weaning

    In all
      200 head: 0 on trucks, and 200 in pens and paddocks.
      1 pass and 1 walk, with 200 head through the gate.
      The fewest that could sort this herd, in any yards, is 200.

    """
}

test "a group waits for a truck to empty its pen" {
  job = """
    pen Cooler 150 water
    pen South 100 water
    junction Back
    lane South Back Cooler ramp
    muster Cooler
    group steers 150
    muster South
    group heifers 100 to Cooler
    truck day 1 10:00 takes 150 steers
    """
  expect plan_for(job) == """
    Counts are taken as exact.

    At the muster
      steers   150  Cooler
      heifers  100  South

    Day 1
      10:00-10:30  Load the 10:00 truck with steers: 150
          Cooler > ramp
      10:30-10:33  Walk heifers: 100
          South > Back > Cooler

    Night 1, and after
      steers        trucked
      heifers  100  Cooler

    In all
      250 head: 150 on trucks, and 100 in pens and paddocks.
      0 passes and 1 walk, with 0 head through the gate.
      The fewest that could sort this herd, in any yards, is 0.

    """
}

test "a group's parts and their young calves all end in its pen" {
  job = """
    margin 10%
    pen North 129 water
    pen South 200 water
    junction Back
    lane North Back South
    now day 2 10:30
    muster North counted
    group cows 30 to North
    muster South
    group cows 50 to North
    group calves 40 mothers cows
    """
  expect plan_for(job) == """
    Counts are estimates, with room and time for 10% more.

    Now, day 2 at 10:30
      cows    80 (up to 85)  30 in North, among 90 (up to 99) in South
      calves  40 (up to 44)  South

    Day 2
      10:30-10:33  Walk cows, calves: 90 (up to 99)
          South > Back > North

    Night 2, and after
      cows    80 (up to 85)  North
      calves  40 (up to 44)  North

    In all
      120 head: 0 on trucks, and 120 in pens and paddocks.
      0 passes and 1 walk, with 0 head through the gate.
      The fewest that could sort this herd, in any yards, is 0.

    """
}

test "a pen that's too small for the group that's sent to it is named" {
  job = """
    margin 10%
    pen Weaning 109 water
    pen South 200 water
    junction Back
    lane Weaning Back South
    muster South
    group weaners 100 to Weaning
    """
  expect answer_to(job)
    == refusal(1, "there's no plan: 110 head may go to Weaning, which has room for 109")
}

test "a truck for a group that's sent to a pen is a mistake" {
  job = """
    pen North 100 water
    pen South 100 water
    junction Back
    lane North Back South
    lane Back ramp
    muster South
    group bulls 40 to North
    truck day 1 09:00 takes 40 bulls
    """
  expect answer_to(job) == refusal(2, "line 8: 'bulls' are going to a pen")
}

test "a paddock whose lane leads nowhere is named, with its group" {
  job = """
    pen Holding 300 water
    pen North 200 water
    pen South 200 water
    paddock River 500 water
    junction RiverLane
    lane Holding gate
    lane left North
    lane right South
    lane RiverLane River
    muster Holding
    group cows 100 to River
    group steers 100
    """
  expect answer_to(job)
    == refusal(1, "there's no plan: cows can't get from Holding to River by way of the gate")
}

test "so is the ramp, if no lane joins it to a truck's cattle" {
  job = """
    pen A 100 water
    pen B 100 water
    lane B ramp
    muster A
    group steers 80
    truck day 1 09:00 takes 80 steers
    """
  expect answer_to(job) == refusal(1, "there's no plan: steers can't get from A to the ramp")
}

test "a walk that fits in the last minutes of the day isn't left for the morning" {
  job = """
    pen A 100 water
    pen B 100 water
    lane gate A B left
    now day 1 17:58
    muster A
    group bulls 21 to B
    """
  expect plan_for(job) == """
    Counts are taken as exact.

    Now, day 1 at 17:58
      bulls  21  A

    Day 1
      17:58-17:59  Walk bulls: 21
          A > B

    Night 1, and after
      bulls  21  B

    In all
      21 head: 0 on trucks, and 21 in pens and paddocks.
      0 passes and 1 walk, with 0 head through the gate.
      The fewest that could sort this herd, in any yards, is 0.

    """
}

test "a truck empties a dry pen first, if there's no time to walk its cattle to water" {
  job = """
    pen Dry 100
    pen Wet 100 water
    junction Lane
    lane Dry Lane Wet
    lane Lane ramp
    muster Dry 100 Wet 50
    group steers 150
    truck day 1 17:40 takes 100 steers
    """
  expect plan_for(job) == """
    Counts are taken as exact.

    At the muster
      steers  150  100 in Dry, 50 in Wet

    Day 1
      17:40-18:00  Load the 17:40 truck with steers: 100
          Dry > Lane > ramp
          then Wet > Lane > ramp

    Night 1, and after
      steers  50  Wet

    In all
      150 head: 100 on trucks, and 50 in pens and paddocks.
      0 passes and 0 walks, with 0 head through the gate.
      The fewest that could sort this herd, in any yards, is 0.

    """
}

test "a truck empties a dry pen first, if that saves a walk" {
  job = """
    margin 10%
    pen Dry 110
    pen Wet 100 water
    junction Lane
    lane Dry Lane Wet
    lane Lane ramp
    muster Dry 100 Wet 50
    group steers 150
    truck day 1 09:00 takes 110 steers
    """
  expect plan_for(job) == """
    Counts are estimates, with room and time for 10% more.

    At the muster
      steers  150 (up to 165)  100 (up to 110) in Dry, 50 (up to 55) in Wet

    Day 1
      09:00-09:22  Load the 09:00 truck with steers: 110
          Dry > Lane > ramp
          then Wet > Lane > ramp

    Night 1, and after
      steers  40 (up to 55)  Wet

    In all
      150 head: 110 on trucks, and 40 in pens and paddocks.
      0 passes and 0 walks, with 0 head through the gate.
      The fewest that could sort this herd, in any yards, is 0.

    """
}

test "a group is spread over the pens that leave room for the other" {
  job = """
    pen Holding 190 water
    pen A 80 water
    pen B 80 water
    pen C 30 water
    lane Holding gate
    lane right B A
    lane middle A C
    muster Holding
    group steers 80
    group heifers 110
    """
  expect plan_for(job) == """
    Counts are taken as exact.

    At the muster
      steers   80   Holding, mixed
      heifers  110  Holding, mixed

    Day 1
      06:00-06:29  Pass 1: 190 head through the gate
          Holding > gate
          MIDDLE  heifers: 110
                  middle > A > C, until it holds 30
                  then middle > A
          RIGHT   steers: 80
                  right > B

    Night 1, and after
      steers   80   B
      heifers  110  80 in A, 30 in C

    In all
      190 head: 0 on trucks, and 190 in pens and paddocks.
      1 pass and 0 walks, with 190 head through the gate.
      The fewest that could sort this herd, in any yards, is 190.

    """
}

test "the same with three groups" {
  job = """
    pen Holding 270 water
    pen A 100 water
    pen B 50 water
    pen C 50 water
    pen D 80 water
    lane Holding gate
    lane left C A
    lane middle D
    lane right A B
    muster Holding
    group steers 140
    group heifers 80
    group bulls 50
    """
  expect plan_for(job) == """
    Counts are taken as exact.

    At the muster
      steers   140  Holding, mixed
      heifers  80   Holding, mixed
      bulls    50   Holding, mixed

    Day 1
      06:00-06:41  Pass 1: 270 head through the gate
          Holding > gate
          LEFT    bulls: 50
                  left > C
          MIDDLE  heifers: 80
                  middle > D
          RIGHT   steers: 140
                  right > A > B, until it holds 50
                  then right > A

    Night 1, and after
      steers   140  90 in A, 50 in B
      heifers  80   D
      bulls    50   C

    In all
      270 head: 0 on trucks, and 270 in pens and paddocks.
      1 pass and 0 walks, with 270 head through the gate.
      The fewest that could sort this herd, in any yards, is 270.

    """
}

test "a pass sends cattle straight to water, past dry pens that fit them better" {
  job = """
    pen Holding 740
    pen Wet1 2000 water
    pen Wet2 590 water
    pen Wet3 110 water
    pen L1 600
    pen L2 600
    pen M1 120
    pen M2 120
    pen R1 20
    pen R2 20
    junction L
    junction M
    junction R
    lane Holding gate
    lane left L Wet1
    lane middle M Wet2
    lane right R Wet3
    lane L1 L L2
    lane M1 M M2
    lane R1 R R2
    muster Holding
    group cows 600
    group steers 120
    group bulls 20
    """
  expect plan_for(job) == """
    Counts are taken as exact.

    At the muster
      cows    600  Holding, mixed
      steers  120  Holding, mixed
      bulls   20   Holding, mixed

    Day 1
      06:00-07:51  Pass 1: 740 head through the gate
          Holding > gate
          LEFT    cows: 600
                  left > L > Wet1
          MIDDLE  steers: 120
                  middle > M > Wet2
          RIGHT   bulls: 20
                  right > R > Wet3

    Night 1, and after
      cows    600  Wet1
      steers  120  Wet2
      bulls   20   Wet3

    In all
      740 head: 0 on trucks, and 740 in pens and paddocks.
      1 pass and 0 walks, with 740 head through the gate.
      The fewest that could sort this herd, in any yards, is 740.

    """
}
