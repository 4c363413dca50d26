// These tests run the real main on a simulated machine. Those in answers/ use it to check the whole
// answer to one job each.
import tasks
import server/scenarios { CommandResult, run_command, start_command }
import ./stations { Station, made_up, partway, tangled, with_homes }

const small_job: [u8] = embed "../examples/small.txt"
const small_plan: [u8] = embed "../examples/small.plan.txt"
const readme: [u8] = embed "../README.md"

with scenarios

fn with_tool(scene: fn()) {
  scenarios.run(main, autostart: false, files: [("job", small_job.utf8_lossy())], scene)
}

// Runs the command with a job on its standard input.
pub fn answer_to(job: Str) -> CommandResult {
  var answer: CommandResult? = none
  with_tool(() => { answer = run_command("", input: job) })
  answer else panic("the scene has run")
}

// The plan that it prints, which has to come with no message and an exit code of 0.
pub fn plan_for(job: Str) -> Text {
  answer = answer_to(job)
  expect answer == CommandResult { stdout: answer.stdout }
  answer.stdout
}

pub fn refusal(exit_code: u8, message: Str) -> CommandResult {
  CommandResult { exit_code, stderr: "yardplan: {message}\n" }
}

test "the small example, from a file or standard input" {
  with_tool(() => {
    expected = CommandResult { stdout: small_plan.utf8_lossy() }
    expect run_command("job") == expected
    expect run_command("", input: small_job.utf8_lossy()) == expected
  })
}

test "README.md shows the small example's job and plan in full" {
  lines =
    each(small_job, small_plan).utf8_lossy().lines().map(line => "    {line}".trim_end() + "\n")
  expect readme.contains(lines.join(""))
}

test "a job with comments and a short day, at a higher effort" {
  job = """
    # Four groups, and a short day
    hours 07:00 08:30
    pen Holding 550
    pen A 300 water
    pen B 200 water
    pen C 50 water   # the only pen with a lane back to the gate
    pen D 40 water
    pen E 10 water
    lane Holding gate
    lane A left D
    lane B middle E
    lane right C gate
    muster Holding
    group steers 300
    group cows 200
    group heifers 40
    group bulls 10
    """
  stdout = """
    Counts are taken as exact.

    At the muster
      steers   300  Holding, mixed
      cows     200  Holding, mixed
      heifers  40   Holding, mixed
      bulls    10   Holding, mixed

    Day 1
      07:00-08:23  Pass 1: 550 head through the gate
          Holding > gate
          LEFT    steers: 300
                  left > A
          MIDDLE  cows: 200
                  middle > B
          RIGHT   heifers, bulls: 50
                  right > C

    Night 1
      steers   300  A
      cows     200  B
      heifers  40   C, mixed
      bulls    10   C, mixed

    Day 2
      07:00-07:08  Pass 2: 50 head through the gate
          C > gate
          LEFT    heifers: 40
                  left > D
          MIDDLE  bulls: 10
                  middle > E

    Night 2, and after
      steers   300  A
      cows     200  B
      heifers  40   D
      bulls    10   E

    In all
      550 head: 0 on trucks, and 550 in pens and paddocks.
      2 passes and 0 walks, with 600 head through the gate.
      The fewest that could sort this herd, in any yards, is 600.

    """
  with_tool(() => {
    scenarios.write_file("job.txt", job)
    expect run_command("--effort 2 job.txt") == CommandResult { stdout }
  })
}

test "bad input ends with 2" {
  with_tool(() => {
    expect run_command("x") == refusal(2, "\"x\": no such file or folder")
    expect run_command("", input: "") == refusal(2, "the job has no groups of cattle")
    expect run_command("", input: "\npen A")
      == refusal(2, "line 2: expected: pen NAME CAPACITY [water]")
    scenarios.write_file("binary", [u8(255)])
    expect run_command("binary") == refusal(2, "the job isn't UTF-8 text")
    expect run_command("--effort 0 job").exit_code == 2
    expect run_command("--help").stdout.contains("usage")
  })
}

test "a reader that goes away ends the tool with 141" {
  with_tool(() => {
    process = start_command("job")
    process.close_output()
    expect process.wait_for_exit(1m) == 141
  })
}

fn reply_to(input: Str) -> Text {
  plan_text(input, 200) catch failure {
    :no_plan(reason) = failure else panic("the job file is well formed")
    reason
  }
}

test "a muster in one pen gets the same answer with its count as without" (seed: u32) {
  station = if each(false, true) { made_up(seed) } else { tangled(seed) }
  var counted = station.job_file()
  for pen in station.pens {
    counted = counted.replace("muster {pen.name}\n", "muster {pen.name} {pen.count}\n")
  }

  expect reply_to(counted) == reply_to(station.job_file())
}

// Changes a station as the crew would on reading the advice.
fn as_advised(take station: Station, advice: Str) -> Text {
  match advice {
    "a margin of 0%" => station.margin = 0
    "water in every pen" => for edit pen in station.pens { pen.has_water = true }
    "longer hours" => return station.job_file() + "\nhours 00:00 23:59"
    "every truck a day later" => for edit truck in station.trucks { truck.day += 1 }
    "pens twice the size" => for edit pen in station.pens {
      if not pen.is_paddock { pen.capacity *= 2 }
    }
    else => panic("unknown advice")
  }

  station.job_file()
}

// Returns how many pieces of advice there were.
fn follow_advice(station: Station) -> Int {
  message = reply_to(station.job_file())
  list = message.strip_prefix("found no plan, but there is one with ") else return 0
  pieces = list.split_text(", or with ").list()
  for advice in pieces { expect plan_text(as_advised(station, advice), 200) succeeds }
  pieces.size
}

test "a crew that takes any piece of advice gets a plan" {
  var pieces = 0
  for seed in 0..150 {
    var station = made_up(seed)
    for edit pen in station.pens {
      if pen.name.starts_with("P") { pen.capacity /= 3 }
    }

    pieces += follow_advice(station)
  }

  expect pieces >= 20
}

test "advice leads to a plan in tangled yards" (seed: u32) { _ = follow_advice(tangled(seed)) }

test "advice leads to a plan partway through the work" (seed: u32) {
  _ = follow_advice(partway(seed))
}

test "advice leads to a plan with groups that are sent to pens" (seed: u32) {
  _ = follow_advice(with_homes(seed))
}

// Changes one byte of a job, or cuts it off there.
test "a damaged job gets a plan or a message, and no panic" (position: u16, new_byte: u8?) {
  var input = copy small_job
  index = Int(position) % input.size
  if new_byte is some(byte) { input[index] = byte } else { input.truncate(index) }
  _ = tasks.isolated(limits: tasks.Limits { cpu: :total(10s), memory: 1 << 28 }, () => {
    plan_text(input.utf8_lossy(), 1000) catch _ { "refused" }
  })
}

test "the largest numbers that a job can have" {
  plan = plan_text(
    """
      pen Yard 1000000 water
      pen A 1000000 water
      pen B 1000000 water
      lane gate Yard
      lane left A ramp
      lane right B
      margin 100%
      pace gate 1000000
      pace ramp 1000000
      pace walk 1
      muster Yard
      group a 499999
      group b 1
      truck day 1000000 17:00 takes 1000000 a
      """,
    1000,
  )
  expect plan.contains("\nNights 1 to 999999\n")
  expect plan.contains("17:00-18:00  Load the 17:00 truck with a: 499,999 (up to 999,998)\n")
}
