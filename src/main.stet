// yardplan [--effort N] [FILE]
//
// Reads a job from the named file or standard input, and prints a plan for sorting its herd.
import cli
import io
import system
import ./advice
import ./job { Job }
import ./job_file
import ./obstacles
import ./planner
import ./replay { planner_bug }
import ./report

// Plans how to sort a mixed herd through a three-way gate.
data Options {
  file: cli.File?,
  effort: Effort = 1,  // search N times as long
}

Options is cli.Cli { file as "FILE", effort as "--effort N" }

type Effort = Int where 1 <= it <= 100

// The ways that a run can fail. Each one holds the message for the user.
type Failure = no_plan(Text) | bad_input(Text) | write_failed(Text)

fn read_input(file: cli.File?) -> Text {
  bytes = io.reader_or_stdin(file?.path()).read_all() catch e { fail Failure.bad_input("{e}") }
  bytes.into_text() else fail Failure.bad_input("the job isn't UTF-8 text")
}

// The crew has waited for one search already, so each remedy only gets a twentieth of its budget.
const advice_budget_divisor = 20

// The search doesn't try everything, so this doesn't say that there's no plan.
fn search_failure(job: Job, budget: Int) -> Failure {
  remedies = advice.remedies(job, budget / advice_budget_divisor)
  :no_plan(
    if remedies.is_empty() {
      "found no plan. Try more pens or lanes, or a higher --effort"
    } else {
      "found no plan, but there is one with {remedies.join(", or with ")}"
    }
  )
}

fn plan_text(input: Str, budget: Int) -> Text uses nothing {
  job = job_file.parse(input) catch e { fail Failure.bad_input("line {e.line}: {e.message}") }
  if job.groups.is_empty() { fail Failure.bad_input("the job has no groups of cattle") }
  obstacles.check(job) catch e { fail Failure.no_plan("there's no plan: {e.message}") }
  steps = planner.find_plan(job, budget) else fail search_failure(job, budget)
  report.write(job, steps) catch breach { planner_bug(breach) }
}

// Only `run` prints a plan. The other two print the help.
claim never uses Stdout except [run, cli.read, cli.report]

fn run(options: Options) {
  // All that's printed is the report on a plan for the job that was read.
  claim if succeeds {
    any report.write(job, _) returned text {
      io.printed() == text.bytes and any read_input(file) returned input {
        file == options.file and job_file.parse(input) returned job
      }
    }
  }

  claim before io.with_stdout(_) { report.write returned _ }
  claim if fails Failure.no_plan(_) | Failure.bad_input(_) { io.with_stdout never called }

  output = plan_text(read_input(options.file), options.effort * planner.usual_budget)
  io.with_stdout(print => print(output)) catch e {
    fail Failure.write_failed("the output is incomplete: {e.text()}")
  }
}

// Prints the message on standard error, with any control characters escaped, and returns the code.
fn report_error(exit_code: u8, message: Str) -> u8 {
  io.report(exit_code, "yardplan: {system.unquoted_line(message)}")
}

fn main() -> u8 {
  options = cli.read<Options>("yardplan") catch e { return cli.report(e) }
  run(options) catch failure {
    return match failure {
      :no_plan(message) => report_error(1, message)
      :bad_input(message) => report_error(2, message)
      :write_failed(message) => report_error(3, message)
    }
  }

  0
}
