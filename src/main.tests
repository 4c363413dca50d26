// These tests run the real main on a simulated machine.
import server/scenarios { CommandResult, run_command, start_command }

const small_job: [u8] = embed "../examples/small.txt"
const small_plan: [u8] = embed "../examples/small.plan.txt"

fn with_tool(scene: fn()) {
  scenarios.run(main, autostart: false, files: [("job", small_job.utf8_lossy())], scene)
}

fn refusal(exit_code: u8, message: Str) -> CommandResult {
  CommandResult { exit_code, stderr: "yardplan: {message}\n" }
}

test "the small example, from a file or standard input" with scenarios {
  with_tool(() => {
    expected = CommandResult { stdout: small_plan.utf8_lossy() }
    expect run_command("job") == expected
    expect run_command("", input: small_job.utf8_lossy()) == expected
  })
}

test "bad input ends with 2" with scenarios {
  with_tool(() => {
    expect run_command("x") == refusal(2, "\"x\": no such file or folder")
    expect run_command("", input: "") == refusal(2, "the job has no groups of cattle")
    expect run_command("", input: "\npen A")
      == refusal(2, "line 2: expected: pen NAME CAPACITY [water]")
    scenarios.write_file("binary", [u8(255)])
    expect run_command("binary") == refusal(2, "the job isn't UTF-8 text")
    expect run_command("--effort 0 job").exit_code == 2
    expect run_command("--help").stdout.contains("usage")
  })
}

test "a reader that goes away ends the tool with 141" with scenarios {
  with_tool(() => {
    process = start_command("job")
    process.close_output()
    expect process.wait_for_exit(1m) == 141
  })
}
