// These tests run the real main on a simulated machine. They cover the examples and the exit codes,
// and src/transcripts has the whole reports for each rule.
import server/scenarios { CommandResult, run_command, start_command }

const crash_script: [u8] = embed "../examples/crash.txt"
const deploy_script: [u8] = embed "../examples/deploy.txt"

with scenarios

pub fn with_tool(scene: fn()) { scenarios.run(main, autostart: false, scene) }

// The tool prints just this for the script, and succeeds.
pub fn expect_report(script: Str, expected: Str, options: Str = "") {
  with_tool(() => {
    expect run_command(options, input: script) == CommandResult { stdout: expected }
  })
}

test "a crash is reported by each survivor, with the evidence" {
  expected = """
    28.171s b removes c (crashed at 10.000s)
      counter 0 unrefuted since 12.171s, with 16s allowed for 2 accusers
      accused by b (health 7/8): its own probe failed at 12.171s
      accused by a (health 7/8): heard from a at 13.306s
    28.278s a removes c (crashed at 10.000s)
      counter 0 unrefuted since 12.278s, with 16s allowed for 2 accusers
      accused by b (health 7/8): heard from b at 12.278s
      accused by a (health 7/8): its own probe failed at 12.602s
    60.000s end, after 2 removals: 2 of crashed nodes, 0 of stalled or slow ones, 0 of running ones
      a: running, health 8/8, counter 0, has removed c
      b: running, health 8/8, counter 0, has removed c
      c: crashed at 10.000s

    """
  with_tool(() => {
    scenarios.write_file("crash.txt", crash_script)
    expect run_command("crash.txt") == CommandResult { stdout: expected }
    expect run_command("crash.txt --seed 1").stdout == expected
    expect run_command("crash.txt --seed 2").stdout != expected
  })
}

test "a rolling deploy removes nobody" {
  expected = """
    10.006s c drops a, which said goodbye
    10.008s b drops a, which said goodbye
    30.276s b welcomes a in life 2
    30.285s c welcomes a in life 2
    40.003s a drops b, which said goodbye
    40.007s c drops b, which said goodbye
    60.275s c welcomes b in life 2
    60.715s a welcomes b in life 2
    70.010s a drops c, which said goodbye
    70.010s b drops c, which said goodbye
    90.274s b welcomes c in life 2
    90.289s a welcomes c in life 2
    120.000s end, after 0 removals: 0 of crashed nodes, 0 of stalled or slow ones, 0 of running ones
      a: running, life 2, health 8/8, counter 0
      b: running, life 2, health 8/8, counter 0
      c: running, life 2, health 8/8, counter 0

    """
  with_tool(() => {
    scenarios.write_file("deploy.txt", deploy_script)
    expect run_command("deploy.txt") == CommandResult { stdout: expected }
  })
}

test "a bad script exits with 1, and a bad command line or file with 2" {
  with_tool(() => {
    expect run_command("", input: "nodes a\nat 1s crash b")
      == CommandResult { exit_code: 1, stderr: "doubt: line 2: no `nodes` line above names `b`\n" }
    expect run_command("", input: "")
      == CommandResult { exit_code: 1, stderr: "doubt: there's no `nodes` line\n" }
    scenarios.write_file("binary", [0xff])
    expect run_command("binary")
      == CommandResult { exit_code: 1, stderr: "doubt: the script isn't UTF-8\n" }
    expect run_command("missing.txt")
      == CommandResult { exit_code: 2, stderr: "doubt: \"missing.txt\": no such file or folder\n" }
    scenarios.write_file("crash.txt", crash_script)
    expect run_command("crash.txt --seed soon").exit_code == 2
  })
}

test "a reader that goes away ends the tool with 141" {
  with_tool(() => {
    scenarios.write_file("crash.txt", crash_script)
    process = start_command("crash.txt")
    process.close_output()
    expect process.wait_for_exit(1m) == 141
  })
}
