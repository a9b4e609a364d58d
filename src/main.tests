// These tests run the real main on a simulated machine.
import server/scenarios { CommandResult, run_command, start_command }

const crash_script: [u8] = embed "../examples/crash.txt"

fn with_tool(scene: fn()) {
  scenarios.run(main, autostart: false, () => {
    scenarios.write_file("crash.txt", crash_script)
    scene()
  })
}

test "a crash is reported by each survivor, with the evidence" with scenarios {
  expected = """
    28.171s b removes c (crashed at 10.000s)
      counter 0 unrefuted since 12.171s, with 16s allowed for 2 accusers
      accused by b (health 7/8): its own probe failed at 12.171s
      accused by a (health 7/8): heard from a at 13.306s
    28.278s a removes c (crashed at 10.000s)
      counter 0 unrefuted since 12.278s, with 16s allowed for 2 accusers
      accused by b (health 7/8): heard from b at 12.278s
      accused by a (health 7/8): its own probe failed at 12.602s
    60.000s end, after 2 removals: 2 of crashed nodes, 0 of stalled or slow ones, 0 of running ones
      a: running, health 8/8, counter 0, has removed c
      b: running, health 8/8, counter 0, has removed c
      c: crashed at 10.000s

    """
  with_tool(() => {
    expect run_command("crash.txt") == CommandResult { stdout: expected }
    expect run_command("crash.txt --seed 1").stdout == expected
    expect run_command("crash.txt --seed 2").stdout != expected
  })
}

test "the report says what was really so of a removed node" with scenarios {
  (fault, condition, tally) = each(
    ("stall b", "stalled", "0 of crashed nodes, 1 of stalled or slow ones, 0 of running ones"),
    ("slow b by 1h", "slow", "0 of crashed nodes, 1 of stalled or slow ones, 1 of running ones"),
    (
      "lose 100% from b to a",
      "running",
      "0 of crashed nodes, 0 of stalled or slow ones, 2 of running ones",
    ),
  )
  with_tool(() => {
    printed = run_command("", input: "nodes a b\nat 0s {fault} for 1h\nrun 1m").stdout
    expect printed.contains(" a removes b ({condition})\n") and printed.contains(tally)
  })
}

test "a node that's slowed by nothing is reported as running" with scenarios {
  with_tool(() => {
    script = "nodes a b\nat 0s lose 100% from * to * for 1m\nrun 1m\n"
    expect run_command("", input: script + "at 0s slow * by 0s for 1m")
      == run_command("", input: script)
  })
}

test "a run can end with a suspicion still open" with scenarios {
  with_tool(() => {
    printed = run_command("", input: "nodes a b\nat 0s crash b\nrun 2s").stdout
    expect printed.contains("  a: running, health 7/8, counter 0, suspects b\n")
  })
}

test "a bad script exits with 1, and a bad command line or file with 2" with scenarios {
  with_tool(() => {
    expect run_command("", input: "nodes a\nat 1s crash b")
      == CommandResult { exit_code: 1, stderr: "doubt: line 2: no `nodes` line above names `b`\n" }
    expect run_command("", input: "")
      == CommandResult { exit_code: 1, stderr: "doubt: there's no `nodes` line\n" }
    scenarios.write_file("binary", [0xff])
    expect run_command("binary")
      == CommandResult { exit_code: 1, stderr: "doubt: the script isn't UTF-8\n" }
    expect run_command("x")
      == CommandResult { exit_code: 2, stderr: "doubt: \"x\": no such file or folder\n" }
    expect run_command("crash.txt --seed soon").exit_code == 2
  })
}

test "a reader that goes away ends the tool with 141" with scenarios {
  with_tool(() => {
    process = start_command("crash.txt")
    process.close_output()
    expect process.wait_for_exit(1m) == 141
  })
}

test "a node that comes back is reported" with scenarios {
  with_tool(() => {
    printed = run_command("", input: "nodes a b\nat 0s stall b for 30s\nrun 1m").stdout
    expect printed.contains(" a restores b at counter 1\n") and not printed.contains("has removed")
  })
}

test "the evidence shows time that was added for the remover's own stall" with scenarios {
  with_tool(() => {
    script = "nodes a b\nat 0s crash b\nat 5s stall a for 1m\nrun 2m"
    expect run_command("", input: script).stdout.contains("s, as a itself was stalled\n")
  })
}

test "--trace shows a refutation that prevented a removal" with scenarios {
  expected = """
    1.602s a goes from health 8 to 7
    1.602s a suspects b at counter 0 until 17.602s, accused by a
    3.000s b refutes with counter 1
    3.001s a clears b at counter 1
    3.010s a goes from health 7 to 6
    3.018s a goes from health 6 to 7
    4.016s a goes from health 7 to 8
    10.000s end, after 0 removals: 0 of crashed nodes, 0 of stalled or slow ones, 0 of running ones
      a: running, health 8/8, counter 0
      b: running, health 8/8, counter 1

    """
  with_tool(() => {
    expect run_command("--trace", input: "nodes a b\nat 0s stall b for 3s\nrun 10s")
      == CommandResult { stdout: expected }
  })
}

test "a lone survivor's poor health stretches its deadlines, in the trace and the evidence"
    with scenarios {
  script = """
    nodes a b c d e
    at 10s crash b,c,d,e
    run 5m
    """
  expected = """
    11.602s a goes from health 8 to 4
    11.602s a suspects e at counter 0 until 203.602s, accused by a
    16.202s a goes from health 4 to 1
    16.202s a suspects b at counter 0 until 208.202s, accused by a
    23.402s a goes from health 1 to 0
    39.602s a suspects d at counter 0 until 231.602s, accused by a
    47.702s a suspects c at counter 0 until 239.702s, accused by a
    203.602s a removes e (crashed at 10.000s)
      counter 0 unrefuted since 11.602s, with 192s allowed for 1 accuser
      stretched 4x, as a itself had health 4/8
      accused by a (health 4/8): its own probe failed at 11.602s
    208.202s a removes b (crashed at 10.000s)
      counter 0 unrefuted since 16.202s, with 192s allowed for 1 accuser
      stretched 4x, as a itself had health 1/8
      accused by a (health 1/8): its own probe failed at 16.202s
    231.602s a removes d (crashed at 10.000s)
      counter 0 unrefuted since 39.602s, with 192s allowed for 1 accuser
      stretched 4x, as a itself had health 0/8
      accused by a (health 0/8): its own probe failed at 39.602s
    239.702s a removes c (crashed at 10.000s)
      counter 0 unrefuted since 47.702s, with 192s allowed for 1 accuser
      stretched 4x, as a itself had health 0/8
      accused by a (health 0/8): its own probe failed at 47.702s
    300.000s end, after 4 removals: 4 of crashed nodes, 0 of stalled or slow ones, 0 of running ones
      a: running, health 0/8, counter 0, has removed b c d e
      b: crashed at 10.000s
      c: crashed at 10.000s
      d: crashed at 10.000s
      e: crashed at 10.000s

    """
  with_tool(() => {
    expect run_command("--trace", input: script) == CommandResult { stdout: expected }
  })
}
