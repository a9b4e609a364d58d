// These tests run the real main on a simulated machine.
import server/scenarios { CommandResult, run_command, start_command }

const crash_script: [u8] = embed "../examples/crash.txt"
const deploy_script: [u8] = embed "../examples/deploy.txt"

with scenarios

fn with_tool(scene: fn()) { scenarios.run(main, autostart: false, scene) }

// The tool prints just this for the script, and succeeds.
pub fn expect_report(script: Str, expected: Str, options: Str = "") {
  with_tool(() => {
    expect run_command(options, input: script) == CommandResult { stdout: expected }
  })
}

test "a crash is reported by each survivor, with the evidence" {
  expected = """
    28.171s b removes c (crashed at 10.000s)
      counter 0 unrefuted since 12.171s, with 16s allowed for 2 accusers
      accused by b (health 7/8): its own probe failed at 12.171s
      accused by a (health 7/8): heard from a at 13.306s
    28.278s a removes c (crashed at 10.000s)
      counter 0 unrefuted since 12.278s, with 16s allowed for 2 accusers
      accused by b (health 7/8): heard from b at 12.278s
      accused by a (health 7/8): its own probe failed at 12.602s
    60.000s end, after 2 removals: 2 of crashed nodes, 0 of stalled or slow ones, 0 of running ones
      a: running, health 8/8, counter 0, has removed c
      b: running, health 8/8, counter 0, has removed c
      c: crashed at 10.000s

    """
  with_tool(() => {
    scenarios.write_file("crash.txt", crash_script)
    expect run_command("crash.txt") == CommandResult { stdout: expected }
    expect run_command("crash.txt --seed 1").stdout == expected
    expect run_command("crash.txt --seed 2").stdout != expected
  })
}

test "the report says what was really so of a removed node" {
  (fault, condition, tally) = each(
    ("stall b", "stalled", "0 of crashed nodes, 1 of stalled or slow ones, 0 of running ones"),
    ("slow b by 1h", "slow", "0 of crashed nodes, 1 of stalled or slow ones, 1 of running ones"),
    (
      "lose 100% from b to a",
      "running",
      "0 of crashed nodes, 0 of stalled or slow ones, 2 of running ones",
    ),
  )
  with_tool(() => {
    printed = run_command("", input: "nodes a b\nat 0s {fault} for 1h\nrun 1m").stdout
    expect printed.contains(" a removes b ({condition})\n") and printed.contains(tally)
  })
}

test "a node that's slowed by nothing is reported as running" {
  with_tool(() => {
    script = "nodes a b\nat 0s lose 100% from * to * for 1m\nrun 1m\n"
    expect run_command("", input: script + "at 0s slow * by 0s for 1m")
      == run_command("", input: script)
  })
}

test "a run can end with a suspicion still open" {
  with_tool(() => {
    printed = run_command("", input: "nodes a b\nat 0s crash b\nrun 2s").stdout
    expect printed.contains("  a: running, health 7/8, counter 0, suspects b\n")
  })
}

test "a bad script exits with 1, and a bad command line or file with 2" {
  with_tool(() => {
    expect run_command("", input: "nodes a\nat 1s crash b")
      == CommandResult { exit_code: 1, stderr: "doubt: line 2: no `nodes` line above names `b`\n" }
    expect run_command("", input: "")
      == CommandResult { exit_code: 1, stderr: "doubt: there's no `nodes` line\n" }
    scenarios.write_file("binary", [0xff])
    expect run_command("binary")
      == CommandResult { exit_code: 1, stderr: "doubt: the script isn't UTF-8\n" }
    expect run_command("x")
      == CommandResult { exit_code: 2, stderr: "doubt: \"x\": no such file or folder\n" }
    scenarios.write_file("crash.txt", crash_script)
    expect run_command("crash.txt --seed soon").exit_code == 2
  })
}

test "a reader that goes away ends the tool with 141" {
  with_tool(() => {
    scenarios.write_file("crash.txt", crash_script)
    process = start_command("crash.txt")
    process.close_output()
    expect process.wait_for_exit(1m) == 141
  })
}

test "a node that comes back is reported" {
  with_tool(() => {
    printed = run_command("", input: "nodes a b\nat 0s stall b for 30s\nrun 1m").stdout
    expect printed.contains(" a restores b at counter 1\n") and not printed.contains("has removed")
  })
}

test "the evidence shows time that was added for the remover's own stall" {
  with_tool(() => {
    script = "nodes a b\nat 0s crash b\nat 5s stall a for 1m\nrun 2m"
    expect run_command("", input: script).stdout.contains("s, as a itself was stalled\n")
  })
}

test "--trace shows a refutation that prevented a removal" {
  expected = """
    1.602s a goes from health 8 to 7
    1.602s a suspects b at counter 0 until 17.602s, accused by a
    3.000s b refutes with counter 1
    3.001s a clears b at counter 1
    3.010s a goes from health 7 to 6
    3.018s a goes from health 6 to 7
    4.016s a goes from health 7 to 8
    10.000s end, after 0 removals: 0 of crashed nodes, 0 of stalled or slow ones, 0 of running ones
      a: running, health 8/8, counter 0
      b: running, health 8/8, counter 1

    """
  expect_report("nodes a b\nat 0s stall b for 3s\nrun 10s", expected, "--trace")
}

test "a lone survivor's poor health stretches its deadlines, in the trace and the evidence" {
  script = """
    nodes a b c d e
    at 10s crash b,c,d,e
    run 5m
    """
  expected = """
    11.602s a goes from health 8 to 4
    11.602s a suspects e at counter 0 until 203.602s, accused by a
    16.202s a goes from health 4 to 1
    16.202s a suspects b at counter 0 until 208.202s, accused by a
    23.402s a goes from health 1 to 0
    39.602s a suspects d at counter 0 until 231.602s, accused by a
    47.702s a suspects c at counter 0 until 239.702s, accused by a
    203.602s a removes e (crashed at 10.000s)
      counter 0 unrefuted since 11.602s, with 192s allowed for 1 accuser
      stretched 4x, as a itself had health 4/8
      accused by a (health 4/8): its own probe failed at 11.602s
    208.202s a removes b (crashed at 10.000s)
      counter 0 unrefuted since 16.202s, with 192s allowed for 1 accuser
      stretched 4x, as a itself had health 1/8
      accused by a (health 1/8): its own probe failed at 16.202s
    231.602s a removes d (crashed at 10.000s)
      counter 0 unrefuted since 39.602s, with 192s allowed for 1 accuser
      stretched 4x, as a itself had health 0/8
      accused by a (health 0/8): its own probe failed at 39.602s
    239.702s a removes c (crashed at 10.000s)
      counter 0 unrefuted since 47.702s, with 192s allowed for 1 accuser
      stretched 4x, as a itself had health 0/8
      accused by a (health 0/8): its own probe failed at 47.702s
    300.000s end, after 4 removals: 4 of crashed nodes, 0 of stalled or slow ones, 0 of running ones
      a: running, health 0/8, counter 0, has removed b c d e
      b: crashed at 10.000s
      c: crashed at 10.000s
      d: crashed at 10.000s
      e: crashed at 10.000s

    """
  expect_report(script, expected, "--trace")
}

test "a node that lags by 30s removes nobody" {
  script = """
    nodes a b c d e
    at 10s slow e by 30s for 90s
    run 11m
    """
  expected = """
    17.320s c removes e (slow)
      counter 0 unrefuted since 11.320s, with 6s allowed for 4 accusers
      accused by c (health 7/8): its own probe failed at 11.320s
      accused by a (health 7/8): heard from b at 12.578s
      accused by b (health 7/8): heard from a at 13.434s
      accused by d (health 7/8): heard from d at 15.438s
    17.424s b removes e (slow)
      counter 0 unrefuted since 11.424s, with 6s allowed for 4 accusers
      accused by c (health 7/8): heard from c at 11.424s
      accused by a (health 7/8): heard from a at 11.711s
      accused by b (health 7/8): its own probe failed at 13.171s
      accused by d (health 7/8): heard from d at 15.281s
    17.602s a removes e (slow)
      counter 0 unrefuted since 11.602s, with 6s allowed for 4 accusers
      accused by a (health 7/8): its own probe failed at 11.602s
      accused by c (health 7/8): heard from b at 11.719s
      accused by b (health 7/8): heard from b at 13.279s
      accused by d (health 7/8): heard from d at 15.262s
    18.262s d removes e (slow)
      counter 0 unrefuted since 12.262s, with 6s allowed for 4 accusers
      accused by c (health 7/8): heard from c at 12.262s
      accused by a (health 7/8): heard from b at 12.577s
      accused by b (health 7/8): heard from b at 13.259s
      accused by d (health 7/8): its own probe failed at 15.155s
    72.287s b restores e at counter 1
    72.430s c restores e at counter 1
    72.591s d restores e at counter 1
    72.596s a restores e at counter 1
    87.602s a removes e (slow)
      counter 1 unrefuted since 75.602s, with 12s allowed for 4 accusers
      stretched 2x, as a had lately restored e
      accused by a (health 7/8): its own probe failed at 75.602s
      accused by c (health 7/8): heard from c at 76.430s
      accused by b (health 7/8): heard from d at 76.556s
      accused by d (health 7/8): heard from d at 77.264s
    87.710s d removes e (slow)
      counter 1 unrefuted since 75.710s, with 12s allowed for 4 accusers
      stretched 2x, as d had lately restored e
      accused by a (health 7/8): heard from a at 75.710s
      accused by b (health 7/8): heard from b at 76.277s
      accused by c (health 7/8): heard from a at 76.858s
      accused by d (health 7/8): its own probe failed at 77.155s
    87.881s b removes e (slow)
      counter 1 unrefuted since 75.881s, with 12s allowed for 4 accusers
      stretched 2x, as b had lately restored e
      accused by a (health 7/8): heard from a at 75.881s
      accused by b (health 7/8): its own probe failed at 76.171s
      accused by c (health 7/8): heard from c at 77.286s
      accused by d (health 7/8): heard from d at 77.579s
    88.028s c removes e (slow)
      counter 1 unrefuted since 76.028s, with 12s allowed for 4 accusers
      stretched 2x, as c had lately restored e
      accused by a (health 7/8): heard from a at 76.028s
      accused by c (health 7/8): its own probe failed at 76.320s
      accused by b (health 7/8): heard from d at 76.561s
      accused by d (health 7/8): heard from b at 78.027s
    100.715s a restores e at counter 2
    100.720s b restores e at counter 2
    101.266s c restores e at counter 2
    101.267s d restores e at counter 2
    660.000s end, after 8 removals: 0 of crashed nodes, 8 of stalled or slow ones, 0 of running ones
      a: running, health 8/8, counter 2
      b: running, health 8/8, counter 1
      c: running, health 8/8, counter 1
      d: running, health 8/8, counter 1
      e: running, health 8/8, counter 2

    """
  expect_report(script, expected)
}

test "a node that lags by 3s is removed once by each peer" {
  script = """
    nodes a b c d e
    at 10s slow e by 3s for 10m
    run 11m
    """
  expected = """
    17.320s c removes e (slow)
      counter 0 unrefuted since 11.320s, with 6s allowed for 4 accusers
      accused by c (health 7/8): its own probe failed at 11.320s
      accused by a (health 7/8): heard from b at 12.578s
      accused by b (health 7/8): heard from a at 13.434s
      accused by d (health 7/8): heard from d at 15.422s
    17.424s b removes e (slow)
      counter 0 unrefuted since 11.424s, with 6s allowed for 4 accusers
      accused by c (health 7/8): heard from c at 11.424s
      accused by a (health 7/8): heard from a at 11.711s
      accused by b (health 7/8): its own probe failed at 13.171s
      accused by d (health 7/8): heard from d at 15.283s
    17.602s a removes e (slow)
      counter 0 unrefuted since 11.602s, with 6s allowed for 4 accusers
      accused by a (health 7/8): its own probe failed at 11.602s
      accused by c (health 7/8): heard from b at 11.719s
      accused by b (health 7/8): heard from b at 13.279s
      accused by d (health 7/8): heard from d at 15.261s
    18.262s d removes e (slow)
      counter 0 unrefuted since 12.262s, with 6s allowed for 4 accusers
      accused by c (health 7/8): heard from c at 12.262s
      accused by a (health 7/8): heard from b at 12.577s
      accused by b (health 7/8): heard from b at 13.259s
      accused by d (health 7/8): its own probe failed at 15.155s
    18.283s b restores e at counter 1
    18.429s c restores e at counter 1
    18.586s d restores e at counter 1
    18.590s a restores e at counter 1
    660.000s end, after 4 removals: 0 of crashed nodes, 4 of stalled or slow ones, 0 of running ones
      a: running, health 8/8, counter 1
      b: running, health 8/8, counter 1
      c: running, health 8/8, counter 0
      d: running, health 8/8, counter 0
      e: running, health 8/8, counter 69

    """
  expect_report(script, expected)
}

test "each restore doubles the next wait, up to 8 times" {
  script = """
    nodes a b
    at 10s stall b for 20s
    at 50s stall b for 35s
    at 100s stall b for 70s
    at 190s stall b for 135s
    at 340s crash b
    run 9m
    """
  expected = """
    27.602s a removes b (stalled)
      counter 0 unrefuted since 11.602s, with 16s allowed for 1 accuser
      accused by a (health 7/8): its own probe failed at 11.602s
    30.001s a restores b at counter 1
    83.602s a removes b (stalled)
      counter 1 unrefuted since 51.602s, with 32s allowed for 1 accuser
      stretched 2x, as a had lately restored b
      accused by a (health 7/8): its own probe failed at 51.602s
    85.003s a restores b at counter 2
    164.903s a removes b (stalled)
      counter 2 unrefuted since 100.903s, with 64s allowed for 1 accuser
      stretched 4x, as a had lately restored b
      accused by a (health 7/8): its own probe failed at 100.903s
    170.001s a restores b at counter 3
    319.803s a removes b (stalled)
      counter 3 unrefuted since 191.803s, with 128s allowed for 1 accuser
      stretched 8x, as a had lately restored b
      accused by a (health 7/8): its own probe failed at 191.803s
    325.001s a restores b at counter 4
    469.503s a removes b (crashed at 340.000s)
      counter 4 unrefuted since 341.503s, with 128s allowed for 1 accuser
      stretched 8x, as a had lately restored b
      accused by a (health 7/8): its own probe failed at 341.503s
    540.000s end, after 5 removals: 1 of crashed nodes, 4 of stalled or slow ones, 0 of running ones
      a: running, health 0/8, counter 0, has removed b
      b: crashed at 340.000s

    """
  expect_report(script, expected)
}

test "a suspicion that was cleared doesn't stretch the next" {
  script = """
    nodes a b
    at 10s stall b for 5s
    at 40s crash b
    run 2m
    """
  expected = """
    56.902s a removes b (crashed at 40.000s)
      counter 1 unrefuted since 40.902s, with 16s allowed for 1 accuser
      accused by a (health 7/8): its own probe failed at 40.902s
    120.000s end, after 1 removal: 1 of crashed nodes, 0 of stalled or slow ones, 0 of running ones
      a: running, health 2/8, counter 0, has removed b
      b: crashed at 40.000s

    """
  expect_report(script, expected)
}

test "a restore that's exactly ten minutes old doesn't count" {
  script = """
    nodes a b
    at 10s stall b for 20601ms
    at 629s crash b
    run 12m
    """
  expected = """
    27.602s a removes b (stalled)
      counter 0 unrefuted since 11.602s, with 16s allowed for 1 accuser
      accused by a (health 7/8): its own probe failed at 11.602s
    30.602s a restores b at counter 1
    646.602s a removes b (crashed at 629.000s)
      counter 1 unrefuted since 630.602s, with 16s allowed for 1 accuser
      accused by a (health 7/8): its own probe failed at 630.602s
    720.000s end, after 2 removals: 1 of crashed nodes, 1 of stalled or slow ones, 0 of running ones
      a: running, health 2/8, counter 0, has removed b
      b: crashed at 629.000s

    """
  expect_report(script, expected)
}

test "a restore that's a millisecond short of ten minutes old still counts" {
  script = """
    nodes a b
    at 10s stall b for 20602ms
    at 629s crash b
    run 12m
    """
  expected = """
    27.602s a removes b (stalled)
      counter 0 unrefuted since 11.602s, with 16s allowed for 1 accuser
      accused by a (health 7/8): its own probe failed at 11.602s
    30.603s a restores b at counter 1
    662.602s a removes b (crashed at 629.000s)
      counter 1 unrefuted since 630.602s, with 32s allowed for 1 accuser
      stretched 2x, as a had lately restored b
      accused by a (health 7/8): its own probe failed at 630.602s
    720.000s end, after 2 removals: 1 of crashed nodes, 1 of stalled or slow ones, 0 of running ones
      a: running, health 0/8, counter 0, has removed b
      b: crashed at 629.000s

    """
  expect_report(script, expected)
}

test "the two factors multiply, and a stall is added afterwards" {
  script = """
    nodes a b c
    at 10s stall c for 30s
    at 60s crash b,c
    at 90s stall a for 10s
    run 7m
    """
  expected = """
    28.171s b removes c (stalled)
      counter 0 unrefuted since 12.171s, with 16s allowed for 2 accusers
      accused by b (health 7/8): its own probe failed at 12.171s
      accused by a (health 7/8): heard from a at 13.306s
    28.278s a removes c (stalled)
      counter 0 unrefuted since 12.278s, with 16s allowed for 2 accusers
      accused by b (health 7/8): heard from b at 12.278s
      accused by a (health 7/8): its own probe failed at 12.602s
    40.001s b restores c at counter 1
    40.001s a restores c at counter 1
    134.200s a removes b (crashed at 60.000s)
      counter 0 unrefuted since 61.802s, with 64s allowed for 1 accuser
      stretched 2x, as a itself had health 6/8
      extended by 8.398s, as a itself was stalled
      accused by a (health 6/8): its own probe failed at 61.802s
    201.000s a removes c (crashed at 60.000s)
      counter 1 unrefuted since 64.602s, with 128s allowed for 1 accuser
      stretched 2x, as a itself had health 5/8
      stretched 2x, as a had lately restored c
      extended by 8.398s, as a itself was stalled
      accused by a (health 5/8): its own probe failed at 64.602s
    420.000s end, after 4 removals: 2 of crashed nodes, 2 of stalled or slow ones, 0 of running ones
      a: running, health 0/8, counter 0, has removed b c
      b: crashed at 60.000s
      c: crashed at 60.000s

    """
  expect_report(script, expected)
}

test "a late reply to an earlier life doesn't save a crashed peer" {
  script = """
    nodes a b
    at 0s slow a by 1s for 1.9s
    at 2s crash *
    at 2s start a
    run 25s
    """
  expected = """
    1.171s b goes from health 8 to 7
    1.171s b suspects a at counter 0 until 17.171s, accused by b
    1.602s a goes from health 8 to 7
    1.602s a suspects b at counter 0 until 17.602s, accused by a
    3.602s a goes from health 8 to 7
    3.602s a suspects b at counter 0 until 19.602s, accused by a
    5.502s a goes from health 7 to 6
    8.202s a goes from health 6 to 5
    11.802s a goes from health 5 to 4
    16.302s a goes from health 4 to 3
    19.602s a removes b (crashed at 2.000s)
      counter 0 unrefuted since 3.602s, with 16s allowed for 1 accuser
      accused by a (health 7/8): its own probe failed at 3.602s
    21.702s a goes from health 3 to 2
    25.000s end, after 1 removal: 1 of crashed nodes, 0 of stalled or slow ones, 0 of running ones
      a: running, life 2, health 2/8, counter 0, has removed b
      b: crashed at 2.000s

    """
  expect_report(script, expected, "--trace")
}

test "a rolling deploy removes nobody" {
  expected = """
    10.006s c drops a, which said goodbye
    10.008s b drops a, which said goodbye
    30.276s b welcomes a in life 2
    30.285s c welcomes a in life 2
    40.003s a drops b, which said goodbye
    40.007s c drops b, which said goodbye
    60.275s c welcomes b in life 2
    60.715s a welcomes b in life 2
    70.010s a drops c, which said goodbye
    70.010s b drops c, which said goodbye
    90.274s b welcomes c in life 2
    90.289s a welcomes c in life 2
    120.000s end, after 0 removals: 0 of crashed nodes, 0 of stalled or slow ones, 0 of running ones
      a: running, life 2, health 8/8, counter 0
      b: running, life 2, health 8/8, counter 0
      c: running, life 2, health 8/8, counter 0

    """
  with_tool(() => {
    scenarios.write_file("deploy.txt", deploy_script)
    expect run_command("deploy.txt") == CommandResult { stdout: expected }
  })
}

test "a welcome isn't a restore, and an earlier restore still counts" {
  script = """
    nodes a b
    at 10s stall b for 25s
    at 50s crash b
    at 100s start b
    at 120s crash b
    at 130s leave b
    run 3m
    """
  expected = """
    27.602s a removes b (stalled)
      counter 0 unrefuted since 11.602s, with 16s allowed for 1 accuser
      accused by a (health 7/8): its own probe failed at 11.602s
    35.001s a restores b at counter 1
    83.602s a removes b (crashed at 50.000s)
      counter 1 unrefuted since 51.602s, with 32s allowed for 1 accuser
      stretched 2x, as a had lately restored b
      accused by a (health 7/8): its own probe failed at 51.602s
    100.279s a welcomes b in life 2
    153.202s a removes b (crashed at 120.000s)
      counter 0 unrefuted since 121.202s, with 32s allowed for 1 accuser
      stretched 2x, as a had lately restored b
      accused by a (health 7/8): its own probe failed at 121.202s
    180.000s end, after 3 removals: 2 of crashed nodes, 1 of stalled or slow ones, 0 of running ones
      a: running, health 0/8, counter 0, has removed b
      b: crashed at 120.000s

    """
  expect_report(script, expected)
}

test "a crash acts before a leave and a start at the same moment" {
  script = """
    nodes a b c
    at 10s crash c
    at 15s start *
    at 30s start c
    at 30s leave c
    at 30s crash c
    run 40s
    """
  expected = """
    12.171s b goes from health 8 to 7
    12.171s b suspects c at counter 0 until 44.171s, accused by b
    12.278s a suspects c at counter 0 until 44.278s, accused by b
    12.288s b goes from health 7 to 8
    12.602s a goes from health 8 to 7
    12.602s a suspects c at counter 0 until 28.278s, accused by b a
    13.306s b suspects c at counter 0 until 28.171s, accused by b a
    14.171s b goes from health 8 to 7
    14.502s a goes from health 7 to 6
    14.514s a goes from health 6 to 7
    15.423s a welcomes c in life 2
    15.482s b welcomes c in life 2
    15.518s a goes from health 7 to 8
    16.071s b goes from health 7 to 6
    16.081s b goes from health 6 to 7
    17.084s b goes from health 7 to 8
    30.430s a welcomes c in life 3
    31.076s b welcomes c in life 3
    40.000s end, after 0 removals: 0 of crashed nodes, 0 of stalled or slow ones, 0 of running ones
      a: running, health 8/8, counter 0
      b: running, health 8/8, counter 0
      c: running, life 3, health 8/8, counter 0

    """
  expect_report(script, expected, "--trace")
}

test "a goodbye that reaches one node is retold to the rest" {
  script = """
    nodes a b c d e
    at 10s lose 100% from c to a,b,d for 1s
    at 10s leave c
    run 2m
    """
  expected = """
    10.005s e drops c, which said goodbye
    10.421s b drops c, which said goodbye
    10.710s a drops c, which said goodbye
    11.859s d drops c, which said goodbye
    120.000s end, after 0 removals: 0 of crashed nodes, 0 of stalled or slow ones, 0 of running ones
      a: running, health 8/8, counter 0, has dropped c
      b: running, health 8/8, counter 0, has dropped c
      c: left at 10.000s
      d: running, health 8/8, counter 0, has dropped c
      e: running, health 8/8, counter 0, has dropped c

    """
  expect_report(script, expected)
}

test "a restarted node learns afresh who is down" {
  script = """
    nodes a b c d e
    at 10s leave c
    at 10s crash d
    at 60s crash a
    at 60s start a
    run 4m
    """
  expected = """
    10.003s b drops c, which said goodbye
    10.005s a drops c, which said goodbye
    10.005s e drops c, which said goodbye
    23.171s b removes d (crashed at 10.000s)
      counter 0 unrefuted since 11.171s, with 12s allowed for 3 accusers
      accused by b (health 7/8): its own probe failed at 11.171s
      accused by e (health 7/8): heard from e at 13.426s
      accused by a (health 7/8): heard from a at 14.711s
    23.275s a removes d (crashed at 10.000s)
      counter 0 unrefuted since 11.275s, with 12s allowed for 3 accusers
      accused by b (health 7/8): heard from b at 11.275s
      accused by e (health 7/8): heard from b at 13.580s
      accused by a (health 7/8): its own probe failed at 14.602s
    23.280s e removes d (crashed at 10.000s)
      counter 0 unrefuted since 11.280s, with 12s allowed for 3 accusers
      accused by b (health 7/8): heard from b at 11.280s
      accused by e (health 7/8): its own probe failed at 13.319s
      accused by a (health 7/8): heard from a at 15.432s
    66.808s a drops c, which said goodbye
    84.079s a removes d (crashed at 10.000s)
      counter 0 unrefuted since 60.079s, with 24s allowed for 2 accusers
      accused by b (health 7/8): heard from b at 60.079s
      accused by a (health 6/8): its own probe failed at 61.602s
    240.000s end, after 4 removals: 4 of crashed nodes, 0 of stalled or slow ones, 0 of running ones
      a: running, life 2, health 8/8, counter 0, has removed d, has dropped c
      b: running, health 8/8, counter 0, has removed d, has dropped c
      c: left at 10.000s
      d: crashed at 10.000s
      e: running, health 8/8, counter 0, has removed d, has dropped c

    """
  expect_report(script, expected)
}

test "a stalled node leaves without a goodbye, and its stall outlasts the restart" {
  script = """
    nodes a b c
    at 9s stall c for 40s
    at 10s leave c
    at 20s start c
    run 1m
    """
  expected = """
    26.602s a removes c (left at 10.000s)
      counter 0 unrefuted since 10.602s, with 16s allowed for 2 accusers
      accused by a (health 7/8): its own probe failed at 10.602s
      accused by b (health 7/8): heard from b at 12.278s
    26.708s b removes c (left at 10.000s)
      counter 0 unrefuted since 10.708s, with 16s allowed for 2 accusers
      accused by a (health 7/8): heard from a at 10.708s
      accused by b (health 7/8): its own probe failed at 12.171s
    49.001s b welcomes c in life 2
    49.001s a welcomes c in life 2
    60.000s end, after 2 removals: 2 of crashed nodes, 0 of stalled or slow ones, 0 of running ones
      a: running, health 8/8, counter 0
      b: running, health 8/8, counter 0
      c: running, life 2, health 8/8, counter 0

    """
  expect_report(script, expected)
}

test "a goodbye that's overtaken by the next life drops nobody" {
  script = """
    nodes a b c
    at 10s slow c by 5s for 1ms
    at 10s leave c
    at 11s start c
    run 30s
    """
  expected = """
    11.283s b welcomes c in life 2
    11.424s a welcomes c in life 2
    30.000s end, after 0 removals: 0 of crashed nodes, 0 of stalled or slow ones, 0 of running ones
      a: running, health 8/8, counter 0
      b: running, health 8/8, counter 0
      c: running, life 2, health 8/8, counter 0

    """
  expect_report(script, expected, "--trace")
}

test "a closing line gives the life first, and dropped peers last" {
  script = """
    nodes a b c d
    at 0s crash a,b
    at 0s start a
    at 5s leave d
    at 5m crash c
    run 310s
    """
  with_tool(() => {
    expect run_command("", input: script).stdout.contains(
      "  a: running, life 2, health 4/8, counter 0, suspects c, has removed b, has dropped d\n"
    )
  })
}

test "a longer timeout keeps a slow cluster healthy, so a crash is removed in 8s" {
  script = """
    nodes a b c d e
    timeout 600ms at health 8
    at 0s slow * by 100ms for 2m
    at 60s crash c
    run 2m
    """
  expected = """
    68.055s d removes c (crashed at 60.000s)
      counter 0 unrefuted since 62.055s, with 6s allowed for 4 accusers
      accused by d (health 7/8): its own probe failed at 62.055s
      accused by b (health 7/8): heard from e at 63.226s
      accused by a (health 7/8): heard from e at 66.028s
      accused by e (health 7/8): heard from e at 66.028s
    68.071s b removes c (crashed at 60.000s)
      counter 0 unrefuted since 62.071s, with 6s allowed for 4 accusers
      accused by b (health 7/8): its own probe failed at 62.071s
      accused by d (health 7/8): heard from e at 62.478s
      accused by a (health 7/8): heard from a at 64.710s
      accused by e (health 7/8): heard from a at 64.710s
    68.259s e removes c (crashed at 60.000s)
      counter 0 unrefuted since 62.259s, with 6s allowed for 4 accusers
      accused by d (health 7/8): heard from d at 62.259s
      accused by b (health 7/8): heard from b at 62.276s
      accused by a (health 7/8): heard from a at 63.705s
      accused by e (health 7/8): its own probe failed at 64.219s
    69.220s a removes c (crashed at 60.000s)
      counter 0 unrefuted since 63.220s, with 6s allowed for 4 accusers
      accused by d (health 7/8): heard from e at 63.220s
      accused by b (health 7/8): heard from e at 63.220s
      accused by a (health 7/8): its own probe failed at 63.502s
      accused by e (health 7/8): heard from e at 64.423s
    120.000s end, after 4 removals: 4 of crashed nodes, 0 of stalled or slow ones, 0 of running ones
      a: slow, health 8/8, counter 0, has removed c
      b: slow, health 8/8, counter 0, has removed c
      c: crashed at 60.000s
      d: slow, health 8/8, counter 0, has removed c
      e: slow, health 8/8, counter 0, has removed c

    """
  expect_report(script, expected)
}

test "a timeout for `*` is the same at every health" {
  script = """
    nodes a b
    timeout 300ms at health *
    at 10s crash b
    run 30s
    """
  expected = """
    11.602s a goes from health 8 to 7
    11.602s a suspects b at counter 0 until 27.602s, accused by a
    12.602s a goes from health 7 to 6
    13.602s a goes from health 6 to 5
    14.602s a goes from health 5 to 4
    15.602s a goes from health 4 to 3
    16.602s a goes from health 3 to 2
    17.602s a goes from health 2 to 1
    18.602s a goes from health 1 to 0
    27.602s a removes b (crashed at 10.000s)
      counter 0 unrefuted since 11.602s, with 16s allowed for 1 accuser
      accused by a (health 7/8): its own probe failed at 11.602s
    30.000s end, after 1 removal: 1 of crashed nodes, 0 of stalled or slow ones, 0 of running ones
      a: running, health 0/8, counter 0, has removed b
      b: crashed at 10.000s

    """
  expect_report(script, expected, "--trace")
}

test "a health that no line names keeps its usual timeout" {
  script = """
    nodes a b
    timeout 100ms at health 8
    timeout 2s at health 3,4
    timeout 3s at health 0,1
    at 10s crash b
    run 40s
    """
  expected = """
    11.002s a goes from health 8 to 7
    11.002s a suspects b at counter 0 until 27.002s, accused by a
    13.502s a goes from health 7 to 6
    16.202s a goes from health 6 to 5
    19.802s a goes from health 5 to 4
    25.802s a goes from health 4 to 3
    27.002s a removes b (crashed at 10.000s)
      counter 0 unrefuted since 11.002s, with 16s allowed for 1 accuser
      accused by a (health 7/8): its own probe failed at 11.002s
    31.802s a goes from health 3 to 2
    40.000s end, after 1 removal: 1 of crashed nodes, 0 of stalled or slow ones, 0 of running ones
      a: running, health 2/8, counter 0, has removed b
      b: crashed at 10.000s

    """
  expect_report(script, expected, "--trace")
}

test "timeout lines come anywhere, the last wins, and they outlast a restart" {
  script = """
    timeout 2s at health *
    nodes a b
    at 5s crash a,b
    at 10s start a
    run 30s
    timeout 0.5s at health 7,8
    """
  expected = """
    12.202s a goes from health 8 to 7
    12.202s a suspects b at counter 0 until 28.202s, accused by a
    13.702s a goes from health 7 to 6
    19.702s a goes from health 6 to 5
    25.702s a goes from health 5 to 4
    28.202s a removes b (crashed at 5.000s)
      counter 0 unrefuted since 12.202s, with 16s allowed for 1 accuser
      accused by a (health 7/8): its own probe failed at 12.202s
    30.000s end, after 1 removal: 1 of crashed nodes, 0 of stalled or slow ones, 0 of running ones
      a: running, life 2, health 4/8, counter 0, has removed b
      b: crashed at 5.000s

    """
  expect_report(script, expected, "--trace")
}

test "helpers get twice the chosen timeout" {
  script = """
    nodes a b c
    timeout 1s at health 6,7,8
    at 10s slow c by 400ms for 10s
    at 30s stall c for 25s
    run 70s
    """
  expected = """
    34.271s b goes from health 8 to 7
    34.271s b suspects c at counter 0 until 66.271s, accused by b
    34.702s a goes from health 8 to 7
    34.702s a suspects c at counter 0 until 66.702s, accused by a
    34.709s b suspects c at counter 0 until 50.271s, accused by b a
    34.714s a suspects c at counter 0 until 50.702s, accused by a b
    34.714s a goes from health 7 to 8
    37.271s b goes from health 7 to 6
    37.281s b goes from health 6 to 7
    38.279s b goes from health 7 to 8
    38.702s a goes from health 8 to 7
    38.708s a goes from health 7 to 8
    42.271s b goes from health 8 to 7
    42.702s a goes from health 8 to 7
    45.271s b goes from health 7 to 6
    45.274s b goes from health 6 to 7
    45.702s a goes from health 7 to 6
    45.709s a goes from health 6 to 7
    46.282s b goes from health 7 to 8
    46.718s a goes from health 7 to 8
    50.271s b goes from health 8 to 7
    50.271s b removes c (stalled)
      counter 0 unrefuted since 34.271s, with 16s allowed for 2 accusers
      accused by b (health 7/8): its own probe failed at 34.271s
      accused by a (health 7/8): heard from a at 34.709s
    50.281s b goes from health 7 to 8
    50.702s a goes from health 8 to 7
    50.702s a removes c (stalled)
      counter 0 unrefuted since 34.702s, with 16s allowed for 2 accusers
      accused by a (health 7/8): its own probe failed at 34.702s
      accused by b (health 7/8): heard from b at 34.714s
    50.710s a goes from health 7 to 8
    55.000s c refutes with counter 1
    55.001s b restores c at counter 1
    55.002s a restores c at counter 1
    70.000s end, after 2 removals: 0 of crashed nodes, 2 of stalled or slow ones, 0 of running ones
      a: running, health 8/8, counter 0
      b: running, health 8/8, counter 0
      c: running, health 8/8, counter 1

    """
  expect_report(script, expected, "--trace")
}

test "a bad timeout line is reported with its number, and nothing runs" {
  (script, message) = each(
    (
      "nodes a b\ntimeout 99ms at health 8\nrun 10s\n",
      "line 2: `99ms` isn't a timeout from 100ms to 3s",
    ),
    (
      "nodes a b\nrun 10s\ntimeout 3001ms at health *\n",
      "line 3: `3001ms` isn't a timeout from 100ms to 3s",
    ),
    (
      "timeout 200ms at health 8,9\nnodes a b\nrun 10s\n",
      "line 1: `9` isn't a health, which is a whole number from 0 to 8",
    ),
    (
      "nodes a b\ntimeout 1s at health 8\nrun 10s\n",
      "line 2: worse health can't shorten the timeout"
        + ", but it would be 1s at health 8 and 600ms at health 7",
    ),
  )
  with_tool(() => {
    expect run_command("", input: script)
      == CommandResult { exit_code: 1, stderr: "doubt: {message}\n" }
  })
}

test "an overloaded machine's old goodbye doesn't make a restarted node drop a peer" {
  script = """
    nodes a b c
    at 0s slow a by 20s for 440s
    at 30s leave b
    at 40s start b
    at 60s leave c
    at 70s start c
    run 2m
    """
  expected = """
    17.320s c removes a (slow)
      counter 0 unrefuted since 1.320s, with 16s allowed for 2 accusers
      accused by c (health 7/8): its own probe failed at 1.320s
      accused by b (health 7/8): heard from b at 2.435s
    17.423s b removes a (slow)
      counter 0 unrefuted since 1.423s, with 16s allowed for 2 accusers
      accused by c (health 7/8): heard from c at 1.423s
      accused by b (health 7/8): its own probe failed at 2.171s
    30.004s c drops b, which said goodbye
    40.273s c welcomes b in life 2
    41.593s c restores a at counter 1
    50.009s a drops b, which said goodbye
    58.628s b removes a (slow)
      counter 1 unrefuted since 42.628s, with 16s allowed for 2 accusers
      accused by c (health 7/8): heard from c at 42.628s
      accused by b (health 6/8): its own probe failed at 44.071s
    60.009s b drops c, which said goodbye
    60.624s a welcomes b in life 2
    70.639s b welcomes c in life 2
    80.007s a drops c, which said goodbye
    82.883s b restores a at counter 2
    90.428s a welcomes c in life 2
    117.371s b removes a (slow)
      counter 2 unrefuted since 85.371s, with 32s allowed for 2 accusers
      stretched 2x, as b had lately restored a
      accused by b (health 7/8): its own probe failed at 85.371s
      accused by c (health 6/8): heard from c at 85.828s
    117.820s c removes a (slow)
      counter 2 unrefuted since 85.820s, with 32s allowed for 2 accusers
      stretched 2x, as c itself had health 6/8
      accused by c (health 6/8): its own probe failed at 85.820s
      accused by b (health 7/8): heard from b at 85.836s
    120.000s end, after 5 removals: 0 of crashed nodes, 5 of stalled or slow ones, 0 of running ones
      a: slow, health 0/8, counter 3, suspects b c
      b: running, life 2, health 8/8, counter 1, has removed a
      c: running, life 2, health 8/8, counter 0, has removed a

    """
  expect_report(script, expected)
}

test "only a restarted node holds a goodbye back, and only a second-hand one" {
  script = """
    nodes a b c d
    timeout 1s at health *
    at 5s crash a
    at 5s start a
    at 20s lose 100% from c to a,b for 1s
    at 20s leave c
    at 30s leave d
    run 40s
    """
  expected = """
    20.007s d drops c, which said goodbye
    20.260s b drops c, which said goodbye
    22.279s a drops c, which said goodbye
    30.004s a drops d, which said goodbye
    30.006s b drops d, which said goodbye
    40.000s end, after 0 removals: 0 of crashed nodes, 0 of stalled or slow ones, 0 of running ones
      a: running, life 2, health 8/8, counter 0, has dropped c d
      b: running, health 8/8, counter 0, has dropped c d
      c: left at 20.000s
      d: left at 30.000s

    """
  expect_report(script, expected)
}

test "a restarted server is welcomed back, though its link to one node stays broken" {
  script = """
    nodes a b c d e
    at 10s leave b
    at 15s lose 100% from b to a for 2h
    at 20s lose 100% from * to a for 5s
    at 20s start b
    run 1h
    """
  expected = """
    10.003s c drops b, which said goodbye
    10.005s a drops b, which said goodbye
    10.005s e drops b, which said goodbye
    10.006s d drops b, which said goodbye
    20.276s e welcomes b in life 2
    20.434s c welcomes b in life 2
    21.019s d welcomes b in life 2
    26.322s a welcomes b in life 2
    3600.000s end, after 0 removals: 0 of crashed nodes, 0 of stalled or slow ones, 0 of running ones
      a: running, health 8/8, counter 1
      b: running, life 2, health 7/8, counter 0
      c: running, health 8/8, counter 1
      d: running, health 8/8, counter 1
      e: running, health 8/8, counter 0

    """
  expect_report(script, expected)
}

test "a helper answers for a held goodbye's leaver, over a broken link" {
  script = """
    nodes a b c d
    at 10s leave b
    at 10s slow a by 20s for 2m
    at 15s start b
    at 40s leave c
    at 45s start c
    at 45s lose 100% from b to c for 2m
    run 70s
    """
  expected = """
    10.008s c drops b, which said goodbye
    10.010s d drops b, which said goodbye
    15.265s c welcomes b in life 2
    15.266s d welcomes b in life 2
    19.155s d removes a (slow)
      counter 0 unrefuted since 11.155s, with 8s allowed for 3 accusers
      accused by d (health 7/8): its own probe failed at 11.155s
      accused by c (health 7/8): heard from c at 12.422s
      accused by b (health 7/8): heard from b at 18.280s
    19.256s c removes a (slow)
      counter 0 unrefuted since 11.256s, with 8s allowed for 3 accusers
      accused by d (health 7/8): heard from d at 11.256s
      accused by c (health 7/8): its own probe failed at 12.320s
      accused by b (health 7/8): heard from d at 18.426s
    23.260s b removes a (slow)
      counter 0 unrefuted since 15.260s, with 8s allowed for 3 accusers
      accused by d (health 7/8): heard from c at 15.260s
      accused by c (health 7/8): heard from c at 15.260s
      accused by b (health 7/8): its own probe failed at 18.171s
    30.010s a drops b, which said goodbye
    36.262s a welcomes b in life 2
    40.006s d drops c, which said goodbye
    40.008s b drops c, which said goodbye
    45.271s d welcomes c in life 2
    45.282s b welcomes c in life 2
    51.578s d restores a at counter 1
    51.586s b restores a at counter 1
    60.010s a drops c, which said goodbye
    65.721s a welcomes c in life 2
    70.000s end, after 3 removals: 0 of crashed nodes, 3 of stalled or slow ones, 0 of running ones
      a: slow, health 0/8, counter 1, suspects b d
      b: running, life 2, health 2/8, counter 0, suspects a
      c: running, life 2, health 0/8, counter 0, suspects a
      d: running, health 8/8, counter 1, suspects a

    """
  expect_report(script, expected)
}

test "a restarted node's removal of a running server is counted as that" {
  script = """
    nodes a b c
    at 10s leave b
    at 15s start b
    at 60s leave a
    at 65s start a
    at 65s lose 100% from * to a for 5m
    run 5m
    """
  expected = """
    10.006s c drops b, which said goodbye
    10.008s a drops b, which said goodbye
    15.272s c welcomes b in life 2
    15.710s a welcomes b in life 2
    60.005s b drops a, which said goodbye
    60.010s c drops a, which said goodbye
    65.710s c welcomes a in life 2
    66.011s b welcomes a in life 2
    83.171s b removes a (running)
      counter 0 unrefuted since 67.171s, with 16s allowed for 2 accusers
      accused by b (health 7/8): its own probe failed at 67.171s
      accused by c (health 7/8): heard from c at 68.886s
    83.272s c removes a (running)
      counter 0 unrefuted since 67.272s, with 16s allowed for 2 accusers
      accused by b (health 7/8): heard from b at 67.272s
      accused by c (health 7/8): its own probe failed at 68.320s
    130.602s a removes c (running)
      counter 0 unrefuted since 66.602s, with 64s allowed for 1 accuser
      stretched 2x, as a itself had health 6/8
      accused by a (health 6/8): its own probe failed at 66.602s
    133.402s a removes b (running)
      counter 0 unrefuted since 69.402s, with 64s allowed for 1 accuser
      stretched 2x, as a itself had health 5/8
      accused by a (health 5/8): its own probe failed at 69.402s
    300.000s end, after 4 removals: 0 of crashed nodes, 0 of stalled or slow ones, 4 of running ones
      a: running, life 2, health 0/8, counter 0, has removed b c
      b: running, life 2, health 8/8, counter 0, has removed a
      c: running, health 8/8, counter 1, has removed a

    """
  expect_report(script, expected)
}

test "a removal is judged by a life that began just as the suspicion did" {
  script = """
    nodes a b
    at 10s crash b
    at 10s lose 100% from b to a for 1m
    at 11602ms start b
    at 20s leave b
    run 1m
    """
  expected = """
    27.602s a removes b (left at 20.000s)
      counter 0 unrefuted since 11.602s, with 16s allowed for 1 accuser
      accused by a (health 7/8): its own probe failed at 11.602s
    60.000s end, after 1 removal: 1 of crashed nodes, 0 of stalled or slow ones, 0 of running ones
      a: running, health 2/8, counter 0, has removed b
      b: left at 20.000s

    """
  expect_report(script, expected)
}

test "a removal isn't judged by a life that began a millisecond after the suspicion" {
  script = """
    nodes a b
    at 10s crash b
    at 10s lose 100% from b to a for 1m
    at 11603ms start b
    at 20s leave b
    run 1m
    """
  expected = """
    27.602s a removes b (crashed at 10.000s)
      counter 0 unrefuted since 11.602s, with 16s allowed for 1 accuser
      accused by a (health 7/8): its own probe failed at 11.602s
    60.000s end, after 1 removal: 1 of crashed nodes, 0 of stalled or slow ones, 0 of running ones
      a: running, health 2/8, counter 0, has removed b
      b: left at 20.000s

    """
  expect_report(script, expected)
}
