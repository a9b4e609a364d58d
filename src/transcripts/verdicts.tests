// What a report says was really so of each node, beside a removal and in its closing lines.
import server/scenarios { run_command }
import ../main { expect_report, with_tool }

with scenarios

test "the report says what was really so of a removed node" {
  (fault, condition, tally) = each(
    ("stall b", "stalled", "0 of crashed nodes, 1 of stalled or slow ones, 0 of running ones"),
    ("slow b by 1h", "slow", "0 of crashed nodes, 1 of stalled or slow ones, 1 of running ones"),
    (
      "lose 100% from b to a",
      "running",
      "0 of crashed nodes, 0 of stalled or slow ones, 2 of running ones",
    ),
  )
  with_tool(() => {
    printed = run_command("", input: "nodes a b\nat 0s {fault} for 1h\nrun 1m").stdout
    expect printed.contains(" a removes b ({condition})\n") and printed.contains(tally)
  })
}

test "a node that's slowed by nothing is reported as running" {
  with_tool(() => {
    script = "nodes a b\nat 0s lose 100% from * to * for 1m\nrun 1m\n"
    expect run_command("", input: script + "at 0s slow * by 0s for 1m")
      == run_command("", input: script)
  })
}

test "a restarted node's removal of a running server is counted as that" {
  script = """
    nodes a b c
    at 10s leave b
    at 15s start b
    at 60s leave a
    at 65s start a
    at 65s lose 100% from * to a for 5m
    run 5m
    """
  expected = """
    10.006s c drops b, which said goodbye
    10.008s a drops b, which said goodbye
    15.272s c welcomes b in life 2
    15.710s a welcomes b in life 2
    60.005s b drops a, which said goodbye
    60.010s c drops a, which said goodbye
    65.710s c welcomes a in life 2
    66.011s b welcomes a in life 2
    83.171s b removes a (running)
      counter 0 unrefuted since 67.171s, with 16s allowed for 2 accusers
      accused by b (health 7/8): its own probe failed at 67.171s
      accused by c (health 7/8): heard from c at 68.886s
    83.272s c removes a (running)
      counter 0 unrefuted since 67.272s, with 16s allowed for 2 accusers
      accused by b (health 7/8): heard from b at 67.272s
      accused by c (health 7/8): its own probe failed at 68.320s
    130.602s a removes c (running)
      counter 0 unrefuted since 66.602s, with 64s allowed for 1 accuser
      stretched 2x, as a itself had health 6/8
      accused by a (health 6/8): its own probe failed at 66.602s
    133.402s a removes b (running)
      counter 0 unrefuted since 69.402s, with 64s allowed for 1 accuser
      stretched 2x, as a itself had health 5/8
      accused by a (health 5/8): its own probe failed at 69.402s
    300.000s end, after 4 removals: 0 of crashed nodes, 0 of stalled or slow ones, 4 of running ones
      a: running, life 2, health 0/8, counter 0, has removed b c
      b: running, life 2, health 8/8, counter 0, has removed a
      c: running, health 8/8, counter 1, has removed a

    """
  expect_report(script, expected)
}

test "a removal is judged by a life that began just as the suspicion did" {
  script = """
    nodes a b
    at 10s crash b
    at 10s lose 100% from b to a for 1m
    at 11602ms start b
    at 20s leave b
    run 1m
    """
  expected = """
    27.602s a removes b (left at 20.000s)
      counter 0 unrefuted since 11.602s, with 16s allowed for 1 accuser
      accused by a (health 7/8): its own probe failed at 11.602s
    60.000s end, after 1 removal: 1 of crashed nodes, 0 of stalled or slow ones, 0 of running ones
      a: running, health 2/8, counter 0, has removed b
      b: left at 20.000s

    """
  expect_report(script, expected)
}

test "a removal isn't judged by a life that began a millisecond after the suspicion" {
  script = """
    nodes a b
    at 10s crash b
    at 10s lose 100% from b to a for 1m
    at 11603ms start b
    at 20s leave b
    run 1m
    """
  expected = """
    27.602s a removes b (crashed at 10.000s)
      counter 0 unrefuted since 11.602s, with 16s allowed for 1 accuser
      accused by a (health 7/8): its own probe failed at 11.602s
    60.000s end, after 1 removal: 1 of crashed nodes, 0 of stalled or slow ones, 0 of running ones
      a: running, health 2/8, counter 0, has removed b
      b: left at 20.000s

    """
  expect_report(script, expected)
}

test "a closing line gives the life first, and dropped peers last" {
  script = """
    nodes a b c d
    at 0s crash a,b
    at 0s start a
    at 5s leave d
    at 5m crash c
    run 310s
    """
  with_tool(() => {
    expect run_command("", input: script).stdout.contains(
      "  a: running, life 2, health 4/8, counter 0, suspects c, has removed b, has dropped d\n"
    )
  })
}
