// Whole reports of nodes that start again.
import server/scenarios
import ../main { expect_report }

with scenarios

test "a crash acts before a leave and a start at the same moment" {
  script = """
    nodes a b c
    at 10s crash c
    at 15s start *
    at 30s start c
    at 30s leave c
    at 30s crash c
    run 40s
    """
  expected = """
    12.171s b goes from health 8 to 7
    12.171s b suspects c at counter 0 until 44.171s, accused by b
    12.278s a suspects c at counter 0 until 44.278s, accused by b
    12.288s b goes from health 7 to 8
    12.602s a goes from health 8 to 7
    12.602s a suspects c at counter 0 until 28.278s, accused by b a
    13.306s b suspects c at counter 0 until 28.171s, accused by b a
    14.171s b goes from health 8 to 7
    14.502s a goes from health 7 to 6
    14.514s a goes from health 6 to 7
    15.423s a welcomes c in life 2
    15.482s b welcomes c in life 2
    15.518s a goes from health 7 to 8
    16.071s b goes from health 7 to 6
    16.081s b goes from health 6 to 7
    17.084s b goes from health 7 to 8
    30.430s a welcomes c in life 3
    31.076s b welcomes c in life 3
    40.000s end, after 0 removals: 0 of crashed nodes, 0 of stalled or slow ones, 0 of running ones
      a: running, health 8/8, counter 0
      b: running, health 8/8, counter 0
      c: running, life 3, health 8/8, counter 0

    """
  expect_report(script, expected, "--trace")
}

test "a late reply to an earlier life doesn't save a crashed peer" {
  script = """
    nodes a b
    at 0s slow a by 1s for 1.9s
    at 2s crash *
    at 2s start a
    run 25s
    """
  expected = """
    1.171s b goes from health 8 to 7
    1.171s b suspects a at counter 0 until 17.171s, accused by b
    1.602s a goes from health 8 to 7
    1.602s a suspects b at counter 0 until 17.602s, accused by a
    3.602s a goes from health 8 to 7
    3.602s a suspects b at counter 0 until 19.602s, accused by a
    5.502s a goes from health 7 to 6
    8.202s a goes from health 6 to 5
    11.802s a goes from health 5 to 4
    16.302s a goes from health 4 to 3
    19.602s a removes b (crashed at 2.000s)
      counter 0 unrefuted since 3.602s, with 16s allowed for 1 accuser
      accused by a (health 7/8): its own probe failed at 3.602s
    21.702s a goes from health 3 to 2
    25.000s end, after 1 removal: 1 of crashed nodes, 0 of stalled or slow ones, 0 of running ones
      a: running, life 2, health 2/8, counter 0, has removed b
      b: crashed at 2.000s

    """
  expect_report(script, expected, "--trace")
}

test "a restarted node learns afresh who is down" {
  script = """
    nodes a b c d e
    at 10s leave c
    at 10s crash d
    at 60s crash a
    at 60s start a
    run 4m
    """
  expected = """
    10.003s b drops c, which said goodbye
    10.005s a drops c, which said goodbye
    10.005s e drops c, which said goodbye
    23.171s b removes d (crashed at 10.000s)
      counter 0 unrefuted since 11.171s, with 12s allowed for 3 accusers
      accused by b (health 7/8): its own probe failed at 11.171s
      accused by e (health 7/8): heard from e at 13.426s
      accused by a (health 7/8): heard from a at 14.711s
    23.275s a removes d (crashed at 10.000s)
      counter 0 unrefuted since 11.275s, with 12s allowed for 3 accusers
      accused by b (health 7/8): heard from b at 11.275s
      accused by e (health 7/8): heard from b at 13.580s
      accused by a (health 7/8): its own probe failed at 14.602s
    23.280s e removes d (crashed at 10.000s)
      counter 0 unrefuted since 11.280s, with 12s allowed for 3 accusers
      accused by b (health 7/8): heard from b at 11.280s
      accused by e (health 7/8): its own probe failed at 13.319s
      accused by a (health 7/8): heard from a at 15.432s
    66.808s a drops c, which said goodbye
    84.079s a removes d (crashed at 10.000s)
      counter 0 unrefuted since 60.079s, with 24s allowed for 2 accusers
      accused by b (health 7/8): heard from b at 60.079s
      accused by a (health 6/8): its own probe failed at 61.602s
    240.000s end, after 4 removals: 4 of crashed nodes, 0 of stalled or slow ones, 0 of running ones
      a: running, life 2, health 8/8, counter 0, has removed d, has dropped c
      b: running, health 8/8, counter 0, has removed d, has dropped c
      c: left at 10.000s
      d: crashed at 10.000s
      e: running, health 8/8, counter 0, has removed d, has dropped c

    """
  expect_report(script, expected)
}

test "a restarted server is welcomed back, though its link to one node stays broken" {
  script = """
    nodes a b c d e
    at 10s leave b
    at 15s lose 100% from b to a for 2h
    at 20s lose 100% from * to a for 5s
    at 20s start b
    run 1h
    """
  expected = """
    10.003s c drops b, which said goodbye
    10.005s a drops b, which said goodbye
    10.005s e drops b, which said goodbye
    10.006s d drops b, which said goodbye
    20.276s e welcomes b in life 2
    20.434s c welcomes b in life 2
    21.019s d welcomes b in life 2
    26.322s a welcomes b in life 2
    3600.000s end, after 0 removals: 0 of crashed nodes, 0 of stalled or slow ones, 0 of running ones
      a: running, health 8/8, counter 1
      b: running, life 2, health 7/8, counter 0
      c: running, health 8/8, counter 1
      d: running, health 8/8, counter 1
      e: running, health 8/8, counter 0

    """
  expect_report(script, expected)
}

test "a machine that wakes from a stall can make others welcome a life that has long ended" {
  script = """
    nodes a b c
    at 10s crash b
    at 50s stall a for 10m
    at 60s start b
    at 61s crash b
    run 20m
    """
  expected = """
    27.636s c removes b (crashed at 10.000s)
      counter 0 unrefuted since 11.636s, with 16s allowed for 2 accusers
      accused by c (health 7/8): its own probe failed at 11.636s
      accused by a (health 7/8): heard from a at 12.962s
    27.737s a removes b (crashed at 10.000s)
      counter 0 unrefuted since 11.737s, with 16s allowed for 2 accusers
      accused by c (health 7/8): heard from c at 11.737s
      accused by a (health 7/8): its own probe failed at 12.854s
    83.036s c removes a (stalled)
      counter 0 unrefuted since 51.036s, with 32s allowed for 1 accuser
      accused by c (health 7/8): its own probe failed at 51.036s
    650.000s a welcomes b in life 2
    650.001s c restores a at counter 1
    650.002s c welcomes b in life 2
    666.900s a removes b (crashed at 61.000s)
      counter 0 unrefuted since 650.900s, with 16s allowed for 2 accusers
      accused by a (health 7/8): its own probe failed at 650.900s
      accused by c (health 0/8): heard from c at 658.841s
    715.009s c removes b (crashed at 61.000s)
      counter 0 unrefuted since 651.009s, with 64s allowed for 2 accusers
      stretched 4x, as c itself had health 0/8
      accused by a (health 7/8): heard from a at 651.009s
      accused by c (health 0/8): its own probe failed at 658.836s
    1200.000s end, after 5 removals: 4 of crashed nodes, 1 of stalled or slow ones, 0 of running ones
      a: running, health 8/8, counter 1, has removed b
      b: crashed at 61.000s
      c: running, health 8/8, counter 0, has removed b

    """
  expect_report(script, expected, "--seed 10")
}
