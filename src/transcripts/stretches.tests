// Whole reports of waits that are stretched by health and by restores.
import server/scenarios
import ../main { expect_report }

with scenarios

test "a lone survivor's poor health stretches its deadlines, in the trace and the evidence" {
  script = """
    nodes a b c d e
    at 10s crash b,c,d,e
    run 5m
    """
  expected = """
    11.602s a goes from health 8 to 4
    11.602s a suspects e at counter 0 until 203.602s, accused by a
    16.202s a goes from health 4 to 1
    16.202s a suspects b at counter 0 until 208.202s, accused by a
    23.402s a goes from health 1 to 0
    39.602s a suspects d at counter 0 until 231.602s, accused by a
    47.702s a suspects c at counter 0 until 239.702s, accused by a
    203.602s a removes e (crashed at 10.000s)
      counter 0 unrefuted since 11.602s, with 192s allowed for 1 accuser
      stretched 4x, as a itself had health 4/8
      accused by a (health 4/8): its own probe failed at 11.602s
    208.202s a removes b (crashed at 10.000s)
      counter 0 unrefuted since 16.202s, with 192s allowed for 1 accuser
      stretched 4x, as a itself had health 1/8
      accused by a (health 1/8): its own probe failed at 16.202s
    231.602s a removes d (crashed at 10.000s)
      counter 0 unrefuted since 39.602s, with 192s allowed for 1 accuser
      stretched 4x, as a itself had health 0/8
      accused by a (health 0/8): its own probe failed at 39.602s
    239.702s a removes c (crashed at 10.000s)
      counter 0 unrefuted since 47.702s, with 192s allowed for 1 accuser
      stretched 4x, as a itself had health 0/8
      accused by a (health 0/8): its own probe failed at 47.702s
    300.000s end, after 4 removals: 4 of crashed nodes, 0 of stalled or slow ones, 0 of running ones
      a: running, health 0/8, counter 0, has removed b c d e
      b: crashed at 10.000s
      c: crashed at 10.000s
      d: crashed at 10.000s
      e: crashed at 10.000s

    """
  expect_report(script, expected, "--trace")
}

test "each restore doubles the next wait, up to 8 times" {
  script = """
    nodes a b
    at 10s stall b for 20s
    at 50s stall b for 35s
    at 100s stall b for 70s
    at 190s stall b for 135s
    at 340s crash b
    run 9m
    """
  expected = """
    27.602s a removes b (stalled)
      counter 0 unrefuted since 11.602s, with 16s allowed for 1 accuser
      accused by a (health 7/8): its own probe failed at 11.602s
    30.001s a restores b at counter 1
    83.602s a removes b (stalled)
      counter 1 unrefuted since 51.602s, with 32s allowed for 1 accuser
      stretched 2x, as a had lately restored b
      accused by a (health 7/8): its own probe failed at 51.602s
    85.003s a restores b at counter 2
    164.903s a removes b (stalled)
      counter 2 unrefuted since 100.903s, with 64s allowed for 1 accuser
      stretched 4x, as a had lately restored b
      accused by a (health 7/8): its own probe failed at 100.903s
    170.001s a restores b at counter 3
    319.803s a removes b (stalled)
      counter 3 unrefuted since 191.803s, with 128s allowed for 1 accuser
      stretched 8x, as a had lately restored b
      accused by a (health 7/8): its own probe failed at 191.803s
    325.001s a restores b at counter 4
    469.503s a removes b (crashed at 340.000s)
      counter 4 unrefuted since 341.503s, with 128s allowed for 1 accuser
      stretched 8x, as a had lately restored b
      accused by a (health 7/8): its own probe failed at 341.503s
    540.000s end, after 5 removals: 1 of crashed nodes, 4 of stalled or slow ones, 0 of running ones
      a: running, health 0/8, counter 0, has removed b
      b: crashed at 340.000s

    """
  expect_report(script, expected)
}

test "a suspicion that was cleared doesn't stretch the next" {
  script = """
    nodes a b
    at 10s stall b for 5s
    at 40s crash b
    run 2m
    """
  expected = """
    56.902s a removes b (crashed at 40.000s)
      counter 1 unrefuted since 40.902s, with 16s allowed for 1 accuser
      accused by a (health 7/8): its own probe failed at 40.902s
    120.000s end, after 1 removal: 1 of crashed nodes, 0 of stalled or slow ones, 0 of running ones
      a: running, health 2/8, counter 0, has removed b
      b: crashed at 40.000s

    """
  expect_report(script, expected)
}

test "a restore that's exactly ten minutes old doesn't count" {
  script = """
    nodes a b
    at 10s stall b for 20601ms
    at 629s crash b
    run 12m
    """
  expected = """
    27.602s a removes b (stalled)
      counter 0 unrefuted since 11.602s, with 16s allowed for 1 accuser
      accused by a (health 7/8): its own probe failed at 11.602s
    30.602s a restores b at counter 1
    646.602s a removes b (crashed at 629.000s)
      counter 1 unrefuted since 630.602s, with 16s allowed for 1 accuser
      accused by a (health 7/8): its own probe failed at 630.602s
    720.000s end, after 2 removals: 1 of crashed nodes, 1 of stalled or slow ones, 0 of running ones
      a: running, health 2/8, counter 0, has removed b
      b: crashed at 629.000s

    """
  expect_report(script, expected)
}

test "a restore that's a millisecond short of ten minutes old still counts" {
  script = """
    nodes a b
    at 10s stall b for 20602ms
    at 629s crash b
    run 12m
    """
  expected = """
    27.602s a removes b (stalled)
      counter 0 unrefuted since 11.602s, with 16s allowed for 1 accuser
      accused by a (health 7/8): its own probe failed at 11.602s
    30.603s a restores b at counter 1
    662.602s a removes b (crashed at 629.000s)
      counter 1 unrefuted since 630.602s, with 32s allowed for 1 accuser
      stretched 2x, as a had lately restored b
      accused by a (health 7/8): its own probe failed at 630.602s
    720.000s end, after 2 removals: 1 of crashed nodes, 1 of stalled or slow ones, 0 of running ones
      a: running, health 0/8, counter 0, has removed b
      b: crashed at 629.000s

    """
  expect_report(script, expected)
}

test "a welcome isn't a restore, and an earlier restore still counts" {
  script = """
    nodes a b
    at 10s stall b for 25s
    at 50s crash b
    at 100s start b
    at 120s crash b
    at 130s leave b
    run 3m
    """
  expected = """
    27.602s a removes b (stalled)
      counter 0 unrefuted since 11.602s, with 16s allowed for 1 accuser
      accused by a (health 7/8): its own probe failed at 11.602s
    35.001s a restores b at counter 1
    83.602s a removes b (crashed at 50.000s)
      counter 1 unrefuted since 51.602s, with 32s allowed for 1 accuser
      stretched 2x, as a had lately restored b
      accused by a (health 7/8): its own probe failed at 51.602s
    100.279s a welcomes b in life 2
    153.202s a removes b (crashed at 120.000s)
      counter 0 unrefuted since 121.202s, with 32s allowed for 1 accuser
      stretched 2x, as a had lately restored b
      accused by a (health 7/8): its own probe failed at 121.202s
    180.000s end, after 3 removals: 2 of crashed nodes, 1 of stalled or slow ones, 0 of running ones
      a: running, health 0/8, counter 0, has removed b
      b: crashed at 120.000s

    """
  expect_report(script, expected)
}

test "the two factors multiply, and a stall is added afterwards" {
  script = """
    nodes a b c
    at 10s stall c for 30s
    at 60s crash b,c
    at 90s stall a for 10s
    run 7m
    """
  expected = """
    28.171s b removes c (stalled)
      counter 0 unrefuted since 12.171s, with 16s allowed for 2 accusers
      accused by b (health 7/8): its own probe failed at 12.171s
      accused by a (health 7/8): heard from a at 13.306s
    28.278s a removes c (stalled)
      counter 0 unrefuted since 12.278s, with 16s allowed for 2 accusers
      accused by b (health 7/8): heard from b at 12.278s
      accused by a (health 7/8): its own probe failed at 12.602s
    40.001s b restores c at counter 1
    40.001s a restores c at counter 1
    134.200s a removes b (crashed at 60.000s)
      counter 0 unrefuted since 61.802s, with 64s allowed for 1 accuser
      stretched 2x, as a itself had health 6/8
      extended by 8.398s, as a itself was stalled
      accused by a (health 6/8): its own probe failed at 61.802s
    201.000s a removes c (crashed at 60.000s)
      counter 1 unrefuted since 64.602s, with 128s allowed for 1 accuser
      stretched 2x, as a itself had health 5/8
      stretched 2x, as a had lately restored c
      extended by 8.398s, as a itself was stalled
      accused by a (health 5/8): its own probe failed at 64.602s
    420.000s end, after 4 removals: 2 of crashed nodes, 2 of stalled or slow ones, 0 of running ones
      a: running, health 0/8, counter 0, has removed b c
      b: crashed at 60.000s
      c: crashed at 60.000s

    """
  expect_report(script, expected)
}
