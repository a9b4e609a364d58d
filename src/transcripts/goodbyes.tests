// Whole reports of nodes that leave.
import server/scenarios
import ../main { expect_report }

with scenarios

test "a goodbye that reaches one node is retold to the rest" {
  script = """
    nodes a b c d e
    at 10s lose 100% from c to a,b,d for 1s
    at 10s leave c
    run 2m
    """
  expected = """
    10.005s e drops c, which said goodbye
    10.421s b drops c, which said goodbye
    10.710s a drops c, which said goodbye
    11.859s d drops c, which said goodbye
    120.000s end, after 0 removals: 0 of crashed nodes, 0 of stalled or slow ones, 0 of running ones
      a: running, health 8/8, counter 0, has dropped c
      b: running, health 8/8, counter 0, has dropped c
      c: left at 10.000s
      d: running, health 8/8, counter 0, has dropped c
      e: running, health 8/8, counter 0, has dropped c

    """
  expect_report(script, expected)
}

test "a stalled node leaves without a goodbye, and its stall outlasts the restart" {
  script = """
    nodes a b c
    at 9s stall c for 40s
    at 10s leave c
    at 20s start c
    run 1m
    """
  expected = """
    26.602s a removes c (left at 10.000s)
      counter 0 unrefuted since 10.602s, with 16s allowed for 2 accusers
      accused by a (health 7/8): its own probe failed at 10.602s
      accused by b (health 7/8): heard from b at 12.278s
    26.708s b removes c (left at 10.000s)
      counter 0 unrefuted since 10.708s, with 16s allowed for 2 accusers
      accused by a (health 7/8): heard from a at 10.708s
      accused by b (health 7/8): its own probe failed at 12.171s
    49.001s b welcomes c in life 2
    49.001s a welcomes c in life 2
    60.000s end, after 2 removals: 2 of crashed nodes, 0 of stalled or slow ones, 0 of running ones
      a: running, health 8/8, counter 0
      b: running, health 8/8, counter 0
      c: running, life 2, health 8/8, counter 0

    """
  expect_report(script, expected)
}

test "a goodbye that's overtaken by the next life drops nobody" {
  script = """
    nodes a b c
    at 10s slow c by 5s for 1ms
    at 10s leave c
    at 11s start c
    run 30s
    """
  expected = """
    11.283s b welcomes c in life 2
    11.424s a welcomes c in life 2
    30.000s end, after 0 removals: 0 of crashed nodes, 0 of stalled or slow ones, 0 of running ones
      a: running, health 8/8, counter 0
      b: running, health 8/8, counter 0
      c: running, life 2, health 8/8, counter 0

    """
  expect_report(script, expected, "--trace")
}
