// Whole reports in which a restarted node holds a goodbye.
import server/scenarios
import ../main { expect_report }

with scenarios

test "only a restarted node holds a goodbye back, and only a second-hand one" {
  script = """
    nodes a b c d
    timeout 1s at health *
    at 5s crash a
    at 5s start a
    at 20s lose 100% from c to a,b for 1s
    at 20s leave c
    at 30s leave d
    run 40s
    """
  expected = """
    20.007s d drops c, which said goodbye
    20.260s b drops c, which said goodbye
    22.279s a drops c, which said goodbye
    30.004s a drops d, which said goodbye
    30.006s b drops d, which said goodbye
    40.000s end, after 0 removals: 0 of crashed nodes, 0 of stalled or slow ones, 0 of running ones
      a: running, life 2, health 8/8, counter 0, has dropped c d
      b: running, health 8/8, counter 0, has dropped c d
      c: left at 20.000s
      d: left at 30.000s

    """
  expect_report(script, expected)
}

test "an overloaded machine's old goodbye doesn't make a restarted node drop a peer" {
  script = """
    nodes a b c
    at 0s slow a by 20s for 440s
    at 30s leave b
    at 40s start b
    at 60s leave c
    at 70s start c
    run 2m
    """
  expected = """
    17.320s c removes a (slow)
      counter 0 unrefuted since 1.320s, with 16s allowed for 2 accusers
      accused by c (health 7/8): its own probe failed at 1.320s
      accused by b (health 7/8): heard from b at 2.435s
    17.423s b removes a (slow)
      counter 0 unrefuted since 1.423s, with 16s allowed for 2 accusers
      accused by c (health 7/8): heard from c at 1.423s
      accused by b (health 7/8): its own probe failed at 2.171s
    30.004s c drops b, which said goodbye
    40.273s c welcomes b in life 2
    41.593s c restores a at counter 1
    50.009s a drops b, which said goodbye
    58.628s b removes a (slow)
      counter 1 unrefuted since 42.628s, with 16s allowed for 2 accusers
      accused by c (health 7/8): heard from c at 42.628s
      accused by b (health 6/8): its own probe failed at 44.071s
    60.009s b drops c, which said goodbye
    60.624s a welcomes b in life 2
    70.639s b welcomes c in life 2
    80.007s a drops c, which said goodbye
    82.883s b restores a at counter 2
    90.428s a welcomes c in life 2
    117.371s b removes a (slow)
      counter 2 unrefuted since 85.371s, with 32s allowed for 2 accusers
      stretched 2x, as b had lately restored a
      accused by b (health 7/8): its own probe failed at 85.371s
      accused by c (health 6/8): heard from c at 85.828s
    117.820s c removes a (slow)
      counter 2 unrefuted since 85.820s, with 32s allowed for 2 accusers
      stretched 2x, as c itself had health 6/8
      accused by c (health 6/8): its own probe failed at 85.820s
      accused by b (health 7/8): heard from b at 85.836s
    120.000s end, after 5 removals: 0 of crashed nodes, 5 of stalled or slow ones, 0 of running ones
      a: slow, health 0/8, counter 3, suspects b c
      b: running, life 2, health 8/8, counter 1, has removed a
      c: running, life 2, health 8/8, counter 0, has removed a

    """
  expect_report(script, expected)
}

test "a helper answers for a held goodbye's leaver, over a broken link" {
  script = """
    nodes a b c d
    at 10s leave b
    at 10s slow a by 20s for 2m
    at 15s start b
    at 40s leave c
    at 45s start c
    at 45s lose 100% from b to c for 2m
    run 70s
    """
  expected = """
    10.008s c drops b, which said goodbye
    10.010s d drops b, which said goodbye
    15.265s c welcomes b in life 2
    15.266s d welcomes b in life 2
    19.155s d removes a (slow)
      counter 0 unrefuted since 11.155s, with 8s allowed for 3 accusers
      accused by d (health 7/8): its own probe failed at 11.155s
      accused by c (health 7/8): heard from c at 12.422s
      accused by b (health 7/8): heard from b at 18.280s
    19.256s c removes a (slow)
      counter 0 unrefuted since 11.256s, with 8s allowed for 3 accusers
      accused by d (health 7/8): heard from d at 11.256s
      accused by c (health 7/8): its own probe failed at 12.320s
      accused by b (health 7/8): heard from d at 18.426s
    23.260s b removes a (slow)
      counter 0 unrefuted since 15.260s, with 8s allowed for 3 accusers
      accused by d (health 7/8): heard from c at 15.260s
      accused by c (health 7/8): heard from c at 15.260s
      accused by b (health 7/8): its own probe failed at 18.171s
    30.010s a drops b, which said goodbye
    36.262s a welcomes b in life 2
    40.006s d drops c, which said goodbye
    40.008s b drops c, which said goodbye
    45.271s d welcomes c in life 2
    45.282s b welcomes c in life 2
    51.578s d restores a at counter 1
    51.586s b restores a at counter 1
    60.010s a drops c, which said goodbye
    65.721s a welcomes c in life 2
    70.000s end, after 3 removals: 0 of crashed nodes, 3 of stalled or slow ones, 0 of running ones
      a: slow, health 0/8, counter 1, suspects b d
      b: running, life 2, health 2/8, counter 0, suspects a
      c: running, life 2, health 0/8, counter 0, suspects a
      d: running, health 8/8, counter 1, suspects a

    """
  expect_report(script, expected)
}

test "a leaver that starts too late for a hold's pings is dropped, and then welcomed" {
  script = """
    nodes a b c d
    at 5s crash a
    at 5s start a
    at 20s lose 100% from c to a for 1ms
    at 20s leave c
    at 20.3s start c
    run 30s
    """
  expected = """
    20.005s b drops c, which said goodbye
    20.007s d drops c, which said goodbye
    20.724s b welcomes c in life 2
    20.879s a drops c, which said goodbye
    21.262s d welcomes c in life 2
    21.279s a welcomes c in life 2
    30.000s end, after 0 removals: 0 of crashed nodes, 0 of stalled or slow ones, 0 of running ones
      a: running, life 2, health 8/8, counter 0
      b: running, health 8/8, counter 0
      c: running, life 2, health 8/8, counter 0
      d: running, health 8/8, counter 0

    """
  expect_report(script, expected)
}

test "a stall doesn't lengthen a hold" {
  script = """
    nodes a b c d
    at 5s crash a
    at 5s start a
    at 20s lose 100% from c to a for 1ms
    at 20s leave c
    at 20.5s stall a for 2s
    run 30s
    """
  expected = """
    20.005s b drops c, which said goodbye
    20.007s d drops c, which said goodbye
    22.500s a drops c, which said goodbye
    30.000s end, after 0 removals: 0 of crashed nodes, 0 of stalled or slow ones, 0 of running ones
      a: running, life 2, health 8/8, counter 1, has dropped c
      b: running, health 8/8, counter 0, has dropped c
      c: left at 20.000s
      d: running, health 8/8, counter 0, has dropped c

    """
  expect_report(script, expected)
}
