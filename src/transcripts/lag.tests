// Whole reports in which nodes lag.
import server/scenarios
import ../main { expect_report }

with scenarios

test "a node that lags by 30s removes nobody" {
  script = """
    nodes a b c d e
    at 10s slow e by 30s for 90s
    run 11m
    """
  expected = """
    17.320s c removes e (slow)
      counter 0 unrefuted since 11.320s, with 6s allowed for 4 accusers
      accused by c (health 7/8): its own probe failed at 11.320s
      accused by a (health 7/8): heard from b at 12.578s
      accused by b (health 7/8): heard from a at 13.434s
      accused by d (health 7/8): heard from d at 15.438s
    17.424s b removes e (slow)
      counter 0 unrefuted since 11.424s, with 6s allowed for 4 accusers
      accused by c (health 7/8): heard from c at 11.424s
      accused by a (health 7/8): heard from a at 11.711s
      accused by b (health 7/8): its own probe failed at 13.171s
      accused by d (health 7/8): heard from d at 15.281s
    17.602s a removes e (slow)
      counter 0 unrefuted since 11.602s, with 6s allowed for 4 accusers
      accused by a (health 7/8): its own probe failed at 11.602s
      accused by c (health 7/8): heard from b at 11.719s
      accused by b (health 7/8): heard from b at 13.279s
      accused by d (health 7/8): heard from d at 15.262s
    18.262s d removes e (slow)
      counter 0 unrefuted since 12.262s, with 6s allowed for 4 accusers
      accused by c (health 7/8): heard from c at 12.262s
      accused by a (health 7/8): heard from b at 12.577s
      accused by b (health 7/8): heard from b at 13.259s
      accused by d (health 7/8): its own probe failed at 15.155s
    72.287s b restores e at counter 1
    72.430s c restores e at counter 1
    72.591s d restores e at counter 1
    72.596s a restores e at counter 1
    87.602s a removes e (slow)
      counter 1 unrefuted since 75.602s, with 12s allowed for 4 accusers
      stretched 2x, as a had lately restored e
      accused by a (health 7/8): its own probe failed at 75.602s
      accused by c (health 7/8): heard from c at 76.430s
      accused by b (health 7/8): heard from d at 76.556s
      accused by d (health 7/8): heard from d at 77.264s
    87.710s d removes e (slow)
      counter 1 unrefuted since 75.710s, with 12s allowed for 4 accusers
      stretched 2x, as d had lately restored e
      accused by a (health 7/8): heard from a at 75.710s
      accused by b (health 7/8): heard from b at 76.277s
      accused by c (health 7/8): heard from a at 76.858s
      accused by d (health 7/8): its own probe failed at 77.155s
    87.881s b removes e (slow)
      counter 1 unrefuted since 75.881s, with 12s allowed for 4 accusers
      stretched 2x, as b had lately restored e
      accused by a (health 7/8): heard from a at 75.881s
      accused by b (health 7/8): its own probe failed at 76.171s
      accused by c (health 7/8): heard from c at 77.286s
      accused by d (health 7/8): heard from d at 77.579s
    88.028s c removes e (slow)
      counter 1 unrefuted since 76.028s, with 12s allowed for 4 accusers
      stretched 2x, as c had lately restored e
      accused by a (health 7/8): heard from a at 76.028s
      accused by c (health 7/8): its own probe failed at 76.320s
      accused by b (health 7/8): heard from d at 76.561s
      accused by d (health 7/8): heard from b at 78.027s
    100.715s a restores e at counter 2
    100.720s b restores e at counter 2
    101.266s c restores e at counter 2
    101.267s d restores e at counter 2
    660.000s end, after 8 removals: 0 of crashed nodes, 8 of stalled or slow ones, 0 of running ones
      a: running, health 8/8, counter 2
      b: running, health 8/8, counter 1
      c: running, health 8/8, counter 1
      d: running, health 8/8, counter 1
      e: running, health 8/8, counter 2

    """
  expect_report(script, expected)
}

test "a node that lags by 3s is removed once by each peer" {
  script = """
    nodes a b c d e
    at 10s slow e by 3s for 10m
    run 11m
    """
  expected = """
    17.320s c removes e (slow)
      counter 0 unrefuted since 11.320s, with 6s allowed for 4 accusers
      accused by c (health 7/8): its own probe failed at 11.320s
      accused by a (health 7/8): heard from b at 12.578s
      accused by b (health 7/8): heard from a at 13.434s
      accused by d (health 7/8): heard from d at 15.422s
    17.424s b removes e (slow)
      counter 0 unrefuted since 11.424s, with 6s allowed for 4 accusers
      accused by c (health 7/8): heard from c at 11.424s
      accused by a (health 7/8): heard from a at 11.711s
      accused by b (health 7/8): its own probe failed at 13.171s
      accused by d (health 7/8): heard from d at 15.283s
    17.602s a removes e (slow)
      counter 0 unrefuted since 11.602s, with 6s allowed for 4 accusers
      accused by a (health 7/8): its own probe failed at 11.602s
      accused by c (health 7/8): heard from b at 11.719s
      accused by b (health 7/8): heard from b at 13.279s
      accused by d (health 7/8): heard from d at 15.261s
    18.262s d removes e (slow)
      counter 0 unrefuted since 12.262s, with 6s allowed for 4 accusers
      accused by c (health 7/8): heard from c at 12.262s
      accused by a (health 7/8): heard from b at 12.577s
      accused by b (health 7/8): heard from b at 13.259s
      accused by d (health 7/8): its own probe failed at 15.155s
    18.283s b restores e at counter 1
    18.429s c restores e at counter 1
    18.586s d restores e at counter 1
    18.590s a restores e at counter 1
    660.000s end, after 4 removals: 0 of crashed nodes, 4 of stalled or slow ones, 0 of running ones
      a: running, health 8/8, counter 1
      b: running, health 8/8, counter 1
      c: running, health 8/8, counter 0
      d: running, health 8/8, counter 0
      e: running, health 8/8, counter 69

    """
  expect_report(script, expected)
}

test "overlapping lags add up" {
  script = """
    nodes a b
    at 0s slow a by 100ms for 6s
    at 3s slow a by 100ms for 6s
    run 10s
    """
  expected = """
    3.680s b goes from health 8 to 7
    4.109s a goes from health 8 to 7
    4.688s b goes from health 7 to 8
    5.114s a goes from health 7 to 8
    5.688s b goes from health 8 to 7
    6.114s a goes from health 8 to 7
    6.481s b goes from health 7 to 8
    6.916s a goes from health 7 to 8
    10.000s end, after 0 removals: 0 of crashed nodes, 0 of stalled or slow ones, 0 of running ones
      a: running, health 8/8, counter 0
      b: running, health 8/8, counter 0

    """
  expect_report(script, expected, "--trace")
}
