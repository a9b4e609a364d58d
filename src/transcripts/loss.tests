// Whole reports in which packets are lost.
import server/scenarios { CommandResult, run_command }
import ../main { expect_report, with_tool }

with scenarios

test "overlapping losses are separate chances, in a script that's read from a folder" {
  script = """
    # Two overlapping losses, each a separate chance.
    nodes web-1 web-2
    nodes db.0
    at 0s lose 20% from * to * for 1m
    at 5s lose 30% from web-1 to web-2,db.0 for 1m  # one direction
    at 20s crash db.0
    run 2m
    """
  expected = """
    85.245s web-2 removes db.0 (crashed at 20.000s)
      counter 1 unrefuted since 21.245s, with 64s allowed for 2 accusers
      stretched 4x, as web-2 itself had health 1/8
      accused by web-2 (health 1/8): its own probe failed at 21.245s
      accused by web-1 (health 1/8): heard from web-1 at 60.854s
    91.254s web-1 removes db.0 (crashed at 20.000s)
      counter 1 unrefuted since 27.254s, with 64s allowed for 2 accusers
      stretched 4x, as web-1 itself had health 1/8
      accused by web-1 (health 1/8): its own probe failed at 27.254s
      accused by web-2 (health 1/8): heard from web-2 at 28.450s
    120.000s end, after 2 removals: 2 of crashed nodes, 0 of stalled or slow ones, 0 of running ones
      web-1: running, health 8/8, counter 4, has removed db.0
      web-2: running, health 8/8, counter 5, has removed db.0
      db.0: crashed at 20.000s

    """
  with_tool(() => {
    scenarios.write_file("plans/lossy.txt", script)
    expect run_command("plans/lossy.txt --seed 7") == CommandResult { stdout: expected }
  })
}

test "the two sides of a split remove each other, and restore each other when it heals" {
  script = """
    nodes a b c d
    at 10s lose 100% from a,b to c,d for 1m
    at 10s lose 100% from c,d to a,b for 1m
    run 2m
    """
  expected = """
    27.705s b removes d (running)
      counter 0 unrefuted since 11.705s, with 16s allowed for 2 accusers
      accused by a (health 6/8): heard from a at 11.705s
      accused by b (health 5/8): its own probe failed at 17.771s
    28.274s a removes c (running)
      counter 0 unrefuted since 12.274s, with 16s allowed for 2 accusers
      accused by b (health 6/8): heard from b at 12.274s
      accused by a (health 5/8): its own probe failed at 17.202s
    43.155s d removes a (running)
      counter 0 unrefuted since 11.155s, with 32s allowed for 2 accusers
      stretched 2x, as d itself had health 6/8
      accused by d (health 6/8): its own probe failed at 11.155s
      accused by c (health 5/8): heard from c at 16.930s
    43.320s c removes b (running)
      counter 0 unrefuted since 11.320s, with 32s allowed for 2 accusers
      stretched 2x, as c itself had health 6/8
      accused by c (health 6/8): its own probe failed at 11.320s
      accused by d (health 5/8): heard from d at 13.962s
    43.428s d removes b (running)
      counter 0 unrefuted since 11.428s, with 32s allowed for 2 accusers
      stretched 2x, as d itself had health 6/8
      accused by c (health 6/8): heard from c at 11.428s
      accused by d (health 5/8): its own probe failed at 13.955s
    43.432s c removes a (running)
      counter 0 unrefuted since 11.432s, with 32s allowed for 2 accusers
      stretched 2x, as c itself had health 6/8
      accused by d (health 6/8): heard from d at 11.432s
      accused by c (health 5/8): its own probe failed at 16.920s
    43.602s a removes d (running)
      counter 0 unrefuted since 11.602s, with 32s allowed for 2 accusers
      stretched 2x, as a itself had health 6/8
      accused by a (health 6/8): its own probe failed at 11.602s
      accused by b (health 5/8): heard from b at 18.981s
    44.171s b removes c (running)
      counter 0 unrefuted since 12.171s, with 32s allowed for 2 accusers
      stretched 2x, as b itself had health 6/8
      accused by b (health 6/8): its own probe failed at 12.171s
      accused by a (health 5/8): heard from a at 17.211s
    70.006s a restores c at counter 1
    70.022s b restores c at counter 1
    70.431s c restores b at counter 1
    70.431s c restores a at counter 1
    70.436s d restores b at counter 1
    70.436s d restores a at counter 1
    70.464s b restores d at counter 1
    71.015s a restores d at counter 1
    120.000s end, after 8 removals: 0 of crashed nodes, 0 of stalled or slow ones, 8 of running ones
      a: running, health 8/8, counter 1
      b: running, health 8/8, counter 1
      c: running, health 8/8, counter 1
      d: running, health 8/8, counter 1

    """
  expect_report(script, expected)
}
