// Whole reports of scripts that set the probe timeout.
import server/scenarios { CommandResult, run_command }
import ../main { expect_report, with_tool }

with scenarios

test "a longer timeout keeps a slow cluster healthy, so a crash is removed in 8s" {
  script = """
    nodes a b c d e
    timeout 600ms at health 8
    at 0s slow * by 100ms for 2m
    at 60s crash c
    run 2m
    """
  expected = """
    68.055s d removes c (crashed at 60.000s)
      counter 0 unrefuted since 62.055s, with 6s allowed for 4 accusers
      accused by d (health 7/8): its own probe failed at 62.055s
      accused by b (health 7/8): heard from e at 63.226s
      accused by a (health 7/8): heard from e at 66.028s
      accused by e (health 7/8): heard from e at 66.028s
    68.071s b removes c (crashed at 60.000s)
      counter 0 unrefuted since 62.071s, with 6s allowed for 4 accusers
      accused by b (health 7/8): its own probe failed at 62.071s
      accused by d (health 7/8): heard from e at 62.478s
      accused by a (health 7/8): heard from a at 64.710s
      accused by e (health 7/8): heard from a at 64.710s
    68.259s e removes c (crashed at 60.000s)
      counter 0 unrefuted since 62.259s, with 6s allowed for 4 accusers
      accused by d (health 7/8): heard from d at 62.259s
      accused by b (health 7/8): heard from b at 62.276s
      accused by a (health 7/8): heard from a at 63.705s
      accused by e (health 7/8): its own probe failed at 64.219s
    69.220s a removes c (crashed at 60.000s)
      counter 0 unrefuted since 63.220s, with 6s allowed for 4 accusers
      accused by d (health 7/8): heard from e at 63.220s
      accused by b (health 7/8): heard from e at 63.220s
      accused by a (health 7/8): its own probe failed at 63.502s
      accused by e (health 7/8): heard from e at 64.423s
    120.000s end, after 4 removals: 4 of crashed nodes, 0 of stalled or slow ones, 0 of running ones
      a: slow, health 8/8, counter 0, has removed c
      b: slow, health 8/8, counter 0, has removed c
      c: crashed at 60.000s
      d: slow, health 8/8, counter 0, has removed c
      e: slow, health 8/8, counter 0, has removed c

    """
  expect_report(script, expected)
}

test "a timeout for `*` is the same at every health" {
  script = """
    nodes a b
    timeout 300ms at health *
    at 10s crash b
    run 30s
    """
  expected = """
    11.602s a goes from health 8 to 7
    11.602s a suspects b at counter 0 until 27.602s, accused by a
    12.602s a goes from health 7 to 6
    13.602s a goes from health 6 to 5
    14.602s a goes from health 5 to 4
    15.602s a goes from health 4 to 3
    16.602s a goes from health 3 to 2
    17.602s a goes from health 2 to 1
    18.602s a goes from health 1 to 0
    27.602s a removes b (crashed at 10.000s)
      counter 0 unrefuted since 11.602s, with 16s allowed for 1 accuser
      accused by a (health 7/8): its own probe failed at 11.602s
    30.000s end, after 1 removal: 1 of crashed nodes, 0 of stalled or slow ones, 0 of running ones
      a: running, health 0/8, counter 0, has removed b
      b: crashed at 10.000s

    """
  expect_report(script, expected, "--trace")
}

test "a health that no line names keeps its usual timeout" {
  script = """
    nodes a b
    timeout 100ms at health 8
    timeout 2s at health 3,4
    timeout 3s at health 0,1
    at 10s crash b
    run 40s
    """
  expected = """
    11.002s a goes from health 8 to 7
    11.002s a suspects b at counter 0 until 27.002s, accused by a
    13.502s a goes from health 7 to 6
    16.202s a goes from health 6 to 5
    19.802s a goes from health 5 to 4
    25.802s a goes from health 4 to 3
    27.002s a removes b (crashed at 10.000s)
      counter 0 unrefuted since 11.002s, with 16s allowed for 1 accuser
      accused by a (health 7/8): its own probe failed at 11.002s
    31.802s a goes from health 3 to 2
    40.000s end, after 1 removal: 1 of crashed nodes, 0 of stalled or slow ones, 0 of running ones
      a: running, health 2/8, counter 0, has removed b
      b: crashed at 10.000s

    """
  expect_report(script, expected, "--trace")
}

test "timeout lines come anywhere, the last wins, and they outlast a restart" {
  script = """
    timeout 2s at health *
    nodes a b
    at 5s crash a,b
    at 10s start a
    run 30s
    timeout 0.5s at health 7,8
    """
  expected = """
    12.202s a goes from health 8 to 7
    12.202s a suspects b at counter 0 until 28.202s, accused by a
    13.702s a goes from health 7 to 6
    19.702s a goes from health 6 to 5
    25.702s a goes from health 5 to 4
    28.202s a removes b (crashed at 5.000s)
      counter 0 unrefuted since 12.202s, with 16s allowed for 1 accuser
      accused by a (health 7/8): its own probe failed at 12.202s
    30.000s end, after 1 removal: 1 of crashed nodes, 0 of stalled or slow ones, 0 of running ones
      a: running, life 2, health 4/8, counter 0, has removed b
      b: crashed at 5.000s

    """
  expect_report(script, expected, "--trace")
}

test "helpers get twice the chosen timeout" {
  script = """
    nodes a b c
    timeout 1s at health 6,7,8
    at 10s slow c by 400ms for 10s
    at 30s stall c for 25s
    run 70s
    """
  expected = """
    34.271s b goes from health 8 to 7
    34.271s b suspects c at counter 0 until 66.271s, accused by b
    34.702s a goes from health 8 to 7
    34.702s a suspects c at counter 0 until 66.702s, accused by a
    34.709s b suspects c at counter 0 until 50.271s, accused by b a
    34.714s a suspects c at counter 0 until 50.702s, accused by a b
    34.714s a goes from health 7 to 8
    37.271s b goes from health 7 to 6
    37.281s b goes from health 6 to 7
    38.279s b goes from health 7 to 8
    38.702s a goes from health 8 to 7
    38.708s a goes from health 7 to 8
    42.271s b goes from health 8 to 7
    42.702s a goes from health 8 to 7
    45.271s b goes from health 7 to 6
    45.274s b goes from health 6 to 7
    45.702s a goes from health 7 to 6
    45.709s a goes from health 6 to 7
    46.282s b goes from health 7 to 8
    46.718s a goes from health 7 to 8
    50.271s b goes from health 8 to 7
    50.271s b removes c (stalled)
      counter 0 unrefuted since 34.271s, with 16s allowed for 2 accusers
      accused by b (health 7/8): its own probe failed at 34.271s
      accused by a (health 7/8): heard from a at 34.709s
    50.281s b goes from health 7 to 8
    50.702s a goes from health 8 to 7
    50.702s a removes c (stalled)
      counter 0 unrefuted since 34.702s, with 16s allowed for 2 accusers
      accused by a (health 7/8): its own probe failed at 34.702s
      accused by b (health 7/8): heard from b at 34.714s
    50.710s a goes from health 7 to 8
    55.000s c refutes with counter 1
    55.001s b restores c at counter 1
    55.002s a restores c at counter 1
    70.000s end, after 2 removals: 0 of crashed nodes, 2 of stalled or slow ones, 0 of running ones
      a: running, health 8/8, counter 0
      b: running, health 8/8, counter 0
      c: running, health 8/8, counter 1

    """
  expect_report(script, expected, "--trace")
}

test "a bad timeout line is reported with its number, and nothing runs" {
  (script, message) = each(
    (
      "nodes a b\ntimeout 99ms at health 8\nrun 10s\n",
      "line 2: `99ms` isn't a timeout from 100ms to 3s",
    ),
    (
      "nodes a b\nrun 10s\ntimeout 3001ms at health *\n",
      "line 3: `3001ms` isn't a timeout from 100ms to 3s",
    ),
    (
      "timeout 200ms at health 8,9\nnodes a b\nrun 10s\n",
      "line 1: `9` isn't a health, which is a whole number from 0 to 8",
    ),
    (
      "nodes a b\ntimeout 1s at health 8\nrun 10s\n",
      "line 2: worse health can't shorten the timeout"
        + ", but it would be 1s at health 8 and 600ms at health 7",
    ),
    (
      "nodes a b\ntimeout 1s at health *\ntimeout 2s at health 4\nrun 10s\n",
      "line 3: worse health can't shorten the timeout"
        + ", but it would be 2s at health 4 and 1s at health 3",
    ),
  )
  with_tool(() => {
    expect run_command("", input: script)
      == CommandResult { exit_code: 1, stderr: "doubt: {message}\n" }
  })
}
