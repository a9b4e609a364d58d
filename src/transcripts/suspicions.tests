// Whole reports of a suspicion that is refuted, stays open, or ends in a removal.
import server/scenarios { run_command }
import ../main { expect_report, with_tool }

with scenarios

test "--trace shows a refutation that prevented a removal" {
  expected = """
    1.602s a goes from health 8 to 7
    1.602s a suspects b at counter 0 until 17.602s, accused by a
    3.000s b refutes with counter 1
    3.001s a clears b at counter 1
    3.010s a goes from health 7 to 6
    3.018s a goes from health 6 to 7
    4.016s a goes from health 7 to 8
    10.000s end, after 0 removals: 0 of crashed nodes, 0 of stalled or slow ones, 0 of running ones
      a: running, health 8/8, counter 0
      b: running, health 8/8, counter 1

    """
  expect_report("nodes a b\nat 0s stall b for 3s\nrun 10s", expected, "--trace")
}

test "a run can end with a suspicion still open" {
  with_tool(() => {
    printed = run_command("", input: "nodes a b\nat 0s crash b\nrun 2s").stdout
    expect printed.contains("  a: running, health 7/8, counter 0, suspects b\n")
  })
}

test "a node that comes back is reported" {
  with_tool(() => {
    printed = run_command("", input: "nodes a b\nat 0s stall b for 30s\nrun 1m").stdout
    expect printed.contains(" a restores b at counter 1\n") and not printed.contains("has removed")
  })
}

test "the evidence shows time that was added for the remover's own stall" {
  with_tool(() => {
    script = "nodes a b\nat 0s crash b\nat 5s stall a for 1m\nrun 2m"
    expect run_command("", input: script).stdout.contains("s, as a itself was stalled\n")
  })
}
