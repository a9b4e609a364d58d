// Running nodes that were removed come back once they can be reached.
import ../drawn/rehearsal { BrokenLinks, Mishaps, Name, Switches, without_restarts }
import ./play { expect_just_removed, play }

test "two sides that removed each other come back together when the network heals" (seed: u64) {
  (one, other) = each(("a,b", "c,d,e"), ("a", "b,c,d,e"))
  outcome = play(
    [
      "at 0s lose 100% from {one} to {other} for 6m",
      "at 0s lose 100% from {other} to {one} for 6m",
      "run 7m",
    ],
    seed,
  )
  expect outcome.removals().has((0, 4)) and outcome.removals().has((4, 0))
  expect outcome.is_whole()
}

test "a node that's removed during a long stall comes back" (seed: u64) {
  outcome = play(["at 10s stall e for 1m", "run 2m"], seed)
  expect outcome.removals() == [(0, 4), (1, 4), (2, 4), (3, 4)]
  expect outcome.is_whole()
}

test "a removed node gets to refute, though its remover can't reach it directly" {
  lines = ["at 0s lose 100% from a to b for 1h", "at 10s lose 100% from a to * for 5m", "run 8m"]
  outcome = play(lines, 1)
  expect outcome.removals().has((0, 1))
  expect outcome.is_whole()
}

test "a node that missed a refutation still learns of it, though it can't hear the refuter" {
  outcome = play(
    [
      "at 0s lose 100% from b to a for 1h",
      "at 10s stall b for 1m",
      "at 69s lose 100% from * to a for 15s",
      "run 5m",
    ],
    1,
  )
  expect outcome.removals().has((0, 1)) and outcome.endings[1].node.roster.rank.counter > 0
  expect outcome.is_whole()
}

test "whichever links stay broken, one helper that reaches everyone brings the survivors back" (
  mishaps: Mishaps,
  switches: Switches,
  cut_off: Name,
  links: BrokenLinks,
  seed: u64,
) {
  plan = without_restarts(mishaps, switches, spared: links.helper)

  // The outage is long enough for a removal with just one accuser, at the worst health.
  outage = each("from {cut_off.name} to *", "from * to {cut_off.name}")
  expect_just_removed(plan.down(), 13m, time => {
    play([plan.script(time), "at 0s lose 100% {outage} for 5m", links.lines()], seed)
  })
}
