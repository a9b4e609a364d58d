// Who is removed, and on what evidence.
import ../drawn/rehearsal { Mishaps, Switches, without_restarts }
import ../rumor { NodeId, Rank }
import ./play { Run, expect_just_removed, play }

test "nothing happens in a healthy cluster" (seed: u64) {
  expect play(["run 1m"], seed).entries.is_empty()
}

test "every survivor removes a crashed node, and nobody else" (seed: u64) {
  outcome = play(["at 10s crash c", "run 1m"], seed)
  expect outcome.removals() == [(0, 2), (1, 2), (3, 2), (4, 2)]
  expect outcome.entries.all(entry => entry.at > 10s and entry.node != NodeId(2))
  expect outcome.endings[2].condition == :crashed(10s)
}

test "a lone survivor removes everyone" (seed: u64) {
  expect play(["at 1s crash b,c,d,e", "run 5m"], seed).removals()
    == [(0, 1), (0, 2), (0, 3), (0, 4)]
}

test "a node does nothing during a short stall, and then refutes in time" (seed: u64) {
  outcome = play(["at 10s stall e for 3s", "at 12s stall e for 3s", "run 1m"], seed)
  expect outcome.entries.all(entry => entry.node != NodeId(4) or not 10s <= entry.at < 15s)
  expect outcome.removals().is_empty()
  expect outcome.entries.any(entry => entry.event is :suspected(_, _, _))
    == (outcome.endings[4].node.roster.rank.counter > 0)
}

test "helpers get around one broken link" (seed: u64) {
  outcome = play(["at 0s lose 100% from a to b for 2m", "run 2m"], seed)
  expect outcome.entries.size > 0
  expect outcome.entries.all(entry => entry.event is :health_changed(_, _))
}

test "a node that stalls before its accusation gets out removes nobody on waking" (seed: u64) {
  outcome = play(["at 0s lose 100% from e to * for 3s", "at 3s stall e for 2m", "run 4m"], seed)
  expect outcome.entries.any(entry => {
    entry.node == NodeId(4) and entry.at < 3s and entry.event is :suspected(_, _, _)
  })

  expect outcome.removals().all(((_, subject)) => subject == 4)
}

// Whether this node's own probe of the subject had failed by then.
fn Run.had_accused(self, accuser: NodeId, subject: NodeId, rank: Rank, by: Duration) -> Bool {
  @entries.any(entry => {
    entry.node == accuser
      and entry.at <= by
      and entry.event is :suspected(id, at_rank, suspicion)
      and (id, at_rank) == (subject, rank)
      and suspicion.evidence.any(each => each.source == accuser and each.accuser.id == accuser)
  })
}

test "whatever goes wrong, each removal has real, distinct accusers and a full wait" (
  mishaps: Mishaps,
  switches: Switches,
  seed: u64,
) {
  outcome = play([without_restarts(mishaps, switches).script()], seed)
  expect outcome.entries.map(entry => entry.at).is_sorted()
  for entry in outcome.entries {
    :removed(subject, rank, suspicion) = entry.event else continue
    accusers = Set.of(suspicion.evidence.map(each => each.accuser.id))
    expect accusers.size == suspicion.evidence.size and not accusers.has(subject)
    expect accusers.all(accuser => outcome.had_accused(accuser, subject, rank, entry.at))
    expect entry.at - suspicion.evidence[0].heard_at >= [48s, 24s, 12s, 6s][accusers.size - 1]
  }
}

test "whatever went wrong, the survivors end up having removed just the crashed" (
  mishaps: Mishaps,
  switches: Switches,
  seed: u64,
) {
  plan = without_restarts(mishaps, switches)
  expect_just_removed(plan.down(), 4m, time => play([plan.script(time)], seed))
}
