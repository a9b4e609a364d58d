fn probe_at(now: Duration, timeout: Duration = 300ms) -> Probe {
  Probe(ProbeId { origin: NodeId(0), number: 1 }, NodeId(1), Rank {}, timeout, now)
}

test "only a direct answer within the timeout counts as no miss" {
  var probe = probe_at(10s)
  expect probe.missed_if_answered(10.3s) == 0 and probe.missed_if_answered(10.301s) == 1
  probe.ask([NodeId(2)], 10.3s)
  expect probe.missed_if_answered(10.3s) == 1
}

test "helpers get twice the timeout, from when they're asked" {
  var probe = probe_at(10s, timeout: 600ms)
  expect probe.due() == 10.6s
  probe.ask([NodeId(2)], 30s)
  expect probe.due() == 31.2s
}

test "the target and each silent helper count as one miss" {
  var probe = probe_at(0s)
  probe.ask([NodeId(2), NodeId(3), NodeId(4)], 300ms)
  expect probe.missed_if_unanswered() == 4
  for helper in [3, 3, 9] { probe.hear_failure(NodeId(helper)) }
  expect probe.missed_if_unanswered() == 3
}
