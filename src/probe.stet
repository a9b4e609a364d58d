// One attempt to hear from a peer: first directly, and then through helpers.
import ./rumor { Life, NodeId, Rank }

// Replies quote this, so that a late one isn't taken for the answer to a later probe. Numbers start
// again in each of the origin's lives.
pub data ProbeId { origin: NodeId, life: Life = 1, number: Int }

// `silent` holds the helpers that haven't replied.
pub type Stage = direct | helped(asked_at: Duration, silent: List<NodeId>)

pub type Probe {
  pub readonly id: ProbeId,
  pub readonly target: NodeId,
  // The target's rank at the start. If it rises meanwhile, that already refutes this probe.
  pub readonly rank: Rank,
  pub readonly started_at: Duration,
  pub readonly timeout: Duration,
  pub readonly stage: Stage = :direct,
}

pub fn Probe.new(
  id: ProbeId,
  target: NodeId,
  rank: Rank,
  timeout: Duration,
  now: Duration,
) -> Probe {
  claim result.due() == now + timeout

  Probe { id, target, rank, started_at: now, timeout }
}

// Whether this is still the same probe, at any stage.
pub spec fn Probe.continues(self, earlier: Probe) -> Bool {
  self == Probe { ..earlier, stage: @stage }
}

pub spec fn Probe.silent_helpers(self) -> [NodeId] {
  if @stage is :helped(_, silent) { silent } else { [] }
}

// When this stage is given up. A helper's answer has twice as far to go, so it gets twice as long.
pub fn Probe.due(self) -> Duration {
  match @stage {
    :direct => @started_at + @timeout
    :helped(asked_at, _) => asked_at + @timeout * 2
  }
}

// The helpers' time runs from now, so a node that was slow to ask doesn't take it from them.
pub fn Probe.ask(edit self, take helpers: List<NodeId>, now: Duration) {
  @stage = :helped(now, helpers)
}

// Notes that a helper couldn't reach the target either. That's still a reply from the helper.
pub fn Probe.hear_failure(edit self, helper: NodeId) {
  if edit @stage is :helped(_, silent) { silent.retain(each => each != helper) }
}

// An answer that's late, or that needed a helper, means that the expected one was missed.
pub fn Probe.missed_if_answered(self, now: Duration) -> Size {
  if @stage is :direct and now <= @due() { 0 } else { 1 }
}

pub fn Probe.missed_if_unanswered(self) -> Size {
  match @stage {
    :direct => 1
    :helped(_, silent) => 1 + silent.size
  }
}
