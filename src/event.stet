// What a node tells its operator.
import ./health { Health }
import ./rumor { Counter, Life, NodeId, Rank }
import ./suspicion { Suspicion }

pub type Event =
  | health_changed(before: Health, after: Health)
  // A suspicion began, or gained an accuser.
  | suspected(subject: NodeId, rank: Rank, suspicion: Suspicion)
  // This node heard that it was accused, and raised its own counter.
  | refuted(counter: Counter)
  // A higher counter canceled a suspicion before its deadline.
  | cleared(subject: NodeId, counter: Counter)
  | removed(subject: NodeId, rank: Rank, suspicion: Suspicion)
  // A higher counter brought back a peer that was removed.
  | restored(subject: NodeId, counter: Counter)
  // A later life is trusted afresh. `was_gone` says whether the peer had been removed or dropped.
  | welcomed(subject: NodeId, life: Life, was_gone: Bool)
  // The peer said goodbye in this life.
  | dropped(subject: NodeId, life: Life)
