// What nodes say about each other.
import ./health { Health }

// A node's position in the cluster, from 0. Ids, lives and healths are narrow, since a run can keep
// several of each for every pair of nodes.
pub type NodeId = distinct u32

// A node begins in life 1, and each start adds one.
pub type Life = u32 where it >= 1

// A node's personal counter. Only the node itself raises it, and only to refute an accusation.
pub type Counter = Int where it >= 0

// How recent a piece of news about a node is. Of two ranks, the higher one is believed. They're
// compared field by field, so a later life outranks all of an earlier one, and a goodbye outranks
// every counter of its life.
pub data Rank { life: Life = 1, is_goodbye: Bool = false, counter: Counter = 0 }

Rank is Ordered

// A node whose own probe went unanswered, and the health that it was left with.
pub data Accuser { id: NodeId, health: Health }

// Says that `subject` has reached `rank`, which refutes every accusation at a lower one. With an
// accuser, it also says that the subject then failed to answer.
pub data Rumor { subject: NodeId, rank: Rank, accuser: Accuser? = none }

pub proof fn lives_outrank_goodbyes_which_outrank_counters(a: Rank, b: Rank) {
  claim if a.life > b.life { a > b }
  claim if a.life == b.life and a.is_goodbye and not b.is_goodbye { a > b }
  claim if a.life == b.life and a.is_goodbye == b.is_goodbye { (a > b) == (a.counter > b.counter) }
}
