// What nodes say about each other.
import ./health { Health }

// A node's position in the cluster, from 0.
pub type NodeId = distinct Int

// A node's personal counter. Only the node itself raises it, and only to refute an accusation.
pub type Counter = Int where it >= 0

// A node whose own probe went unanswered, and the health that it was left with.
pub data Accuser { id: NodeId, health: Health }

// Says that `subject` has reached `counter`, which refutes every accusation at a lower one. With an
// accuser, it also says that the subject then failed to answer.
pub data Rumor { subject: NodeId, counter: Counter, accuser: Accuser? = none }
