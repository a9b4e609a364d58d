// What travels between nodes.
import ./probe { ProbeId }
import ./rumor { NodeId, Rumor }

pub type Message =
  | ping(ProbeId)
  | ack(ProbeId)
  // Asks a helper to ping the target, and to send a nack if there's no ack within `wait`.
  | retry(id: ProbeId, target: NodeId, wait: Duration)
  | nack(ProbeId)
  // Gets no reply. The news itself is the sender's own rumor, so that it can be retold.
  | goodbye

pub data Packet { from: NodeId, to: NodeId, message: Message, rumors: List<Rumor> }
