// What a node believes about one peer. The spec functions at the end are for the claims in the
// roster and the node.
import ./event { Event }
import ./rumor { NodeId, Rank, Rumor }
import ./stretch { Stretch }
import ./suspicion { Suspicion, Testimony, Wait }

// A suspicion is boxed, so that the many peers without one stay small.
pub type Standing = trusted | suspected(Box<Suspicion>) | removed(Box<Suspicion>) | dropped

// A standing is always about the rank beside it, which is the highest that was heard.
pub data Peer { rank: Rank = Rank {}, standing: Standing = :trusted }

pub fn Peer.suspicion(self) -> read Suspicion? {
  match @standing {
    :trusted | :dropped => none
    :suspected(suspicion) | :removed(suspicion) => suspicion
  }
}

pub fn Peer.is_gone(self) -> Bool { @standing is :removed(_) | :dropped }

// One accusation is enough for a removed peer to refute, and leaves a helper that hears it with the
// longest wait.
pub fn Peer.evidence_to_tell(self) -> [Testimony] {
  suspicion = @suspicion() else return []
  if @standing is :removed(_) { suspicion.evidence[..1] } else { suspicion.evidence[..] }
}

pub fn Peer.raise(edit self, id: NodeId, rank: Rank, edit events: List<Event>) {
  match @standing {
    _ if rank.is_goodbye => events.push(:dropped(id, rank.life))
    _ if rank.life > @rank.life => events.push(:welcomed(id, rank.life, @is_gone()))
    :trusted | :dropped => {}
    :suspected(_) => events.push(:cleared(id, rank.counter))
    :removed(_) => events.push(:restored(id, rank.counter))
  }

  self = Peer { rank, standing: if rank.is_goodbye { :dropped } else { :trusted } }
}

// Only a new suspicion takes the stretch. An open one keeps its own.
pub fn Peer.accuse(
  edit self,
  id: NodeId,
  testimony: Testimony,
  shortest_wait: Wait,
  stretch: Stretch,
  edit events: List<Event>,
) {
  match edit @standing {
    :trusted => {
      suspicion = Suspicion(testimony, shortest_wait, stretch)
      events.push(:suspected(id, @rank, suspicion))
      @standing = :suspected(Box.of(suspicion))
    }
    :suspected(suspicion) => if suspicion.add(testimony) {
      events.push(:suspected(id, @rank, suspicion))
    }
    :removed(_) | :dropped => {}
  }
}

pub spec fn Peer.evidence(self) -> [Testimony] {
  if @suspicion() is some(suspicion) { suspicion.evidence } else { [] }
}

pub spec fn Peer.holds(self, testimony: Testimony, rank: Rank) -> Bool {
  @rank == rank and @evidence().has(testimony)
}

// Whether a rumor about this peer has nothing to add: its rank is out of date, or its accuser is
// already counted or is no longer needed.
pub spec fn Peer.knows(self, rumor: Rumor) -> Bool {
  if rumor.rank != @rank { return rumor.rank < @rank }
  accuser = rumor.accuser else return true
  match @standing {
    :trusted => false
    :suspected(suspicion) => suspicion.has_accuser(accuser.id) or suspicion.evidence.size == 4
    :removed(_) | :dropped => true
  }
}

// A rank never falls. While it stays the same, a suspicion stays too, with its stretch, all its
// evidence and any time that was added. Its deadline can only come earlier by gaining an accuser.
pub spec fn may_follow(before: Peer, after: Peer) -> Bool {
  if after.rank != before.rank { return after.rank > before.rank }
  earlier = before.suspicion() else return true
  later = after.suspicion() else return false
  if not earlier.evidence.is_prefix_of(later.evidence) { return false }
  if later.stretch != earlier.stretch or later.extension < earlier.extension { return false }
  later.evidence.size > earlier.evidence.size
    or (later.evidence.size == earlier.evidence.size and later.deadline() >= earlier.deadline())
}

// What a peer becomes once `now` is reached.
pub spec fn expired(peer: Peer, now: Duration) -> Peer {
  if peer.standing is :suspected(suspicion) and suspicion.deadline() <= now {
    Peer { ..peer, standing: :removed(suspicion) }
  } else {
    peer
  }
}

// What a peer becomes when this node runs this long after its alarm.
pub spec fn extended(peer: Peer, lateness: Duration) -> Peer {
  if peer.standing is :suspected(suspicion) and lateness > 0s {
    Peer { ..peer, standing: :suspected(suspicion.extended(lateness)) }
  } else {
    peer
  }
}
