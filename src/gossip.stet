// Chooses the rumors that ride on each packet. They're read from the roster as the packet leaves,
// so a node never repeats something that it has stopped believing.
import ./roster { Roster }
import ./rumor { NodeId, Rank, Rumor }

pub type Retellings = u8 where it >= 1

pub type Gossip {
  retellings: Retellings,
  // The peers whose ranks are news, oldest first.
  fresh: List<NodeId> = [],
  // By id, how many more packets will carry each rank. That's 0 for a peer that isn't in `fresh`.
  times_to_tell: List<u8> = [],
}

pub fn Gossip.new(retellings: Retellings) -> Gossip { Gossip { retellings } }

// `known` is the peer's rank before the rumor. A rank is worth spreading if it's new, or if
// somebody is still passing on an accusation that it refutes.
pub fn Gossip.notice(edit self, rumor: Rumor, known: Rank) {
  if rumor.rank > known or (rumor.rank < known and rumor.accuser is not none) {
    index = Int(rumor.subject)
    @times_to_tell.grow_to(index + 1, 0)
    if @times_to_tell[index] == 0 { @fresh.push(rumor.subject) }
    @times_to_tell[index] = @retellings
  }
}

// Whether the rumor has the rank that this node knows, and no accuser but one that it has
// counted.
spec fn is_believed(rumor: Rumor, roster: Roster) -> Bool {
  if rumor == Rumor { subject: roster.me, rank: roster.rank } { return true }
  peer = roster.peer(rumor.subject)
  rumor.rank == peer.rank
    and (rumor.accuser is none
      or any testimony in peer.evidence() { rumor.accuser == testimony.accuser })
}

// Returns the sender's own rank, the fresh ranks, and the accusations of every open
// suspicion. Those are repeated until they're settled, so that a node which missed the refutation
// is soon corrected.
//
// `destination` is the peer to be reached, directly or through a helper. If it's removed, one of
// its accusations goes too.
pub fn Gossip.rumors_for(edit self, destination: NodeId, roster: Roster) -> List<Rumor> {
  claim result.has(Rumor { subject: roster.me, rank: roster.rank })

  // Passing a rumor on can't turn one accuser into several, or make up a refutation.
  claim every rumor in result { is_believed(rumor, roster) }

  var rumors: List<Rumor> = [Rumor { subject: roster.me, rank: roster.rank }]
  for subject in @fresh {
    rumors.push(Rumor { subject, rank: roster.peer(subject).rank })
    @times_to_tell[Int(subject)] -= 1
  }

  @fresh.retain(subject => @times_to_tell[Int(subject)] > 0)
  roster.add_accusations(destination, edit rumors)
  rumors
}

// A helper adds this to an answer that it passes on. The asker may have no other way to learn that
// the target has restarted, so it's told the target's life and counter. A goodbye is left to the
// usual retelling.
pub fn add_restart(target: NodeId, roster: Roster, edit rumors: List<Rumor>) {
  Rank { life, counter, .. } = roster.peer(target).rank
  if life > 1 and not rumors.any(rumor => rumor.subject == target) {
    rumors.push(Rumor { subject: target, rank: Rank { life, counter } })
  }
}
