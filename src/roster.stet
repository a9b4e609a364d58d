// What one node believes about its peers, and how rumors and deadlines change that.
import bitset { BitSet }
import ./directory { Directory }
import ./event { Event }
import ./health { Health }
import ./peer { Peer, expired, extended, may_follow }
import ./rumor { Life, NodeId, Rank, Rumor }
import ./stretch { Stretch }
import ./suspicion { Testimony, Wait }

// A restore stretches new suspicions of that peer until it's this old.
const restore_memory = 10m

pub type Roster {
  pub readonly me: NodeId,
  pub readonly shortest_wait: Wait,
  pub readonly rank: Rank = Rank {},
  // Every node starts out trusted at the lowest rank, and has no entry until there's news of it.
  entries: List<Peer> = [],
  // Who is at each position in `entries`.
  directory: Directory = Directory(),
  // The suspects' positions in `entries`, so that a packet or a timer needn't look at the others.
  suspects: BitSet = BitSet(),
  // When this node restored each peer. A restore drops those of that peer that no longer count.
  restored_at: Map<NodeId, List<Duration>> = Map(),
}
  claim @entries.size == @directory.ids.size
  // A node never suspects or removes itself.
  claim @directory.position(@me) is none
  // No suspect is overlooked.
  claim every position: Int {
    @suspects.has(position)
      == (0 <= position < @entries.size and @entries[position].standing is :suspected(_))
  }
  // A peer is dropped just when the latest news of it is a goodbye.
  claim every peer in @entries { (peer.standing is :dropped) == peer.rank.is_goodbye }
  // Every suspect's wait is worked out from the same shortest one.
  claim every peer in @entries {
    if peer.suspicion() is some(suspicion) { suspicion.shortest_wait == @shortest_wait }
  }
  claim every method {
    every id: NodeId { may_follow((old self).peer(id), @peer(id)) }
  }

pub fn Roster.new(me: NodeId, shortest_wait: Wait, life: Life = 1) -> Roster {
  Roster { me, shortest_wait, rank: Rank { life } }
}

const unheard_of = Peer {}

pub fn Roster.peer(self, id: NodeId) -> read Peer {
  if @directory.position(id) is some(position) { @entries[position] } else { unheard_of }
}

pub fn Roster.has_removed(self, id: NodeId) -> Bool { @peer(id).standing is :removed(_) }

// The peers that there has been any news of, in the order that it first came. All others are
// trusted.
pub fn Roster.heard_of(self) -> [NodeId] { @directory.ids }

// Adds the accusations to pass on to `destination`, in the order of `heard_of`. They're those
// against every suspect, and against the destination itself if it's removed.
pub fn Roster.add_accusations(self, destination: NodeId, edit rumors: List<Rumor>) {
  var positions = @suspects.list()
  if @has_removed(destination) and @directory.position(destination) is some(position) {
    positions.insert(positions.partition_point(each => each < position), position)
  }

  for position in positions {
    (subject, peer) = (@directory.ids[position], @entries[position])
    for testimony in peer.evidence_to_tell() {
      rumors.push(Rumor { subject, rank: peer.rank, accuser: testimony.accuser })
    }
  }
}

fn Roster.recent_restores(self, id: NodeId, now: Duration) -> List<Duration> {
  times = @restored_at.get(id) else return []
  times.filter(at => now - at < restore_memory)
}

pub fn Roster.say_goodbye(edit self) { @rank.is_goodbye = true }

// Takes in a rumor that `source` passed on. `health` is this node's own. Returns the rank that the
// subject had before, or none if the subject is this node.
pub fn Roster.hear(
  edit self,
  rumor: Rumor,
  source: NodeId,
  health: Health,
  now: Duration,
  edit events: List<Event>,
) -> ignorable Rank? {
  spec before = (old self).peer(rumor.subject)

  // A higher rank cancels whatever was held against the subject.
  claim if rumor.subject != @me and rumor.rank > before.rank {
    @peer(rumor.subject).rank == rumor.rank and match @peer(rumor.subject).standing {
      :trusted => rumor.accuser is none
      :suspected(fresh) => fresh.since() == now and fresh.evidence.size == 1
      :removed(_) => false
      :dropped => rumor.rank.is_goodbye
    }
  }

  // Old news can't bring a suspicion back, and an accuser can't be counted again.
  claim if rumor.rank < before.rank { @peer(rumor.subject) == before }
  claim if rumor.rank == before.rank
      and rumor.accuser is some(accuser)
      and before.suspicion() is some(suspicion)
      and suspicion.has_accuser(accuser.id) {
    @peer(rumor.subject) == before
  }

  // A rumor is taken in the first time that it's heard, and stays known.
  claim rumor.subject == @me or @peer(rumor.subject).knows(rumor)
  claim if before.knows(rumor) { @peer(rumor.subject) == before }
  claim every other: Rumor {
    if before.knows(other) { @peer(rumor.subject).knows(other) }
  }

  // The only evidence that's added is this rumor's, and none is kept from a lower rank.
  claim every testimony in @peer(rumor.subject).evidence() {
    before.holds(testimony, @peer(rumor.subject).rank)
      or (rumor.rank == @peer(rumor.subject).rank
        and rumor.accuser == testimony.accuser
        and testimony.source == source
        and testimony.heard_at == now)
  }

  claim is_stretched(rumor.subject, old self, self, health, now)
  claim every id: NodeId { notes_restore(id, old self, self, now) }

  // This node refutes every accusation against its present life, and nothing else.
  claim if (old self).is_accused_by(rumor) {
    @rank.counter > rumor.rank.counter
  } else {
    @rank == old @rank
  }

  claim @rank == Rank { ..old @rank, counter: @rank.counter }
  claim @rank >= old @rank and @me == old @me

  // No rumor removes anyone, or touches anyone but its subject.
  claim if @has_removed(rumor.subject) { (old self).has_removed(rumor.subject) }
  claim every other: NodeId {
    other == rumor.subject or @peer(other) == (old self).peer(other)
  }

  Rumor { subject, rank, accuser } = rumor
  if subject == @me {
    if accuser is not none and rank.life == @rank.life and rank.counter >= @rank.counter {
      @rank.counter = rank.counter + 1
      events.push(:refuted(@rank.counter))
    }

    return none
  }

  known = @peer(subject).rank
  if rank < known or (rank == known and accuser is none) { return known }

  position = @find_or_add(subject)
  if rank > known {
    if @has_removed(subject) and rank.life == known.life and not rank.is_goodbye {
      @restored_at[subject] = @recent_restores(subject, now) + [now]
    }

    @entries[position].raise(subject, rank, edit events)
    @suspects.remove(position)
  }

  if accuser is some(by) {
    testimony = Testimony { accuser: by, source, heard_at: now }
    stretch = Stretch { health, restores: u32(@recent_restores(subject, now).size) }
    edit peer = @entries[position]
    peer.accuse(subject, testimony, @shortest_wait, stretch, edit events)
    if peer.standing is :suspected(_) { @suspects.add(position) }
  }

  known
}

// Takes a goodbye that this node has been holding. A later life that was heard of meanwhile
// outranks it. Returns the rank that the leaver had before.
pub fn Roster.take_goodbye(edit self, goodbye: Rumor, edit events: List<Event>) -> Rank {
  proved require goodbye.rank.is_goodbye and goodbye.subject != @me
  claim every id: NodeId {
    @peer(id)
      == if id == goodbye.subject and goodbye.rank > (old self).peer(id).rank {
        Peer { rank: goodbye.rank, standing: :dropped }
      } else {
        (old self).peer(id)
      }
  }

  known = @peer(goodbye.subject).rank
  if goodbye.rank > known {
    position = @find_or_add(goodbye.subject)
    @entries[position].raise(goodbye.subject, goodbye.rank, edit events)
    @suspects.remove(position)
  }

  known
}

// The peer's position in `entries`.
fn Roster.find_or_add(edit self, id: NodeId) -> Size {
  proved require id != @me

  @directory.position(id) else {
    @entries.push(Peer {})
    @directory.add(id)
  }
}

// Removes each suspect whose deadline has passed. Nothing else removes a peer.
pub fn Roster.remove_overdue(edit self, now: Duration, edit events: List<Event>) {
  claim every id: NodeId { @peer(id) == expired((old self).peer(id), now) }
  claim every id: NodeId { @peer(id).evidence() == (old self).peer(id).evidence() }
  claim every id: NodeId {
    if @peer(id).standing is :removed(suspicion) and not (old self).has_removed(id) {
      events.has(:removed(id, @peer(id).rank, suspicion))
    }
  }

  positions = @suspects.list()
  for index, position in positions {
    invariant @entries.size == old @entries.size
    invariant every at in 0..@entries.size {
      @entries[at]
        == if positions[..index].has(at) {
          expired((old @entries)[at], now)
        } else {
          (old @entries)[at]
        }
    }

    id = @directory.ids[position]
    edit peer = @entries[position]
    if peer.standing is :suspected(suspicion) and suspicion.deadline() <= now {
      events.push(:removed(id, peer.rank, suspicion))
      peer.standing = :removed(suspicion)
      @suspects.remove(position)
    }
  }
}

// Gives every suspect more time, to make up for a spell when this node couldn't hear from it.
pub fn Roster.extend_deadlines(edit self, by: Wait) {
  claim every id: NodeId { @has_removed(id) == (old self).has_removed(id) }
  claim every id: NodeId { @peer(id) == extended((old self).peer(id), by) }

  positions = @suspects.list()
  for index, position in positions {
    invariant every at in 0..@entries.size {
      @entries[at]
        == if positions[..index].has(at) {
          extended((old @entries)[at], by)
        } else {
          (old @entries)[at]
        }
    }

    if edit @entries[position].standing is :suspected(suspicion) { suspicion.extend(by) }
  }
}

pub fn Roster.next_deadline(self) -> Duration? {
  claim every id: NodeId {
    if @peer(id).standing is :suspected(suspicion) {
      result is some(next) and next <= suspicion.deadline()
    }
  }

  claim if result is some(next) {
    any id in @directory.ids {
      @peer(id).standing is :suspected(suspicion) and next == suspicion.deadline()
    }
  }

  prove every position, id in @directory.ids { @peer(id) == @entries[position] }
  @suspects.list().filter_map(position => @entries[position].suspicion()?.deadline()).min()
}

pub spec fn Roster.is_accused_by(self, rumor: Rumor) -> Bool {
  rumor.subject == @me and rumor.rank.life == @rank.life and rumor.accuser is not none
}

pub spec fn Roster.restores(self, id: NodeId) -> [Duration] { @restored_at.get(id) else [] }

// Whether a suspicion that has begun since `before` is stretched by this health, and by the
// restores that are less than ten minutes old.
pub spec fn is_stretched(
  id: NodeId,
  before: Roster,
  after: Roster,
  health: Health,
  now: Duration,
) -> Bool {
  suspicion = after.peer(id).suspicion() else return true
  earlier = before.peer(id)
  if earlier.rank == after.peer(id).rank and earlier.suspicion() is not none { return true }
  suspicion.stretch.health == health
    and suspicion.stretch.restores == after.restores(id).filter(at => now - at < 10m).size
}

// Whether a restore has been noted just if there was one, and none that still counts is forgotten.
// Neither a welcome nor a drop is a restore.
pub spec fn notes_restore(id: NodeId, before: Roster, after: Roster, now: Duration) -> Bool {
  if before.has_removed(id)
      and after.peer(id).standing is :trusted | :suspected(_)
      and after.peer(id).rank.life == before.peer(id).rank.life {
    after.restores(id) == before.restores(id).filter(at => now - at < 10m) + [now]
  } else {
    after.restores(id) == before.restores(id)
  }
}
