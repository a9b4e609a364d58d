// Holding back a goodbye. A restart forgets which peers are back, so second-hand news of a goodbye
// may be long out of date. A restarted node gives the leaver time to show a later life first.
import ./packet { Packet }
import ./roster { Roster }
import ./rumor { Life, NodeId, Rumor }
import ./timeouts { Timeout }

// The goodbyes that a node is holding, and when it will take each.
pub type Holds { pub readonly ends: Map<Rumor, Duration> = Map() }

pub fn Holds.new() -> Holds { Holds {} }

// Whether the roster's node has to hold this rumor, when it hears it from `source`.
pub fn must_hold(rumor: Rumor, source: NodeId, roster: Roster) -> Bool {
  rumor.rank.is_goodbye
    and roster.rank.life > 1
    and rumor.subject != source
    and rumor.subject != roster.me
    and rumor.rank > roster.peer(rumor.subject).rank
}

// Returns false if the goodbye is already held. `timeout` is the node's probe timeout.
pub fn Holds.begin(edit self, goodbye: Rumor, timeout: Timeout, now: Duration) -> Bool {
  if @ends.has(goodbye) { return false }
  @ends[goodbye] = now + timeout * 2
  true
}

// Ends the holds that are over, and returns their goodbyes, oldest first.
pub fn Holds.release(edit self, now: Duration) -> List<Rumor> {
  claim every goodbye in result { (old self).is_over(goodbye, now) }
  claim every goodbye, end in old @ends {
    if end <= now { result.has(goodbye) }
  }

  claim @is_rest_of(old self, now)

  released = @ends.filter_map((goodbye, end) => if end <= now { goodbye } else { none })
  @ends.retain((_, end) => end > now)
  released
}

pub fn Holds.next_end(self) -> Duration? {
  claim every _, end in @ends { result is some(next) and next <= end }
  claim if result is some(next) {
    any _, end in @ends { next == end }
  }

  @ends.values().min()
}

// Whether the rumor is a goodbye that a node in this life can't take on the packet's word.
pub spec fn is_hearsay(rumor: Rumor, packet: Packet, life: Life) -> Bool {
  life > 1 and rumor.rank.is_goodbye and rumor.subject != packet.from
}

spec fn Holds.is_over(self, goodbye: Rumor, now: Duration) -> Bool {
  @ends.get(goodbye) is some(end) and end <= now
}

// Whether these are just the earlier holds that aren't over.
pub spec fn Holds.is_rest_of(self, earlier: Holds, now: Duration) -> Bool {
  every goodbye: Rumor {
    @ends.get(goodbye)
      == if earlier.is_over(goodbye, now) { none } else { earlier.ends.get(goodbye) }
  }
}
