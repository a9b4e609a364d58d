// The case against one peer: who has accused it, and how long it has to refute them. Every time is
// counted from the start of the run.
import ./rumor { Accuser, NodeId }
import ./stretch { Stretch }

// With this many distinct accusers the wait is at its shortest, so no more are collected.
const enough_accusers = 4

// One accusation, as it reached this node. `source` is the node that passed it on.
pub data Testimony { accuser: Accuser, source: NodeId, heard_at: Duration }

pub type Wait = Duration where it > 0s

pub type Suspicion {
  pub readonly shortest_wait: Wait,
  pub readonly stretch: Stretch,
  pub readonly evidence: List<Testimony>,
  // Time that this node spent stalled, which doesn't count against the suspect.
  pub readonly extension: Duration = 0s,
}
  claim 1 <= @evidence.size <= enough_accusers and @extension >= 0s
  // No accuser is counted twice.
  claim every i in 0..@evidence.size {
    every j in 0..i { @evidence[i].accuser.id != @evidence[j].accuser.id }
  }

pub fn Suspicion.new(first: Testimony, shortest_wait: Wait, stretch: Stretch) -> Suspicion {
  claim result.evidence == [first] and result.since() == first.heard_at
  claim result.wait() == shortest_wait * stretch.factor() * 8

  Suspicion { shortest_wait, stretch, evidence: [first] }
}

// The wait runs from when the first accusation was heard.
pub fn Suspicion.since(self) -> Duration { @evidence[0].heard_at }

// Each further accuser halves the wait.
table wait_factor(accusers: Int) -> Int {
  1    => 8
  2    => 4
  3    => 2
  else => 1
}

pub fn Suspicion.wait(self) -> Duration {
  claim @shortest_wait <= result <= @shortest_wait * 256
  claim result == @shortest_wait * @stretch.factor() * [8, 4, 2, 1][@evidence.size - 1]

  @shortest_wait * @stretch.factor() * wait_factor(@evidence.size)
}

pub proof fn more_doubt_never_waits_less(
  first: Testimony,
  shortest_wait: Wait,
  less: Stretch,
  more: Stretch,
) {
  require more.health <= less.health and more.restores >= less.restores

  claim Suspicion(first, shortest_wait, more).wait() >= Suspicion(first, shortest_wait, less).wait()
}

pub fn Suspicion.deadline(self) -> Duration {
  // Only this node's own stall makes a suspect's time longer than its wait.
  claim @since() + @wait() <= result <= @since() + @wait() + @extension

  @since() + @wait() + @extension
}

pub spec fn Suspicion.extended(self, by: Wait) -> Suspicion {
  Suspicion { ..self, extension: @extension + by }
}

pub fn Suspicion.extend(edit self, by: Wait) {
  claim self == (old self).extended(by)
  claim @deadline() >= (old self).deadline() and @evidence == old @evidence

  @extension += by
}

pub fn Suspicion.has_accuser(self, id: NodeId) -> Bool {
  claim result == any testimony in @evidence { testimony.accuser.id == id }

  @evidence.any(testimony => testimony.accuser.id == id)
}

// Returns whether the testimony was added to the evidence.
pub fn Suspicion.add(edit self, testimony: Testimony) -> Bool {
  // A repeat changes nothing, whenever it's heard and whoever passes it on.
  claim if (old self).has_accuser(testimony.accuser.id) { self == old self }
  claim result
    == (not (old self).has_accuser(testimony.accuser.id) and old @evidence.size < enough_accusers)
  claim @evidence == if result { old @evidence + [testimony] } else { old @evidence }
  claim self == Suspicion { ..old self, evidence: @evidence }
  claim (old self).wait() == if result { @wait() * 2 } else { @wait() }

  if @has_accuser(testimony.accuser.id) or @evidence.size == enough_accusers { return false }
  @evidence.reserve_exact(1)  // An outage can leave every node with a suspicion of every other.
  @evidence.push(testimony)
  true
}
