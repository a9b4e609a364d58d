// The rules that each node follows. A node has no clock or socket of its own. Its driver calls
// `receive` for each packet and `tick` at `wake_at`, and sends whatever lands in the outbox.
// Each of those two has a part of its own, and this file has the state and what they share.
part node_receive, node_tick

import random
import ./event { Event }
import ./gossip { Gossip, add_restart }
import ./health { Health, after_probe, full_health }
import ./hold { Holds, is_hearsay, must_hold }
import ./packet { Message, Packet }
import ./peer { Peer, expired, extended, may_follow }
import ./probe { Probe, ProbeId }
import ./roster { Roster, is_stretched, notes_restore }
import ./rotation { Rotation }
import ./rumor { Accuser, Life, NodeId, Rank, Rumor }
import ./suspicion { Testimony }
import ./timeouts { Timeouts, usual_timeouts }

// The time from the start of one probe to the next, unless the first is still going. Poor health
// doesn't stretch it, since refutations ride on probes and would then miss their deadlines.
const probe_interval = 1s

pub data Outbox { packets: List<Packet> = [], events: List<Event> = [] }

// A ping that this node sent as a helper, for another node's probe.
data Errand { id: ProbeId, due: Duration }

pub type Node {
  pub readonly roster: Roster,
  pub readonly health: Health = full_health,
  pub readonly wake_at: Duration,
  timeouts: Timeouts,
  gossip: Gossip,
  rotation: Rotation,
  probe: Probe? = none,
  next_probe_at: Duration,
  pings_numbered: Int = 0,
  errands: List<Errand> = [],
  holds: Holds = Holds(),
}
  // Only the goodbyes of peers are held.
  claim every rumor, _ in @holds.ends { rumor.rank.is_goodbye and rumor.subject != @roster.me }
  // A probe always has the whole timeout that the node's health calls for.
  claim if @probe is some(probe) { probe.timeout == @timeouts.at(@health) }
  // A probe is about a rank that its target has reached, so its failure can't raise that.
  claim if @probe is some(probe) { probe.rank <= @roster.peer(probe.target).rank }
  // No two probes share an id, so a reply to an earlier one can't be taken for a later one's.
  claim if @probe is some(probe) {
    probe.id.origin == @roster.me
      and probe.id.life == @roster.rank.life
      and probe.id.number <= @pings_numbered
  }
  claim every method { @pings_numbered >= old @pings_numbered }
  // A node keeps its id, its life, its shortest wait and its timeouts, and never takes back a
  // refutation.
  claim every method { @roster.rank >= old @roster.rank }
  claim every method {
    @roster.me == old @roster.me and @roster.rank.life == old @roster.rank.life
  }
  claim every method { @roster.shortest_wait == old @roster.shortest_wait }
  claim every method { @timeouts == old @timeouts }
  claim every method {
    every id: NodeId { may_follow((old @roster).peer(id), @roster.peer(id)) }
  }

// The cluster's ids run from 0 up to its size. Its nodes can share a seed, as each draws from a
// stream of its own. A later life starts just as the first did, and makes the same random choices.
pub fn Node.new(
  me: NodeId,
  cluster_size: Size,
  seed: u64,
  timeouts: Timeouts = usual_timeouts,
  life: Life = 1,
  now: Duration = 0s,
) -> Node {
  // The shortest wait is 2s × ⌈log₂ nodes⌉.
  claim every doublings in 1..=56 {
    if 1 << (doublings - 1) < cluster_size <= 1 << doublings {
      result.roster.shortest_wait == 2s * doublings
    }
  }

  claim result.roster.me == me and result.roster.heard_of().is_empty() and result.health == 8
  claim result.roster.rank == Rank { life }
  claim result.timeouts == timeouts and result.holds.ends.is_empty()

  var rng = random.stream(seed, Int(me))

  // A rumor takes about log2(size) probe intervals to reach everyone. A suspect gets twice that,
  // for the accusation to reach it and for its refutation to come back.
  spread = max(cluster_size - 1, 1).bit_width()

  // Nodes start at different times within the first interval, so that they don't probe in step.
  first_probe_at = now + 1ms * rng.below(probe_interval.ms())
  Node {
    roster: Roster(me, shortest_wait: probe_interval * 2 * spread, life: life),
    wake_at: first_probe_at,
    timeouts,
    gossip: Gossip(retellings: u8(3 * spread)),
    rotation: Rotation(cluster_size, rng),
    next_probe_at: first_probe_at,
  }
}

// Says goodbye to every other node. The driver runs this life no further.
pub fn Node.leave(edit self, edit out: Outbox) {
  @roster.say_goodbye()
  for peer in @rotation.others(@roster) { @send(peer, :goodbye, edit out) }
}

// A node that runs after its alarm knows that it was stalled for at least the difference.
fn Node.notice_stall(edit self, now: Duration) {
  claim every id: NodeId {
    @roster.peer(id) == extended((old @roster).peer(id), now - @wake_at)
  }

  claim every id: NodeId {
    @roster.peer(id).evidence() == (old @roster).peer(id).evidence()
  }

  if now > @wake_at { @roster.extend_deadlines(now - @wake_at) }
}

// Gives a removed peer a chance to refute, or one that said goodbye to show a later life. One
// helper tries too, since the direct link may be what's broken. No reply is expected, so missing
// one costs no health.
fn Node.revisit(edit self, gone: NodeId, edit out: Outbox) {
  id = @next_probe_id()
  @send(gone, :ping(id), edit out)
  if @rotation.helpers(gone, @roster).first() is some(helper) {
    @send(helper, :retry(id, gone, @timeouts.at(@health)), edit out)
  }
}

fn Node.next_probe_id(edit self) -> ProbeId {
  @pings_numbered += 1
  ProbeId { origin: @roster.me, life: @roster.rank.life, number: @pings_numbered }
}

fn Node.finish_probe(edit self, missed: Size, edit out: Outbox) {
  health = after_probe(@health, missed)
  if health != @health { out.events.push(:health_changed(@health, health)) }
  @probe = none
  @health = health
}

fn Node.hear(edit self, rumor: Rumor, source: NodeId, now: Duration, edit out: Outbox) {
  known = @roster.hear(rumor, source, @health, now, edit out.events) else return
  @gossip.notice(rumor, known)
}

// `on_behalf_of` is the target whose answer this node is passing on, as a helper.
fn Node.send(
  edit self,
  to: NodeId,
  message: Message,
  edit out: Outbox,
  on_behalf_of: NodeId? = none,
) {
  destination = if message is :retry(_, target, _) { target } else { to }
  var rumors = @gossip.rumors_for(destination, @roster)
  if on_behalf_of is some(target) { add_restart(target, @roster, edit rumors) }
  out.packets.push(Packet { from: @roster.me, to, message, rumors })
}

fn Node.set_alarm(edit self, now: Duration) {
  claim @has_alarm_in_time(now)
  claim if @has_nothing_due(now) { @wake_at > now }

  var earliest = if @probe is some(probe) { probe.due() } else { @next_probe_at }
  for index, errand in @errands {
    // Without this, the proof takes a long search.
    invariant every done in @errands[..index] { earliest <= done.due }

    earliest = min(earliest, errand.due)
  }

  if @holds.next_end() is some(end) { earliest = min(earliest, end) }
  if @roster.next_deadline() is some(deadline) { earliest = min(earliest, deadline) }

  // A new accuser can move a deadline into the past.
  @wake_at = max(earliest, now)
}

// Whether the node will be woken for all that's pending. An alarm in the past would count as a
// stall.
spec fn Node.has_alarm_in_time(self, now: Duration) -> Bool {
  if @wake_at <= now { return @wake_at == now }
  (@wake_at <= if @probe is some(probe) { probe.due() } else { @next_probe_at })
    and (every errand in @errands { @wake_at <= errand.due })
    and (every _, due in @holds.ends { @wake_at <= due })
    and every id: NodeId {
      if @roster.peer(id).standing is :suspected(suspicion) { @wake_at <= suspicion.deadline() }
    }
}

spec fn Node.has_nothing_due(self, now: Duration) -> Bool {
  (now < if @probe is some(probe) { probe.due() } else { @next_probe_at })
    and (every errand in @errands { now < errand.due })
    and (every _, due in @holds.ends { now < due })
    and every id: NodeId {
      if @roster.peer(id).standing is :suspected(suspicion) { now < suspicion.deadline() }
    }
}
