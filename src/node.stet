// The rules that each node follows. A node has no clock or socket of its own. Its driver calls
// `receive` for each packet and `tick` at `wake_at`, and sends whatever lands in the outbox.
import random
import ./event { Event }
import ./gossip { Gossip, add_restart }
import ./health { Health, after_probe, full_health }
import ./hold { Holds, is_hearsay, must_hold }
import ./packet { Message, Packet }
import ./peer { Peer, expired, extended, may_follow }
import ./probe { Probe, ProbeId }
import ./roster { Roster, is_stretched, notes_restore }
import ./rotation { Rotation }
import ./rumor { Accuser, Life, NodeId, Rank, Rumor }
import ./suspicion { Testimony }
import ./timeouts { Timeouts, usual_timeouts }

// The time from the start of one probe to the next, unless the first is still going. Poor health
// doesn't stretch it, since refutations ride on probes and would then miss their deadlines.
const probe_interval = 1s

pub data Outbox { packets: List<Packet> = [], events: List<Event> = [] }

// A ping that this node sent as a helper, for another node's probe.
data Errand { id: ProbeId, due: Duration }

pub type Node {
  pub readonly roster: Roster,
  pub readonly health: Health = full_health,
  pub readonly wake_at: Duration,
  timeouts: Timeouts,
  gossip: Gossip,
  rotation: Rotation,
  probe: Probe? = none,
  next_probe_at: Duration,
  pings_numbered: Int = 0,
  errands: List<Errand> = [],
  holds: Holds = Holds(),
}
  // Only the goodbyes of peers are held.
  claim every rumor, _ in @holds.ends { rumor.rank.is_goodbye and rumor.subject != @roster.me }
  // A probe always has the whole timeout that the node's health calls for.
  claim if @probe is some(probe) { probe.timeout == @timeouts.at(@health) }
  // A probe is about a rank that its target has reached, so its failure can't raise that.
  claim if @probe is some(probe) { probe.rank <= @roster.peer(probe.target).rank }
  // No two probes share an id, so a reply to an earlier one can't be taken for a later one's.
  claim if @probe is some(probe) {
    probe.id.origin == @roster.me
      and probe.id.life == @roster.rank.life
      and probe.id.number <= @pings_numbered
  }
  claim every method { @pings_numbered >= old @pings_numbered }
  // A node keeps its id, its life, its shortest wait and its timeouts, and never takes back a
  // refutation.
  claim every method { @roster.rank >= old @roster.rank }
  claim every method {
    @roster.me == old @roster.me and @roster.rank.life == old @roster.rank.life
  }
  claim every method { @roster.shortest_wait == old @roster.shortest_wait }
  claim every method { @timeouts == old @timeouts }
  claim every method {
    every id: NodeId { may_follow((old @roster).peer(id), @roster.peer(id)) }
  }

// The cluster's ids run from 0 up to its size. Its nodes can share a seed, as each draws from a
// stream of its own. A later life starts just as the first did, and makes the same random choices.
pub fn Node.new(
  me: NodeId,
  cluster_size: Size,
  seed: u64,
  timeouts: Timeouts = usual_timeouts,
  life: Life = 1,
  now: Duration = 0s,
) -> Node {
  // The shortest wait is 2s × ⌈log₂ nodes⌉.
  claim every doublings in 1..=56 {
    if 1 << (doublings - 1) < cluster_size <= 1 << doublings {
      result.roster.shortest_wait == 2s * doublings
    }
  }

  claim result.roster.me == me and result.roster.heard_of().is_empty() and result.health == 8
  claim result.roster.rank == Rank { life }
  claim result.timeouts == timeouts and result.holds.ends.is_empty()

  var rng = random.stream(seed, Int(me))

  // A rumor takes about log2(size) probe intervals to reach everyone. A suspect gets twice that,
  // for the accusation to reach it and for its refutation to come back.
  spread = max(cluster_size - 1, 1).bit_width()

  // Nodes start at different times within the first interval, so that they don't probe in step.
  first_probe_at = now + 1ms * rng.below(probe_interval.ms())
  Node {
    roster: Roster(me, shortest_wait: probe_interval * 2 * spread, life: life),
    wake_at: first_probe_at,
    timeouts,
    gossip: Gossip(retellings: u8(3 * spread)),
    rotation: Rotation(cluster_size, rng),
    next_probe_at: first_probe_at,
  }
}

// Whether one of the rumors says that `id` has reached this rank.
spec fn tells_rank(rumors: [Rumor], id: NodeId, rank: Rank) -> Bool {
  any rumor in rumors { rumor.subject == id and rumor.rank == rank }
}

spec fn tells_goodbye(rumors: [Rumor], id: NodeId, life: Life) -> Bool {
  any rumor in rumors {
    rumor.subject == id and rumor.rank.life == life and rumor.rank.is_goodbye
  }
}

spec fn is_of_earlier_lives(rumors: [Rumor], id: NodeId, life: Life) -> Bool {
  every rumor in rumors { rumor.subject != id or rumor.rank.life < life }
}

// Whether the testimony is one of the rumors, about `id` at this rank, heard just now.
spec fn is_heard(
  testimony: Testimony,
  id: NodeId,
  rank: Rank,
  rumors: [Rumor],
  source: NodeId,
  now: Duration,
) -> Bool {
  testimony.source == source and testimony.heard_at == now and any rumor in rumors {
    rumor.subject == id and rumor.rank == rank and rumor.accuser == testimony.accuser
  }
}

spec fn has_no_news(rumors: [Rumor], id: NodeId, peer: Peer) -> Bool {
  every rumor in rumors { rumor.subject != id or peer.knows(rumor) }
}

// Whether the rumors refute a removal, and then also end that life. Gossip never picks both, since
// it gives each peer just one rank.
spec fn is_restored_in_passing(rumors: [Rumor], id: NodeId, before: Peer, after: Peer) -> Bool {
  before.standing is :removed(_)
    and (after.rank.life > before.rank.life or after.rank.is_goodbye)
    and any rumor in rumors {
      rumor.subject == id
        and rumor.rank.life == before.rank.life
        and not rumor.rank.is_goodbye
        and rumor.rank.counter > before.rank.counter
    }
}

spec fn is_reply(message: Message, probe: Probe?) -> Bool {
  probe is some(current) and (message == :ack(current.id) or message == :nack(current.id))
}

// A driver that has both packets and a tick waiting gives the packets first, as they may hold the
// answer or the refutation that the tick would give up on.
pub fn Node.receive(edit self, packet: Packet, now: Duration, edit out: Outbox) {
  // Whatever else a packet holds, no standing at a lower rank than one of its rumors survives,
  // unless that's a goodbye which is being held.
  claim every rumor in packet.rumors {
    rumor.subject == @roster.me
      or @roster.peer(rumor.subject).rank >= rumor.rank
      or (is_hearsay(rumor, packet, @roster.rank.life) and @holds.ends.has(rumor))
  }

  // This node refutes every accusation against its present life, whatever message it rides on.
  claim every rumor in packet.rumors {
    if @roster.is_accused_by(rumor) { @roster.rank.counter > rumor.rank.counter }
  }

  // It refutes nothing else, and no packet makes it say goodbye.
  claim @roster.rank == old @roster.rank
    or any rumor in packet.rumors { @roster.is_accused_by(rumor) }
  claim @roster.rank.is_goodbye == old @roster.rank.is_goodbye

  // Nothing about an earlier life of a peer makes this node suspect, remove or drop it.
  claim every id: NodeId {
    if is_of_earlier_lives(packet.rumors, id, (old @roster).peer(id).rank.life) {
      @roster.peer(id) == extended((old @roster).peer(id), now - old @wake_at)
    }
  }

  // Nobody is dropped without a goodbye in that life.
  claim every id: NodeId {
    if @roster.peer(id).standing is :dropped and @roster.peer(id) != (old @roster).peer(id) {
      tells_goodbye(packet.rumors, id, @roster.peer(id).rank.life)
    }
  }

  // A packet can't make a restarted node drop anyone but its sender.
  claim every id: NodeId {
    if @roster.peer(id).standing is :dropped and @roster.peer(id) != (old @roster).peer(id) {
      @roster.rank.life == 1 or id == packet.from
    }
  }

  // No packet ends a hold or moves its end.
  claim every goodbye: Rumor {
    if (old @holds).ends.has(goodbye) { @holds.ends.get(goodbye) == (old @holds).ends.get(goodbye) }
  }

  // A new hold is of one of the packet's goodbyes, and goes by the health before the packet.
  claim every goodbye: Rumor {
    if @holds.ends.get(goodbye) is some(due) and not (old @holds).ends.has(goodbye) {
      packet.rumors.has(goodbye)
        and is_hearsay(goodbye, packet, @roster.rank.life)
        and due == now + @timeouts.at(old @health) * 2
    }
  }

  // Any other goodbye drops a peer at once, and only a later life undoes it.
  claim every id: NodeId {
    if id != @roster.me
        and (@roster.rank.life == 1 or id == packet.from)
        and tells_goodbye(packet.rumors, id, @roster.peer(id).rank.life) {
      @roster.peer(id).standing is :dropped
    }
  }

  claim every id: NodeId {
    if (old @roster).peer(id).standing is :dropped and @roster.peer(id).standing is not :dropped {
      @roster.peer(id).rank.life > (old @roster).peer(id).rank.life
    }
  }

  // A peer's rank only rises to one that the packet gives it.
  claim every id: NodeId {
    @roster.peer(id).rank == (old @roster).peer(id).rank
      or tells_rank(packet.rumors, id, @roster.peer(id).rank)
  }

  // Each piece of evidence was either held already, at the same rank, or has just been heard at
  // that rank. So a higher rank leaves nothing of an older suspicion.
  claim every id: NodeId {
    every testimony in @roster.peer(id).evidence() {
      (old @roster).peer(id).holds(testimony, @roster.peer(id).rank)
        or is_heard(testimony, id, @roster.peer(id).rank, packet.rumors, packet.from, now)
    }
  }

  // No accusation is ignored, unless a higher rank refutes it or it's no longer needed.
  claim every rumor in packet.rumors {
    rumor.subject == @roster.me
      or @roster.peer(rumor.subject).knows(rumor)
      or is_hearsay(rumor, packet, @roster.rank.life)
  }

  // Repeats and old accusations change nothing. Only this node's own stall moves the deadline.
  claim every id: NodeId {
    if has_no_news(packet.rumors, id, (old @roster).peer(id)) {
      @roster.peer(id) == extended((old @roster).peer(id), now - old @wake_at)
    }
  }

  // A new suspicion goes by the health before this packet, and by the restores after it.
  claim every id: NodeId { is_stretched(id, old @roster, @roster, old @health, now) }

  claim every id: NodeId {
    notes_restore(id, old @roster, @roster, now)
      or is_restored_in_passing(packet.rumors, id, (old @roster).peer(id), @roster.peer(id))
  }

  // No packet removes anyone.
  claim every id: NodeId {
    if @roster.has_removed(id) { (old @roster).has_removed(id) }
  }

  // A higher rank brings back a peer that was removed.
  claim every id: NodeId {
    if @roster.has_removed(id) { @roster.peer(id) == (old @roster).peer(id) }
  }

  // Only a reply that quotes the current probe has any effect on that, or on health.
  claim if not is_reply(packet.message, old @probe) {
    @probe == old @probe and @health == old @health
  }

  // An answer ends the probe. It gains a point of health if it's prompt, and otherwise costs one.
  claim if old @probe is some(probe) and packet.message == :ack(probe.id) {
    @probe is none
      and @health
        == if probe.stage is :direct and now <= probe.due() {
          min(old @health + 1, 8)
        } else {
          max(old @health - 1, 0)
        }
  }

  // A nack counts as its sender's reply, and nobody else's. The probe goes on for just as long.
  claim if old @probe is some(probe) and packet.message == :nack(probe.id) {
    @health == old @health
      and @probe is some(after)
      and after.continues(probe)
      and after.due() == probe.due()
      and (after.stage is :direct) == (probe.stage is :direct)
      and after.silent_helpers() == probe.silent_helpers().filter(helper => helper != packet.from)
  }

  // A ping is answered at once, with the rank that refutes any accusation that came with it.
  claim if packet.message is :ping(id) {
    out.packets.last() is some(reply)
      and reply.from == @roster.me
      and reply.to == packet.from
      and reply.message == :ack(id)
      and reply.rumors.has(Rumor { subject: @roster.me, rank: @roster.rank })
  }

  claim @has_alarm_in_time(now)

  @notice_stall(now)

  spec woken = @roster
  var newly_held = List<NodeId>()

  // The rumors come first, so that the reply already refutes any accusation among them, and a
  // new suspicion goes by the health that this node had before the packet.
  for rumor in packet.rumors {
    // The claim about evidence is also proved without this, but only by a long search.
    invariant every id: NodeId {
      every testimony in @roster.peer(id).evidence() {
        woken.peer(id).holds(testimony, @roster.peer(id).rank)
          or is_heard(testimony, id, @roster.peer(id).rank, packet.rumors, packet.from, now)
      }
    }

    // A rumor that's already known changes nothing, so the rest of the packet is still no news.
    invariant every id: NodeId {
      if has_no_news(packet.rumors, id, woken.peer(id)) { @roster.peer(id) == woken.peer(id) }
    }

    invariant every id: NodeId {
      if @roster.has_removed(id) { @roster.peer(id) == (old @roster).peer(id) }
    }

    invariant every id: NodeId { may_follow((old @roster).peer(id), @roster.peer(id)) }

    // These two lead from a restore to the refutation behind it, which the last one needs.
    invariant every id: NodeId {
      @roster.peer(id).rank == (old @roster).peer(id).rank
        or tells_rank(packet.rumors, id, @roster.peer(id).rank)
    }

    invariant every id: NodeId {
      if (old @roster).has_removed(id) and not @roster.has_removed(id) {
        @roster.peer(id).rank > (old @roster).peer(id).rank
      }
    }

    invariant every id: NodeId {
      notes_restore(id, old @roster, @roster, now)
        or is_restored_in_passing(packet.rumors, id, (old @roster).peer(id), @roster.peer(id))
    }

    if not must_hold(rumor, packet.from, @roster) {
      @hear(rumor, packet.from, now, edit out)
    } else if @holds.begin(rumor, @timeouts.at(@health), now) {
      newly_held.push(rumor.subject)
    }
  }

  for leaver in newly_held { @revisit(leaver, edit out) }

  match packet.message {
    :ping(id) => @send(packet.from, :ack(id), edit out)
    :ack(id) => @receive_ack(id, packet.from, now, edit out)
    :retry(id, target, wait) => {
      @errands.push(Errand { id, due: now + wait })
      @send(target, :ping(id), edit out)
    }
    :nack(id) => if edit @probe is some(probe) and probe.id == id {
      probe.hear_failure(packet.from)
    }
    :goodbye => {}
  }

  @set_alarm(now)
}

// Whether the target's time and then the helpers' have both run out.
spec fn has_failed(probe: Probe?, now: Duration) -> Bool {
  probe is some(current) and current.stage is not :direct and current.due() <= now
}

// Whether a goodbye whose hold is over outranks all else that's known of the peer.
spec fn Node.is_to_drop(self, id: NodeId, now: Duration) -> Bool {
  any goodbye, due in @holds.ends {
    goodbye.subject == id and due <= now and goodbye.rank > @roster.peer(id).rank
  }
}

// What this node has to say if the probe fails.
spec fn Node.accusation(self, probe: Probe) -> Rumor {
  accuser = Accuser { id: @roster.me, health: @health }
  Rumor { subject: probe.target, rank: probe.rank, accuser }
}

// Does whatever has come due. It's safe to call this early.
pub fn Node.tick(edit self, now: Duration, edit out: Outbox) {
  // A probe isn't given up early.
  claim if old @probe is some(probe) and now < probe.due() { @probe == probe }

  // When the target's time is up, the helpers get twice as long, however late the node runs.
  claim if old @probe is some(probe) and probe.stage is :direct and probe.due() <= now {
    @probe is some(after)
      and after.continues(probe)
      and after.stage is not :direct
      and after.due() == now + @timeouts.at(@health) * 2
      and after.due() == now + (probe.due() - probe.started_at) * 2
  }

  // A new probe has an unused id, and the whole timeout from now.
  claim if @probe is some(probe) and (old @probe is none or has_failed(old @probe, now)) {
    probe.id.number > old @pings_numbered
      and probe.stage is :direct
      and probe.due() == now + @timeouts.at(@health)
      and probe.rank == @roster.peer(probe.target).rank
  }

  // A failed probe costs a point for the target and one for each silent helper. Nothing else does.
  claim @health
    == if old @probe is some(probe) and has_failed(probe, now) {
      max(old @health - 1 - probe.silent_helpers().size, 0)
    } else {
      old @health
    }

  // Whoever is removed was suspected, and its deadline has passed.
  claim every id: NodeId {
    if @roster.peer(id).standing is :removed(suspicion) and not (old @roster).has_removed(id) {
      suspicion.deadline() <= now
    }
  }

  // Each removal is announced, with the evidence behind it.
  claim every id: NodeId {
    if @roster.peer(id).standing is :removed(suspicion) and not (old @roster).has_removed(id) {
      out.events.has(:removed(id, @roster.peer(id).rank, suspicion))
    }
  }

  // The timer drops a peer just when a hold is over and nothing outranks its goodbye. It undoes no
  // drop and says no goodbye.
  claim every id: NodeId {
    (@roster.peer(id).standing is :dropped)
      == ((old @roster).peer(id).standing is :dropped or (old self).is_to_drop(id, now))
  }

  claim @roster.rank.is_goodbye == old @roster.rank.is_goodbye

  // It ends just the holds that are over.
  claim @holds.is_rest_of(old @holds, now)

  // No suspect outstays its deadline.
  claim every id: NodeId {
    if @roster.peer(id).standing is :suspected(suspicion) { now < suspicion.deadline() }
  }

  // Apart from those drops and the target of a failed probe, the timer only adds this node's own
  // stall to each deadline, and then removes those that are overdue.
  claim every id: NodeId {
    if not (old self).is_to_drop(id, now)
        and not (old @probe is some(probe) and has_failed(probe, now) and probe.target == id) {
      @roster.peer(id) == expired(extended((old @roster).peer(id), now - old @wake_at), now)
    }
  }

  // The same goes for that target, if this node's accusation is a repeat or is out of date.
  claim if old @probe is some(probe)
      and not (old self).is_to_drop(probe.target, now)
      and (old @roster).peer(probe.target).knows(@accusation(probe)) {
    @roster.peer(probe.target)
      == expired(extended((old @roster).peer(probe.target), now - old @wake_at), now)
  }

  // The timer only changes a rank to that of a goodbye whose hold is over.
  claim every id: NodeId {
    @roster.peer(id).rank == (old @roster).peer(id).rank or any goodbye, due in old @holds.ends {
      goodbye.subject == id and due <= now and goodbye.rank == @roster.peer(id).rank
    }
  }

  // The only evidence that it adds is this node's own, about the rank that the failed probe began
  // with.
  claim if old @probe is some(probe) {
    every testimony in @roster.peer(probe.target).evidence() {
      (old @roster).peer(probe.target).evidence().has(testimony)
        or (testimony.accuser.id == @roster.me
          and testimony.heard_at == now
          and probe.rank == @roster.peer(probe.target).rank)
    }
  }

  // A new suspicion goes by the health after the probe's cost. The timer leaves restores alone.
  claim every id: NodeId { is_stretched(id, old @roster, @roster, @health, now) }

  claim every id: NodeId { @roster.restores(id) == (old @roster).restores(id) }

  // A failed probe does accuse its target.
  claim if old @probe is some(probe) and has_failed(probe, now) and probe.target != @roster.me {
    @roster.peer(probe.target).knows(@accusation(probe))
  }

  claim @has_alarm_in_time(now)

  // Nothing is left due, so time moves on, short of its very end.
  claim if now + 1us > now { @wake_at > now }

  @notice_stall(now)

  // Like a packet's rumors, these come first, so that a leaver is dropped and not removed.
  @release_goodbyes(now, edit out)

  for errand in @errands.filter(each => each.due <= now) {
    @send(errand.id.origin, :nack(errand.id), edit out)
  }

  @errands.retain(errand => errand.due > now)

  if @probe is some(probe) and probe.due() <= now {
    match probe.stage {
      :direct => @ask_helpers(probe, now, edit out)
      :helped(_, _) => @accuse_target(probe, now, edit out)
    }
  }

  // So any probe that the claim calls new is started below. Without this, that takes a long search.
  prove if old @probe is none or has_failed(old @probe, now) { @probe is none }

  @roster.remove_overdue(now, edit out.events)
  if @probe is none and @next_probe_at <= now { @start_probe(now, edit out) }
  @set_alarm(now)
}

// Says goodbye to every other node. The driver runs this life no further.
pub fn Node.leave(edit self, edit out: Outbox) {
  @roster.say_goodbye()
  for peer in @rotation.others(@roster) { @send(peer, :goodbye, edit out) }
}

// A node that runs after its alarm knows that it was stalled for at least the difference.
fn Node.notice_stall(edit self, now: Duration) {
  claim every id: NodeId {
    @roster.peer(id) == extended((old @roster).peer(id), now - @wake_at)
  }

  claim every id: NodeId {
    @roster.peer(id).evidence() == (old @roster).peer(id).evidence()
  }

  if now > @wake_at { @roster.extend_deadlines(now - @wake_at) }
}

// Takes each goodbye whose hold is over.
fn Node.release_goodbyes(edit self, now: Duration, edit out: Outbox) {
  claim every id: NodeId {
    if (old self).is_to_drop(id, now) {
      @roster.peer(id).standing is :dropped and any goodbye, due in old @holds.ends {
        goodbye.subject == id and due <= now and goodbye.rank == @roster.peer(id).rank
      }
    } else {
      @roster.peer(id) == (old @roster).peer(id)
    }
  }

  claim every id: NodeId { @roster.restores(id) == (old @roster).restores(id) }
  claim @roster.rank == old @roster.rank
  claim @holds.is_rest_of(old @holds, now)

  overdue = @holds.release(now)
  for index, goodbye in overdue {
    invariant @roster.rank == old @roster.rank and @roster.me == old @roster.me
    invariant every id: NodeId { @roster.restores(id) == (old @roster).restores(id) }
    invariant every taken in overdue[..index] { @roster.peer(taken.subject).rank >= taken.rank }
    invariant every id: NodeId {
      @roster.peer(id) == (old @roster).peer(id)
        or (@roster.peer(id).rank > (old @roster).peer(id).rank
          and tells_rank(overdue, id, @roster.peer(id).rank))
    }

    known = @roster.take_goodbye(goodbye, edit out.events)
    @gossip.notice(goodbye, known)
  }
}

fn Node.start_probe(edit self, now: Duration, edit out: Outbox) {
  proved require @probe is none
  claim identical(@roster, old @roster) and @health == old @health
  claim if @probe is some(probe) {
    probe.id.number > old @pings_numbered
      and probe.stage is :direct
      and probe.due() == now + @timeouts.at(@health)
      and probe.rank == @roster.peer(probe.target).rank
  }

  @next_probe_at = now + probe_interval
  if @rotation.peer_to_revisit(@roster) is some(gone) { @revisit(gone, edit out) }

  target = @rotation.next_target(@roster) else return
  id = @next_probe_id()
  @probe = Probe(id, target, @roster.peer(target).rank, @timeouts.at(@health), now)
  @send(target, :ping(id), edit out)
}

// Gives a removed peer a chance to refute, or one that said goodbye to show a later life. One
// helper tries too, since the direct link may be what's broken. No reply is expected, so missing
// one costs no health.
fn Node.revisit(edit self, gone: NodeId, edit out: Outbox) {
  id = @next_probe_id()
  @send(gone, :ping(id), edit out)
  if @rotation.helpers(gone, @roster).first() is some(helper) {
    @send(helper, :retry(id, gone, @timeouts.at(@health)), edit out)
  }
}

fn Node.next_probe_id(edit self) -> ProbeId {
  @pings_numbered += 1
  ProbeId { origin: @roster.me, life: @roster.rank.life, number: @pings_numbered }
}

fn Node.ask_helpers(edit self, take probe: Probe, now: Duration, edit out: Outbox) {
  proved require @probe == probe

  helpers = @rotation.helpers(probe.target, @roster)
  for helper in helpers {
    @send(helper, :retry(probe.id, probe.target, probe.timeout), edit out)
  }

  probe.ask(helpers, now)
  @probe = probe
}

fn Node.receive_ack(edit self, id: ProbeId, sender: NodeId, now: Duration, edit out: Outbox) {
  if id.origin != @roster.me {
    @errands.retain(errand => errand.id != id)
    @send(id.origin, :ack(id), edit out, on_behalf_of: sender)
  } else if @probe is some(probe) and probe.id == id {
    @finish_probe(probe.missed_if_answered(now), edit out)
  }
}

fn Node.accuse_target(edit self, probe: Probe, now: Duration, edit out: Outbox) {
  proved require probe.rank <= @roster.peer(probe.target).rank
  claim @roster.peer(probe.target).rank == (old @roster).peer(probe.target).rank
  claim every other: NodeId {
    other == probe.target or @roster.peer(other) == (old @roster).peer(other)
  }

  claim every testimony in @roster.peer(probe.target).evidence() {
    (old @roster).peer(probe.target).evidence().has(testimony)
      or (testimony.accuser.id == @roster.me
        and testimony.heard_at == now
        and probe.rank == @roster.peer(probe.target).rank)
  }

  @finish_probe(probe.missed_if_unanswered(), edit out)
  accuser = Accuser { id: @roster.me, health: @health }
  @hear(Rumor { subject: probe.target, rank: probe.rank, accuser }, @roster.me, now, edit out)
}

fn Node.finish_probe(edit self, missed: Size, edit out: Outbox) {
  health = after_probe(@health, missed)
  if health != @health { out.events.push(:health_changed(@health, health)) }
  @probe = none
  @health = health
}

fn Node.hear(edit self, rumor: Rumor, source: NodeId, now: Duration, edit out: Outbox) {
  known = @roster.hear(rumor, source, @health, now, edit out.events) else return
  @gossip.notice(rumor, known)
}

// `on_behalf_of` is the target whose answer this node is passing on, as a helper.
fn Node.send(
  edit self,
  to: NodeId,
  message: Message,
  edit out: Outbox,
  on_behalf_of: NodeId? = none,
) {
  destination = if message is :retry(_, target, _) { target } else { to }
  var rumors = @gossip.rumors_for(destination, @roster)
  if on_behalf_of is some(target) { add_restart(target, @roster, edit rumors) }
  out.packets.push(Packet { from: @roster.me, to, message, rumors })
}

// Whether the node will be woken for all that's pending. An alarm in the past would count as a
// stall.
spec fn Node.has_alarm_in_time(self, now: Duration) -> Bool {
  if @wake_at <= now { return @wake_at == now }
  (@wake_at <= if @probe is some(probe) { probe.due() } else { @next_probe_at })
    and (every errand in @errands { @wake_at <= errand.due })
    and (every _, due in @holds.ends { @wake_at <= due })
    and every id: NodeId {
      if @roster.peer(id).standing is :suspected(suspicion) { @wake_at <= suspicion.deadline() }
    }
}

spec fn Node.has_nothing_due(self, now: Duration) -> Bool {
  (now < if @probe is some(probe) { probe.due() } else { @next_probe_at })
    and (every errand in @errands { now < errand.due })
    and (every _, due in @holds.ends { now < due })
    and every id: NodeId {
      if @roster.peer(id).standing is :suspected(suspicion) { now < suspicion.deadline() }
    }
}

fn Node.set_alarm(edit self, now: Duration) {
  claim @has_alarm_in_time(now)
  claim if @has_nothing_due(now) { @wake_at > now }

  var earliest = if @probe is some(probe) { probe.due() } else { @next_probe_at }
  for errand in @errands { earliest = min(earliest, errand.due) }
  earliest = @holds.next_end_or(earliest)
  if @roster.next_deadline() is some(deadline) { earliest = min(earliest, deadline) }

  // A new accuser can move a deadline into the past.
  @wake_at = max(earliest, now)
}
