// What a node does with a packet. The rules that `receive` claims follow the code, by topic.
part of node

// A driver that has both packets and a tick waiting gives the packets first, as they may hold the
// answer or the refutation that the tick would give up on.
pub fn Node.receive(edit self, packet: Packet, now: Duration, edit out: Outbox) {
  spec lateness = now - old @wake_at

  // Ranks and refutations
  claim every rumor in packet.rumors { reaches_its_rank(rumor, @roster, @holds, packet) }
  claim invents_no_rank(old @roster, @roster, packet)
  claim refutes_every_accusation(@roster, packet)
  claim refutes_nothing_else(old @roster, @roster, packet)
  claim ignores_earlier_lives(old @roster, @roster, packet, lateness)

  // Accusations, removals and restores
  claim invents_no_evidence(old @roster, @roster, packet, now)
  claim every rumor in packet.rumors { is_not_ignored(rumor, @roster, packet) }
  claim ignores_repeats(old @roster, @roster, packet, lateness)
  claim removes_nobody(old @roster, @roster)
  claim notes_every_restore(old @roster, @roster, packet, now)
  claim stretches_new_suspicions(old @roster, @roster, old @health, now)

  // Goodbyes
  claim drops_only_for_a_goodbye(old @roster, @roster, packet)
  claim drops_nobody_on_hearsay(old @roster, @roster, packet)
  claim drops_for_any_other_goodbye(@roster, packet)
  claim stays_dropped_until_a_later_life(old @roster, @roster)
  claim keeps_every_hold(old @holds, @holds)
  claim @holds_only_hearsay(old self, packet, now)
  claim @roster.rank.is_goodbye == old @roster.rank.is_goodbye

  // Probes and the timer
  claim @heeds_only_replies(old self, packet)
  claim @takes_an_ack(old self, packet, now)
  claim @takes_a_nack(old self, packet)
  claim answers_a_ping(@roster, packet, out)
  claim @has_alarm_in_time(now)

  @notice_stall(now)
  spec woken = @roster

  // The rumors come first, so that the reply already refutes any accusation among them, and a
  // new suspicion goes by the health that this node had before the packet.
  var newly_held = List<NodeId>()
  for index, rumor in packet.rumors {
    invariant @roster.me == old @roster.me and @roster.rank.life == old @roster.rank.life
    invariant every id: NodeId { may_follow((old @roster).peer(id), @roster.peer(id)) }
    invariant every done in packet.rumors[..index] {
      reaches_its_rank(done, @roster, @holds, packet)
    }

    invariant every done in packet.rumors[..index] { is_not_ignored(done, @roster, packet) }
    invariant invents_no_rank(old @roster, @roster, packet)
    invariant invents_no_evidence(woken, @roster, packet, now)
    invariant ignores_repeats(woken, @roster, packet, 0s)
    invariant removes_nobody(old @roster, @roster)
    invariant restores_only_at_a_higher_rank(old @roster, @roster)
    invariant notes_every_restore(old @roster, @roster, packet, now)
    invariant stretches_new_suspicions(old @roster, @roster, old @health, now)
    invariant drops_only_for_a_goodbye(old @roster, @roster, packet)
    invariant drops_nobody_on_hearsay(old @roster, @roster, packet)

    if not must_hold(rumor, packet.from, @roster) {
      @hear(rumor, packet.from, now, edit out)
    } else if @holds.begin(rumor, @timeouts.at(@health), now) {
      newly_held.push(rumor.subject)
    }
  }

  for leaver in newly_held { @revisit(leaver, edit out) }
  @receive_message(packet, now, edit out)
  @set_alarm(now)
}

fn Node.receive_message(edit self, packet: Packet, now: Duration, edit out: Outbox) {
  match packet.message {
    :ping(id) => @send(packet.from, :ack(id), edit out)
    :ack(id) => @receive_ack(id, packet.from, now, edit out)
    :retry(id, target, wait) => {
      @errands.push(Errand { id, due: now + wait })
      @send(target, :ping(id), edit out)
    }
    :nack(id) => if edit @probe is some(probe) and probe.id == id {
      probe.hear_failure(packet.from)
    }
    :goodbye => {}
  }
}

fn Node.receive_ack(edit self, id: ProbeId, sender: NodeId, now: Duration, edit out: Outbox) {
  if id.origin != @roster.me {
    @errands.retain(errand => errand.id != id)
    @send(id.origin, :ack(id), edit out, on_behalf_of: sender)
  } else if @probe is some(probe) and probe.id == id {
    @finish_probe(probe.missed_if_answered(now), edit out)
  }
}

// ---- Ranks and refutations ----

// Whatever else a packet holds, no standing at a lower rank than one of its rumors survives, unless
// that's a goodbye which is being held.
spec fn reaches_its_rank(rumor: Rumor, after: Roster, holds: Holds, packet: Packet) -> Bool {
  rumor.subject == after.me
    or after.peer(rumor.subject).rank >= rumor.rank
    or (is_hearsay(rumor, packet, after.rank.life) and holds.ends.has(rumor))
}

// A peer's rank only rises to one that the packet gives it.
spec fn invents_no_rank(before: Roster, after: Roster, packet: Packet) -> Bool {
  every id: NodeId {
    after.peer(id).rank == before.peer(id).rank
      or tells_rank(packet.rumors, id, after.peer(id).rank)
  }
}

// Whether one of the rumors says that `id` has reached this rank.
spec fn tells_rank(rumors: [Rumor], id: NodeId, rank: Rank) -> Bool {
  any rumor in rumors { rumor.subject == id and rumor.rank == rank }
}

// This node refutes every accusation against its present life, whatever message it rides on.
spec fn refutes_every_accusation(after: Roster, packet: Packet) -> Bool {
  every rumor in packet.rumors {
    if after.is_accused_by(rumor) { after.rank.counter > rumor.rank.counter }
  }
}

spec fn refutes_nothing_else(before: Roster, after: Roster, packet: Packet) -> Bool {
  after.rank == before.rank or any rumor in packet.rumors { after.is_accused_by(rumor) }
}

// Nothing about an earlier life of a peer makes this node suspect, remove or drop it. `lateness` is
// how long after its alarm the node is running.
spec fn ignores_earlier_lives(
  before: Roster,
  after: Roster,
  packet: Packet,
  lateness: Duration,
) -> Bool {
  every id: NodeId {
    if is_of_earlier_lives(packet.rumors, id, before.peer(id).rank.life) {
      after.peer(id) == extended(before.peer(id), lateness)
    }
  }
}

spec fn is_of_earlier_lives(rumors: [Rumor], id: NodeId, life: Life) -> Bool {
  every rumor in rumors { rumor.subject != id or rumor.rank.life < life }
}

// ---- Accusations, removals and restores ----

// Each piece of evidence was either there already, at the same rank, or has just been heard at that
// rank. So a higher rank leaves nothing of an older suspicion.
spec fn invents_no_evidence(before: Roster, after: Roster, packet: Packet, now: Duration) -> Bool {
  every id: NodeId {
    every testimony in after.peer(id).evidence() {
      before.peer(id).holds(testimony, after.peer(id).rank)
        or is_heard(testimony, id, after.peer(id).rank, packet.rumors, packet.from, now)
    }
  }
}

// Whether the testimony is one of the rumors, about `id` at this rank, heard just now.
spec fn is_heard(
  testimony: Testimony,
  id: NodeId,
  rank: Rank,
  rumors: [Rumor],
  source: NodeId,
  now: Duration,
) -> Bool {
  testimony.source == source and testimony.heard_at == now and any rumor in rumors {
    rumor.subject == id and rumor.rank == rank and rumor.accuser == testimony.accuser
  }
}

// No accusation is ignored, unless a higher rank refutes it or it's no longer needed.
spec fn is_not_ignored(rumor: Rumor, after: Roster, packet: Packet) -> Bool {
  rumor.subject == after.me
    or after.peer(rumor.subject).knows(rumor)
    or is_hearsay(rumor, packet, after.rank.life)
}

// Repeats and old accusations change nothing. Only this node's own stall moves the deadline.
spec fn ignores_repeats(before: Roster, after: Roster, packet: Packet, lateness: Duration) -> Bool {
  every id: NodeId {
    if has_no_news(packet.rumors, id, before.peer(id)) {
      after.peer(id) == extended(before.peer(id), lateness)
    }
  }
}

spec fn has_no_news(rumors: [Rumor], id: NodeId, peer: Peer) -> Bool {
  every rumor in rumors { rumor.subject != id or peer.knows(rumor) }
}

// A peer that's removed was so already, at the same rank. So no packet removes anyone, and a higher
// rank brings back a peer that was removed.
spec fn removes_nobody(before: Roster, after: Roster) -> Bool {
  every id: NodeId {
    if after.has_removed(id) { after.peer(id) == before.peer(id) }
  }
}

// A new suspicion goes by the health before the packet, and by the restores after it.
spec fn stretches_new_suspicions(
  before: Roster,
  after: Roster,
  health: Health,
  now: Duration,
) -> Bool {
  every id: NodeId { is_stretched(id, before, after, health, now) }
}

// This leads from a restore to the refutation behind it, which the next rule's proof needs.
spec fn restores_only_at_a_higher_rank(before: Roster, after: Roster) -> Bool {
  every id: NodeId {
    if before.has_removed(id) and not after.has_removed(id) {
      after.peer(id).rank > before.peer(id).rank
    }
  }
}

spec fn notes_every_restore(before: Roster, after: Roster, packet: Packet, now: Duration) -> Bool {
  every id: NodeId {
    notes_restore(id, before, after, now)
      or is_restored_in_passing(packet.rumors, id, before.peer(id), after.peer(id))
  }
}

// Whether the rumors refute a removal, and then also end that life. Gossip never picks both, since
// it gives each peer just one rank.
spec fn is_restored_in_passing(rumors: [Rumor], id: NodeId, before: Peer, after: Peer) -> Bool {
  before.standing is :removed(_)
    and (after.rank.life > before.rank.life or after.rank.is_goodbye)
    and any rumor in rumors {
      rumor.subject == id
        and rumor.rank.life == before.rank.life
        and not rumor.rank.is_goodbye
        and rumor.rank.counter > before.rank.counter
    }
}

// ---- Goodbyes ----

// Nobody is dropped without a goodbye in that life.
spec fn drops_only_for_a_goodbye(before: Roster, after: Roster, packet: Packet) -> Bool {
  every id: NodeId {
    if after.peer(id).standing is :dropped and after.peer(id) != before.peer(id) {
      tells_goodbye(packet.rumors, id, after.peer(id).rank.life)
    }
  }
}

spec fn tells_goodbye(rumors: [Rumor], id: NodeId, life: Life) -> Bool {
  any rumor in rumors {
    rumor.subject == id and rumor.rank.life == life and rumor.rank.is_goodbye
  }
}

// A packet can't make a restarted node drop anyone but its sender.
spec fn drops_nobody_on_hearsay(before: Roster, after: Roster, packet: Packet) -> Bool {
  every id: NodeId {
    if after.peer(id).standing is :dropped and after.peer(id) != before.peer(id) {
      after.rank.life == 1 or id == packet.from
    }
  }
}

// A goodbye that isn't hearsay drops a peer at once.
spec fn drops_for_any_other_goodbye(after: Roster, packet: Packet) -> Bool {
  every id: NodeId {
    if id != after.me
        and (after.rank.life == 1 or id == packet.from)
        and tells_goodbye(packet.rumors, id, after.peer(id).rank.life) {
      after.peer(id).standing is :dropped
    }
  }
}

spec fn stays_dropped_until_a_later_life(before: Roster, after: Roster) -> Bool {
  every id: NodeId {
    if before.peer(id).standing is :dropped and after.peer(id).standing is not :dropped {
      after.peer(id).rank.life > before.peer(id).rank.life
    }
  }
}

// No packet ends a hold or moves its end.
spec fn keeps_every_hold(before: Holds, after: Holds) -> Bool {
  every goodbye: Rumor {
    if before.ends.has(goodbye) { after.ends.get(goodbye) == before.ends.get(goodbye) }
  }
}

// A new hold is of one of the packet's goodbyes, and goes by the health before the packet.
spec fn Node.holds_only_hearsay(self, before: Node, packet: Packet, now: Duration) -> Bool {
  every goodbye: Rumor {
    if @holds.ends.get(goodbye) is some(end) and not before.holds.ends.has(goodbye) {
      packet.rumors.has(goodbye)
        and is_hearsay(goodbye, packet, @roster.rank.life)
        and end == now + @timeouts.at(before.health) * 2
    }
  }
}

// ---- Probes ----

// Only a reply that quotes the current probe has any effect on that, or on health.
spec fn Node.heeds_only_replies(self, before: Node, packet: Packet) -> Bool {
  is_reply(packet.message, before.probe) or (@probe == before.probe and @health == before.health)
}

spec fn is_reply(message: Message, probe: Probe?) -> Bool {
  probe is some(current) and (message == :ack(current.id) or message == :nack(current.id))
}

// An answer ends the probe. It gains a point of health if it's prompt, and otherwise costs one.
spec fn Node.takes_an_ack(self, before: Node, packet: Packet, now: Duration) -> Bool {
  if before.probe is some(probe) and packet.message == :ack(probe.id) {
    @probe is none
      and @health
        == if probe.stage is :direct and now <= probe.due() {
          min(before.health + 1, 8)
        } else {
          max(before.health - 1, 0)
        }
  }
}

// A nack counts as its sender's reply, and nobody else's. The probe goes on for just as long.
spec fn Node.takes_a_nack(self, before: Node, packet: Packet) -> Bool {
  if before.probe is some(probe) and packet.message == :nack(probe.id) {
    @health == before.health
      and @probe is some(after)
      and after.continues(probe)
      and after.due() == probe.due()
      and (after.stage is :direct) == (probe.stage is :direct)
      and after.silent_helpers() == probe.silent_helpers().filter(helper => helper != packet.from)
  }
}

// A ping is answered at once, with the rank that refutes any accusation that came with it.
spec fn answers_a_ping(after: Roster, packet: Packet, out: Outbox) -> Bool {
  if packet.message is :ping(id) {
    out.packets.last() is some(reply)
      and reply.from == after.me
      and reply.to == packet.from
      and reply.message == :ack(id)
      and reply.rumors.has(Rumor { subject: after.me, rank: after.rank })
  }
}
