// What a node does with a packet.
part of node

// A driver that has both packets and a tick waiting gives the packets first, as they may hold the
// answer or the refutation that the tick would give up on.
pub fn Node.receive(edit self, packet: Packet, now: Duration, edit out: Outbox) {
  // Whatever else a packet holds, no standing at a lower rank than one of its rumors survives,
  // unless that's a goodbye which is being held.
  claim every rumor in packet.rumors {
    rumor.subject == @roster.me
      or @roster.peer(rumor.subject).rank >= rumor.rank
      or (is_hearsay(rumor, packet, @roster.rank.life) and @holds.ends.has(rumor))
  }

  // This node refutes every accusation against its present life, whatever message it rides on.
  claim every rumor in packet.rumors {
    if @roster.is_accused_by(rumor) { @roster.rank.counter > rumor.rank.counter }
  }

  // It refutes nothing else, and no packet makes it say goodbye.
  claim @roster.rank == old @roster.rank
    or any rumor in packet.rumors { @roster.is_accused_by(rumor) }
  claim @roster.rank.is_goodbye == old @roster.rank.is_goodbye

  // Nothing about an earlier life of a peer makes this node suspect, remove or drop it.
  claim every id: NodeId {
    if is_of_earlier_lives(packet.rumors, id, (old @roster).peer(id).rank.life) {
      @roster.peer(id) == extended((old @roster).peer(id), now - old @wake_at)
    }
  }

  // Nobody is dropped without a goodbye in that life.
  claim every id: NodeId {
    if @roster.peer(id).standing is :dropped and @roster.peer(id) != (old @roster).peer(id) {
      tells_goodbye(packet.rumors, id, @roster.peer(id).rank.life)
    }
  }

  // A packet can't make a restarted node drop anyone but its sender.
  claim every id: NodeId {
    if @roster.peer(id).standing is :dropped and @roster.peer(id) != (old @roster).peer(id) {
      @roster.rank.life == 1 or id == packet.from
    }
  }

  // No packet ends a hold or moves its end.
  claim every goodbye: Rumor {
    if (old @holds).ends.has(goodbye) { @holds.ends.get(goodbye) == (old @holds).ends.get(goodbye) }
  }

  // A new hold is of one of the packet's goodbyes, and goes by the health before the packet.
  claim every goodbye: Rumor {
    if @holds.ends.get(goodbye) is some(due) and not (old @holds).ends.has(goodbye) {
      packet.rumors.has(goodbye)
        and is_hearsay(goodbye, packet, @roster.rank.life)
        and due == now + @timeouts.at(old @health) * 2
    }
  }

  // Any other goodbye drops a peer at once, and only a later life undoes it.
  claim every id: NodeId {
    if id != @roster.me
        and (@roster.rank.life == 1 or id == packet.from)
        and tells_goodbye(packet.rumors, id, @roster.peer(id).rank.life) {
      @roster.peer(id).standing is :dropped
    }
  }

  claim every id: NodeId {
    if (old @roster).peer(id).standing is :dropped and @roster.peer(id).standing is not :dropped {
      @roster.peer(id).rank.life > (old @roster).peer(id).rank.life
    }
  }

  // A peer's rank only rises to one that the packet gives it.
  claim every id: NodeId {
    @roster.peer(id).rank == (old @roster).peer(id).rank
      or tells_rank(packet.rumors, id, @roster.peer(id).rank)
  }

  // Each piece of evidence was either held already, at the same rank, or has just been heard at
  // that rank. So a higher rank leaves nothing of an older suspicion.
  claim every id: NodeId {
    every testimony in @roster.peer(id).evidence() {
      (old @roster).peer(id).holds(testimony, @roster.peer(id).rank)
        or is_heard(testimony, id, @roster.peer(id).rank, packet.rumors, packet.from, now)
    }
  }

  // No accusation is ignored, unless a higher rank refutes it or it's no longer needed.
  claim every rumor in packet.rumors {
    rumor.subject == @roster.me
      or @roster.peer(rumor.subject).knows(rumor)
      or is_hearsay(rumor, packet, @roster.rank.life)
  }

  // Repeats and old accusations change nothing. Only this node's own stall moves the deadline.
  claim every id: NodeId {
    if has_no_news(packet.rumors, id, (old @roster).peer(id)) {
      @roster.peer(id) == extended((old @roster).peer(id), now - old @wake_at)
    }
  }

  // A new suspicion goes by the health before this packet, and by the restores after it.
  claim every id: NodeId { is_stretched(id, old @roster, @roster, old @health, now) }

  claim every id: NodeId {
    notes_restore(id, old @roster, @roster, now)
      or is_restored_in_passing(packet.rumors, id, (old @roster).peer(id), @roster.peer(id))
  }

  // No packet removes anyone.
  claim every id: NodeId {
    if @roster.has_removed(id) { (old @roster).has_removed(id) }
  }

  // A higher rank brings back a peer that was removed.
  claim every id: NodeId {
    if @roster.has_removed(id) { @roster.peer(id) == (old @roster).peer(id) }
  }

  // Only a reply that quotes the current probe has any effect on that, or on health.
  claim if not is_reply(packet.message, old @probe) {
    @probe == old @probe and @health == old @health
  }

  // An answer ends the probe. It gains a point of health if it's prompt, and otherwise costs one.
  claim if old @probe is some(probe) and packet.message == :ack(probe.id) {
    @probe is none
      and @health
        == if probe.stage is :direct and now <= probe.due() {
          min(old @health + 1, 8)
        } else {
          max(old @health - 1, 0)
        }
  }

  // A nack counts as its sender's reply, and nobody else's. The probe goes on for just as long.
  claim if old @probe is some(probe) and packet.message == :nack(probe.id) {
    @health == old @health
      and @probe is some(after)
      and after.continues(probe)
      and after.due() == probe.due()
      and (after.stage is :direct) == (probe.stage is :direct)
      and after.silent_helpers() == probe.silent_helpers().filter(helper => helper != packet.from)
  }

  // A ping is answered at once, with the rank that refutes any accusation that came with it.
  claim if packet.message is :ping(id) {
    out.packets.last() is some(reply)
      and reply.from == @roster.me
      and reply.to == packet.from
      and reply.message == :ack(id)
      and reply.rumors.has(Rumor { subject: @roster.me, rank: @roster.rank })
  }

  claim @has_alarm_in_time(now)

  @notice_stall(now)

  spec woken = @roster
  var newly_held = List<NodeId>()

  // The rumors come first, so that the reply already refutes any accusation among them, and a
  // new suspicion goes by the health that this node had before the packet.
  for rumor in packet.rumors {
    // The claim about evidence is also proved without this, but only by a long search.
    invariant every id: NodeId {
      every testimony in @roster.peer(id).evidence() {
        woken.peer(id).holds(testimony, @roster.peer(id).rank)
          or is_heard(testimony, id, @roster.peer(id).rank, packet.rumors, packet.from, now)
      }
    }

    // A rumor that's already known changes nothing, so the rest of the packet is still no news.
    invariant every id: NodeId {
      if has_no_news(packet.rumors, id, woken.peer(id)) { @roster.peer(id) == woken.peer(id) }
    }

    invariant every id: NodeId {
      if @roster.has_removed(id) { @roster.peer(id) == (old @roster).peer(id) }
    }

    invariant every id: NodeId { may_follow((old @roster).peer(id), @roster.peer(id)) }

    // These two lead from a restore to the refutation behind it, which the last one needs.
    invariant every id: NodeId {
      @roster.peer(id).rank == (old @roster).peer(id).rank
        or tells_rank(packet.rumors, id, @roster.peer(id).rank)
    }

    invariant every id: NodeId {
      if (old @roster).has_removed(id) and not @roster.has_removed(id) {
        @roster.peer(id).rank > (old @roster).peer(id).rank
      }
    }

    invariant every id: NodeId {
      notes_restore(id, old @roster, @roster, now)
        or is_restored_in_passing(packet.rumors, id, (old @roster).peer(id), @roster.peer(id))
    }

    if not must_hold(rumor, packet.from, @roster) {
      @hear(rumor, packet.from, now, edit out)
    } else if @holds.begin(rumor, @timeouts.at(@health), now) {
      newly_held.push(rumor.subject)
    }
  }

  for leaver in newly_held { @revisit(leaver, edit out) }

  match packet.message {
    :ping(id) => @send(packet.from, :ack(id), edit out)
    :ack(id) => @receive_ack(id, packet.from, now, edit out)
    :retry(id, target, wait) => {
      @errands.push(Errand { id, due: now + wait })
      @send(target, :ping(id), edit out)
    }
    :nack(id) => if edit @probe is some(probe) and probe.id == id {
      probe.hear_failure(packet.from)
    }
    :goodbye => {}
  }

  @set_alarm(now)
}

fn Node.receive_ack(edit self, id: ProbeId, sender: NodeId, now: Duration, edit out: Outbox) {
  if id.origin != @roster.me {
    @errands.retain(errand => errand.id != id)
    @send(id.origin, :ack(id), edit out, on_behalf_of: sender)
  } else if @probe is some(probe) and probe.id == id {
    @finish_probe(probe.missed_if_answered(now), edit out)
  }
}

// Whether one of the rumors says that `id` has reached this rank.
spec fn tells_rank(rumors: [Rumor], id: NodeId, rank: Rank) -> Bool {
  any rumor in rumors { rumor.subject == id and rumor.rank == rank }
}

spec fn tells_goodbye(rumors: [Rumor], id: NodeId, life: Life) -> Bool {
  any rumor in rumors {
    rumor.subject == id and rumor.rank.life == life and rumor.rank.is_goodbye
  }
}

spec fn is_of_earlier_lives(rumors: [Rumor], id: NodeId, life: Life) -> Bool {
  every rumor in rumors { rumor.subject != id or rumor.rank.life < life }
}

// Whether the testimony is one of the rumors, about `id` at this rank, heard just now.
spec fn is_heard(
  testimony: Testimony,
  id: NodeId,
  rank: Rank,
  rumors: [Rumor],
  source: NodeId,
  now: Duration,
) -> Bool {
  testimony.source == source and testimony.heard_at == now and any rumor in rumors {
    rumor.subject == id and rumor.rank == rank and rumor.accuser == testimony.accuser
  }
}

spec fn has_no_news(rumors: [Rumor], id: NodeId, peer: Peer) -> Bool {
  every rumor in rumors { rumor.subject != id or peer.knows(rumor) }
}

// Whether the rumors refute a removal, and then also end that life. Gossip never picks both, since
// it gives each peer just one rank.
spec fn is_restored_in_passing(rumors: [Rumor], id: NodeId, before: Peer, after: Peer) -> Bool {
  before.standing is :removed(_)
    and (after.rank.life > before.rank.life or after.rank.is_goodbye)
    and any rumor in rumors {
      rumor.subject == id
        and rumor.rank.life == before.rank.life
        and not rumor.rank.is_goodbye
        and rumor.rank.counter > before.rank.counter
    }
}

spec fn is_reply(message: Message, probe: Probe?) -> Bool {
  probe is some(current) and (message == :ack(current.id) or message == :nack(current.id))
}
