// What a node does when its timer runs.
part of node

// Does whatever has come due. It's safe to call this early.
pub fn Node.tick(edit self, now: Duration, edit out: Outbox) {
  // A probe isn't given up early.
  claim if old @probe is some(probe) and now < probe.due() { @probe == probe }

  // When the target's time is up, the helpers get twice as long, however late the node runs.
  claim if old @probe is some(probe) and probe.stage is :direct and probe.due() <= now {
    @probe is some(after)
      and after.continues(probe)
      and after.stage is not :direct
      and after.due() == now + @timeouts.at(@health) * 2
      and after.due() == now + (probe.due() - probe.started_at) * 2
  }

  // A new probe has an unused id, and the whole timeout from now.
  claim if @probe is some(probe) and (old @probe is none or has_failed(old @probe, now)) {
    probe.id.number > old @pings_numbered
      and probe.stage is :direct
      and probe.due() == now + @timeouts.at(@health)
      and probe.rank == @roster.peer(probe.target).rank
  }

  // A failed probe costs a point for the target and one for each silent helper. Nothing else does.
  claim @health
    == if old @probe is some(probe) and has_failed(probe, now) {
      max(old @health - 1 - probe.silent_helpers().size, 0)
    } else {
      old @health
    }

  // Whoever is removed was suspected, and its deadline has passed.
  claim every id: NodeId {
    if @roster.peer(id).standing is :removed(suspicion) and not (old @roster).has_removed(id) {
      suspicion.deadline() <= now
    }
  }

  // Each removal is announced, with the evidence behind it.
  claim every id: NodeId {
    if @roster.peer(id).standing is :removed(suspicion) and not (old @roster).has_removed(id) {
      out.events.has(:removed(id, @roster.peer(id).rank, suspicion))
    }
  }

  // The timer drops a peer just when a hold is over and nothing outranks its goodbye. It undoes no
  // drop and says no goodbye.
  claim every id: NodeId {
    (@roster.peer(id).standing is :dropped)
      == ((old @roster).peer(id).standing is :dropped or (old self).is_to_drop(id, now))
  }

  claim @roster.rank.is_goodbye == old @roster.rank.is_goodbye

  // It ends just the holds that are over.
  claim @holds.is_rest_of(old @holds, now)

  // No suspect outstays its deadline.
  claim every id: NodeId {
    if @roster.peer(id).standing is :suspected(suspicion) { now < suspicion.deadline() }
  }

  // Apart from those drops and the target of a failed probe, the timer only adds this node's own
  // stall to each deadline, and then removes those that are overdue.
  claim every id: NodeId {
    if not (old self).is_to_drop(id, now)
        and not (old @probe is some(probe) and has_failed(probe, now) and probe.target == id) {
      @roster.peer(id) == expired(extended((old @roster).peer(id), now - old @wake_at), now)
    }
  }

  // The same goes for that target, if this node's accusation is a repeat or is out of date.
  claim if old @probe is some(probe)
      and not (old self).is_to_drop(probe.target, now)
      and (old @roster).peer(probe.target).knows(@accusation(probe)) {
    @roster.peer(probe.target)
      == expired(extended((old @roster).peer(probe.target), now - old @wake_at), now)
  }

  // The timer only changes a rank to that of a goodbye whose hold is over.
  claim every id: NodeId {
    @roster.peer(id).rank == (old @roster).peer(id).rank or any goodbye, due in old @holds.ends {
      goodbye.subject == id and due <= now and goodbye.rank == @roster.peer(id).rank
    }
  }

  // The only evidence that it adds is this node's own, about the rank that the failed probe began
  // with.
  claim if old @probe is some(probe) {
    every testimony in @roster.peer(probe.target).evidence() {
      (old @roster).peer(probe.target).evidence().has(testimony)
        or (testimony.accuser.id == @roster.me
          and testimony.heard_at == now
          and probe.rank == @roster.peer(probe.target).rank)
    }
  }

  // A new suspicion goes by the health after the probe's cost. The timer leaves restores alone.
  claim every id: NodeId { is_stretched(id, old @roster, @roster, @health, now) }

  claim every id: NodeId { @roster.restores(id) == (old @roster).restores(id) }

  // A failed probe does accuse its target.
  claim if old @probe is some(probe) and has_failed(probe, now) and probe.target != @roster.me {
    @roster.peer(probe.target).knows(@accusation(probe))
  }

  claim @has_alarm_in_time(now)

  // Nothing is left due, so time moves on, short of its very end.
  claim if now + 1us > now { @wake_at > now }

  @notice_stall(now)

  // Like a packet's rumors, these come first, so that a leaver is dropped and not removed.
  @release_goodbyes(now, edit out)

  for errand in @errands.filter(each => each.due <= now) {
    @send(errand.id.origin, :nack(errand.id), edit out)
  }

  @errands.retain(errand => errand.due > now)

  if @probe is some(probe) and probe.due() <= now {
    match probe.stage {
      :direct => @ask_helpers(probe, now, edit out)
      :helped(_, _) => @accuse_target(probe, now, edit out)
    }
  }

  // So any probe that the claim calls new is started below. Without this, that takes a long search.
  prove if old @probe is none or has_failed(old @probe, now) { @probe is none }

  // And any new removal is made on the next line.
  prove every id: NodeId {
    if @roster.has_removed(id) { (old @roster).has_removed(id) }
  }

  @roster.remove_overdue(now, edit out.events)
  if @probe is none and @next_probe_at <= now { @start_probe(now, edit out) }

  // This shortens the search too.
  prove if now + 1us > now { @has_nothing_due(now) }

  @set_alarm(now)
}

// Takes each goodbye whose hold is over.
fn Node.release_goodbyes(edit self, now: Duration, edit out: Outbox) {
  claim every id: NodeId {
    if (old self).is_to_drop(id, now) {
      @roster.peer(id).standing is :dropped and any goodbye, due in old @holds.ends {
        goodbye.subject == id and due <= now and goodbye.rank == @roster.peer(id).rank
      }
    } else {
      @roster.peer(id) == (old @roster).peer(id)
    }
  }

  claim every id: NodeId { @roster.restores(id) == (old @roster).restores(id) }
  claim @roster.rank == old @roster.rank
  claim @holds.is_rest_of(old @holds, now)

  overdue = @holds.release(now)
  for index, goodbye in overdue {
    invariant @roster.rank == old @roster.rank and @roster.me == old @roster.me
    invariant every id: NodeId { @roster.restores(id) == (old @roster).restores(id) }
    invariant every taken in overdue[..index] { @roster.peer(taken.subject).rank >= taken.rank }
    invariant every id: NodeId {
      @roster.peer(id) == (old @roster).peer(id)
        or (@roster.peer(id).rank > (old @roster).peer(id).rank
          and tells_rank(overdue, id, @roster.peer(id).rank))
    }

    known = @roster.take_goodbye(goodbye, edit out.events)
    @gossip.notice(goodbye, known)
  }
}

fn Node.start_probe(edit self, now: Duration, edit out: Outbox) {
  proved require @probe is none
  claim identical(@roster, old @roster) and @health == old @health
  claim if @probe is some(probe) {
    probe.id.number > old @pings_numbered
      and probe.stage is :direct
      and probe.due() == now + @timeouts.at(@health)
      and probe.rank == @roster.peer(probe.target).rank
  }

  @next_probe_at = now + probe_interval
  if @rotation.peer_to_revisit(@roster) is some(gone) { @revisit(gone, edit out) }

  target = @rotation.next_target(@roster) else return
  id = @next_probe_id()
  @probe = Probe(id, target, @roster.peer(target).rank, @timeouts.at(@health), now)
  @send(target, :ping(id), edit out)
}

fn Node.ask_helpers(edit self, take probe: Probe, now: Duration, edit out: Outbox) {
  proved require @probe == probe
  claim identical(@roster, old @roster) and @health == old @health
  claim @probe is some(after)
    and after.continues(old probe)
    and after.stage is not :direct
    and after.due() == now + (old probe).timeout * 2

  helpers = @rotation.helpers(probe.target, @roster)
  for helper in helpers {
    @send(helper, :retry(probe.id, probe.target, probe.timeout), edit out)
  }

  probe.ask(helpers, now)
  @probe = probe
}

fn Node.accuse_target(edit self, probe: Probe, now: Duration, edit out: Outbox) {
  proved require probe.rank <= @roster.peer(probe.target).rank
  claim @roster.peer(probe.target).rank == (old @roster).peer(probe.target).rank
  claim every other: NodeId {
    other == probe.target or @roster.peer(other) == (old @roster).peer(other)
  }

  claim every testimony in @roster.peer(probe.target).evidence() {
    (old @roster).peer(probe.target).evidence().has(testimony)
      or (testimony.accuser.id == @roster.me
        and testimony.heard_at == now
        and probe.rank == @roster.peer(probe.target).rank)
  }

  @finish_probe(probe.missed_if_unanswered(), edit out)
  accuser = Accuser { id: @roster.me, health: @health }
  @hear(Rumor { subject: probe.target, rank: probe.rank, accuser }, @roster.me, now, edit out)
}

// Whether the target's time and then the helpers' have both run out.
spec fn has_failed(probe: Probe?, now: Duration) -> Bool {
  probe is some(current) and current.stage is not :direct and current.due() <= now
}

// Whether a goodbye whose hold is over outranks all else that's known of the peer.
spec fn Node.is_to_drop(self, id: NodeId, now: Duration) -> Bool {
  any goodbye, due in @holds.ends {
    goodbye.subject == id and due <= now and goodbye.rank > @roster.peer(id).rank
  }
}

// What this node has to say if the probe fails.
spec fn Node.accusation(self, probe: Probe) -> Rumor {
  accuser = Accuser { id: @roster.me, health: @health }
  Rumor { subject: probe.target, rank: probe.rank, accuser }
}
