// Nodes that crash or leave, and start again.
import ../cluster { Entry }
import ../drawn/rehearsal { BrokenLinks, Name, Rehearsal, five_ids }
import ../drawn/tuning { Tuning }
import ../rumor { NodeId }
import ./play { Run, play }

test "a node starts again though the whole cluster was down" (seed: u64) {
  expect play(["at 1s crash *", "at 1m start a", "run 6m"], seed).removals()
    == [(0, 1), (0, 2), (0, 3), (0, 4)]
}

test "through any restarts, no node goes back to an earlier life, or drops one that didn't leave" (
  plan: Rehearsal,
  seed: u64,
) {
  // The latest life of each peer that each life of a node has heard of.
  var latest = Map<(NodeId, Int, NodeId), Int>()
  for Entry { at, node, event } in play([plan.script()], seed).entries {
    expect plan.is_up(node, at)
    (subject, life) = match event {
      :suspected(id, rank, _) | :removed(id, rank, _) => (id, rank.life)
      :welcomed(id, number, _) | :dropped(id, number) => (id, number)
      :health_changed(_, _) | :refuted(_) | :cleared(_, _) | :restored(_, _) => continue
    }

    lives = plan.lives(subject, at)
    key = (node, plan.lives(node, at).size, subject)
    expect (latest.get(key) else 1) <= life <= lives.size
    latest[key] = life
    if event is :dropped(_, _) {
      expect lives[life - 1].end is some(:left(left_at)) and not plan.is_stalled(subject, left_at)
    }
  }
}

// `play_for` runs this plan for a given time.
fn Rehearsal.expect_to_settle(self, play_for: fn(Duration) -> Run) {
  up = five_ids.filter(id => @is_up(id, 2m))

  // The longer run leaves time for the longest possible wait.
  (soon, later) = (play_for(4m), play_for(30m))
  for me in up {
    for id in five_ids {
      peers = [soon, later].map(outcome => outcome.endings[Int(me)].node.roster.peer(id))
      if up.has(id) {
        expect peers.all(peer => peer.standing is :trusted)
      } else {
        expect peers[1].standing is :removed(_) | :dropped
      }
    }
  }
}

test "after any restarts, those that are up trust each other, and remove or drop the rest" (
  plan: Rehearsal,
  seed: u64,
) {
  plan.expect_to_settle(length => play([plan.script(length)], seed))
}

test "with any timeouts and restarts, those that are up trust each other, and remove or drop the rest" (
  tuning: Tuning,
  plan: Rehearsal,
  seed: u64,
) {
  plan.expect_to_settle(length => play([plan.script(length), tuning.lines()], seed))
}

test "whichever links stay broken, one helper that reaches everyone brings restarted nodes back" (
  plan: Rehearsal,
  stopped: Name,
  cut_off: Name,
  links: BrokenLinks,
  seed: u64,
) {
  // Everyone is up at 2m, and one node misses all the gossip about that.
  var text = "at 90s {each("leave", "crash")} {stopped.name}\nat 2m start *"
  text += "\nat 2m lose 100% from * to {cut_off.name} for 30s"

  for ending in play([plan.script(13m), text, links.lines()], seed).endings {
    expect five_ids.all(id => not ending.node.roster.peer(id).is_gone())
  }
}
