// A node's events are enough to work out its waits, and all that it believes.
import ../cluster { Entry }
import ../drawn/ranges { Second }
import ../drawn/rehearsal { Mishaps, Rehearsal, Switches, five_ids, without_restarts }
import ../event { Event }
import ../node { Node }
import ../rumor { NodeId, Rank }
import ./play { Run, play }

// Works out each wait afresh from the events before it. A packet's rumors come before the change in
// health that it causes, and a failed probe's cost comes before its accusation.
fn Run.expect_stretched_waits(self) {
  var healths = List.filled(5, 8), restores = List<(NodeId, NodeId, Duration)>()
  var factors = Map<(NodeId, NodeId, Rank), Int>()
  for Entry { at, node, event } in @entries {
    match event {
      :health_changed(_, health) => healths[Int(node)] = health
      :restored(id, _) => restores.push((node, id, at))
      :suspected(id, rank, suspicion) | :removed(id, rank, suspicion) => {
        if not factors.has((node, id, rank)) {
          recent =
            restores.count(((who, whom, time)) => (who, whom) == (node, id) and time + 10m > at)
          for_health = [4, 4, 4, 4, 4, 2, 2, 1, 1][healths[Int(node)]]
          factors[(node, id, rank)] = for_health << min(recent, 3)
        }

        wait = [48s, 24s, 12s, 6s][suspicion.evidence.size - 1] * factors[(node, id, rank)]
        expect suspicion.deadline() == suspicion.since() + wait + suspicion.extension
      }
      :refuted(_) | :cleared(_, _) | :welcomed(_, _, _) | :dropped(_, _) => {}
    }
  }
}

test "whatever goes wrong, each wait is stretched by the health and restores that it began with" (
  mishaps: Mishaps,
  switches: Switches,
  lag: Second,
  seed: u64,
) {
  // The long lag makes restores pile up, and grow old.
  lines = [without_restarts(mishaps, switches).script(15m), "at 1m slow e by {lag}s for 1h"]
  play(lines, seed).expect_stretched_waits()
}

test "a node with both factors at their highest still removes a crashed peer, after 1536s" {
  lines = ["at 0s slow e by 30s for 3m", "at 5m crash b,c,d,e", "run 32m"]
  outcome = play(lines, 1)
  expect outcome.entries.last() is some(entry)
    and entry.event is :removed(id, _, suspicion)
    and (entry.node, id) == (NodeId(0), NodeId(4))
    and entry.at - suspicion.since() == 1536s
}

type Belief = trusted | suspected | removed | dropped

// What a node's operator would believe of it, from its events alone.
type Follower {
  health: Int = 8,
  counter: Int = 0,
  beliefs: List<Belief> = List.filled(5, Belief.trusted),
}

fn Follower.change(edit self, id: NodeId, from: [Belief], to: Belief) {
  expect from.has(@beliefs[Int(id)])
  @beliefs[Int(id)] = to
}

fn Follower.follow(edit self, event: Event) {
  match event {
    :health_changed(before, after) => {
      expect before == @health and after != before
      @health = after
    }
    :refuted(counter) => {
      expect counter == @counter + 1
      @counter = counter
    }
    :suspected(id, _, _) => @change(id, [:trusted, :suspected], :suspected)
    :cleared(id, _) => @change(id, [:suspected], :trusted)
    :removed(id, _, _) => @change(id, [:suspected], :removed)
    :restored(id, _) => @change(id, [:removed], :trusted)
    :welcomed(id, _, true) => @change(id, [:removed, :dropped], :trusted)
    :welcomed(id, _, false) => @change(id, [:trusted, :suspected], :trusted)
    :dropped(id, _) => @change(id, Belief.all, :dropped)
  }
}

fn Follower.expect_same_as(self, node: Node) {
  beliefs = List.filled_by(5, id => match node.roster.peer(NodeId(id)).standing {
    :trusted => Belief.trusted
    :suspected(_) => Belief.suspected
    :removed(_) => Belief.removed
    :dropped => Belief.dropped
  })

  expect self == Follower { health: node.health, counter: node.roster.rank.counter, beliefs }
}

fn Run.expect_complete_events(self) {
  var followers = List.filled(5, Follower {}), accused_at = Map<(NodeId, NodeId), Rank>()
  for entry in @entries {
    followers[Int(entry.node)].follow(entry.event)
    match entry.event {
      :suspected(id, rank, _) => accused_at[(entry.node, id)] = rank
      :removed(id, rank, _) => expect accused_at.get((entry.node, id)) == rank
      :cleared(id, counter) | :restored(id, counter) => {
        expect accused_at[(entry.node, id)].counter < counter <= followers[Int(id)].counter
      }
      :health_changed(_, _) | :refuted(_) | :welcomed(_, _, _) | :dropped(_, _) => {}
    }
  }

  for index, ending in @endings { followers[index].expect_same_as(ending.node) }
}

test "whatever goes wrong, a node's events tell all that it did" (
  mishaps: Mishaps,
  switches: Switches,
  seed: u64,
) {
  play([without_restarts(mishaps, switches).script()], seed).expect_complete_events()
}

test "a node that's removed again and again is reported each time" {
  outcome = play(["at 0s slow e by {each(3, 5, 30)}s for 20m", "run 15m"], 1)
  expect outcome.entries.any(entry => entry.event is :removed(_, rank, _) and rank.counter >= 2)
  outcome.expect_complete_events()
}

test "through any restarts, a node's last life has all its events, and just its own stretches" (
  plan: Rehearsal,
  lag: Second,
  seed: u64,
) {
  var outcome = play([plan.script(5m), "at 0s slow e by {lag}s for 1h"], seed)
  lives = five_ids.map(id => plan.lives(id, 2m))
  outcome.entries.retain(entry => lives[Int(entry.node)].all(life => life.from <= entry.at))
  outcome.expect_stretched_waits()

  var followers = List.filled(5, Follower {})
  for entry in outcome.entries { followers[Int(entry.node)].follow(entry.event) }
  for index, ending in outcome.endings { followers[index].expect_same_as(ending.node) }
}
