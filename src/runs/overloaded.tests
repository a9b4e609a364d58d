// One overloaded machine doesn't cost the cluster its healthy nodes.
import ../cluster { stale_drops }
import ../drawn/deploy { Deploy, DeploySeconds }
import ../drawn/overload { Bout, Bouts, Overload, just, overload_length }
import ../drawn/ranges { Second }
import ../drawn/tuning { Tuning }
import ../faults { Fault }
import ../rumor { NodeId }
import ../timeouts { usual_timeouts }
import ./play { Run, expect_just_removed, play, play_script }

test "an overloaded node doubts itself, and nobody loses a healthy one" (seed: u64) {
  outcome = play(["at 10s slow e by {each(1, 2, 5)}s for 1m", "run 90s"], seed)
  expect outcome.entries.any(entry => {
    entry.node == NodeId(4) and entry.event is :health_changed(_, health) and health <= 4
  })

  expect outcome.removals().all(((_, subject)) => subject == 4)
}

test "a node that hears nothing can't make the others remove each other" (seed: u64) {
  outcome = play(["at 10s lose 100% from * to e for 2m", "run 2m"], seed)
  expect outcome.removals().all(((remover, subject)) => remover == 4 or subject == 4)
}

test "a node that lags by 30s for 90s removes none of its healthy peers" (seed: u64) {
  outcome = play(["at 10s slow e by 30s for 90s", "run 11m"], seed)
  expect outcome.removals().all(((_, subject)) => subject == 4) and outcome.is_whole()
}

test "a node that lags by 3s for ten minutes is removed once by each of the others" (seed: u64) {
  outcome = play(["at 10s slow e by 3s for 10m", "run 11m"], seed)
  expect outcome.removals() == [(0, 4), (1, 4), (2, 4), (3, 4)] and outcome.is_whole()
}

// The accusers behind every suspicion that a healthy node had of another.
fn Run.accusers_of_the_healthy(self, overloaded: NodeId) -> Set<NodeId> {
  var accusers = Set<NodeId>()
  for entry in @entries {
    :suspected(subject, _, suspicion) = entry.event else continue
    if entry.node == overloaded or subject == overloaded { continue }
    accusers.extend(suspicion.evidence.map(testimony => testimony.accuser.id))
  }

  accusers
}

fn Run.removals_among_the_healthy(self, overloaded: NodeId) -> List<(Int, Int)> {
  @removals()
    .filter(((remover, subject)) => Int(overloaded) != remover and Int(overloaded) != subject)
}

test "with any overload and any timeouts, the healthy ones don't remove each other" (
  overload: Overload,
  tuning: Tuning,
  seed: u64,
) {
  outcome = play_script(overload.script(timeouts: each(usual_timeouts, tuning.timeouts())), seed)
  expect outcome.removals_among_the_healthy(overload.machine()).is_empty()
  expect outcome.accusers_of_the_healthy(overload.machine()).all(id => id == overload.machine())
  expect outcome.is_whole()
}

// The test above would pass if the accusations never got out, so this one makes sure that they do.
test "the healthy ones believe an overloaded machine's accusations, until they're refuted" {
  bouts: Bouts = [
    Bout { strain: :lose_received(each(7, 10), :everyone), start: 0, length: (60, 0), gap: 0 },
    Bout { strain: :slow(each(1, 9), 0), start: 0, length: (20, 0), gap: 5 },
    Bout { strain: :stall, start: 10, length: (4, 0), gap: 15 },
  ]
  overload = Overload { size: each(3, 4, 8, 17, 33), position: 1, bouts }
  outcome = play_script(overload.script(), 1)
  expect outcome.accusers_of_the_healthy(NodeId(1)) == Set.of([NodeId(1)])
  expect outcome.removals_among_the_healthy(NodeId(1)).is_empty() and outcome.is_whole()
}

test "at any size, and despite an overloaded machine, every survivor removes just the crashed" (
  overload: Overload,
  crashes: List<(Second, u8)>,
  seed: u64,
) {
  var faults = List<Fault>(), crashed = Set<NodeId>()
  for (start, position) in crashes {
    victim = NodeId(Int(position) % overload.size)
    faults.push(Fault { at: 2s * start, effect: :moment(:crash, just(victim)) })
    crashed.add(victim)
  }

  // A lone survivor at health 0 takes 8.1s to accuse each peer, and may be partway through a lap.
  length = overload_length + 2m + 17s * overload.size
  expect_just_removed(crashed, length, time => play_script(overload.script(faults, time), seed))
}

test "at any size, and despite an overloaded machine, a rolling deploy costs no healthy node" (
  overload: Overload,
  downtime: DeploySeconds,
  seed: u64,
) {
  deploy = Deploy { pace: 12, downtime }.faults(overload.size, from: 0s, rounds: 1)
  outcome = play_script(overload.script(deploy), seed)
  expect outcome.removals_among_the_healthy(overload.machine()).is_empty() and outcome.is_whole()
}

test "however one machine is overloaded, no healthy node drops a healthy one that was already back" (
  overload: Overload,
  lag: Second,
  deploy: Deploy,
  tuning: Tuning?,
  seed: u64,
) {
  // A long lag keeps goodbyes going round after their leavers are back.
  lagging = Fault { at: 0s, effect: :spell(:slow(just(overload.machine()), 1s * lag), 1h) }
  faults = [lagging] + deploy.faults(overload.size, from: 10s, rounds: 2)
  plan = overload.script(faults, overload_length + 1m, tuning?.timeouts() else usual_timeouts)
  for (hearer, leaver) in stale_drops(plan, seed) {
    expect [hearer, leaver].has(overload.machine())
  }
}
